// The stored data, and the rules that every change to it has to pass.
import server/saved_state { Tx }
import server/store
import ./crew { Person }

// The library's role for whoever manages the accounts.
pub const admin_role = 1

pub type State {
  pub people: store.Table<Text, Person> = store.Table(),  // by member id
}

pub State is store.Tables

pub const database = saved_state.Database<State>.new()

pub State is saved_state.Stored {
  keeps_members = true

  fn rules(before: State, after: State, edit tx: Tx) {
    // A new table won't compile until it's listed here, so that it gets a rule.
    State { people } = after

    by_admin = people.all_changes(before.people, (_, _, _) => tx.role >= admin_role)
    tx.guard_rule("only an admin gives out roles", by_admin)
  }
}
