// The stored data, the ways to change it, and the rules that every change has to pass.
import error
import server/saved_state { Tx }
import server/store
import ./crew { Person, Signature }
import ./design { Plan }
import ./history { Entry, Event, Note, signer_of }
import ./pile { Pile }
import ./refusals { Refusal }

// The library's role for whoever manages the accounts.
pub const admin_role = 1

// Far more than any pier has. It keeps a pier's reply, and the check before its release, small.
pub const max_piles = 1_000

pub data Pier {}

pub type State {
  pub people: store.Table<Text, Person> = store.Table(),                // by member id
  pub readonly piers: store.Table<Text, Pier> = store.Table(),          // by name
  pub readonly piles: store.Table<(Text, Text), Pile> = store.Table(),  // by pier and name
  // by pier, pile and position
  pub readonly history: store.Table<(Text, Text, Int), Entry> = store.Table(),
}

pub State is store.Tables

pub const database = saved_state.Database<State>.new()

pub fn State.pile(self, pier: Str, name: Str) -> Pile { error.found(@piles.get((pier, name))) }

pub fn State.add_pier(edit self, tx: Tx, pier: Str, plans: [Plan]) {
  if @piers.has(pier) { fail Refusal.name_taken.to_error() }

  @piers.insert(pier, Pier {})
  for plan in plans { @add_pile(tx, pier, plan) }
}

pub fn State.add_pile(edit self, tx: Tx, pier: Str, plan: Plan) {
  _ = @sign(tx, pier, plan.name, :designed(plan.design), none)
  if not @piers.has(pier) { fail error.not_found() }
  if @piles.has((pier, plan.name)) { fail Refusal.name_taken.to_error() }
  if @piles.count_under(pier) >= max_piles { fail Refusal.too_many_piles.to_error() }

  @piles.insert((pier, plan.name), Pile(plan.design))
}

pub fn State.record(edit self, tx: Tx, pier: Str, name: Str, event: Event, note: Note?) {
  _ = @sign(tx, pier, name, event, note)
  var pile = @pile(pier, name)
  pile.apply(event, tx.now) catch refusal { fail refusal.to_error() }
  @piles.put((pier, name), pile)

  if event is :rejected(rejection) {
    for plan in rejection.replacements { @add_pile(tx, pier, plan) }
  }
}

// Adds an event to the history, or fails with 403 if it isn't the caller's to sign for.
fn State.sign(edit self, tx: Tx, pier: Str, pile: Str, event: Event, note: Note?) -> Signature {
  role = signer_of(event)
  if @people.get(tx.user_id) is some(person) and person.role == role {
    signed = Signature { id: tx.user_id, name: person.name, role, at: tx.now }
    @history.insert((pier, pile, @history.count_under((pier, pile))), Entry { event, note, signed })
    return signed
  }

  fail error.forbidden("this is the {role}'s job", code: "wrong_role")
}

pub State is saved_state.Stored {
  keeps_members = true

  fn rules(before: State, after: State, edit tx: Tx) {
    // A new table won't compile until it's listed here, so that it gets a rule.
    State { people, piers: _, piles, history } = after

    by_admin = people.all_changes(before.people, (_, _, _) => tx.role >= admin_role)
    tx.guard_rule("only an admin gives out roles", by_admin)

    is_fixed = history.all_old_rows(before.history, _ => false)
    tx.guard_rule("the history is never changed", is_fixed)

    is_signed = history.all_changes(before.history, (_, _, added) => {
      entry = added else return true
      entry.signed.id == tx.user_id
        and entry.signed.at == tx.now
        and before.people.get(tx.user_id)?.role == signer_of(entry.event)
    })

    tx.guard_rule("an event is signed by the caller, whose job it is", is_signed)

    is_recorded = piles.all_changes(before.piles, (key, _, _) => {
      history.count_under(key) > before.history.count_under(key)
    })

    tx.guard_rule("each change to a pile is in its history", is_recorded)

    keeps_design =
      piles.all_changes(before.piles, (_, was, now) => was is none or was?.design == now?.design)
    tx.guard_rule("a pile is never removed or redesigned", keeps_design)

    is_replaced = piles.all_changes(before.piles, ((pier, _), _, now) => {
      some(:rejected(replaced_by)) = now?.verdict else return true
      replaced_by.all(name => piles.has((pier, name)) and not before.piles.has((pier, name)))
    })

    tx.guard_rule("a rejected pile is replaced by new ones", is_replaced)
  }
}
