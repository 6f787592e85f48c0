// The stored data, and the ways to change it. The rules that every change has to pass are in
// state/rules.stet.
import error
import server/saved_state { Tx }
import server/store
import ./crew { Person, Role, Signature }
import ./design { Design, Plan, Plans }
import ./history { Entry, Event, Note, signer_of }
import ./permit
import ./pile { Pile }
import ./refusals { Refusal }

part state/rules

// The library's role for whoever manages the accounts.
pub const admin_role = 1

// Far more than any pier has. It keeps a pier's reply, and the check before its release, small.
pub const max_piles = 1_000

// In the history, a pier's own events go under this in place of a pile's name.
pub const whole_pier = ""

// Work on the pier may proceed while it has a release.
pub data Pier { release: Signature? = none }

// A SHA-256 hash.
pub type Digest = [u8; 32]

pub type State {
  pub people: store.Table<Text, Person> = store.Table(),                // by member id
  pub readonly piers: store.Table<Text, Pier> = store.Table(),          // by name
  pub readonly piles: store.Table<(Text, Text), Pile> = store.Table(),  // by pier and name
  // by pier, pile and position
  pub readonly history: store.Table<(Text, Text, Int), Entry> = store.Table(),
  // by member id and idempotency key, the request that was taken under that key
  pub readonly used_keys: store.Table<(Text, Digest), Digest> = store.Table(),
}

pub State is store.Tables

pub const database = saved_state.Database<State>.new()

pub fn State.pile(self, pier: Str, name: Str) -> Pile { error.found(@piles.get((pier, name))) }

// Uses up one of the caller's keys for good, or fails if a request has been taken under it.
pub fn State.use_key(edit self, tx: Tx, key: Digest, request: Digest) {
  claim succeeds == ((old @used_keys).row((tx.user_id, key)) is none)
  claim if succeeds { @used_keys.row((tx.user_id, key)) == request }
  claim @used_keys.differs_only_at(old @used_keys, (tx.user_id, key))

  if @used_keys.get((tx.user_id, key)) is some(first) {
    refusal: Refusal = if first == request { :already_done } else { :key_reused }
    fail refusal.to_error()
  }

  @used_keys.insert((tx.user_id, key), request)
}

pub fn State.add_pier(edit self, tx: Tx, pier: Str, plans: Plans) {
  if @piers.has(pier) { fail Refusal.name_taken.to_error() }

  @piers.insert(pier, Pier {})
  @add_piles(tx, pier, plans)
}

// The piles and the history differ only by new piles under this pier, each with the one entry in
// which the caller designs it.
spec fn State.only_adds_piles_to(self, before: State, tx: Tx, pier: Str) -> Bool {
  (every key: (Text, Text) {
    count = before.history.count_in(:under(key))
    if @piles.row(key) == before.piles.row(key) {
      @history.count_in(:under(key)) == count
    } else {
      key.0 == pier
        and not before.piles.has(key)
        and @history.count_in(:under(key)) == count + 1
        and @piles.row(key) is some(pile)
        and pile.verdict is :undecided
        and pile.stage is :preparing(_)
        and @piers.row(pier)?.release is none
    }
  })
    and every key: (Text, Text, Int) {
      pile = (key.0, key.1)
      if @piles.row(pile) != before.piles.row(pile)
          and key.2 == before.history.count_in(:under(pile)) {
        not before.history.has(key)
          and @history.row(key) is some(entry)
          and entry.event is :designed(design)
          and @piles.row(pile) == Pile(design)
          and before.people.row(tx.user_id) is some(caller)
          and caller.role is :designer
          and entry.signed
            == Signature { id: tx.user_id, name: caller.name, role: caller.role, at: tx.now }
      } else {
        @history.row(key) == before.history.row(key)
      }
    }
}

fn State.add_piles(edit self, tx: Tx, pier: Str, plans: [Plan]) {
  claim if succeeds {
    every plan in plans {
      @piles.has((pier, plan.name)) and not (old @piles).has((pier, plan.name))
    }
  }

  claim if succeeds { @only_adds_piles_to(old self, tx, pier) }
  claim if succeeds and plans.size > 0 { @piles.count_in(:under(pier)) > 0 }
  claim every name: Text {
    @piers.row(name) == (old @piers).row(name)
      or (name == pier and (old @piers).has(pier) and @piers.row(pier) == Pier {})
  }

  for done, plan in plans {
    invariant @only_adds_piles_to(old self, tx, pier)
    invariant done == 0 or @piles.count_in(:under(pier)) > 0

    @add_pile(tx, pier, plan)
  }
}

pub fn State.add_pile(edit self, tx: Tx, pier: Str, plan: Plan) {
  // Signing comes first so that the wrong role gets 403, and a failure below undoes it.
  _ = @sign(tx, pier, plan.name, :designed(plan.design), none)
  if not @piers.has(pier) { fail error.not_found() }
  if @piles.has((pier, plan.name)) { fail Refusal.name_taken.to_error() }
  if @piles.count_under(pier) >= max_piles { fail Refusal.too_many_piles.to_error() }

  @piles.insert((pier, plan.name), Pile(plan.design))
  @withdraw_release(pier)
}

// Takes any event of a pile that's already designed, with all that follows from it for the pier.
pub fn State.record(edit self, tx: Tx, pier: Str, name: Str, event: Event, note: Note?) {
  // What the pile allows isn't refused to the person whose job it is. A rejection also needs names
  // that are free, and a stored pour that has only soundings needs its signatures.
  claim if old @has_role(tx.user_id, signer_of(event))
      and (old @piles).row((pier, name)) is some(was)
      and was.after(event, tx.now) is not none
      and event is not :rejected(_)
      and not (event is :poured(_) and was.has_only_soundings()) {
    succeeds
  }

  // A release is withdrawn only from this pier, and only if the pile isn't left accepted.
  claim if succeeds {
    every other: Text {
      @piers.row(other) == (old @piers).row(other)
        or (other == pier and @piles.row((pier, name))?.verdict != :accepted)
    }
  }

  // Each pile that changes gets a new entry, next in its history.
  claim if succeeds {
    every key: (Text, Text, Int) {
      if @piles.row((key.0, key.1)) != (old @piles).row((key.0, key.1))
          and key.2 == (old @history).count_in(:under((key.0, key.1))) {
        @history.has(key) and not (old @history).has(key)
      }
    }
  }

  claim if succeeds {
    every key: (Text, Text) {
      if @piles.row(key) != (old @piles).row(key) {
        @history.count_in(:under(key)) > (old @history).count_in(:under(key))
      }
    }
  }

  // Each new entry comes next in the history of a pile, which has changed unless the entry leaves
  // it as it was.
  claim if succeeds {
    every key: (Text, Text, Int) {
      if @history.row(key) != (old @history).row(key) {
        was = (old @piles).row((key.0, key.1))
        key.2 == (old @history).count_in(:under((key.0, key.1)))
          and @history.row(key) is some(entry)
          and entry.event is not :released
          and @piles.row((key.0, key.1)) is some(now)
          and (was != now or replayed(was, entry) == now)
      }
    }
  }

  // Signing comes first so that the wrong role gets 403, and a failure below undoes it.
  _ = @sign(tx, pier, name, event, note)
  pile = @pile_after(pier, name, event, tx.now)
  if pile.holds_up_pier() { @withdraw_release(pier) }
  @piles.put((pier, name), pile)

  if event is :rejected(rejection) { @add_piles(tx, pier, rejection.replacements) }
}

// The pile as this event would leave it. Fails with the reply for a pile that's missing, or an
// event that's refused.
fn State.pile_after(self, pier: Str, name: Str, event: Event, now: Moment) -> Pile {
  var pile = @pile(pier, name)

  // A pile drops its hole's signatures when its log starts. If an earlier version started that with
  // a sounding, only the history can say whether the first concrete may go in.
  needs_permit = event is :poured(_) and pile.has_only_soundings()
  {
    pile.apply(event, now)
    if needs_permit {
      permit.check(entries_of(@history, pier, name), pile.design, now)
    }
  } catch refusal {
    fail refusal.to_error()
  }

  pile
}

// One pile's history, from the start.
fn entries_of(history: store.Table<(Text, Text, Int), Entry>, pier: Str, name: Str) -> List<Entry> {
  history.all().under((pier, name)).values()
}

pub fn State.release(edit self, tx: Tx, pier: Str, note: Note?) {
  // An engineer can always release a pier that's ready, and nobody can release any other.
  claim succeeds
    == (old @has_role(tx.user_id, :engineer)
      and (old @piers).row(pier) is some(was)
      and was.release is none
      and old @has_only_decided_piles(pier))

  claim if succeeds { @piers.row(pier)?.release?.id == tx.user_id }

  // Signing comes first so that the wrong role gets 403, and a failure below undoes it.
  signed = @sign(tx, pier, whole_pier, :released, note)
  if error.found(@piers.get(pier)).release is not none { fail Refusal.already_released.to_error() }
  if not @is_ready(pier) { fail Refusal.piles_not_accepted.to_error() }

  @piers.put(pier, Pier { release: signed })
}

spec fn State.has_role(self, id: Str, role: Role) -> Bool { @people.row(id)?.role == role }

spec fn State.has_only_decided_piles(self, pier: Str) -> Bool {
  every key: (Text, Text) {
    if key.0 == pier and @piles.row(key) is some(pile) { pile.verdict is :accepted | :rejected(_) }
  }
}

fn State.is_ready(self, pier: Str) -> Bool {
  claim result == @has_only_decided_piles(pier)

  @piles.all().under(pier).values().all(pile => not pile.holds_up_pier())
}

fn State.withdraw_release(edit self, pier: Str) {
  _ = @piers.update(pier, row => { row.release = none })
}

// Adds an event to the history, or fails with 403 if it isn't the caller's to sign for.
//
// A step signs before it checks anything else, so that someone in the wrong role is told that, and
// not what else is wrong. That's safe because the store discards all of a change that fails, this
// entry included. So never catch a step's failure and go on with the same change.
fn State.sign(edit self, tx: Tx, pier: Str, pile: Str, event: Event, note: Note?) -> Signature {
  role = signer_of(event)
  if @people.get(tx.user_id) is some(person) and person.role == role {
    signed = Signature { id: tx.user_id, name: person.name, role, at: tx.now }
    @history.insert((pier, pile, @history.count_under((pier, pile))), Entry { event, note, signed })
    return signed
  }

  fail error.forbidden("this is the {role}'s job", code: "wrong_role")
}
