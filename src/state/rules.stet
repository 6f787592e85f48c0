// The rules that every change to the stored data has to pass. Each is proved of every route, and
// also checked as the change is made.
part of state

pub State is saved_state.Stored {
  keeps_members = true

  // The log names the first rule that a change breaks, so the broadest one comes last.
  fn rules(before: State, after: State, edit tx: Tx) {
    // A new table won't compile until it's listed here, so that it gets a rule.
    State { people: _, used_keys: _, history: _, piles: _, piers: _ } = after

    // The people and their keys.
    var kept =
      tx.keeps_rule("only an admin gives out roles", roles_come_from_admin(before, after, tx))
    proved require kept
    kept = tx.keeps_rule("a used key is never forgotten", used_keys_stand(before, after))
    proved require kept

    // The history.
    kept = tx.keeps_rule("the history is never changed", entries_stand(before, after))
    proved require kept
    kept = tx.keeps_rule(
      "an event is signed by the caller, whose job it is",
      entries_are_signed(before, after, tx),
    )
    proved require kept

    // The piles.
    kept =
      tx.keeps_rule("each change to a pile is in its history", piles_are_recorded(before, after))
    proved require kept
    kept = tx.keeps_rule("a pile is never removed or redesigned", designs_stand(before, after))
    proved require kept
    kept =
      tx.keeps_rule("a rejected pile is replaced by new ones", piles_are_replaced(before, after))
    proved require kept
    kept = tx.keeps_rule(
      "the first concrete needs an authorization and a cleaning in date",
      first_concrete_is_permitted(before, after, tx.now),
    )
    proved require kept
    kept = tx.keeps_rule(
      "a designer signs for the tolerance before the first reading",
      tolerances_are_set_in_time(before, after),
    )
    proved require kept
    kept =
      tx.keeps_rule("a pile changes just as was signed for", piles_are_as_signed(before, after))
    proved require kept

    // The piers.
    kept = tx.keeps_rule("a pier is never removed", piers_stand(before, after))
    proved require kept
    kept = tx.keeps_rule("a new pier has piles", new_piers_have_piles(before, after))
    proved require kept
    kept = tx.keeps_rule(
      "a release is an engineer's entry in its pier's history",
      releases_are_signed(before, after),
    )
    proved require kept
    kept = tx.keeps_rule(
      "a pier is released only while its piles are accepted",
      released_piers_are_ready(before, after),
    )
    proved require kept

    // The history, the piles and the piers together.
    kept = tx.keeps_rule(
      "each entry comes next in its history, and takes effect",
      entries_take_effect(before, after),
    )
    proved require kept

    if not tx.skips_proof {
      proved require if before.stands_on_accepted_piles() { after.stands_on_accepted_piles() }
    }
  }
}

// The people and their keys.

fn roles_come_from_admin(before: State, after: State, tx: Tx) -> Bool {
  after.people.all_changes(before.people, (_, _, _) => tx.role >= admin_role)
}

fn used_keys_stand(before: State, after: State) -> Bool {
  after.used_keys.all_old_rows(before.used_keys, _ => false)
}

// The history.

fn entries_stand(before: State, after: State) -> Bool {
  after.history.all_old_rows(before.history, _ => false)
}

fn entries_are_signed(before: State, after: State, tx: Tx) -> Bool {
  after.history.all_changes(before.history, (_, _, added) => {
    entry = added else return true
    caller = before.people.get(tx.user_id) else return false
    entry.signed == Signature { id: tx.user_id, name: caller.name, role: caller.role, at: tx.now }
      and caller.role == signer_of(entry.event)
  })
}

// The piles.

fn piles_are_recorded(before: State, after: State) -> Bool {
  after.piles.all_changes(before.piles, (key, _, _) => {
    after.history.count_under(key) > before.history.count_under(key)
  })
}

// A design's tolerance may change, and has a rule of its own.
fn designs_stand(before: State, after: State) -> Bool {
  after.piles.all_changes(before.piles, (_, was, now) => {
    design = was?.design else return true
    level_tolerance_mm = now?.design.level_tolerance_mm else return false
    now?.design == Design { ..design, level_tolerance_mm }
  })
}

fn piles_are_replaced(before: State, after: State) -> Bool {
  after.piles.all_changes(before.piles, ((pier, _), _, now) => {
    some(:rejected(replaced_by)) = now?.verdict else return true
    replaced_by.all(name => after.piles.has((pier, name)) and not before.piles.has((pier, name)))
  })
}

fn first_concrete_is_permitted(before: State, after: State, time: Moment) -> Bool {
  after.piles.all_changes(before.piles, ((pier, name), was, now) => {
    if now?.has_concrete() != true or was?.has_concrete() == true { return true }
    empty = was else return false
    match empty.stage {
      :preparing(hole) => hole.is_authorized and hole.obstacle(empty.design, time) is none
      else => permit.is_given(entries_of(after.history, pier, name), empty.design, time)
    }
  })
}

fn tolerances_are_set_in_time(before: State, after: State) -> Bool {
  after.piles.all_changes(before.piles, ((pier, name), was, now) => {
    pile = now else return true
    tolerance = pile.design.level_tolerance_mm
    if was?.design.level_tolerance_mm == tolerance { return true }
    entry = first_new_entry(before, after, pier, name) else return false
    was?.pour() is none
      and pile.pour() is none
      and entry.signed.role is :designer
      and tolerance_in(entry.event) == tolerance
  })
}

// This ties the signer's role to what was really done.
fn piles_are_as_signed(before: State, after: State) -> Bool {
  after.piles.all_changes(before.piles, ((pier, name), was, now) => {
    entry = first_new_entry(before, after, pier, name) else return false
    now == replayed(was, entry)
  })
}

// The piers.

fn piers_stand(before: State, after: State) -> Bool {
  after.piers.all_changes(before.piers, (_, _, now) => now is not none)
}

// One with no piles would have nothing to wait for.
fn new_piers_have_piles(before: State, after: State) -> Bool {
  after.piers.all_changes(before.piers, (name, was, _) => {
    was is not none or after.piles.count_under(name) > 0
  })
}

// An old entry won't do, or a release that was withdrawn could be put back.
fn releases_are_signed(before: State, after: State) -> Bool {
  after.piers.all_changes(before.piers, (name, was, now) => {
    release = now?.release else return true
    if was?.release == release { return true }
    entry = first_new_entry(before, after, name, whole_pier) else return false
    entry.event is :released and entry.signed == release and release.role is :engineer
  })
}

// A release can go wrong from either side: the pier's row, or one of its piles'.
fn released_piers_are_ready(before: State, after: State) -> Bool {
  released_when_ready = after.piers.all_changes(
    before.piers,
    (name, _, now) => now?.release is none or after.is_ready(name),
  )
  still_ready = after.piles.all_changes(before.piles, ((pier, _), _, now) => {
    pile = now else return true
    not pile.holds_up_pier() or after.piers.get(pier)?.release is none
  })

  released_when_ready and still_ready
}

// The history, the piles and the piers together.

// A defect that's signed for and then dropped would leave its pile accepted. If the pile did
// change, `piles_are_as_signed` has replayed the entry already.
fn entries_take_effect(before: State, after: State) -> Bool {
  after.history.all_changes(before.history, ((pier, name, position), _, added) => {
    entry = added else return true
    if position != before.history.count_under((pier, name)) { return false }
    if entry.event is :released {
      return name == whole_pier and after.piers.get(pier)?.release == entry.signed
    }

    now = after.piles.get((pier, name)) else return false
    was = before.piles.get((pier, name))
    was != now or replayed(was, entry) == now
  })
}

// Under a pier that may proceed, every pile has been accepted, or else rejected.
spec fn State.stands_on_accepted_piles(self) -> Bool {
  every pier: Text, name: Text {
    if @piers.row(pier)?.release is not none and @piles.row((pier, name)) is some(pile) {
      pile.verdict is :accepted | :rejected(_)
    }
  }
}

pub proof fn new_state_is_sound() { claim State {}.stands_on_accepted_piles() }

// What several rules ask of an entry.

// The entry that a change added first under this pier and pile, if it added any.
fn first_new_entry(before: State, after: State, pier: Str, pile: Str) -> Entry? {
  key = (pier, pile, before.history.count_under((pier, pile)))
  if before.history.has(key) { none } else { after.history.get(key) }
}

// The tolerance that this event signs for, if it has one.
fn tolerance_in(event: Event) -> Int? {
  match event {
    :designed(design) => design.level_tolerance_mm
    :tolerance_set(new) => new.level_tolerance_mm
    else => none
  }
}

// The pile as this entry leaves it, or none if the entry isn't possible.
fn replayed(was: Pile?, entry: Entry) -> Pile? {
  if was is none and entry.event is :designed(design) { return Pile(design) }

  was?.after(entry.event, entry.signed.at)
}
