// These tests break each rule in `State.rules` on purpose. The routes never do, so nothing else
// would notice if a rule were weakened or removed.
import ./crew { Role }
import ./design { Tolerance }
import ./history { NewTolerance, Rejection }
import ./hole { Stop }
import ./pile { pouring_pile }
import ./pour { Pour }
import ./samples {
  inspection_of, opening_sounding, pour_of, reading_of, sample, span, test_of, timed_pour, tolerant,
  truck_a,
}

// Returns the name of the rule that stops `user_id` from making this edit, if one does.
fn broken_rule(
  before: State,
  user_id: Str,
  time: Duration = 0s,
  make_edit: fn(edit State),
) -> Text? {
  var after = copy before, tx = saved_state.fake_tx(user_id, Moment.epoch() + time)
  make_edit(edit after)
  saved_state.run_rules(before, after, edit tx)
  tx.broken_rule.map(rule => "{rule.text()}")
}

test "nobody gives themselves a role" {
  person = Person { name: "rahim", role: :designer }
  expect broken_rule(State {}, "rahim", state => state.people.put("rahim", person))
    == "only an admin gives out roles"
}

// Each role has one person, whose id is the role's name.
pub fn tx_for(role: Role, after: Duration = 0s) -> Tx {
  saved_state.fake_tx(role.name, Moment.epoch() + after)
}

// Pier P1, with the one pile A.
fn site() -> State {
  var state = State {}
  for role in Role.all {
    state.people.put(role.name, Person { name: role.name, role })
  }

  state.add_pier(tx_for(:designer), "P1", [Plan { name: "A", design: sample }])
  state
}

// The same, with A as an earlier version stored it.
pub fn site_with(take stored: Pile) -> State {
  var state = site()
  state.piles.put(("P1", "A"), stored)
  state
}

test "the history is never changed" {
  expect broken_rule(site(), "designer", state => state.history.remove(("P1", "A", 0)))
    == "the history is never changed"
}

test "a used key is never forgotten, or given to another request" {
  (key, request, other): (Digest, Digest, Digest) = ([1; 32], [2; 32], [3; 32])
  var before = site()
  before.use_key(tx_for(:tester), key, request)
  is_removed = each(true, false)
  broken = broken_rule(before, "tester", state => {
    if is_removed {
      state.used_keys.remove(("tester", key))
    } else {
      state.used_keys.put(("tester", key), other)
    }
  })

  expect broken == "a used key is never forgotten"
}

test "nobody signs for someone else, or for another role's work" {
  for (caller, signer) in [
    ("engineer", "designer"),
    ("designer", "engineer"),
    ("engineer", "engineer"),
    ("admin", "admin"),  // An admin has none of the roles.
  ] {
    signed = Signature { id: signer, name: signer, role: :designer, at: Moment.epoch() }
    entry = Entry { event: :designed(sample), signed }
    expect broken_rule(site(), caller, state => state.history.insert(("P1", "A", 1), entry))
      == "an event is signed by the caller, whose job it is"
  }
}

test "a pile doesn't change without a signature" {
  expect broken_rule(site(), "designer", state => state.piles.insert(("P1", "B"), Pile(sample)))
    == "each change to a pile is in its history"
}

test "a pile is never removed or redesigned" {
  narrower = Design { ..sample, diameter_mm: 900 }
  is_removed = each(true, false)
  broken = broken_rule(site(), "designer", state => {
    _ = state.sign(tx_for(:designer), "P1", "A", :designed(narrower), none)
    if is_removed {
      state.piles.remove(("P1", "A"))
    } else {
      state.piles.put(("P1", "A"), Pile(narrower))
    }
  })

  expect broken == "a pile is never removed or redesigned"
}

test "a pile isn't replaced by one that's missing, or by itself" {
  rejected =
    Event.rejected(Rejection { replacements: [Plan { name: each("A", "B"), design: sample }] })
  broken = broken_rule(site(), "designer", state => {
    _ = state.sign(tx_for(:designer), "P1", "A", rejected, none)
    _ = state.piles.update(("P1", "A"), pile => pile.apply(rejected, Moment.epoch()))
  })

  expect broken == "a rejected pile is replaced by new ones"
}

test "a pier isn't released, or left released, over a pile that isn't accepted" {
  rule = "a pier is released only while its piles are accepted"
  released = Pier {
    release: Signature { id: "engineer", name: "engineer", role: :engineer, at: Moment.epoch() },
  }

  expect broken_rule(site(), "engineer", state => {
    _ = state.sign(tx_for(:engineer), "P1", whole_pier, :released, none)
    state.piers.put("P1", released)
  }) == rule

  var before = site()
  before.piers.put("P2", released)
  broken = broken_rule(before, "designer", state => {
    _ = state.sign(tx_for(:designer), "P2", "A", :designed(sample), none)
    state.piles.insert(("P2", "A"), Pile(sample))
  })

  expect broken == rule
}

test "an engineer's signature can't carry an inspection" {
  drilled = Event.inspected(inspection_of(:drilling))
  broken = broken_rule(site(), "engineer", state => {
    _ = state.sign(tx_for(:engineer), "P1", "A", :authorized, none)
    _ = state.piles.update(("P1", "A"), pile => pile.apply(drilled, Moment.epoch()))
  })

  expect broken == "a pile changes just as was signed for"
}

fn State.record_after(edit self, time: Duration, event: Event) {
  @record(tx_for(signer_of(event), time), "P1", "A", event, none)
}

// Pile A, signed at every stop and authorized at the epoch.
fn authorized_site() -> State {
  var state = site()
  for stop in Stop.all { state.record_after(0s, :inspected(inspection_of(stop))) }

  state.record_after(0s, :authorized)
  state
}

// Pile A as an earlier version stored it: cleaned at the epoch, and sounded 10 minutes later.
fn site_opened_by_sounding() -> State {
  var state = authorized_site()
  pour = timed_pour([(10m, opening_sounding)])
  _ = state.sign(tx_for(:engineer, 10m), "P1", "A", :poured(reading_of(1, opening_sounding)), none)
  state.piles.put(("P1", "A"), pouring_pile(sample, pour))
  state
}

test "a stored pour that has only a sounding takes no concrete on an expired cleaning" {
  var state = site_opened_by_sounding()
  expect state.record_after(
    each(4h, 24h * 36_500),
    :poured(reading_of(2, truck_a)),
  ) fails error.Error { code: "cleaning_expired", .. }
}

test "a stored pour that has only a sounding goes on while its cleaning is in date" {
  var state = site_opened_by_sounding()
  state.record_after(4h - 1ms, :poured(reading_of(2, truck_a)))
  state.record_after(5h, :poured(reading_of(3, truck_a)))
  expect state.pile("P1", "A").pour()?.trucks.size == 3
}

test "a stored pour that has only a sounding takes no second one" {
  var state = site_opened_by_sounding()
  expect state.record_after(
    each(20m, 5h),
    :poured(reading_of(2, opening_sounding)),
  ) fails error.Error { code: "no_concrete_yet", .. }
}

// Returns the rule that stops a route which logs pile A's first concrete with no check of its own.
fn rule_against_pouring(before: State, time: Duration) -> Text? {
  broken_rule(before, "engineer", time, state => {
    var pour = copy state.pile("P1", "A").pour() else Pour(sample.toe_mm)
    reading = reading_of(pour.trucks.size + 1, truck_a)
    pour.add(reading, Moment.epoch() + time)
    _ = state.sign(tx_for(:engineer, time), "P1", "A", :poured(reading), none)
    state.piles.put(("P1", "A"), pouring_pile(sample, pour))
  })
}

const unpermitted = "the first concrete needs an authorization and a cleaning in date"

test "no first concrete is saved on an expired cleaning, even after a stored sounding" {
  before = each(authorized_site(), site_opened_by_sounding())
  expect rule_against_pouring(before, 4h - 1ms) is none
  expect rule_against_pouring(before, each(4h, 24h * 36_500, -1ms)) == unpermitted
}

test "no first concrete is saved without an authorization" {
  var before = authorized_site()
  before.record_after(0s, :inspected(inspection_of(:cleaning)))
  expect rule_against_pouring(before, 0s) == unpermitted
}

test "no pile is added with its concrete already in" {
  pour = pour_of([truck_a])
  broken = broken_rule(site(), "designer", state => {
    _ = state.sign(tx_for(:designer), "P1", "B", :designed(sample), none)
    state.piles.insert(("P1", "B"), pouring_pile(sample, pour))
  })

  expect broken == unpermitted
}

const untimely = "a designer signs for the tolerance before the first reading"

fn allowing(level_tolerance_mm: Tolerance) -> Event {
  :tolerance_set(NewTolerance { level_tolerance_mm })
}

test "a tolerance isn't changed once the log has a reading, or by wiping the log" {
  var poured = authorized_site()
  poured.record_after(0s, :poured(reading_of(1, truck_a)))
  before = each(poured, site_opened_by_sounding())
  pour = copy before.pile("P1", "A").pour() else panic("the pour has started")
  excused = each(pouring_pile(tolerant, pour), Pile(tolerant))
  broken = broken_rule(before, "designer", state => {
    _ = state.sign(tx_for(:designer), "P1", "A", allowing(200), none)
    state.piles.put(("P1", "A"), excused)
  })

  expect broken == untimely
}

test "a tolerance is the one that a designer signed for" {
  event = each(allowing(200), allowing(199), Event.authorized)
  role = signer_of(event)
  broken = broken_rule(site(), role.name, state => {
    _ = state.sign(tx_for(role), "P1", "A", event, none)
    state.piles.put(("P1", "A"), Pile(tolerant))
  })

  expect broken == if event == allowing(200) { none } else { some(untimely) }
}

test "a new tolerance can't carry another change to the design" {
  broken = broken_rule(site(), "designer", state => {
    _ = state.sign(tx_for(:designer), "P1", "A", allowing(200), none)
    state.piles.put(("P1", "A"), Pile(Design { ..tolerant, min_burial_mm: 1 }))
  })

  expect broken == "a pile is never removed or redesigned"
}

test "a stored pour that has only a sounding can't be given a tolerance" {
  var state = site_opened_by_sounding()
  expect state.record_after(20m, allowing(200)) fails error.Error { code: "wrong_stage", .. }
}

// Pier P1 with its one pile accepted, and no release yet.
fn ready_site() -> State {
  var state = authorized_site()
  state.record_after(0s, :poured(reading_of(1, (17_000, 0, 19_700))))
  state.record_after(0s, :pour_finished)
  state.record_after(0s, :accepted)
  state
}

test "a pier is never removed" {
  expect broken_rule(each(site(), ready_site()), "designer", state => state.piers.remove("P1"))
    == "a pier is never removed"
}

test "a pier isn't added without piles" {
  expect broken_rule(site(), "designer", state => state.piers.insert("P2", Pier {}))
    == "a new pier has piles"
}

const unsigned_release = "a release is an engineer's entry in its pier's history"

fn released_by(role: Role) -> Pier {
  Pier { release: Signature { id: role.name, name: role.name, role, at: Moment.epoch() } }
}

test "a release needs an entry of its own, with the same signature" {
  expect broken_rule(
    ready_site(),
    "engineer",
    state => state.release(tx_for(:engineer), "P1", none),
  ) is none
  expect broken_rule(
    ready_site(),
    "engineer",
    state => state.piers.put("P1", released_by(:engineer)),
  ) == unsigned_release

  forgeries: List<(Text, Event, Role)> = [
    ("P2", :released, :engineer),    // The entry is another pier's,
    ("P1", :authorized, :engineer),  // or isn't a release,
    ("P1", :released, :designer),    // or was signed by someone else.
  ]

  (pier, event, named) = each(forgeries)
  broken = broken_rule(ready_site(), "engineer", state => {
    _ = state.sign(tx_for(:engineer), pier, whole_pier, event, none)
    state.piers.put("P1", released_by(named))
  })

  expect broken == unsigned_release
}

test "a release that was withdrawn isn't put back, and one that stands isn't altered" {
  var before = ready_site()
  before.release(tx_for(:engineer), "P1", none)
  expect broken_rule(before, "designer", state => state.piers.put("P1", released_by(:designer)))
    == unsigned_release

  before.withdraw_release("P1")
  expect broken_rule(before, "engineer", state => state.piers.put("P1", released_by(:engineer)))
    == unsigned_release
}

test "a signature has its signer's own name and role, and the time of the change" {
  honest = Signature { id: "designer", name: "designer", role: :designer, at: Moment.epoch() }
  signed = each(
    Signature { ..honest, name: "engineer" },
    Signature { ..honest, role: :engineer },
    Signature { ..honest, at: Moment.epoch() - 1ms },
  )

  broken = broken_rule(site(), "designer", state => {
    state.history.insert(("P1", "B", 0), Entry { event: :designed(sample), signed })
    state.piles.insert(("P1", "B"), Pile(sample))
  })

  expect broken == "an event is signed by the caller, whose job it is"
}

test "a pile isn't wiped clean by designing it again" {
  broken = broken_rule(authorized_site(), "designer", state => {
    _ = state.sign(tx_for(:designer), "P1", "A", :designed(sample), none)
    state.piles.put(("P1", "A"), Pile(sample))
  })

  expect broken == "a pile changes just as was signed for"
}

const ignored = "each entry comes next in its history, and takes effect"

const defect = Event.tested(test_of(:defect, span(5_000, 6_000)))

test "what's signed for isn't left undone" {
  entries: List<(Text, Event)> = [
    ("A", defect),
    ("A", allowing(200)),
    ("A", :authorized),  // It's too late for that.
    ("B", :designed(sample)),
    ("B", :accepted),
    ("A", :released),
    (whole_pier, :released),
  ]

  (name, event) = each(entries)
  role = signer_of(event)
  broken = broken_rule(ready_site(), role.name, state => {
    _ = state.sign(tx_for(role), "P1", name, event, none)
  })

  expect broken == ignored
}

test "an entry isn't slipped in before the others, or behind one that took effect" {
  signed = Signature { id: "tester", name: "tester", role: :tester, at: Moment.epoch() }
  before = ready_site()
  next = before.history.count_under(("P1", "A"))
  broken = broken_rule(before, "tester", state => {
    state.record_after(0s, defect)
    state.history.insert(("P1", "A", each(-1, next + 1)), Entry { event: defect, signed })
  })

  expect broken == ignored
}
