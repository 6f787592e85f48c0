import ./pile {
  pile_with_dropped_concrete, pile_with_hidden_pause, pile_with_lost_truck, tested_pile,
}
import ./pour { Litres }
import ./state { site_with, tx_for }

const now = Moment.epoch()
const pause_range = Span { from_mm: 1_000, to_mm: 16_000 }
const pause_doubt = Doubt { need: :test_of_suspect, span: pause_range }

fn view_of(pile: Pile) -> PileView { pile_view(site_with(pile), "P1", "A", now) }

fn found_sound(pile: Pile, span: Span) -> Pile {
  test = Test { method: "sonic logging", span, outcome: :sound }
  pile.after(:tested(test), now) else panic("the test was refused")
}

test "a hidden pause that blocks acceptance is shown as a doubt until it's tested" {
  pile = pile_with_hidden_pause()
  expect view_of(pile).status == :in_doubt
  expect view_of(pile).doubts == [pause_doubt]
  expect pier_view(site_with(pile), "P1", now).piles[0].status == :in_doubt

  tested = view_of(found_sound(pile, pause_range))
  expect tested.status == :awaiting_decision and tested.doubts.is_empty()
}

test "a pile that was accepted with a hidden pause shows it, and stays accepted" {
  pile = pile_with_hidden_pause(is_accepted: true)
  for stored in [pile, found_sound(pile, Span { from_mm: 0, to_mm: 1_000 })] {
    expect view_of(stored).status == :accepted
    expect view_of(stored).doubts == [pause_doubt]
  }

  tested = view_of(found_sound(pile, pause_range))
  expect tested.status == :accepted and tested.doubts.is_empty()
}

test "a stored pile that lost a truck is in doubt, and isn't accepted until that's tested" {
  range = Span { from_mm: 13_000, to_mm: 16_000 }
  pile = pile_with_lost_truck()
  for stored in [pile, found_sound(pile, Span { ..range, to_mm: 15_999 })] {
    expect view_of(stored).status == :in_doubt
    expect view_of(stored).doubts == [Doubt { need: :test_of_suspect, span: range }]
    expect stored.after(:accepted, now) is none
  }

  expect found_sound(pile, range).after(:accepted, now)?.verdict == :accepted
}

const dropped_range = Span { from_mm: 1_000, to_mm: 20_000 }

test "a stored pile whose first concrete was dropped isn't accepted until that's tested" {
  pile = pile_with_dropped_concrete(is_accepted: false)
  expect pile.after(:accepted, now) is none
  expect found_sound(pile, dropped_range).after(:accepted, now)?.verdict == :accepted
}

test "one that was already accepted shows the doubt, and it and its pier stay as they were" {
  var state = site_with(pile_with_dropped_concrete(is_accepted: true))
  state.release(tx_for(:engineer), "P1", none)
  released = pier_view(state, "P1", now)
  expect released.may_proceed and released.piles[0].status == :accepted

  for span in [Span { ..dropped_range, to_mm: 19_999 }, dropped_range] {
    expect pile_view(state, "P1", "A", now).doubts
      == [Doubt { need: :test_of_suspect, span: dropped_range }]
    test = Test { method: "sonic logging", span, outcome: :sound }
    state.record(tx_for(:tester), "P1", "A", :tested(test), none)
    expect pier_view(state, "P1", now) == released
  }

  expect pile_view(state, "P1", "A", now).doubts.is_empty()
}

// Pours that an earlier release finished, each with the ranges that it listed and found sound,
// and the doubt that it has today.
const stored_pours: List<(List<(Litres, Depth, Depth?)>, List<Span>, Span)> = [
  (
    [(6_000, 13_000, 19_700), (10_000, 1_000, 16_000), (0, 1_900, none)],
    [Span { from_mm: 1_000, to_mm: 1_900 }],
    Span { from_mm: 1_000, to_mm: 20_000 },
  ),
  (
    [(6_000, 13_000, 19_700), (10_000, 1_000, 16_000), (0, 1_000, none), (5_000, 1_000, 16_000)],
    [],
    Span { from_mm: 1_000, to_mm: 16_000 },
  ),
  (
    [(6_000, 13_000, 19_700), (4_000, 9_000, 0), (7_000, 1_000, 16_000)],
    [Span { from_mm: 9_000, to_mm: 13_000 }],
    Span { from_mm: 1_000, to_mm: 16_000 },
  ),
  (
    // The new range is 5,000 to 12,000, and is joined to the listed one.
    [(6_000, 13_000, 19_700), (4_000, 9_000, 0), (3_500, 5_000, 12_000), (3_500, 1_000, 8_000)],
    [Span { from_mm: 9_000, to_mm: 13_000 }],
    Span { from_mm: 5_000, to_mm: 13_000 },
  ),
]

test "an undecided pile gains the range that its release missed, and needs all of it tested" {
  (readings, listed, range) = each(stored_pours)
  pile = tested_pile(readings, listed, :undecided)
  for stored in [
    pile,
    found_sound(pile, Span { ..range, from_mm: range.from_mm + 1 }),
    found_sound(pile, Span { ..range, to_mm: range.to_mm - 1 }),
  ] {
    expect view_of(stored).status == :in_doubt
    expect view_of(stored).doubts == [Doubt { need: :test_of_suspect, span: range }]
    expect stored.after(:accepted, now) is none
  }

  expect found_sound(pile, range).after(:accepted, now)?.verdict == :accepted
}

test "an accepted pile shows that range and stays accepted, and its pier can be released" {
  (readings, listed, range) = each(stored_pours)
  var state = site_with(tested_pile(readings, listed, :accepted))
  state.release(tx_for(:engineer), "P1", none)
  test = Test { method: "core", span: Span { from_mm: 0, to_mm: 1 }, outcome: :sound }
  state.record(tx_for(:tester), "P1", "A", :tested(test), none)

  view = pile_view(state, "P1", "A", now)
  expect view.status == :accepted and view.doubts == [Doubt { need: :test_of_suspect, span: range }]
  expect pier_view(state, "P1", now).may_proceed
}

test "once a defect has reopened it, it needs that test to be accepted again" {
  neck = Span { from_mm: 5_000, to_mm: 6_000 }
  var pile = pile_with_dropped_concrete(is_accepted: true)
  pile.apply(:tested(Test { method: "core", span: neck, outcome: :defect }), now)
  expect view_of(found_sound(pile, neck)).status == :in_doubt
  expect view_of(found_sound(pile, dropped_range)).status == :awaiting_decision
}
