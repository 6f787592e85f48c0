// Piles whose pour an earlier version finished, when the rules found other ranges in a log.
import ./depths { Span }
import ./pile { Pile, Verdict, stored_pile }
import ./pour { Pour }
import ./review { Doubt, Outcome }
import ./samples {
  Measured, pipe_out, pour_of, sounding, span, test_of, timed_pour, truck_a, truck_z,
}
import ./state { site_with, tx_for }
import ./views { PileView, pier_view, pile_view }

const now = Moment.epoch()

// A pour, the ranges that its version listed for testing, and the doubt that it has today once
// those are found sound.
data Missed { pour: Pour, listed: List<Span> = [], range: Span }

// The one truck's pipe was 17 m up.
fn dropped_concrete() -> Missed {
  Missed { pour: pour_of([(15_000, 1_000, 3_000)]), range: span(1_000, 20_000) }
}

fn missed_ranges() -> List<Missed> {
  [
    dropped_concrete(),
    // A sounding hid a long pause.
    Missed { pour: pour_of([truck_a, sounding, truck_z], 50m), range: span(1_000, 16_000) },
    // A truck didn't raise the level.
    Missed {
      pour: pour_of([truck_a, (6_000, 13_000, 16_000), truck_z]),
      range: span(13_000, 16_000),
    },
    // The top sank, and only the space that it left was listed.
    Missed {
      pour: pour_of([truck_a, truck_z, (0, 1_900, pipe_out)]),
      listed: [span(1_000, 1_900)],
      range: span(1_000, 20_000),
    },
    // A sounding logged a pulled pipe.
    Missed {
      pour: pour_of([truck_a, (0, 13_000, 12_000), truck_z]),
      listed: [span(13_000, 13_000)],
      range: span(1_000, 16_000),
    },
    // The pipe was pushed back in, and the next truck only overflowed.
    Missed {
      pour: pour_of([truck_a, truck_z, (0, 1_000, pipe_out), (5_000, 1_000, 16_000)]),
      range: span(1_000, 16_000),
    },
    // The pipe was pulled during a clear rise.
    Missed {
      pour: pour_of([truck_a, (4_000, 9_000, 0), (7_000, 1_000, 16_000)]),
      listed: [span(9_000, 13_000)],
      range: span(1_000, 16_000),
    },
    // So was this one. The new range is 5,000 to 12,000, and is joined to the listed one.
    Missed {
      pour: pour_of([truck_a, (4_000, 9_000, 0), (3_500, 5_000, 12_000), (3_500, 1_000, 8_000)]),
      listed: [span(9_000, 13_000)],
      range: span(5_000, 13_000),
    },
  ]
}

// The pile, with each listed range found sound.
fn Missed.pile(self, take verdict: Verdict) -> Pile {
  stored_pile(@pour, @listed, @listed.map(range => test_of(:sound, range)), verdict)
}

fn tested(pile: Pile, outcome: Outcome, range: Span) -> Pile {
  pile.after(:tested(test_of(outcome, range)), now) else panic("the test was refused")
}

fn view_of(pile: Pile) -> PileView { pile_view(site_with(pile), "P1", "A", now) }

fn doubt_of(range: Span) -> Doubt { Doubt { need: :test_of_suspect, span: range } }

// The range, with a millimetre missing from one end or the other.
fn all_but_an_end(range: Span) -> List<Span> {
  [span(range.from_mm + 1, range.to_mm), span(range.from_mm, range.to_mm - 1)]
}

// The pile shows this one doubt, and can be accepted only once a test has found all of it sound.
fn expect_to_need_test(pile: Pile, range: Span) {
  for waiting in [pile] + all_but_an_end(range).map(part => tested(pile, :sound, part)) {
    expect view_of(waiting).status == :in_doubt
    expect view_of(waiting).doubts == [doubt_of(range)]
    expect pier_view(site_with(waiting), "P1", now).piles[0].status == :in_doubt
    var refused = copy waiting
    expect refused.apply(:accepted, now) fails :doubts_remain

    cleared = tested(waiting, :sound, range)
    expect view_of(cleared).status == :awaiting_decision and view_of(cleared).doubts.is_empty()
    expect cleared.after(:accepted, now)?.verdict == :accepted
  }
}

test "an undecided pile gains the range that its version missed, and needs all of it tested" {
  missed = each(missed_ranges())
  expect_to_need_test(missed.pile(:undecided), missed.range)
}

test "a stored pour keeps the doubt that a late sounding gave it" {
  pour = timed_pour([(5m, truck_a), (35m, truck_z), (120m, (0, 1_000, 16_000))])
  expect_to_need_test(stored_pile(pour, [span(1_000, 16_000)]), span(1_000, 16_000))
}

// The pause ends with the third reading, and its range is 7,000 to 16,000. The rest of the pile is
// short of concrete, or has a second hidden pause that reaches down to 10,000.
test "a hidden pause and a range that touches it need one test of them both" {
  opening: List<(Duration, Measured)> = [
    (5m, truck_a),
    (55m, sounding),
    (105m, (5_000, 7_000, 16_000)),
  ]
  endings: List<(List<(Duration, Measured)>, List<Span>)> = [
    ([(110m, (4_000, 1_000, 10_000))], [span(1_000, 7_000)]),
    ([(155m, (0, 7_000, 10_000)), (205m, (5_000, 1_000, 10_000))], []),
  ]
  (ending, listed) = each(endings)
  pieces = [test_of(:sound, span(1_000, 10_000)), test_of(:sound, span(7_000, 16_000))]
  expect_to_need_test(
    stored_pile(timed_pour(opening + ending), listed, pieces),
    span(1_000, 16_000),
  )
}

test "an accepted pile shows the range that its version missed, and it and its pier stand" {
  missed = each(missed_ranges())
  var state = site_with(missed.pile(:accepted))
  state.release(tx_for(:engineer), "P1", none)
  released = pier_view(state, "P1", now)
  expect released.may_proceed and released.piles[0].status == :accepted

  for range in [span(0, 1), span(0, 1_000)] + all_but_an_end(missed.range) + [missed.range] {
    view = pile_view(state, "P1", "A", now)
    expect view.status == :accepted and view.doubts == [doubt_of(missed.range)]
    state.record(tx_for(:tester), "P1", "A", :tested(test_of(:sound, range)), none)
    expect pier_view(state, "P1", now) == released
  }

  cleared = pile_view(state, "P1", "A", now)
  expect cleared.status == :accepted and cleared.doubts.is_empty()
}

test "an accepted pile that a defect reopens needs the range that its version missed tested" {
  (missed, neck) = (dropped_concrete(), span(5_000, 6_000))
  pile = tested(missed.pile(:accepted), :defect, neck)
  expect view_of(tested(pile, :sound, neck)).status == :in_doubt
  expect view_of(tested(pile, :sound, missed.range)).status == :awaiting_decision
}
