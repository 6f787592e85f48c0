import ./depths { Depth, Span }
import ./pour { Litres }

// A pile with this log so far, even if events can't lead to that now.
pub fn pouring_pile(design: Design, take pour: Pour) -> Pile {
  Pile { design, stage: :pouring(pour) }
}

const sample = Design { diameter_mm: 1_000, cutoff_mm: 2_000, toe_mm: 20_000 }
const pause_range = Span { from_mm: 1_000, to_mm: 16_000 }

// A pour, from each reading's minute, volume, level and pipe.
fn pour_of(readings: [(Int, Litres, Depth, Depth)]) -> Pour {
  var pour = Pour(20_000)
  for index, (minute, volume_litres, level_mm, pipe_mm) in readings {
    reading = Reading { number: index + 1, volume_litres, level_mm, pipe_mm }
    pour.add(reading, Moment.epoch() + 1m * minute)
  }

  pour
}

fn Pile.find_sound(edit self, span: Span) {
  @apply(:tested(Test { method: "sonic logging", span, outcome: :sound }), Moment.epoch())
}

// As an earlier release finished it, with nothing on its list. The pause is in `pause_range`.
pub fn pile_with_hidden_pause(is_accepted: Bool = false) -> Pile {
  readings: List<(Int, Litres, Depth, Depth)> = [
    (5, 6_000, 13_000, 19_700),
    (55, 0, 13_000, 16_000),
    (105, 10_000, 1_000, 16_000),
  ]
  verdict: Verdict = if is_accepted { :accepted } else { :undecided }
  Pile { design: sample, stage: :poured(pour_of(readings), Review([])), verdict }
}

test "a stored pour whose long pause was hidden isn't accepted until that's tested" {
  var pile = pile_with_hidden_pause()
  expect pile.apply(:accepted, Moment.epoch()) fails :doubts_remain
  pile.find_sound(Span { ..pause_range, to_mm: 15_999 })
  expect pile.apply(:accepted, Moment.epoch()) fails :doubts_remain
  pile.find_sound(pause_range)
  pile.apply(:accepted, Moment.epoch())
}

test "a stored pour keeps the doubt that a late sounding gave it" {
  readings: List<(Int, Litres, Depth, Depth)> = [
    (5, 6_000, 13_000, 19_700),
    (35, 10_000, 1_000, 16_000),
    (120, 0, 1_000, 16_000),
  ]
  var pile = Pile { design: sample, stage: :poured(pour_of(readings), Review([pause_range])) }
  expect pile.apply(:accepted, Moment.epoch()) fails :doubts_remain
  pile.find_sound(pause_range)
  pile.apply(:accepted, Moment.epoch())
}

// The pause ends with the third reading, and its range is 7,000 to 16,000. The rest of the pile is
// short of concrete, or has a second hidden pause that reaches down to 10,000.
test "a hidden pause and a range that touches it need one test of them both" {
  opening: List<(Int, Litres, Depth, Depth)> = [
    (5, 6_000, 13_000, 19_700),
    (55, 0, 13_000, 16_000),
    (105, 5_000, 7_000, 16_000),
  ]
  endings: List<(List<(Int, Litres, Depth, Depth)>, List<Span>)> = [
    ([(110, 4_000, 1_000, 10_000)], [Span { from_mm: 1_000, to_mm: 7_000 }]),
    ([(155, 0, 7_000, 10_000), (205, 5_000, 1_000, 10_000)], []),
  ]
  (ending, suspects) = each(endings)
  var pile = Pile { design: sample, stage: :poured(pour_of(opening + ending), Review(suspects)) }
  pile.find_sound(Span { from_mm: 1_000, to_mm: 10_000 })
  pile.find_sound(Span { from_mm: 7_000, to_mm: 16_000 })
  expect pile.apply(:accepted, Moment.epoch()) fails :doubts_remain
  pile.find_sound(Span { from_mm: 1_000, to_mm: 16_000 })
  pile.apply(:accepted, Moment.epoch())
}

test "a stored pour whose pulled pipe was logged by a sounding needs the next truck tested" {
  readings: List<(Int, Litres, Depth, Depth)> = [
    (5, 6_000, 13_000, 19_700),
    (10, 0, 13_000, 12_000),
    (15, 10_000, 1_000, 16_000),
  ]
  listed = Span { from_mm: 13_000, to_mm: 13_000 }
  var pile = Pile { design: sample, stage: :poured(pour_of(readings), Review([listed])) }
  pile.find_sound(listed)
  expect pile.apply(:accepted, Moment.epoch()) fails :doubts_remain
  pile.find_sound(Span { from_mm: 1_000, to_mm: 16_000 })
  pile.apply(:accepted, Moment.epoch())
}

// As an earlier release finished it, with nothing on its list. The second truck didn't raise the
// level, and its range is 13,000 to 16,000.
pub fn pile_with_lost_truck() -> Pile {
  readings: List<(Int, Litres, Depth, Depth)> = [
    (5, 6_000, 13_000, 19_700),
    (10, 6_000, 13_000, 16_000),
    (15, 10_000, 1_000, 16_000),
  ]
  Pile { design: sample, stage: :poured(pour_of(readings), Review([])) }
}

// As an earlier release finished it, with nothing on its list. Its one truck's pipe was 17 m up.
pub fn pile_with_dropped_concrete(is_accepted: Bool) -> Pile {
  verdict: Verdict = if is_accepted { :accepted } else { :undecided }
  Pile { design: sample, stage: :poured(pour_of([(5, 15_000, 1_000, 3_000)]), Review([])), verdict }
}

// As an earlier release finished it, with just these ranges on its list, each then found sound.
// A reading with no pipe has `pipe_out`.
pub fn tested_pile(
  readings: [(Litres, Depth, Depth?)],
  listed: [Span],
  take verdict: Verdict,
) -> Pile {
  var pour = Pour(20_000), review = Review(listed)
  for index, (volume_litres, level_mm, pipe_mm) in readings {
    pour.add(
      Reading { number: index + 1, volume_litres, level_mm, pipe_mm, pipe_out: pipe_mm is none },
      Moment.epoch(),
    )
  }

  for span in listed {
    review.add_test(Test { method: "sonic logging", span, outcome: :sound })
  }

  Pile { design: sample, stage: :poured(pour, review), verdict }
}
