// What's proved of a pile's acceptance, worded as the harms that must never happen.
part of pile

// The harm that all this prevents: a bridge standing on concrete that looked bad and was never
// found sound.
pub proof fn accepted_piles_were_tested(pile: Pile, i: Int) {
  require pile.verdict is :accepted
  claim pile.stage is :poured(pour, review)
    and if has_original_fault(pour, pile.design, i) {
      any test in review.tests {
        test.outcome is :sound and spans_original_fault(test.span, pour, pile.design, i)
      }
    }
}

// Nor on small errors that added up. Each short or falling run is or contains a smallest one, and
// a single test found all of that sound.
pub proof fn accepted_runs_were_tested(pile: Pile, fault: Fault, first: Int, end: Int) {
  require pile.verdict is :accepted and lists_runs(pile)
  claim pile.stage is :poured(pour, review)
    and if has_fault(pour, pile.design, fault, first, end) {
      any from in first..end {
        any to in from + 1..=end {
          is_smallest(pour, pile.design, fault, from, to) and any test in review.tests {
            test.outcome is :sound and spans_run(test.span, pour, from, to)
          }
        }
      }
    }

  if pile.stage is :poured(pour, _) and has_fault(pour, pile.design, fault, first, end) {
    holds_a_smallest(pour, pile.design, fault, first, end)
  }
}

// Nor does it stand on a length of pile that the log never saw filled.
pub proof fn accepted_piles_reach_the_cutoff(pile: Pile) {
  require pile.verdict is :accepted
  claim pile.stage is :poured(pour, review)
    and if stops_short(pour, pile.design) {
      any test in review.tests {
        test.outcome is :sound and spans_shortfall(test.span, pour, pile.design)
      }
    }
}

// Concrete that sank went somewhere below, and the log can't say where. So no pile is accepted,
// whenever it was poured, without one test of all that was under the fallen surface.
pub proof fn concrete_under_a_fall_is_tested(pile: Pile, now: Moment, first: Int, end: Int) {
  require pile.after(:accepted, now) is not none
  claim if pile.stage is :poured(pour, review)
      and has_fault(pour, pile.design, :falling, first, end) {
    any test in review.tests {
      test.outcome is :sound
        and test.span.from_mm <= surface_before(pour, end)
        and test.span.to_mm >= pour.bottom_mm
    }
  }

  if pile.stage is :poured(pour, _) and has_fault(pour, pile.design, :falling, first, end) {
    added_ranges_were_tested(pile)
    runs.a_smallest_fall_starts_high(pour, pile.design, first, end)
  }
}

// The pipe was in the hole, with its tip at least this deep.
spec fn pipe_reaches(reading: Reading, depth: Int) -> Bool {
  reading.pipe_mm is some(tip) and tip >= depth
}

// Nor is a pile accepted, whenever it was poured, without a test of what may be the first concrete
// to go in once the pipe had come out. It doesn't matter which reading logged that, or what the
// level did at either.
pub proof fn concrete_after_a_pulled_pipe_is_tested(pile: Pile, now: Moment, out: Int, next: Int) {
  require pile.after(:accepted, now) is not none
  claim if pile.stage is :poured(pour, review)
      and 0 <= out <= next < pour.trucks.size
      and pour.trucks[next].reading.volume_litres > 0
      and (every i in out + 1..next { not fills_clearly(pour, pile.design, i) })
      and not pipe_reaches(pour.trucks[out].reading, pour.trucks[out].reading.level_mm + 1) {
    any test in review.tests {
      test.outcome is :sound and spans_to_pipe(test.span, pour, next)
    }
  }

  added_ranges_were_tested(pile)
}

// Nor without a test of its very bottom, if the pipe never came near that. No log opens with the
// pipe out, since `apply` starts a pour only with concrete.
pub proof fn a_toe_that_the_pipe_missed_is_tested(pile: Pile, now: Moment) {
  require pile.after(:accepted, now) is not none
  claim if pile.stage is :poured(pour, review)
      and pour.trucks.size > 0
      and not pour.trucks[0].reading.pipe_out
      and pour.trucks.all(logged => not pipe_reaches(logged.reading, pour.bottom_mm - 500)) {
    any test in review.tests { test.outcome is :sound and test.span.has(pour.bottom_mm) }
  }

  added_ranges_were_tested(pile)

  // The first reading starts from the bottom. It's a truck that was dropped, or a stored sounding.
  if pile.stage is :poured(pour, _)
      and pour.trucks.size > 0
      and not pour.trucks[0].reading.pipe_out
      and not pipe_reaches(pour.trucks[0].reading, pour.bottom_mm - 500) {
    prove has_added_fault(pour, pile.design, 0) or has_original_fault(pour, pile.design, 0)
  }
}

// The opposite harm: a good pile that's held up for tests which it doesn't need.
pub proof fn good_piles_need_no_test(pile: Pile, finished_at: Moment, decided_at: Moment) {
  require pile.verdict is :undecided
  require pile.stage is :pouring(pour) and is_good(pour, pile.design)
  claim pile.after(:pour_finished, finished_at)?.after(:accepted, decided_at)?.verdict == :accepted
}

// Nor does it need one for having its top sounded with the pipe out, so long as the level holds.
pub proof fn sounded_tops_need_no_test(pile: Pile, unsounded: Pour, now: Moment) {
  require pile.verdict is :undecided and is_good(unsounded, pile.design)
  require pile.stage is :pouring(pour)
    and adds_only_pipe_out(pour, unsounded)
    and level_holds(pour, pile.design)
  claim pile.after(:pour_finished, now)?.after(:accepted, now)?.verdict == :accepted

  if pile.stage is :pouring(pour) { signs.pipe_out_adds_no_fault(pour, unsounded, pile.design) }
}
