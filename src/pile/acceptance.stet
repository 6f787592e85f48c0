// What an acceptance needs, in the terms that the claims use. `Pile.doubts` is empty only if the
// pile `is_tested_whole`, and its review `is_clear` of defects and repairs.
part of pile

// Each range that needs a test was found sound by one, along with all that it touches, and all that
// those do.
spec fn is_tested_whole(pile: Pile) -> Bool {
  pile.stage is :poured(_, review) and every span: Span {
    if needs_test(pile, span) {
      any stretch: Span {
        stretch.covers(span)
          and is_whole_stretch(pile, stretch)
          and is_shown_sound(review, stretch, 0)
      }
    }
  }
}

// This range is on the list for testing, or is an added one, listed or not.
spec fn needs_test(pile: Pile, span: Span) -> Bool {
  pile.stage is :poured(pour, review)
    and (review.suspects.has(span) or is_added_range(span, pour, pile.design))
}

// An added range is one that an earlier version may have left off a pile's list for testing, or
// listed only in part. It's the disturbed range of a reading with an added fault, or that of a
// smallest fall, from where it began down to the drilled bottom.
spec fn is_added_range(span: Span, pour: Pour, design: Design) -> Bool {
  (any i in 0..pour.trucks.size {
    has_added_fault(pour, design, i) and is_range_to_pipe(span, pour, i)
  })
    or any first: Int, end: Int {
      is_smallest(pour, design, :falling, first, end)
        and is_range_of_run(span, pour, :falling, first, end)
    }
}

// Every range that needs a test and touches `stretch` lies within it.
spec fn is_whole_stretch(pile: Pile, stretch: Span) -> Bool {
  every span: Span {
    if needs_test(pile, span) and span.from_mm <= stretch.to_mm and stretch.from_mm <= span.to_mm {
      stretch.covers(span)
    }
  }
}

// The next few definitions say what finishing a pour puts on the list for testing, beyond what the
// claims on Pile ask of every stored one.

// Each added range lies within one of these spans.
spec fn spans_added_ranges(spans: [Span], pour: Pour, design: Design) -> Bool {
  every range: Span {
    if is_added_range(range, pour, design) {
      any span in spans { span.covers(range) }
    }
  }
}

// Each added range is on the list for testing. This can't be a claim on Pile, which would then
// refuse to read a pile whose pour was finished by an earlier version.
spec fn lists_added_ranges(pile: Pile) -> Bool {
  pile.stage is :poured(pour, review) and spans_added_ranges(review.suspects, pour, pile.design)
}

// The span takes in both of a run's levels.
spec fn spans_run(span: Span, pour: Pour, first: Int, end: Int) -> Bool {
  span.from_mm <= surface_before(pour, first) <= span.to_mm
    and span.from_mm <= surface_before(pour, end) <= span.to_mm
}

// Each smallest run that's short or falls is on the list for testing. As a claim on Pile, this
// would try every run of every stored pile as it's read.
spec fn lists_runs(pile: Pile) -> Bool {
  pile.stage is :poured(pour, review) and every fault: Fault, first: Int, end: Int {
    if is_smallest(pour, pile.design, fault, first, end) {
      any span in review.suspects { spans_run(span, pour, first, end) }
    }
  }
}

// Each depth on the list for testing is in the range of a sign that the log really shows.
spec fn lists_only_signs(pile: Pile) -> Bool {
  pile.stage is :poured(pour, review) and every span in review.suspects {
    every depth in span.from_mm..=span.to_mm {
      any found: Finding {
        is_shown_in(found, pour, pile.design) and found.span.from_mm <= depth <= found.span.to_mm
      }
    }
  }
}

// `is_tested_whole` speaks of ranges, and this says what that means for the readings and the runs
// in the log. Each one that has an added range was found sound by one test.
proof fn added_ranges_were_tested(pile: Pile) {
  require is_tested_whole(pile)
  claim pile.stage is :poured(pour, review) and every i in 0..pour.trucks.size {
    if has_added_fault(pour, pile.design, i) {
      any test in review.tests { test.outcome is :sound and spans_to_pipe(test.span, pour, i) }
    }
  }

  claim pile.stage is :poured(pour, review) and every first: Int, end: Int {
    if is_smallest(pour, pile.design, :falling, first, end) {
      any test in review.tests {
        test.outcome is :sound
          and test.span.from_mm <= surface_before(pour, first)
          and test.span.to_mm >= pour.bottom_mm
      }
    }
  }

  if pile.stage is :poured(pour, _) {
    prove every i in 0..pour.trucks.size {
      if has_added_fault(pour, pile.design, i) {
        any range: Span { is_range_to_pipe(range, pour, i) and needs_test(pile, range) }
      }
    } by {
      spec (before, after) = (pour.level_after(i), pour.trucks[i].reading)
      spec range = Span {
        from_mm: min(before, after.level_mm),
        to_mm: max(before, after.deepest()),
      }

      prove is_range_to_pipe(range, pour, i) and needs_test(pile, range)
    }

    prove every first: Int, end: Int {
      if is_smallest(pour, pile.design, :falling, first, end) {
        any range: Span {
          is_range_of_run(range, pour, :falling, first, end) and needs_test(pile, range)
        }
      }
    } by {
      spec range = Span { from_mm: pour.level_after(first), to_mm: pour.bottom_mm }
      prove is_range_of_run(range, pour, :falling, first, end) and needs_test(pile, range)
    }
  }
}

// Ranges that are apart, and hold all that needs a test, are each a whole stretch.
proof fn separate_ranges_are_whole(pile: Pile, ranges: [Span]) {
  require every i in 1..ranges.size { ranges[i - 1].to_mm < ranges[i].from_mm }
  require every span: Span {
    if needs_test(pile, span) {
      any range in ranges { range.covers(span) }
    }
  }

  claim every range in ranges { is_whole_stretch(pile, range) }
}
