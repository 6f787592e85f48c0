// Piles that events can't lead to now, which only this module can make. src/stored_piles.tests and
// src/state.tests use them.
import ./samples { sample }

// A pile with this log so far.
pub fn pouring_pile(design: Design, take pour: Pour) -> Pile {
  Pile { design, stage: :pouring(pour) }
}

// A sample pile as an earlier version finished it, with just the `listed` ranges on its list.
pub fn stored_pile(
  take pour: Pour,
  listed: [Span],
  tests: [Test] = [],
  take verdict: Verdict = :undecided,
) -> Pile {
  var review = Review(listed)
  for test in tests { review.add_test(test) }
  Pile { design: sample, stage: :poured(pour, review), verdict }
}
