import ./depths { Depth }

fn span(from_mm: Depth, to_mm: Depth) -> Span { Span { from_mm, to_mm } }

fn Review.report(edit self, outcome: Outcome, from_mm: Depth, to_mm: Depth) {
  @add_test(Test { method: "sonic logging", span: span(from_mm, to_mm), outcome })
}

fn Review.needs(self) -> List<Need> { @doubts().map(doubt => doubt.need) }

test "a suspect range needs one test of all of it" {
  var review = Review([span(100, 200)])
  review.report(:sound, 101, 300)
  review.report(:sound, 0, 199)
  expect review.needs() == [:test_of_suspect]
  review.report(:sound, 100, 200)
  expect review.needs().is_empty()
}

test "a test that finds a defect clears nothing" {
  var review = Review([span(100, 200)])
  review.report(:defect, 0, 300)
  expect review.needs() == [:test_of_suspect, :retest_of_defect]
}

test "a defect needs a sound test that comes after it" {
  var review = Review([])
  review.report(:sound, 0, 300)
  review.report(:defect, 50, 60)
  expect review.needs() == [:retest_of_defect]
  review.report(:sound, 50, 60)
  expect review.needs().is_empty()
}
