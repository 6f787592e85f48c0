import ./depths { Depth }
import ./samples { span, test_of }

fn Review.report(edit self, outcome: Outcome, from_mm: Depth, to_mm: Depth) {
  @add_test(test_of(outcome, span(from_mm, to_mm)))
}

fn Review.needs(self) -> List<Need> { @doubts().map(doubt => doubt.need) }

test "a suspect range needs one test of all of it" {
  var review = Review([span(100, 200)])
  review.report(:sound, 101, 300)
  review.report(:sound, 0, 199)
  expect review.needs() == [:test_of_suspect]
  review.report(:sound, 100, 200)
  expect review.needs().is_empty()
}

test "a test that finds a defect clears nothing" {
  var review = Review([span(100, 200)])
  review.report(:defect, 0, 300)
  expect review.needs() == [:test_of_suspect, :retest_of_defect]
}

test "a defect needs a sound test that comes after it" {
  var review = Review([])
  review.report(:sound, 0, 300)
  review.report(:defect, 50, 60)
  expect review.needs() == [:retest_of_defect]
  review.report(:sound, 50, 60)
  expect review.needs().is_empty()
}

test "a repair needs a sound test of all of it, made after it was done" {
  var review = Review([])
  review.order_repair(span(100, 200))
  review.report(:sound, 0, 300)
  expect review.needs() == [:repair]
  review.finish_repair(1)
  expect review.needs() == [:retest_of_repair]
  review.report(:sound, 100, 199)
  expect review.needs() == [:retest_of_repair]
  review.report(:sound, 100, 200)
  expect review.needs().is_empty()
}

test "only a repair that was ordered can be done, and only once" {
  var review = Review([])
  review.order_repair(span(100, 200))
  expect review.finish_repair(each(Int.min_value(), 0, 2)) fails :no_such_repair
  review.finish_repair(1)
  expect review.finish_repair(1) fails :already_repaired
}
