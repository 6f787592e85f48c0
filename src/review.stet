// What has to be shown about a finished pile before the designer may accept it.
import json { Json }
import server/store
import ./depths { Span }
import ./refusals { Refusal }

// Far more than any pile has.
pub const max_tests = 1_000

pub type Method = Text where not it.is_blank() and it.size <= 100
pub type Outcome = sound | defect

pub data Test is Json { method: Method, span: Span, outcome: Outcome }

pub type Review {
  pub readonly suspects: List<Span>,    // from the pouring log
  pub readonly tests: List<Test> = [],  // in the order that they were reported
}

pub Review is store.Row

pub fn Review.new(take suspects: List<Span>) -> Review { Review { suspects } }

pub fn Review.add_test(edit self, test: Test) {
  claim if succeeds { @tests == old @tests + [test] }

  if @tests.size >= max_tests { fail Refusal.too_many_tests }
  @tests.push(test)
}

// One test, from position `first` on, found the whole span sound.
pub spec fn is_shown_sound(review: Review, span: Span, first: Int) -> Bool {
  any i in 0..review.tests.size {
    i >= first
      and review.tests[i].outcome is :sound
      and review.tests[i].span.from_mm <= span.from_mm
      and span.to_mm <= review.tests[i].span.to_mm
  }
}

pub spec fn is_clear(review: Review) -> Bool {
  (every span in review.suspects { is_shown_sound(review, span, 0) })
    and (every i in 0..review.tests.size {
      if review.tests[i].outcome is :defect { is_shown_sound(review, review.tests[i].span, i + 1) }
    })
}

pub type Need = test_of_suspect | retest_of_defect

// Something that stands in the way of acceptance.
pub data Doubt is Json { need: Need, span: Span }

pub fn Review.doubts(self) -> List<Doubt> {
  claim result.is_empty() == is_clear(self)

  var doubts = List<Doubt>()
  for span in @suspects {
    if not @has_sound_test(span, 0) { doubts.push(Doubt { need: :test_of_suspect, span }) }
  }

  for index, test in @tests {
    if test.outcome is :defect and not @has_sound_test(test.span, index + 1) {
      doubts.push(Doubt { need: :retest_of_defect, span: test.span })
    }
  }

  doubts
}

fn Review.has_sound_test(self, span: Span, first: Size) -> Bool {
  claim result == is_shown_sound(self, span, first)

  for index in first..@tests.size {
    if @tests[index].outcome is :sound and @tests[index].span.covers(span) { return true }
  }

  false
}
