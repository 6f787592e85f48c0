// What has to be shown about a finished pile before the designer may accept it.
import json { Json }
import server/store
import ./depths { Span }
import ./refusals { Refusal }

// Far more than any pile has.
pub const max_tests = 1_000
pub const max_repairs = 100

pub type Method = Text where not it.is_blank() and it.size <= 100
pub type Outcome = sound | defect

pub data Test is Json { method: Method, span: Span, outcome: Outcome }

// Once it's done, `tests_before` is how many tests the pile had then. Those don't vouch for it.
pub data Repair { span: Span, tests_before: Size? = none }

pub type Review {
  pub readonly suspects: List<Span>,        // from the pouring log
  pub readonly tests: List<Test> = [],      // in the order that they were reported
  pub readonly repairs: List<Repair> = [],  // numbered from 1
}

pub Review is store.Row

pub fn Review.new(take suspects: List<Span>) -> Review { Review { suspects } }

// The same review with these ranges on its list too, each joined to any that it touches.
pub fn Review.with_suspects(self, spans: [Span]) -> Review {
  claim every span in @suspects {
    any whole in result.suspects { whole.covers(span) }
  }

  claim every span in spans {
    any whole in result.suspects { whole.covers(span) }
  }

  Review { ..self, suspects: depths.merge(@suspects + spans) }
}

pub fn Review.add_test(edit self, test: Test) {
  claim if succeeds { @tests == old @tests + [test] }

  if @tests.size >= max_tests { fail Refusal.too_many_tests }
  @tests.push(test)
}

pub fn Review.order_repair(edit self, span: Span) {
  claim if succeeds { @repairs == old @repairs + [Repair { span }] }

  if @repairs.size >= max_repairs { fail Refusal.too_many_repairs }
  @repairs.push(Repair { span })
}

pub fn Review.finish_repair(edit self, number: Int) {
  claim if succeeds { @repairs[number - 1].tests_before == @tests.size }

  if number < 1 or number > @repairs.size { fail Refusal.no_such_repair }
  if @repairs[number - 1].tests_before is not none { fail Refusal.already_repaired }
  @repairs[number - 1].tests_before = @tests.size
}

// One test, from position `first` on, found the whole span sound.
pub spec fn is_shown_sound(review: Review, span: Span, first: Int) -> Bool {
  any i in 0..review.tests.size {
    i >= first
      and review.tests[i].outcome is :sound
      and review.tests[i].span.from_mm <= span.from_mm
      and span.to_mm <= review.tests[i].span.to_mm
  }
}

pub spec fn is_clear(review: Review) -> Bool {
  (every span in review.suspects { is_shown_sound(review, span, 0) })
    and (every i in 0..review.tests.size {
      if review.tests[i].outcome is :defect { is_shown_sound(review, review.tests[i].span, i + 1) }
    })
    and (every repair in review.repairs {
      repair.tests_before is some(first) and is_shown_sound(review, repair.span, first)
    })
}

pub type Need = test_of_suspect | retest_of_defect | repair | retest_of_repair

// Something that stands in the way of acceptance.
pub data Doubt is Json { need: Need, span: Span, repair: Int? = none }

pub fn Review.doubts(self) -> List<Doubt> {
  claim result.is_empty() == is_clear(self)

  var doubts = List<Doubt>()
  for span in @suspects {
    if not @has_sound_test(span, 0) { doubts.push(Doubt { need: :test_of_suspect, span }) }
  }

  for index, test in @tests {
    if test.outcome is :defect and not @has_sound_test(test.span, index + 1) {
      doubts.push(Doubt { need: :retest_of_defect, span: test.span })
    }
  }

  for index, repair in @repairs {
    need: Need = match repair.tests_before {
      none => :repair
      some(first) => if @has_sound_test(repair.span, first) { continue } else { :retest_of_repair }
    }

    doubts.push(Doubt { need, span: repair.span, repair: index + 1 })
  }

  doubts
}

pub fn Review.has_sound_test(self, span: Span, first: Size) -> Bool {
  claim result == is_shown_sound(self, span, first)

  for index in first..@tests.size {
    if @tests[index].outcome is :sound and @tests[index].span.covers(span) { return true }
  }

  false
}
