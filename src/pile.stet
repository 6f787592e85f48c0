// One pile, from its design to the designer's decision. The spec functions that its claims name,
// and the theorems that follow from them, are in pile/. Start with pile/acceptance.stet.
import server/store
import ./depths { Span }
import ./design { Design, Name, Tolerance }
import ./history { Event }
import ./hole { Hole, Inspection, Stop, is_fit_to_pour }
import ./pour { Pour, Reading, Truck, surface_before }
import ./refusals { Refusal }
import ./review { Doubt, Repair, Review, Test, is_clear, is_shown_sound }
import ./runs { Fault, has_fault, holds_a_smallest, is_smallest }
import ./signs {
  Finding, Sign, adds_only_pipe_out, fills_clearly, has_added_fault, has_original_fault, is_good,
  is_range_of_run, is_range_to_pipe, is_shown_in, level_holds, spans_original_fault,
  spans_shortfall, spans_to_pipe, stops_short,
}

part pile/acceptance, pile/events, pile/theorems

pub type Stage = preparing(Hole) | pouring(Pour) | poured(Pour, Review)
pub type Verdict = undecided | accepted | rejected(replaced_by: List<Name>)

pub type Pile {
  pub readonly design: Design,
  pub readonly stage: Stage,
  pub readonly verdict: Verdict = :undecided,
}
  // Nothing that the log shows is left off the list for testing.
  claim if @stage is :poured(pour, review) {
    every i in 0..pour.trucks.size {
      if has_original_fault(pour, @design, i) {
        any span in review.suspects { spans_original_fault(span, pour, @design, i) }
      }
    }
  }
  claim if @stage is :poured(pour, review) and stops_short(pour, @design) {
    any span in review.suspects { spans_shortfall(span, pour, @design) }
  }
  // No two ranges on that list touch, so one stretch of bad concrete can't be tested in pieces.
  claim if @stage is :poured(_, review) {
    every i in 1..review.suspects.size { review.suspects[i - 1].to_mm < review.suspects[i].from_mm }
  }
  claim if @verdict is :accepted { @stage is :poured(_, review) and is_clear(review) }
  claim if @verdict is :rejected(replaced_by) { replaced_by.size >= 1 }

pub Pile is store.Row

pub fn Pile.new(design: Design) -> Pile { Pile { design, stage: :preparing(Hole()) } }

// The only way that a pile changes. Fails with a Refusal if the event can't happen now.
pub fn Pile.apply(edit self, event: Event, now: Moment) {
  // The stops and the authorization.
  claim if succeeds { pours_only_when_fit(old self, self, event, now) }
  claim if succeeds { signs_only_passed_stops(old self, self, event, now) }
  claim if succeeds { is_authorized_only_as_signed(old self, self, event) }
  claim if succeeds and event is :inspected(inspection) { shows_inspection(self, inspection) }

  // The tolerance can be set until the log has a reading. No other event touches the design.
  claim if event is :tolerance_set(_) {
    succeeds == (old @verdict is :undecided and old @stage is :preparing(_))
  }

  claim if succeeds and event is :tolerance_set(new) {
    changes_only_tolerance(old self, self, new.level_tolerance_mm)
  } else {
    @design == old @design
  }

  // The log, and the review of it.
  claim if succeeds { keeps_drilled_bottom(old self, self) }
  claim if succeeds { holds_what_was_reported(old self, self, event, now) }
  claim if succeeds { keeps_repairs(old self, self, event) }
  claim if succeeds { lists_just_the_signs(old self, self, event) }

  // An acceptance needs every range tested whole, even one that isn't on the pile's list. A
  // rejection is final.
  claim if succeeds and event is :accepted { is_tested_whole(self) }
  claim is_accepted_only_as_signed(old self, self, event)
  claim if old @verdict is :rejected(_) { fails and self == old self }

  claim if is_ready_for(old self, event, now) { succeeds and shows_step(self, event) }

  if @verdict is :rejected(_) { fail Refusal.pile_rejected }

  match event {
    :designed(_) | :released => fail Refusal.wrong_stage
    :tolerance_set(new) => @set_tolerance(new.level_tolerance_mm)
    :inspected(inspection) => {
      var hole = @hole()
      hole.inspect(@design, inspection, now)
      @stage = :preparing(hole)
    }
    :authorized => {
      var hole = @hole()
      hole.authorize(@design, now)
      @stage = :preparing(hole)
    }
    :poured(reading) => @log_reading(reading, now)
    :pour_finished => @finish_pour()
    :tested(_) | :repair_ordered(_) | :repaired(_) => @follow_up(event)
    :accepted => @accept()
    :rejected(rejection) => @verdict = :rejected(rejection.replacements.map(plan => plan.name))
  }
}

// The pile as this event would leave it, or none if the event would be refused.
pub fn Pile.after(self, event: Event, now: Moment) -> Pile? {
  var pile = copy self
  pile.apply(event, now) catch _ { return none }
  pile
}

fn Pile.hole(self) -> Hole {
  :preparing(hole) = @stage else fail Refusal.wrong_stage
  hole
}

// It's too late once the log has a reading, so that nobody can excuse a pour after seeing it.
fn Pile.set_tolerance(edit self, tolerance: Tolerance) {
  if @stage is not :preparing(_) { fail Refusal.wrong_stage }

  @design.level_tolerance_mm = tolerance
}

fn Pile.log_reading(edit self, reading: Reading, now: Moment) {
  var pour = match @stage {
    :preparing(hole) => Pour(hole.start_pour(@design, now))
    :pouring(so_far) => so_far
    :poured(_, _) => fail Refusal.wrong_stage
  }

  pour.add(reading, now)
  if not pour.has_concrete() { fail Refusal.no_concrete_yet }
  @stage = :pouring(pour)
}

fn Pile.finish_pour(edit self) {
  claim if succeeds { lists_added_ranges(self) }
  claim if succeeds { lists_runs(self) }
  claim if succeeds { lists_only_signs(self) }

  :pouring(pour) = @stage else fail Refusal.wrong_stage
  findings = signs.in_finished_log(pour, @design)
  suspects = depths.merge(findings.map(found => found.span))
  prove every found in findings {
    any span in suspects { span.covers(found.span) }
  }

  prove every fault: Fault, first: Int, end: Int {
    if is_smallest(pour, @design, fault, first, end) {
      any span in suspects { spans_run(span, pour, first, end) }
    }
  } by {
    prove signs.reports(findings, pour, @design, fault, first, end)
  }

  @stage = :poured(pour, Review(suspects))
}

// Takes a test, or a repair's order or completion.
fn Pile.follow_up(edit self, event: Event) {
  :poured(pour, so_far) = @stage else fail Refusal.wrong_stage
  var review = so_far
  match event {
    :tested(test) => {
      pour.check_within(test.span)
      review.add_test(test)
    }
    :repair_ordered(order) => {
      pour.check_within(order.span)
      review.order_repair(order.span)
    }
    :repaired(done) => review.finish_repair(done.repair)
    else => panic("that isn't a test or a repair")
  }

  // A defect or an order to repair reopens a pile that was accepted.
  verdict: Verdict = if review.doubts().is_empty() { @verdict } else { :undecided }
  self = Pile { design: @design, stage: :poured(pour, review), verdict }
}

fn Pile.accept(edit self) {
  if @stage is not :poured(_, _) { fail Refusal.wrong_stage }
  if @verdict is :accepted { fail Refusal.already_accepted }
  if not @doubts().is_empty() { fail Refusal.doubts_remain }

  @verdict = :accepted
}

// All that stands in the way of accepting a finished pour.
pub fn Pile.doubts(self) -> List<Doubt> {
  claim if @stage is :poured(_, review) and result.is_empty() {
    is_clear(review) and is_tested_whole(self)
  }

  claim if @stage is :poured(_, review) and is_clear(review) and lists_added_ranges(self) {
    result.is_empty()
  }

  // Reading the log again adds no doubt, unless an added range is missing from the list.
  claim if @stage is :poured(_, review) and lists_added_ranges(self) { result == review.doubts() }

  :poured(pour, review) = @stage else return []
  unlisted = unlisted_ranges(pour, @design, review.suspects)
  in_full = if unlisted.is_empty() { review } else { review.with_suspects(unlisted) }
  proof separate_ranges_are_whole(self, in_full.suspects)
  in_full.doubts()
}

// The added ranges that aren't on this list, as when an earlier version finished the pour.
fn unlisted_ranges(pour: Pour, design: Design, suspects: [Span]) -> List<Span> {
  claim spans_added_ranges(suspects + result, pour, design)

  // A list that lacks nothing gains nothing.
  claim if spans_added_ranges(suspects, pour, design) and every i in 0..pour.trucks.size {
    if has_original_fault(pour, design, i) {
      any span in suspects { spans_original_fault(span, pour, design, i) }
    }
  } {
    result.is_empty()
  }

  findings = signs.in_log(pour, design)
  prove every range: Span {
    if is_added_range(range, pour, design) {
      any found in findings { may_be_unlisted(found.sign) and found.span.covers(range) }
    }
  }

  prove every found in findings {
    if may_be_unlisted(found.sign) {
      is_added_range(found.span, pour, design) or any i in 0..pour.trucks.size {
        has_original_fault(pour, design, i) and every span: Span {
          if spans_original_fault(span, pour, design, i) { span.covers(found.span) }
        }
      }
    }
  }

  unlisted = findings
    .filter(found => {
      may_be_unlisted(found.sign) and not suspects.any(span => span.covers(found.span))
    })
    .map(found => found.span)
  prove every found in findings {
    if may_be_unlisted(found.sign) {
      any span in suspects + unlisted { span.covers(found.span) }
    }
  }

  unlisted
}

// Whether a finding with this sign can have an added range. Every version listed each short run in
// full, and a pour that stopped short, so a stored list never lacks those two.
table may_be_unlisted(sign: Sign) -> Bool {
  :unburied_pipe or :long_pause or :level_fell or :no_rise => true
  :too_little_concrete or :below_cutoff                    => false
}

// A rejected pile doesn't, since its replacements do that in its place.
pub fn Pile.holds_up_pier(self) -> Bool { @verdict is :undecided }

pub fn Pile.pour(self) -> read Pour? {
  match @stage {
    :preparing(_) => none
    :pouring(pour) | :poured(pour, _) => pour
  }
}

// Only an earlier version could store such a pile, since a pour now has to start with concrete.
pub fn Pile.has_only_soundings(self) -> Bool { @pour() is some(pour) and not pour.has_concrete() }

pub fn Pile.has_concrete(self) -> Bool {
  claim result == holds_concrete(self)

  @pour()?.has_concrete() == true
}
