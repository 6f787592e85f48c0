// One pile, from its design to the designer's decision. The spec functions that its claims name,
// and the theorems that follow from them, are in pile/. Start with pile/acceptance.stet.
import server/store
import ./depths { Span }
import ./design { Design, Name, Tolerance }
import ./history { Event }
import ./hole { Hole, Stop, is_fit_to_pour }
import ./pour { Pour, Reading, Truck, surface_before }
import ./refusals { Refusal }
import ./review { Doubt, Repair, Review, Test, is_clear, is_shown_sound }
import ./runs { Fault, has_fault, holds_a_smallest, is_smallest }
import ./signs {
  Finding, Sign, adds_only_pipe_out, fills_clearly, has_added_fault, has_original_fault, is_good,
  is_range_of_run, is_range_to_pipe, is_shown_in, level_holds, spans_original_fault,
  spans_shortfall, spans_to_pipe, stops_short,
}

part pile/acceptance, pile/events, pile/theorems

pub type Stage = preparing(Hole) | pouring(Pour) | poured(Pour, Review)
pub type Verdict = undecided | accepted | rejected(replaced_by: List<Name>)

pub type Pile {
  pub readonly design: Design,
  pub readonly stage: Stage,
  pub readonly verdict: Verdict = :undecided,
}
  // Nothing that the log shows is left off the list for testing.
  claim if @stage is :poured(pour, review) {
    every i in 0..pour.trucks.size {
      if has_original_fault(pour, @design, i) {
        any span in review.suspects { spans_original_fault(span, pour, @design, i) }
      }
    }
  }
  claim if @stage is :poured(pour, review) and stops_short(pour, @design) {
    any span in review.suspects { spans_shortfall(span, pour, @design) }
  }
  // No two ranges on that list touch, so one stretch of bad concrete can't be tested in pieces.
  claim if @stage is :poured(_, review) {
    every i in 1..review.suspects.size { review.suspects[i - 1].to_mm < review.suspects[i].from_mm }
  }
  claim if @verdict is :accepted { @stage is :poured(_, review) and is_clear(review) }
  claim if @verdict is :rejected(replaced_by) { replaced_by.size >= 1 }

pub Pile is store.Row

pub fn Pile.new(design: Design) -> Pile { Pile { design, stage: :preparing(Hole()) } }

// The only way that a pile changes. Fails with a Refusal if the event can't happen now.
pub fn Pile.apply(edit self, event: Event, now: Moment) {
  // Authorizing a pour and starting it both need every signature, and a cleaning that's in date.
  claim if succeeds and event is :authorized {
    old @stage is :preparing(hole) and is_fit_to_pour(hole, @design, now)
  }

  claim if succeeds and old @stage is :preparing(hole) and @stage is not :preparing(_) {
    hole.is_authorized and is_fit_to_pour(hole, @design, now)
  }

  // With those, an authorization isn't refused, and nor is a first truck that could be true.
  claim if old @verdict is :undecided
      and old @stage is :preparing(hole)
      and is_fit_to_pour(hole, @design, now) {
    match event {
      :authorized => succeeds and @stage is :preparing(after) and after.is_authorized
      :poured(reading) => if hole.is_authorized and is_first_load(reading, hole) { succeeds }
      else => true
    }
  }

  // The pour starts when concrete goes in, and no sooner. So whatever was sent before, it's the
  // first concrete that needs those signatures.
  claim if succeeds and old @stage is :preparing(_) {
    (@stage is not :preparing(_)) == holds_concrete(self)
  }

  // Only a passed inspection of a stop signs for it, or renews the cleaning.
  claim if succeeds and @stage is :preparing(hole) {
    old @stage is :preparing(was)
      and (hole.drilled_mm is none or hole.drilled_mm == was.drilled_mm or passes(event, :drilling))
      and (hole.cleaned_at is none
        or hole.cleaned_at == was.cleaned_at
        or (passes(event, :cleaning) and hole.cleaned_at == now))
      and (not hole.has_cage or was.has_cage or passes(event, :cage))
  }

  // Only an authorization authorizes. Any inspection withdraws it, and one that fails stops the
  // pour.
  claim if succeeds and @stage is :preparing(hole) and hole.is_authorized {
    event is :authorized or (event is :rejected(_) | :tolerance_set(_) and @stage == old @stage)
  }

  claim if succeeds and event is :inspected(inspection) and not inspection.passed {
    @stage is :preparing(hole) and match inspection.stop {
      :drilling => hole.drilled_mm is none
      :cleaning => hole.cleaned_at is none
      :cage => not hole.has_cage
    }
  }

  claim if succeeds and event is :inspected(inspection) and passes(event, :drilling) {
    @stage is :preparing(hole) and hole.drilled_mm == inspection.depth_mm
  }

  // The tolerance can be set until the log has a reading, and that changes nothing else. No other
  // event touches the design.
  claim if event is :tolerance_set(_) {
    succeeds == (old @verdict is :undecided and old @stage is :preparing(_))
  }

  claim if succeeds and event is :tolerance_set(new) {
    @design == Design { ..old @design, level_tolerance_mm: new.level_tolerance_mm }
      and @stage == old @stage
      and @verdict == old @verdict
  } else {
    @design == old @design
  }

  // The log is read from the depth that the inspector measured.
  claim if succeeds and @stage is :pouring(pour) | :poured(pour, _) {
    match old @stage {
      :preparing(hole) => hole.drilled_mm == pour.bottom_mm
      :pouring(was) | :poured(was, _) => was.bottom_mm == pour.bottom_mm
    }
  }

  // Finishing a pour lists its added ranges, and nothing takes one off the list.
  claim if succeeds and (event is :pour_finished or lists_added_ranges(old self)) {
    lists_added_ranges(self)
  }

  // The same goes for its short and falling runs.
  claim if succeeds and (event is :pour_finished or lists_runs(old self)) { lists_runs(self) }

  // Good concrete is never put on that list, at the finish or after it.
  claim if succeeds and event is :pour_finished { lists_only_signs(self) }
  claim if succeeds and old @stage is :poured(_, was) {
    @stage is :poured(_, review) and review.suspects == was.suspects
  }

  // A pile is accepted only by that decision, which is never refused once nothing is in doubt.
  claim if @verdict is :accepted and old @verdict is not :accepted { event is :accepted }
  claim if event is :accepted
      and old @verdict is :undecided
      and old @stage is :poured(_, review)
      and is_clear(review)
      and lists_added_ranges(old self) {
    succeeds and @verdict is :accepted
  }

  // Whatever doubts its log shows now, only a defect or the designer's own word undoes that.
  claim if old @verdict is :accepted and @verdict is not :accepted {
    event is :repair_ordered(_) | :rejected(_)
      or (event is :tested(test) and test.outcome is :defect)
  }

  // Whatever is on its list, no pile is accepted with an added range that wasn't found sound, nor
  // with one stretch of doubtful concrete that was tested in pieces.
  claim if succeeds and event is :accepted { is_tested_whole(self) }

  // A pile can be rejected at any stage, and that's final.
  claim if event is :rejected(rejection) and old @verdict is not :rejected(_) {
    succeeds
      and @verdict is :rejected(names)
      and names == rejection.replacements.map(plan => plan.name)
  }

  claim if old @verdict is :rejected(_) { fails and self == old self }

  // The log and the tests are exactly what was reported, with nothing dropped or made up.
  claim if succeeds {
    if event is :poured(reading) {
      trucks_of(self) == trucks_of(old self) + [Truck { reading, at: now }]
    } else {
      trucks_of(self) == trucks_of(old self)
    }
  }

  claim if succeeds {
    if event is :tested(test) {
      tests_of(self) == tests_of(old self) + [test]
    } else {
      tests_of(self) == tests_of(old self)
    }
  }

  // An order to repair is kept, and only word that it's done can change it.
  claim if succeeds {
    match event {
      :repair_ordered(order) =>
        repairs_of(self) == repairs_of(old self) + [Repair { span: order.span }]
      :repaired(done) => repairs_of(self).size == repairs_of(old self).size
        and every i in 0..repairs_of(self).size {
          was = repairs_of(old self)[i]
          repairs_of(self)[i].span == was.span
            and if i + 1 == done.repair {
              repairs_of(self)[i].tests_before == tests_of(self).size
            } else {
              repairs_of(self)[i] == was
            }
        }
      else => repairs_of(self) == repairs_of(old self)
    }
  }

  if @verdict is :rejected(_) { fail Refusal.pile_rejected }

  match event {
    :designed(_) | :released => fail Refusal.wrong_stage
    :tolerance_set(new) => @set_tolerance(new.level_tolerance_mm)
    :inspected(inspection) => {
      var hole = @hole()
      hole.inspect(@design, inspection, now)
      @stage = :preparing(hole)
    }
    :authorized => {
      var hole = @hole()
      hole.authorize(@design, now)
      @stage = :preparing(hole)
    }
    :poured(reading) => @log_truck(reading, now)
    :pour_finished => @finish_pour()
    :tested(_) | :repair_ordered(_) | :repaired(_) => @follow_up(event)
    :accepted => @accept()
    :rejected(rejection) => @verdict = :rejected(rejection.replacements.map(plan => plan.name))
  }
}

// The pile as this event would leave it, or none if the event would be refused.
pub fn Pile.after(self, event: Event, now: Moment) -> Pile? {
  var pile = copy self
  pile.apply(event, now) catch _ { return none }
  pile
}

fn Pile.hole(self) -> Hole {
  :preparing(hole) = @stage else fail Refusal.wrong_stage
  hole
}

// It's too late once the log has a reading, so that nobody can excuse a pour after seeing it.
fn Pile.set_tolerance(edit self, tolerance: Tolerance) {
  if @stage is not :preparing(_) { fail Refusal.wrong_stage }

  @design.level_tolerance_mm = tolerance
}

fn Pile.log_truck(edit self, reading: Reading, now: Moment) {
  var pour = match @stage {
    :preparing(hole) => Pour(hole.start_pour(@design, now))
    :pouring(so_far) => so_far
    :poured(_, _) => fail Refusal.wrong_stage
  }

  pour.add(reading, now)
  if not pour.has_concrete() { fail Refusal.no_concrete_yet }
  @stage = :pouring(pour)
}

fn Pile.finish_pour(edit self) {
  claim if succeeds { lists_added_ranges(self) }
  claim if succeeds { lists_runs(self) }
  claim if succeeds { lists_only_signs(self) }

  :pouring(pour) = @stage else fail Refusal.wrong_stage
  findings = signs.in_finished_log(pour, @design)
  suspects = depths.merge(findings.map(found => found.span))
  prove every found in findings {
    any span in suspects { span.covers(found.span) }
  }

  prove every fault: Fault, first: Int, end: Int {
    if is_smallest(pour, @design, fault, first, end) {
      any span in suspects { spans_run(span, pour, first, end) }
    }
  } by {
    prove signs.reports(findings, pour, @design, fault, first, end)
  }

  @stage = :poured(pour, Review(suspects))
}

// Takes a test, or a repair's order or completion.
fn Pile.follow_up(edit self, event: Event) {
  :poured(pour, so_far) = @stage else fail Refusal.wrong_stage
  var review = so_far
  match event {
    :tested(test) => {
      pour.check_within(test.span)
      review.add_test(test)
    }
    :repair_ordered(order) => {
      pour.check_within(order.span)
      review.order_repair(order.span)
    }
    :repaired(done) => review.finish_repair(done.repair)
    else => panic("that isn't a test or a repair")
  }

  // A defect or an order to repair reopens a pile that was accepted.
  verdict: Verdict = if review.doubts().is_empty() { @verdict } else { :undecided }
  self = Pile { design: @design, stage: :poured(pour, review), verdict }
}

fn Pile.accept(edit self) {
  if @stage is not :poured(_, _) { fail Refusal.wrong_stage }
  if @verdict is :accepted { fail Refusal.already_accepted }
  if not @doubts().is_empty() { fail Refusal.doubts_remain }

  @verdict = :accepted
}

// All that stands in the way of accepting a finished pour.
pub fn Pile.doubts(self) -> List<Doubt> {
  claim if @stage is :poured(_, review) and result.is_empty() {
    is_clear(review) and is_tested_whole(self)
  }

  claim if @stage is :poured(_, review) and is_clear(review) and lists_added_ranges(self) {
    result.is_empty()
  }

  // Reading the log again adds no doubt, unless an added range is missing from the list.
  claim if @stage is :poured(_, review) and lists_added_ranges(self) { result == review.doubts() }

  :poured(pour, review) = @stage else return []
  unlisted = unlisted_ranges(pour, @design, review.suspects)
  in_full = if unlisted.is_empty() { review } else { review.with_suspects(unlisted) }
  prove spans_added_ranges(in_full.suspects, pour, @design)
  proof separate_ranges_are_whole(self, in_full.suspects)
  in_full.doubts()
}

// The added ranges that aren't on this list, as when an earlier version finished the pour.
fn unlisted_ranges(pour: Pour, design: Design, suspects: [Span]) -> List<Span> {
  claim spans_added_ranges(suspects + result, pour, design)

  // A list that lacks nothing gains nothing.
  claim if spans_added_ranges(suspects, pour, design) and every i in 0..pour.trucks.size {
    if has_original_fault(pour, design, i) {
      any span in suspects { spans_original_fault(span, pour, design, i) }
    }
  } {
    result.is_empty()
  }

  findings = signs.in_log(pour, design)
  prove every range: Span {
    if is_added_range(range, pour, design) {
      any found in findings { may_be_unlisted(found.sign) and found.span.covers(range) }
    }
  }

  prove every found in findings {
    if may_be_unlisted(found.sign) {
      is_added_range(found.span, pour, design) or any i in 0..pour.trucks.size {
        has_original_fault(pour, design, i) and every span: Span {
          if spans_original_fault(span, pour, design, i) { span.covers(found.span) }
        }
      }
    }
  }

  unlisted = findings
    .filter(found => {
      may_be_unlisted(found.sign) and not suspects.any(span => span.covers(found.span))
    })
    .map(found => found.span)
  prove every found in findings {
    if may_be_unlisted(found.sign) {
      any span in suspects + unlisted { span.covers(found.span) }
    }
  }

  unlisted
}

// Whether a finding with this sign can have an added range. Every version listed each short run in
// full, and a pour that stopped short, so a stored list never lacks those two.
table may_be_unlisted(sign: Sign) -> Bool {
  :unburied_pipe or :long_pause or :level_fell or :no_rise => true
  :too_little_concrete or :below_cutoff                    => false
}

// A rejected pile doesn't, since its replacements do that in its place.
pub fn Pile.holds_up_pier(self) -> Bool { @verdict is :undecided }

pub fn Pile.pour(self) -> read Pour? {
  match @stage {
    :preparing(_) => none
    :pouring(pour) | :poured(pour, _) => pour
  }
}

pub fn Pile.has_concrete(self) -> Bool {
  claim result == holds_concrete(self)

  @pour()?.has_concrete() == true
}
