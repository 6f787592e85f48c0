// What an event may do to a pile, in the terms that the claims on `Pile.apply` use. `before` and
// `after` are the pile on either side of the event.
part of pile

// Authorizing a pour and starting it both need every signature, and a cleaning that's in date. The
// pour starts when concrete goes in, and no sooner. So whatever was sent before, it's the first
// concrete that needs those signatures.
spec fn pours_only_when_fit(before: Pile, after: Pile, event: Event, now: Moment) -> Bool {
  :preparing(hole) = before.stage else return event is not :authorized
  has_started = after.stage is not :preparing(_)
  has_started == holds_concrete(after)
    and (if event is :authorized { is_fit_to_pour(hole, after.design, now) })
    and if has_started {
      hole.is_authorized and is_fit_to_pour(hole, after.design, now)
    }
}

// Only a passed inspection of a stop signs for it, or renews the cleaning.
spec fn signs_only_passed_stops(before: Pile, after: Pile, event: Event, now: Moment) -> Bool {
  if after.stage is :preparing(hole) {
    before.stage is :preparing(was)
      and (hole.drilled_mm is none or hole.drilled_mm == was.drilled_mm or passes(event, :drilling))
      and (hole.cleaned_at is none
        or hole.cleaned_at == was.cleaned_at
        or (passes(event, :cleaning) and hole.cleaned_at == now))
      and (not hole.has_cage or was.has_cage or passes(event, :cage))
  }
}

// Only an authorization authorizes, so any inspection withdraws it.
spec fn is_authorized_only_as_signed(before: Pile, after: Pile, event: Event) -> Bool {
  if after.stage is :preparing(hole) and hole.is_authorized {
    event is :authorized
      or (event is :rejected(_) | :tolerance_set(_) and after.stage == before.stage)
  }
}

// A failed inspection withdraws that stop's signature, and a passed drilling gives the hole the
// depth that was measured.
spec fn shows_inspection(after: Pile, inspection: Inspection) -> Bool {
  if inspection.passed {
    if inspection.stop is :drilling {
      after.stage is :preparing(hole) and hole.drilled_mm == inspection.depth_mm
    }
  } else {
    after.stage is :preparing(hole) and match inspection.stop {
      :drilling => hole.drilled_mm is none
      :cleaning => hole.cleaned_at is none
      :cage => not hole.has_cage
    }
  }
}

spec fn changes_only_tolerance(before: Pile, after: Pile, level_tolerance_mm: Tolerance) -> Bool {
  after.design == Design { ..before.design, level_tolerance_mm }
    and after.stage == before.stage
    and after.verdict == before.verdict
}

// The log is read from the depth that the inspector measured.
spec fn keeps_drilled_bottom(before: Pile, after: Pile) -> Bool {
  if after.stage is :pouring(pour) | :poured(pour, _) {
    match before.stage {
      :preparing(hole) => hole.drilled_mm == pour.bottom_mm
      :pouring(was) | :poured(was, _) => was.bottom_mm == pour.bottom_mm
    }
  }
}

// The log and the tests are exactly what was reported, with nothing dropped or made up.
spec fn holds_what_was_reported(before: Pile, after: Pile, event: Event, now: Moment) -> Bool {
  (if event is :poured(reading) {
    log_of(after) == log_of(before) + [Truck { reading, at: now }]
  } else {
    log_of(after) == log_of(before)
  })
    and if event is :tested(test) {
      tests_of(after) == tests_of(before) + [test]
    } else {
      tests_of(after) == tests_of(before)
    }
}

// An order to repair is kept, and only word that it's done can change it.
spec fn keeps_repairs(before: Pile, after: Pile, event: Event) -> Bool {
  match event {
    :repair_ordered(order) =>
      repairs_of(after) == repairs_of(before) + [Repair { span: order.span }]
    :repaired(done) => repairs_of(after).size == repairs_of(before).size
      and every i in 0..repairs_of(after).size {
        was = repairs_of(before)[i]
        repairs_of(after)[i].span == was.span
          and if i + 1 == done.repair {
            repairs_of(after)[i].tests_before == tests_of(after).size
          } else {
            repairs_of(after)[i] == was
          }
      }
    else => repairs_of(after) == repairs_of(before)
  }
}

// Finishing a pour lists its added ranges and its short and falling runs for testing, and nothing
// takes one off the list. Good concrete is never put on it, at the finish or after it.
spec fn lists_just_the_signs(before: Pile, after: Pile, event: Event) -> Bool {
  (if event is :pour_finished or lists_added_ranges(before) { lists_added_ranges(after) })
    and (if event is :pour_finished or lists_runs(before) { lists_runs(after) })
    and (if event is :pour_finished { lists_only_signs(after) })
    and if before.stage is :poured(_, was) {
      after.stage is :poured(_, review) and review.suspects == was.suspects
    }
}

// A pile is accepted only by that decision. Whatever doubts its log shows now, only a defect or the
// designer's own word undoes that.
spec fn is_accepted_only_as_signed(before: Pile, after: Pile, event: Event) -> Bool {
  match (before.verdict is :accepted, after.verdict is :accepted) {
    (false, true) => event is :accepted
    (true, false) => event is :repair_ordered(_) | :rejected(_)
      or (event is :tested(test) and test.outcome is :defect)
    else => true
  }
}

// The steps that are never refused. A hole that's fit to pour can be authorized, and then takes any
// first truck that could be true. A pile with nothing in doubt can be accepted, and a pile can be
// rejected at any stage.
spec fn is_ready_for(before: Pile, event: Event, now: Moment) -> Bool {
  match event {
    :authorized => before.verdict is :undecided
      and before.stage is :preparing(hole)
      and is_fit_to_pour(hole, before.design, now)
    :poured(reading) => before.verdict is :undecided
      and before.stage is :preparing(hole)
      and is_fit_to_pour(hole, before.design, now)
      and hole.is_authorized
      and is_first_load(reading, hole)
    :accepted => before.verdict is :undecided
      and before.stage is :poured(_, review)
      and is_clear(review)
      and lists_added_ranges(before)
    :rejected(_) => before.verdict is not :rejected(_)
    else => false
  }
}

// The pile shows this authorization or decision.
spec fn shows_step(after: Pile, event: Event) -> Bool {
  match event {
    :authorized => after.stage is :preparing(hole) and hole.is_authorized
    :accepted => after.verdict is :accepted
    :rejected(rejection) =>
      after.verdict is :rejected(names) and names == rejection.replacements.map(plan => plan.name)
    else => true
  }
}

spec fn passes(event: Event, stop: Stop) -> Bool {
  event is :inspected(inspection) and inspection.stop == stop and inspection.passed
}

spec fn is_first_load(reading: Reading, hole: Hole) -> Bool {
  reading.number == 1
    and reading.volume_litres > 0
    and hole.drilled_mm is some(bottom)
    and reading.level_mm <= bottom
    and reading.pipe_mm is some(tip)
    and tip <= bottom
}

spec fn log_of(pile: Pile) -> [Truck] {
  if pile.stage is :pouring(pour) | :poured(pour, _) { pour.trucks } else { [] }
}

spec fn holds_concrete(pile: Pile) -> Bool {
  any logged in log_of(pile) { logged.reading.volume_litres > 0 }
}

spec fn tests_of(pile: Pile) -> [Test] {
  if pile.stage is :poured(_, review) { review.tests } else { [] }
}

spec fn repairs_of(pile: Pile) -> [Repair] {
  if pile.stage is :poured(_, review) { review.repairs } else { [] }
}
