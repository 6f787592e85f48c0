// Reads a pouring log for signs of narrowing or interrupted concrete.
import json { Json }
import ./depths { Depth, Span }
import ./design { Design }
import ./pour { Pour, surface_before }
import ./runs { Fault, has_fault, is_smallest }

// A pour starts with the pipe just clear of the bottom. Within this gap, it hasn't been lifted yet.
const starting_gap_mm = 500

pub type Sign =
  | too_little_concrete
  | unburied_pipe
  | long_pause    // The concrete may have stiffened before the next truck.
  | level_fell    // Concrete went somewhere, as into a cavity.
  | no_rise       // A truck was emptied, and the level didn't clearly come up.
  | below_cutoff  // The pour ended before it reached the top of the pile.

pub Sign is Json

pub data Finding is Json { sign: Sign, span: Span }

// The claims use the next few definitions, which share nothing with the code below them.

// Reading `i` had less concrete than a cylinder of the designed diameter needs for its rise, less
// the tolerance. This has pi itself, rounded up in the eighth place, where `has_fault` has the
// code's 355/113. That's a little larger, so whatever is starved is also short. They're kept apart
// so that the claim on Pile, which every stored pile has to meet, doesn't hang on the code's
// rounding.
spec fn is_starved(pour: Pour, design: Design, i: Int) -> Bool {
  0 <= i < pour.trucks.size and {
    rise = surface_before(pour, i) - surface_before(pour, i + 1) - design.level_tolerance_mm
    cubic_mm = pour.trucks[i].reading.volume_litres * 1_000_000
    4 * cubic_mm * 100_000_000 < 314_159_266 * design.diameter_mm * design.diameter_mm * rise
  }
}

// At reading `i` the pipe's tip was out of the concrete, or had been lifted to less than the least
// burial. A sounding with the pipe out has no tip to judge.
spec fn is_unburied(pour: Pour, design: Design, i: Int) -> Bool {
  0 <= i < pour.trucks.size and pour.trucks[i].reading.pipe_mm is some(tip) and {
    least = if pour.bottom_mm - tip > 500 { design.min_burial_mm } else { 1 }
    tip - surface_before(pour, i + 1) < least or (i > 0 and tip - surface_before(pour, i) < least)
  }
}

// The surface was deeper after reading `i` than before it, by more than the tolerance.
spec fn has_fallen(pour: Pour, design: Design, i: Int) -> Bool {
  0 <= i < pour.trucks.size
    and surface_before(pour, i + 1) - surface_before(pour, i) > design.level_tolerance_mm
}

// Reading `i` has a fault that every version of this program has put on a finished pile's list for
// testing. A stored pile is checked against this as it's read, so it can never grow. A new fault
// belongs in `has_added_fault`.
pub spec fn has_original_fault(pour: Pour, design: Design, i: Int) -> Bool {
  is_starved(pour, design, i) or is_unburied(pour, design, i) or has_fallen(pour, design, i)
}

// The span takes in every depth that the surface passed through on the way to reading `i`.
pub spec fn spans_reading(span: Span, pour: Pour, i: Int) -> Bool {
  span.from_mm <= surface_before(pour, i) <= span.to_mm
    and span.from_mm <= surface_before(pour, i + 1) <= span.to_mm
}

// Reading `i` has concrete, and came more than the limit after the last one that did.
pub spec fn ends_long_pause(pour: Pour, design: Design, i: Int) -> Bool {
  0 <= i < pour.trucks.size and pour.trucks[i].reading.volume_litres > 0 and any last in 0..i {
    pour.trucks[last].reading.volume_litres > 0
      and (every between in last + 1..i { pour.trucks[between].reading.volume_litres == 0 })
      and pour.trucks[i].at.micros() - pour.trucks[last].at.micros()
        > design.max_pause_minutes * 60_000_000
  }
}

// Reading `i` is a truck with a clear rise. A sounding may have one too, but fills nothing.
pub spec fn fills_clearly(pour: Pour, design: Design, i: Int) -> Bool {
  0 <= i < pour.trucks.size
    and pour.trucks[i].reading.volume_litres > 0
    and surface_before(pour, i) - surface_before(pour, i + 1) > design.level_tolerance_mm
}

// A pulled pipe's doubt reaches reading `i`: nothing has filled the pile clearly since a reading
// whose own pipe was unburied or out. That reading's rise doesn't count.
spec fn is_doubt_carried(pour: Pour, design: Design, i: Int) -> Bool {
  i <= pour.trucks.size and any pulled in 0..i {
    (is_unburied(pour, design, pulled) or pour.trucks[pulled].reading.pipe_out)
      and every j in pulled + 1..i { not fills_clearly(pour, design, j) }
  }
}

// Reading `i` has concrete, and comes while that doubt carries.
spec fn follows_pulled_pipe(pour: Pour, design: Design, i: Int) -> Bool {
  0 <= i < pour.trucks.size
    and pour.trucks[i].reading.volume_litres > 0
    and is_doubt_carried(pour, design, i)
}

// Reading `i` has concrete but no clear rise, and can't have overflowed the top of the pile.
spec fn has_vanished(pour: Pour, design: Design, i: Int) -> Bool {
  0 <= i < pour.trucks.size
    and pour.trucks[i].reading.volume_litres > 0
    and not fills_clearly(pour, design, i)
    and surface_before(pour, i + 1) > design.cutoff_mm
}

// Reading `i` is the first with concrete, and its pipe was over 500 mm above the drilled bottom.
spec fn starts_high(pour: Pour, i: Int) -> Bool {
  0 <= i < pour.trucks.size
    and pour.trucks[i].reading.volume_litres > 0
    and (every j in 0..i { pour.trucks[j].reading.volume_litres == 0 })
    and pour.trucks[i].reading.pipe_mm is some(tip)
    and pour.bottom_mm - tip > 500
}

// Reading `i` has a fault that was added to the rules later, so an earlier version may have left it
// off a pile's list. Each puts the reading's disturbed range in doubt.
pub spec fn has_added_fault(pour: Pour, design: Design, i: Int) -> Bool {
  ends_long_pause(pour, design, i)
    or follows_pulled_pipe(pour, design, i)
    or has_vanished(pour, design, i)
    or starts_high(pour, i)
}

// The span takes in the disturbed range of reading `i`: both its levels, and down to the pipe's
// tip.
pub spec fn spans_to_pipe(span: Span, pour: Pour, i: Int) -> Bool {
  0 <= i < pour.trucks.size
    and spans_reading(span, pour, i)
    and pour.trucks[i].reading.pipe_mm is some(tip)
    and tip <= span.to_mm
}

// The span takes in all that the first version put in doubt for reading `i`. For a fall that's only
// the depths between its two levels, and the rest is an added range.
pub spec fn spans_original_fault(span: Span, pour: Pour, design: Design, i: Int) -> Bool {
  spans_reading(span, pour, i) and if is_unburied(pour, design, i) { spans_to_pipe(span, pour, i) }
}

// The last reading leaves the surface below the top of the pile.
pub spec fn stops_short(pour: Pour, design: Design) -> Bool {
  surface_before(pour, pour.trucks.size) > design.cutoff_mm
}

// The span takes in every depth from the cutoff down to that surface.
pub spec fn spans_shortfall(span: Span, pour: Pour, design: Design) -> Bool {
  span.from_mm <= design.cutoff_mm and surface_before(pour, pour.trucks.size) <= span.to_mm
}

// The span is just the disturbed range of reading `i`.
pub spec fn is_range_to_pipe(span: Span, pour: Pour, i: Int) -> Bool {
  spans_to_pipe(span, pour, i) and pour.trucks[i].reading.pipe_mm is some(tip) and {
    (before, after) = (surface_before(pour, i), surface_before(pour, i + 1))
    span.from_mm == min(before, after) and span.to_mm == max(max(before, after), tip)
  }
}

// Slurry may have got into the concrete at reading `i`.
spec fn shows_unburied_pipe(pour: Pour, design: Design, i: Int) -> Bool {
  is_unburied(pour, design, i) or follows_pulled_pipe(pour, design, i) or starts_high(pour, i)
}

// The span starts at the higher level of the run from reading `first` to the one before `end`. It
// ends at the lower level, or for a fall at the drilled bottom.
pub spec fn is_range_of_run(span: Span, pour: Pour, fault: Fault, first: Int, end: Int) -> Bool {
  (before, after) = (surface_before(pour, first), surface_before(pour, end))
  span.from_mm == min(before, after)
    and span.to_mm == if fault is :falling { pour.bottom_mm } else { max(before, after) }
}

// Reading `i` is the last of a smallest run with this fault, whose range is the span.
spec fn ends_run(span: Span, pour: Pour, design: Design, fault: Fault, i: Int) -> Bool {
  any first in 0..=i {
    is_smallest(pour, design, fault, first, i + 1)
      and is_range_of_run(span, pour, fault, first, i + 1)
  }
}

// Reading `i` really shows this sign, over just this range.
spec fn is_shown_by(found: Finding, pour: Pour, design: Design, i: Int) -> Bool {
  0 <= i < pour.trucks.size and match found.sign {
    :too_little_concrete => ends_run(found.span, pour, design, :short, i)
    :unburied_pipe => shows_unburied_pipe(pour, design, i) and is_range_to_pipe(found.span, pour, i)
    :long_pause => ends_long_pause(pour, design, i) and is_range_to_pipe(found.span, pour, i)
    :level_fell => ends_run(found.span, pour, design, :falling, i)
    :no_rise => has_vanished(pour, design, i) and is_range_to_pipe(found.span, pour, i)
    :below_cutoff => false
  }
}

// The same for any sign in a log that's finished.
pub spec fn is_shown_in(found: Finding, pour: Pour, design: Design) -> Bool {
  if found.sign is :below_cutoff {
    stops_short(pour, design)
      and found.span.from_mm == design.cutoff_mm
      and found.span.to_mm == surface_before(pour, pour.trucks.size)
  } else {
    any i in 0..pour.trucks.size { is_shown_by(found, pour, design, i) }
  }
}

// The level ends at or above the cutoff, and no run is short or falls.
pub spec fn level_holds(pour: Pour, design: Design) -> Bool {
  not stops_short(pour, design) and every i in 0..pour.trucks.size {
    every first in 0..=i {
      not has_fault(pour, design, :short, first, i + 1)
        and not has_fault(pour, design, :falling, first, i + 1)
    }
  }
}

// A pour that nobody could fault.
pub spec fn is_good(pour: Pour, design: Design) -> Bool {
  level_holds(pour, design) and every i in 0..pour.trucks.size {
    not is_unburied(pour, design, i) and not has_added_fault(pour, design, i)
  }
}

// The log is that of `earlier`, and then any number of soundings with the pipe out.
pub spec fn adds_only_pipe_out(pour: Pour, earlier: Pour) -> Bool {
  pour.bottom_mm == earlier.bottom_mm
    and pour.trucks.size >= earlier.trucks.size
    and every i in 0..pour.trucks.size {
      if i < earlier.trucks.size {
        pour.trucks[i] == earlier.trucks[i]
      } else {
        pour.trucks[i].reading.pipe_out
      }
    }
}

// If this is a smallest run with the fault, it has its finding.
pub spec fn reports(
  findings: [Finding],
  pour: Pour,
  design: Design,
  fault: Fault,
  first: Int,
  end: Int,
) -> Bool {
  sign: Sign = if fault is :short { :too_little_concrete } else { :level_fell }
  if is_smallest(pour, design, fault, first, end) {
    any found in findings {
      found.sign == sign and is_range_of_run(found.span, pour, fault, first, end)
    }
  }
}

// The signs in the readings so far, in the order of the log.
pub fn in_log(pour: Pour, design: Design) -> List<Finding> {
  claim every i in 0..pour.trucks.size {
    if has_original_fault(pour, design, i) {
      any found in result { spans_original_fault(found.span, pour, design, i) }
    }
  }

  // No short or falling run is missed, unless there's a smaller one inside it.
  claim every fault: Fault, first: Int, end: Int {
    reports(result, pour, design, fault, first, end)
  }

  // No long pause is missed.
  claim every i in 0..pour.trucks.size {
    if ends_long_pause(pour, design, i) {
      any found in result {
        found.sign is :long_pause and spans_to_pipe(found.span, pour, i)
      }
    }
  }

  // Nor is an unburied pipe.
  claim every i in 0..pour.trucks.size {
    if shows_unburied_pipe(pour, design, i) {
      any found in result {
        found.sign is :unburied_pipe and spans_to_pipe(found.span, pour, i)
      }
    }
  }

  // Nor a truck that vanished.
  claim every i in 0..pour.trucks.size {
    if has_vanished(pour, design, i) {
      any found in result {
        found.sign is :no_rise and spans_to_pipe(found.span, pour, i)
      }
    }
  }

  // No sign is made up, or given a range that's wider than its own.
  claim every found in result {
    any i in 0..pour.trucks.size { is_shown_by(found, pour, design, i) }
  }

  // Whether a pulled pipe's doubt carries is passed along for speed. Looking back for it from every
  // truck took over ten times as long, on a log of 1,000 trucks that overflow.
  var findings = List<Finding>(), carries_doubt = false
  for index in 0..pour.trucks.size {
    invariant every fault: Fault, first: Int, end: Int {
      if end <= index { reports(findings, pour, design, fault, first, end) }
    }

    findings.extend(in_reading(pour, design, index, carries_doubt))
    carries_doubt = carries_doubt_after(pour, design, index, carries_doubt)
  }

  findings
}

// The same for a pour that's over, which also has to have reached the cutoff.
pub fn in_finished_log(pour: Pour, design: Design) -> List<Finding> {
  claim stops_short(pour, design) == any found in result {
    found.sign is :below_cutoff and spans_shortfall(found.span, pour, design)
  }

  claim every i in 0..pour.trucks.size {
    if has_added_fault(pour, design, i) {
      any found in result { spans_to_pipe(found.span, pour, i) }
    }
  }

  claim every fault: Fault, first: Int, end: Int {
    reports(result, pour, design, fault, first, end)
  }

  claim every i in 0..pour.trucks.size {
    if has_original_fault(pour, design, i) {
      any found in result { spans_original_fault(found.span, pour, design, i) }
    }
  }

  claim every found in result { is_shown_in(found, pour, design) }
  claim if is_good(pour, design) { result.is_empty() }

  var findings = in_log(pour, design)
  if pour.level() > design.cutoff_mm {
    findings.push(Finding {
      sign: :below_cutoff,
      span: Span { from_mm: design.cutoff_mm, to_mm: pour.level() },
    })
  }

  findings
}

// A tolerance excuses nothing but a little missing concrete or a slight fall.
pub proof fn no_tolerance_hides_another_sign(pour: Pour, strict: Design, lenient: Design) {
  require lenient == Design { ..strict, level_tolerance_mm: lenient.level_tolerance_mm }
  require lenient.level_tolerance_mm >= strict.level_tolerance_mm
  claim every found in in_finished_log(pour, strict) {
    found.sign is :too_little_concrete | :level_fell or any kept in in_finished_log(pour, lenient) {
      kept.sign == found.sign and kept.span.covers(found.span)
    }
  }

  prove every i in 0..pour.trucks.size {
    if follows_pulled_pipe(pour, strict, i) { follows_pulled_pipe(pour, lenient, i) }
  }

  if in_log(pour, strict) returns in_strict and in_log(pour, lenient) returns in_lenient {
    prove every found in in_strict {
      every i in 0..pour.trucks.size {
        if is_shown_by(found, pour, strict, i)
            and found.sign is :unburied_pipe | :long_pause | :no_rise {
          any kept in in_lenient { kept.sign == found.sign and kept.span.covers(found.span) }
        }
      }
    }
  }
}

// Only their levels can make such soundings spoil a good pour.
pub proof fn pipe_out_adds_no_fault(pour: Pour, earlier: Pour, design: Design) {
  require is_good(earlier, design) and adds_only_pipe_out(pour, earlier)
  claim is_good(pour, design) == level_holds(pour, design)

  prove every i in 0..pour.trucks.size { not is_unburied(pour, design, i) }
  prove every i in 0..earlier.trucks.size { not has_added_fault(pour, design, i) } by {
    prove not has_added_fault(earlier, design, i)
    prove not follows_pulled_pipe(pour, design, i)
  }
}

// The signs that one reading shows. `carries_doubt` is whether a pulled pipe's doubt reaches it.
fn in_reading(pour: Pour, design: Design, index: Int, carries_doubt: Bool) -> List<Finding> {
  require 0 <= index < pour.trucks.size
  proved require carries_doubt == is_doubt_carried(pour, design, index)
  claim if has_original_fault(pour, design, index) {
    any found in result { spans_original_fault(found.span, pour, design, index) }
  }

  claim every fault: Fault, first: Int { reports(result, pour, design, fault, first, index + 1) }
  claim ends_long_pause(pour, design, index) == any found in result { found.sign is :long_pause }
  claim shows_unburied_pipe(pour, design, index)
    == any found in result { found.sign is :unburied_pipe }
  claim has_vanished(pour, design, index) == any found in result { found.sign is :no_rise }
  claim every found in result { is_shown_by(found, pour, design, index) }

  // A sounding with the pipe out is judged only by its level.
  claim if pour.trucks[index].reading.pipe_out {
    every found in result { found.sign is :too_little_concrete | :level_fell }
  }

  // No reading gets a sign twice.
  claim every later in 0..result.size {
    every earlier in 0..later { result[earlier].sign != result[later].sign }
  }

  reading = pour.trucks[index].reading
  before = pour.level_after(index)
  after = reading.level_mm

  // Slurry or stiff concrete can be trapped anywhere from the pipe's tip up to the surface.
  disturbed = Span { from_mm: min(before, after), to_mm: max(before, reading.deepest()) }

  var findings = List<Finding>()
  if faulty_range(pour, design, :short, index) is some(span) {
    findings.push(Finding { sign: :too_little_concrete, span })
  }

  if lacks_burial(pour, design, index)
      or (carries_doubt and not reading.is_sounding())
      or was_dropped(pour, index) {
    findings.push(Finding { sign: :unburied_pipe, span: disturbed })
  }

  if pour.pause_before(index) is some(pause) and pause > 1m * design.max_pause_minutes {
    findings.push(Finding { sign: :long_pause, span: disturbed })
  }

  if faulty_range(pour, design, :falling, index) is some(span) {
    findings.push(Finding { sign: :level_fell, span })
  }

  // Crews overflow the top on purpose.
  if not reading.is_sounding()
      and not pour.has_clear_rise(index, design.level_tolerance_mm)
      and after > design.cutoff_mm {
    findings.push(Finding { sign: :no_rise, span: disturbed })
  }

  findings
}

// The range of the smallest run with this fault that ends with the reading at this index.
fn faulty_range(pour: Pour, design: Design, fault: Fault, index: Int) -> Span? {
  require 0 <= index < pour.trucks.size
  claim if result is some(span) { ends_run(span, pour, design, fault, index) }
  claim every first in 0..=index {
    if is_smallest(pour, design, fault, first, index + 1) {
      result is some(span) and is_range_of_run(span, pour, fault, first, index + 1)
    }
  }

  first = try runs.start_of_smallest(pour, design, fault, index)
  (before, after) = (pour.level_after(first), pour.level_after(index + 1))
  match fault {
    :short => Span { from_mm: after, to_mm: before }
    // The concrete went somewhere below, and the log can't say where.
    :falling => Span { from_mm: before, to_mm: pour.bottom_mm }
  }
}

fn lacks_burial(pour: Pour, design: Design, index: Int) -> Bool {
  require 0 <= index < pour.trucks.size
  claim result == is_unburied(pour, design, index)

  reading = pour.trucks[index].reading
  tip = reading.pipe_mm else return false

  // The pipe is lifted between readings, so it's judged against the surface at its lowest. Fresh
  // concrete could otherwise hide that it had been pulled out. Before the first there is no
  // surface.
  surface = if index == 0 {
    reading.level_mm
  } else {
    max(pour.level_after(index), reading.level_mm)
  }

  burial = tip - surface

  // A wide pile takes several trucks to bury the pipe in full, and it can't go any lower meanwhile.
  if is_lifted(pour, index) { burial < design.min_burial_mm } else { burial <= 0 }
}

fn is_lifted(pour: Pour, index: Int) -> Bool {
  pour.trucks[index].reading.pipe_mm is some(tip) and tip < pour.bottom_mm - starting_gap_mm
}

// A pipe that's pushed back in is full of slurry, which any concrete after it may trap, until a
// later truck has a clear rise. A sounding's rise doesn't end that doubt, since only concrete can
// flush the pipe. Returns whether it carries past the reading at this index.
fn carries_doubt_after(pour: Pour, design: Design, index: Int, carries_doubt: Bool) -> Bool {
  require 0 <= index < pour.trucks.size
  proved require carries_doubt == is_doubt_carried(pour, design, index)
  claim result == is_doubt_carried(pour, design, index + 1)

  reading = pour.trucks[index].reading
  if reading.pipe_out or lacks_burial(pour, design, index) { return true }

  carries_doubt
    and (reading.is_sounding() or not pour.has_clear_rise(index, design.level_tolerance_mm))
}

// The first concrete falls through the slurry if the pipe has been lifted already.
fn was_dropped(pour: Pour, index: Int) -> Bool {
  require 0 <= index < pour.trucks.size
  claim result == starts_high(pour, index)

  is_lifted(pour, index)
    and pour.trucks.find_where(logged => not logged.reading.is_sounding()) == index
}
