import ./pour { Litres, Reading }
import ./samples { Measured, pipe_out, pour_of, sample, tolerant, truck_a, truck_z }

fn summary(findings: [Finding]) -> Text {
  findings.map(found => "{found.sign.name} {found.span.from_mm}-{found.span.to_mm}").join(", ")
}

fn signs_in(readings: [Measured], pause: Duration = 10m) -> Text {
  summary(in_log(pour_of(readings, pause), sample))
}

test "4 m of this pile needs 3,141.6 litres" {
  expect signs_in([(3_142, 16_000, 19_700)]) == ""
  expect signs_in([(3_141, 16_000, 19_700)]) == "too_little_concrete 16000-20000"
}

test "a bulge doesn't make up for a neck" {
  expect signs_in([(9_000, 16_000, 19_700), (3_000, 12_000, 19_000)])
    == "too_little_concrete 12000-16000"
}

test "a lifted pipe has to stay 2 m under the previous surface" {
  expect signs_in([(3_500, 16_000, 19_700), (3_500, 12_000, 18_000)]) == ""
  expect signs_in([(3_500, 16_000, 19_700), (3_500, 12_000, 17_999)]) == "unburied_pipe 12000-17999"
}

test "a pipe that was pulled out is caught though the truck buried it again" {
  expect signs_in([(3_500, 16_000, 19_700), (3_500, 12_000, 15_000)]) == "unburied_pipe 12000-16000"
}

test "a sounding that finds the level higher doesn't use up a pulled pipe's doubt" {
  expect signs_in([truck_a, (0, 13_000, 12_000), (0, 12_900, 16_000), truck_z])
    == "unburied_pipe 13000-13000, too_little_concrete 12900-13000, unburied_pipe 1000-16000"
}

test "a truck gets one unburied pipe, however many reasons it has" {
  expect signs_in([truck_a, (0, 13_000, 12_000), (0, 13_000, 12_000), (10_000, 1_000, 14_000)])
    == "unburied_pipe 13000-13000, unburied_pipe 13000-13000, unburied_pipe 1000-14000"
}

test "a pipe that's pulled while the top overflows puts the next rise in doubt" {
  expect signs_in([(17_000, 1_000, 19_700), (500, 1_000, 900), (1_000, 0, 4_000)])
    == "unburied_pipe 1000-1000, unburied_pipe 0-4000"
}

test "until the pipe is lifted it only has to be in the concrete" {
  expect signs_in([(900, 19_000, 19_500), (900, 18_000, 19_500)]) == ""
  expect signs_in([(900, 19_000, 19_499)]) == "unburied_pipe 19000-20000"
  expect signs_in([(300, 19_700, 19_700), (900, 18_700, 19_700)])
    == "unburied_pipe 19700-20000, unburied_pipe 18700-19700"
}

test "the first truck's pipe has to be within 500 mm of the drilled bottom" {
  cases: List<(Depth, Depth, Text)> = [
    (20_000, 19_499, "unburied_pipe 13000-20000"),
    (20_000, 19_500, ""),
    (20_600, 19_700, "unburied_pipe 13000-20600"),
  ]
  (bottom_mm, pipe, findings) = each(cases)
  pour = pour_of([(6_000, 13_000, pipe), truck_z], bottom_mm: bottom_mm)
  expect summary(in_finished_log(pour, sample)) == findings
}

test "a first truck whose pipe was lifted on the way can be logged as two readings" {
  expect signs_in([(15_000, 1_000, 16_000)]) == "unburied_pipe 1000-20000"
  expect signs_in([(5_000, 14_000, 19_700), (10_000, 1_500, 16_000)]) == ""
}

test "in a stored log that opens with a sounding, the first truck is the first with concrete" {
  expect signs_in([(0, 10_000, 19_700), (8_000, 1_000, 13_000)])
    == "too_little_concrete 10000-20000, unburied_pipe 1000-13000"
}

test "trucks may be an hour apart" {
  trucks: List<Measured> = [(3_500, 16_000, 19_700), (3_500, 12_000, 19_000)]
  expect signs_in(trucks, 1h) == ""
  expect signs_in(trucks, 1h + 1ms) == "long_pause 12000-19000"
}

test "trucks may be an hour apart with soundings between them" {
  readings: List<Measured> = [truck_a, (0, 13_000, 16_000), (0, 13_000, 16_000), truck_z]
  expect signs_in(readings, 20m) == ""
  expect signs_in(readings, 20m + 1ms) == "long_pause 1000-16000"
}

test "a stored log that opens with a sounding has no pause before its first truck" {
  expect signs_in([(0, 20_000, 19_700), truck_a], 2h)
    == "unburied_pipe 20000-20000, unburied_pipe 13000-20000"
}

test "a level that falls is suspect, and one that overflows isn't" {
  expect signs_in([(3_500, 16_000, 19_700), (0, 16_500, 19_000)]) == "level_fell 16000-20000"
  expect signs_in([(17_000, 0, 19_700), (2_000, 0, 4_000)]) == ""
}

test "any rise at all escapes no_rise, and a sounding never gets it" {
  expect signs_in([truck_a, (1, 13_000, 16_000)]) == "no_rise 13000-16000"
  expect signs_in([truck_a, (20_000, 12_999, 16_000)]) == ""
  expect signs_in([truck_a, (0, 13_000, 16_000)]) == ""
}

test "no_rise goes by the truck's own level, and is the last of its findings" {
  expect signs_in([(17_000, 1_000, 19_700), (500, 2_000, 5_000)]) == "level_fell 1000-20000"
  expect signs_in([(17_000, 1_000, 19_700), (500, 2_001, 3_000)], 2h)
    == "unburied_pipe 1000-3000, long_pause 1000-3000, level_fell 1000-20000, no_rise 1000-3000"
}

test "a first truck that leaves the hole empty has vanished" {
  expect signs_in([(6_000, 20_000, 19_700)]) == "unburied_pipe 20000-20000, no_rise 20000-20000"
}

test "a finished pour has to reach the cutoff" {
  expect in_finished_log(pour_of([(17_000, 2_000, 19_700)]), sample).is_empty()
  expect summary(in_finished_log(pour_of([(17_000, 2_001, 19_700)]), sample))
    == "below_cutoff 2000-2001"
}

// These add up to less than the hour that's allowed, to just that, and to more.
table Wait | time: Duration {
  brief    | 1ms
  half     | 30m
  full     | 1h
}

data Step { after: Wait, is_sounding: Bool }
type Steps = List<Step> where it.size <= 19

test "the pauses are those that the trucks would have with no soundings" (steps: Steps) {
  var sounded = Pour(20_000), plain = Pour(20_000), now = Moment.epoch()
  for step in steps {
    now += step.after.time
    level_mm = if step.is_sounding { plain.level() } else { plain.level() - 1_000 }
    volume_litres: Litres = if step.is_sounding { 0 } else { 800 }
    reading = Reading { number: sounded.trucks.size + 1, volume_litres, level_mm, pipe_mm: 19_700 }
    sounded.add(reading, now)
    if not step.is_sounding {
      plain.add(Reading { ..reading, number: plain.trucks.size + 1 }, now)
    }

    expect in_log(sounded, sample).filter(found => found.sign is :long_pause)
      == in_log(plain, sample).filter(found => found.sign is :long_pause)
  }
}

// There are few levels, so that a log often comes back to one. They're all below the cutoff.
type Metres = Int where 10 <= it <= 13
type Wandering = List<(Bool, Metres)> where it.size <= 20

test "concrete that's poured between two readings at one level puts that depth in doubt" (
  log: Wandering,
) {
  readings: List<Measured> = log.map(((is_truck, metres)) => {
    (Litres(if is_truck { 20_000 } else { 0 }), Depth(1_000 * metres), some(Depth(19_700)))
  })

  findings = in_log(pour_of(readings), sample)
  for first, (_, level, _) in readings {
    for last in first + 1..readings.size {
      if readings[last].1 == level and readings[first + 1..=last].any(reading => reading.0 > 0) {
        expect findings.any(found => found.span.has(level))
      }
    }
  }
}

// The findings of a finished pour that has these readings after `truck_a`.
fn signs_after_a(rest: List<Measured>, design: Design = tolerant) -> Text {
  summary(in_finished_log(pour_of([truck_a] + rest), design))
}

test "with a tolerance of 200 mm, a rise of 4 m needs 2,984.5 litres" {
  expect signs_after_a([(2_985, 9_000, 16_000), (7_000, 1_000, 12_000)]) == ""
  expect signs_after_a([(2_984, 9_000, 16_000), (7_000, 1_000, 12_000)])
    == "too_little_concrete 9000-13000"
  expect signs_after_a([(2_985, 9_000, 16_000), (7_000, 1_000, 12_000)], sample)
    == "too_little_concrete 9000-13000"
}

test "a run that has a smaller short run inside it gets no finding of its own" {
  expect signs_after_a([(3_000, 9_000, 16_000), (2_000, 5_000, 12_000), (4_000, 1_000, 8_000)])
    == "too_little_concrete 5000-9000"
  expect signs_after_a([(2_000, 9_000, 16_000), (3_000, 5_000, 12_000), (4_000, 1_000, 8_000)])
    == "too_little_concrete 9000-13000"
}

test "a truck with a little to spare doesn't renew the allowance" {
  cases: List<(Litres, Text)> = [(911, "too_little_concrete 4000-13000"), (912, "")]
  (litres, findings) = each(cases)
  expect signs_after_a([
    (3_000, 9_000, 16_000),
    (litres, 8_000, 12_000),
    (3_000, 4_000, 11_000),
    (3_000, 1_000, 7_000),
  ]) == findings
}

test "soundings may drift by the tolerance in all, and no more" {
  expect signs_after_a([(0, 13_200, 16_000), truck_z]) == ""
  expect signs_after_a([(0, 13_100, 16_000), (0, 13_201, 16_000), truck_z])
    == "level_fell 13000-20000"
  expect signs_after_a([(0, 12_800, 16_000), truck_z]) == ""
  expect signs_after_a([(0, 12_900, 16_000), (0, 12_799, 16_000), truck_z])
    == "too_little_concrete 12799-13000"
}

test "a truck below the cutoff has to raise the level by more than the tolerance" {
  expect signs_after_a([(6_000, 12_800, 16_000), truck_z]) == "no_rise 12800-16000"
  expect signs_after_a([(6_000, 12_799, 16_000), truck_z]) == ""
  expect signs_after_a([(10_000, 2_100, 16_000), (100, 2_000, 5_000)]) == ""
}

test "the pipe, pauses and the cutoff get no allowance" {
  expect signs_after_a([(10_000, 2_001, 14_999)])
    == "unburied_pipe 2001-14999, below_cutoff 2000-2001"
  expect summary(in_log(pour_of([(6_000, 13_000, 19_499), truck_z], 1h + 1ms), tolerant))
    == "unburied_pipe 13000-20000, long_pause 1000-16000"
}

test "a pulled pipe's doubt ends with the first truck that has a clear rise" {
  pulled: Measured = (0, 13_000, 12_000)
  expect signs_after_a([pulled, (200, 12_799, 16_000), truck_z])
    == "unburied_pipe 13000-13000, unburied_pipe 12799-16000"
  expect signs_after_a([pulled, (1, 12_999, 16_000), truck_z], sample)
    == "unburied_pipe 13000-13000, unburied_pipe 12999-16000"

  // A truck that leaves the level where it was gets the doubt, and doesn't end it.
  expect signs_after_a([pulled, (1, 13_000, 16_000), truck_z])
    == "unburied_pipe 13000-13000, unburied_pipe 13000-16000, no_rise 13000-16000, "
      + "unburied_pipe 1000-16000"
}

test "an unburied pipe at a truck carries whether or not that truck has a clear rise" {
  expect signs_after_a([(200, 12_800, 14_000), truck_z])
    == "unburied_pipe 12800-14000, no_rise 12800-14000, unburied_pipe 1000-16000"
  expect signs_after_a([(200, 12_799, 14_000), truck_z])
    == "unburied_pipe 12799-14000, unburied_pipe 1000-16000"
}

test "a sounding with the pipe out isn't checked for burial, and excuses no other reading" {
  expect signs_after_a([truck_z, (0, 1_100, pipe_out)]) == ""
  expect signs_after_a([truck_z, (0, 1_100, 0)]) == "unburied_pipe 1000-1100"
  expect signs_after_a([(10_000, 1_000, 14_999), (0, 1_100, pipe_out)])
    == "unburied_pipe 1000-14999"
  expect signs_after_a([truck_z, (0, 1_000, pipe_out), (0, 1_100, 0)]) == "unburied_pipe 1000-1100"
}

test "with the pipe out, the level still counts in runs and against the cutoff" {
  expect signs_after_a([truck_z, (0, 1_200, pipe_out)]) == ""
  expect signs_after_a([truck_z, (0, 1_100, pipe_out), (0, 1_201, pipe_out)])
    == "level_fell 1000-20000"
  expect signs_after_a([truck_z, (0, 800, pipe_out)]) == ""
  expect signs_after_a([truck_z, (0, 799, pipe_out)]) == "too_little_concrete 799-1000"
  expect signs_after_a([(10_000, 1_900, 16_000), (0, 2_001, pipe_out)]) == "below_cutoff 2000-2001"
}

test "a fall reaches from its higher level down to the drilled bottom" {
  expect signs_after_a([(0, 14_000, 17_000), (11_000, 1_000, 17_000)], sample)
    == "level_fell 13000-20000"

  overdrilled = pour_of([(6_500, 13_000, 20_300), truck_z, (0, 1_900, pipe_out)], bottom_mm: 20_600)
  expect summary(in_finished_log(overdrilled, sample)) == "level_fell 1000-20600"
}

test "a pipe that was out puts later trucks in doubt, until one has a clear rise" {
  expect signs_after_a([
    (0, 13_000, pipe_out),
    (0, 13_000, 16_000),
    (200, 12_800, 16_000),
    (5_000, 7_000, 16_000),
    (5_000, 1_000, 10_000),
  ]) == "unburied_pipe 12800-16000, no_rise 12800-16000, unburied_pipe 7000-16000"

  // A top-up above the cutoff isn't spared.
  expect signs_after_a([truck_z, (0, 1_100, pipe_out), (100, 1_000, 4_000)])
    == "unburied_pipe 1000-4000"
}

test "a truck with no rise gets a pulled pipe's doubt, and passes it on" {
  expect signs_after_a([(0, 13_000, 12_000), (500, 13_000, 16_000), truck_z], sample)
    == "unburied_pipe 13000-13000, unburied_pipe 13000-16000, no_rise 13000-16000, "
      + "unburied_pipe 1000-16000"
}

test "neither an overflow nor a sounding with the pipe out is a sign by itself" {
  expect signs_after_a([truck_z, (5_000, 1_000, 16_000)], sample) == ""
  expect signs_after_a([truck_z, (0, 1_000, pipe_out)], sample) == ""
}

test "a pipe that's a millimetre too shallow in a clear rise puts the next truck in doubt" {
  expect signs_after_a([(5_000, 7_000, 14_999), (5_000, 1_000, 10_000)], sample)
    == "unburied_pipe 7000-14999, unburied_pipe 1000-10000"
  expect signs_after_a([(5_000, 7_000, 15_000), (5_000, 1_000, 10_000)], sample) == ""
}

test "a first truck that's high off the bottom puts the next in doubt only if its pipe is shallow" {
  expect signs_in([(6_000, 13_000, 15_000), truck_z]) == "unburied_pipe 13000-20000"
  expect signs_in([(6_000, 13_000, 14_999), truck_z])
    == "unburied_pipe 13000-20000, unburied_pipe 1000-16000"
}

// A slow model of a log's findings, which tries every run. The log starts with `truck_a`, and its
// readings are 10 minutes apart.
fn modeled_signs(log: [Measured], tolerance: Int) -> Text {
  levels = [20_000] + log.map(reading => Int(reading.1))
  var signs = List<Text>(), is_carried = false, last_truck = 0
  for i, (litres, level, pipe) in log {
    (top, bottom) = (min(levels[i], level), max(levels[i], level))
    disturbed = "{top}-{max(bottom, pipe else bottom)}"
    is_clear = levels[i] - level > tolerance
    is_shallow = i > 0 and pipe is some(tip) and tip - bottom < 2_000

    for first in smallest_runs(i + 1, (from, to) => {
      355 * (levels[from] - levels[to] - tolerance) > 452 * log[from..to].sum(reading => reading.0)
    }) {
      signs.push("too_little_concrete {level}-{levels[first]}")
    }

    if is_shallow or (is_carried and litres > 0) { signs.push("unburied_pipe {disturbed}") }

    if litres > 0 {
      if i - last_truck > 6 { signs.push("long_pause {disturbed}") }
      last_truck = i
    }

    for first in smallest_runs(i + 1, (from, to) => levels[to] - levels[from] > tolerance) {
      signs.push("level_fell {levels[first]}-20000")
    }

    if litres > 0 and not is_clear and level > 2_000 { signs.push("no_rise {disturbed}") }
    is_carried = is_shallow or pipe is none or (is_carried and not (litres > 0 and is_clear))
  }

  signs.join(", ")
}

// Where each bad run that stops before `end` starts, if it's the only bad run within its bounds.
fn smallest_runs(end: Int, is_bad: fn(Int, Int) -> Bool) -> List<Int> {
  var starts = List<Int>()
  for first in 0..end {
    var bad = 0
    for from in first..end {
      for to in from + 1..=end {
        if is_bad(from, to) { bad += 1 }
      }
    }

    if bad == 1 and is_bad(first, end) { starts.push(first) }
  }

  starts
}

// 355 litres fill just 452 mm of the sample pile, so with these steps a run often ties.
type Loads = Int where 0 <= it <= 2
type Notches = Int where -2 <= it <= 9
type Allowed = Int where 0 <= it <= 4
type Pipe = buried | at_surface | out
data Move { loads: Loads, rise: Notches, pipe: Pipe }
type Moves = List<Move> where it.size <= 12

test "the findings are those of a model that tries every run" (moves: Moves, allowed: Allowed) {
  var log = [truck_a] + List<Measured>(), level = 13_000
  for move in moves {
    level -= 113 * move.rise
    log.push(match move.pipe {
      :buried => (355 * move.loads, level, 19_000)
      :at_surface => (355 * move.loads, level, level)
      :out => (0, level, pipe_out)
    })
  }

  design = Design { ..sample, level_tolerance_mm: 113 * allowed }
  expect summary(in_log(pour_of(log), design)) == modeled_signs(log, design.level_tolerance_mm)
}

type TapeError = Int where -100 <= it <= 100

// Each truck truly raises the level by 1,222 mm. The tape is off by up to 100 mm either way.
test "a sound pile that's 2.5 m wide isn't flagged for the tape's error" (errors: [TapeError; 16]) {
  var log = List<Measured>()
  for index, error in errors {
    level = 20_000 - 1_222 * (index + 1)
    log.push((6_000, level + error, min(level + 4_000, 19_700)))
  }

  design = Design { ..tolerant, diameter_mm: 2_500 }
  expect in_finished_log(pour_of(log), design).is_empty()
}
