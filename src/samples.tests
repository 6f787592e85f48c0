// The pile and the readings that most tests use.
import ./depths { Depth, Span }
import ./design { Design }
import ./hole { Inspection, Stop }
import ./pour { Litres, Pour, Reading }
import ./review { Outcome, Test }

// Each metre of this pile needs 785.4 litres.
pub const sample = Design { diameter_mm: 1_000, cutoff_mm: 2_000, toe_mm: 20_000 }
pub const tolerant = Design { ..sample, level_tolerance_mm: 200 }

// A reading's volume, level and pipe.
pub type Measured = (Litres, Depth, Depth?)

pub const pipe_out: Depth? = none

// Together these two fill the sample pile with no fault.
pub const truck_a: Measured = (6_000, 13_000, 19_700)
pub const truck_z: Measured = (10_000, 1_000, 16_000)

// This finds the level where `truck_a` left it, with the pipe well buried.
pub const sounding: Measured = (0, 13_000, 16_000)

// This comes before any concrete, which only an earlier version allowed.
pub const opening_sounding: Measured = (0, 20_000, 19_700)

pub fn reading_of(number: Int, measured: Measured) -> Reading {
  (volume_litres, level_mm, pipe_mm) = measured
  Reading { number, volume_litres, level_mm, pipe_mm, pipe_out: pipe_mm is none }
}

// A pour, from each reading and how long after the epoch it was logged.
pub fn timed_pour(readings: [(Duration, Measured)], bottom_mm: Depth = 20_000) -> Pour {
  var pour = Pour(bottom_mm)
  for index, (time, measured) in readings {
    pour.add(reading_of(index + 1, measured), Moment.epoch() + time)
  }

  pour
}

// A pour whose readings are `pause` apart.
pub fn pour_of(readings: [Measured], pause: Duration = 10m, bottom_mm: Depth = 20_000) -> Pour {
  timed_pour(List.filled_by(readings.size, i => (pause * i, readings[i])), bottom_mm)
}

// An inspection of the sample pile, which is drilled just to its toe.
pub fn inspection_of(stop: Stop, passed: Bool = true) -> Inspection {
  Inspection { stop, passed, depth_mm: if stop is :drilling { sample.toe_mm } else { none } }
}

pub fn span(from_mm: Depth, to_mm: Depth) -> Span { Span { from_mm, to_mm } }

pub fn test_of(outcome: Outcome, range: Span) -> Test {
  Test { method: "sonic logging", span: range, outcome }
}
