// A pile's pouring log, and the widths that it implies. A reading is a truck if it has concrete,
// and otherwise a sounding. `Truck` and `trucks` hold both, since they're stored and shown under
// those names.
import json { Json }
import server/store
import ./depths { Depth, Span }
import ./design { Tolerance }
import ./refusals { Refusal }

// A pile that's 3 m wide and 130 m deep takes about 150.
pub const max_readings = 1_000

// The top is more than any mixer carries, so that a stray digit is likely to be refused. Zero is a
// sounding with no truck, as after the casing is pulled.
pub type Litres = Int where 0 <= it <= 20_000

// What's measured once a truck has been emptied, or at a sounding.
pub data Reading {
  number: Int,  // from 1, so that a reading can't be logged twice or out of order
  volume_litres: Litres,
  level_mm: Depth,         // the concrete's surface
  pipe_mm: Depth? = none,  // the pipe's tip, at its highest since the previous reading
  pipe_out: Bool = false,  // The crew has taken the pipe out of the hole.
}
  where pipe_out == (pipe_mm is none), "a reading needs either pipe_mm or pipe_out, and not both",
    not pipe_out or volume_litres == 0, "only a sounding can have pipe_out"

pub Reading is Json { omits_defaults = true }

pub fn Reading.is_sounding(self) -> Bool { @volume_litres == 0 }

// The deeper of the surface and the pipe's tip, if the pipe is in the hole.
pub fn Reading.deepest(self) -> Depth {
  if @pipe_mm is some(tip) { max(@level_mm, tip) } else { @level_mm }
}

// A reading as it's logged, whether it's a truck or a sounding.
pub data Truck { reading: Reading, at: Moment }

pub type Pour { pub readonly bottom_mm: Depth, pub readonly trucks: List<Truck> }
  claim every logged in @trucks { logged.reading.level_mm <= @bottom_mm }

pub Pour is store.Row

pub fn Pour.new(bottom_mm: Depth) -> Pour { Pour { bottom_mm, trucks: [] } }

// A reading is refused only if it can't be true. One that looks bad is what the log is for.
pub fn Pour.add(edit self, reading: Reading, now: Moment) {
  claim if succeeds { @trucks == old @trucks + [Truck { reading, at: now }] }

  if reading.number != @trucks.size + 1 { fail Refusal.out_of_sequence }
  if reading.deepest() > @bottom_mm { fail Refusal.below_bottom }
  if @trucks.size >= max_readings { fail Refusal.too_many_trucks }

  @trucks.push(Truck { reading, at: now })
}

// The concrete's surface before reading `i`, counting from 0. Only the claims use this.
pub spec fn surface_before(pour: Pour, i: Int) -> Int {
  if 0 < i <= pour.trucks.size { pour.trucks[i - 1].reading.level_mm } else { pour.bottom_mm }
}

// The depth of the concrete's surface after the first `count` readings.
pub fn Pour.level_after(self, count: Int) -> Depth {
  if count == 0 { @bottom_mm } else { @trucks[count - 1].reading.level_mm }
}

pub fn Pour.level(self) -> Depth { @level_after(@trucks.size) }

pub fn Pour.has_concrete(self) -> Bool { @trucks.any(logged => not logged.reading.is_sounding()) }

// Whether the reading at this index raised the level by more than the tolerance. A sounding can, if
// the last level was wrong or the hole has caved in.
pub fn Pour.has_clear_rise(self, index: Int, tolerance: Tolerance) -> Bool {
  @level_after(index) - @trucks[index].reading.level_mm > tolerance
}

// How long the concrete at this index came after the last. A sounding and the first truck end no
// pause.
pub fn Pour.pause_before(self, index: Int) -> Duration? {
  logged = @trucks[index]
  if logged.reading.is_sounding() { return none }

  previous = try @trucks[..index].find_last_where(earlier => not earlier.reading.is_sounding())
  logged.at - @trucks[previous].at
}

pub fn Pour.check_within(self, span: Span) {
  if span.to_mm > @bottom_mm { fail Refusal.below_bottom }
}

// The depths that one reading filled, and the pile's average width over them.
pub data Band { span: Span, width_mm: Int }

// Returns none if the reading at this index has no clear rise. A sounding that has one gets a width
// of 0, since the log shows no concrete going into those depths.
pub fn Pour.band(self, index: Int, tolerance: Tolerance) -> Band? {
  if not @has_clear_rise(index, tolerance) { return none }

  reading = @trucks[index].reading
  before = @level_after(index)
  Band {
    span: Span { from_mm: reading.level_mm, to_mm: before },
    width_mm: cylinder_width(reading.volume_litres, before - reading.level_mm),
  }
}

// The diameter of a cylinder, rounded down. 355/113 is a little over pi, so that errs low too.
fn cylinder_width(volume: Litres, height_mm: Depth) -> Int {
  require height_mm > 0
  claim result >= 0 and 355 * result * result * height_mm <= 113 * 4_000_000 * volume
  claim 355 * (result + 1) * (result + 1) * height_mm > 113 * 4_000_000 * volume

  cubic_mm = volume * 1_000_000
  (4 * cubic_mm * 113 / (355 * height_mm)).isqrt()
}

// Returns none at a depth that's in no band. If the level fell and several readings filled this
// depth, it's the narrowest of their widths.
pub fn Pour.width_at(self, depth: Depth, tolerance: Tolerance) -> Int? {
  var narrowest: Int? = none
  for index in 0..@trucks.size {
    if @band(index, tolerance) is some(band) and band.span.has(depth) {
      narrowest = min(band.width_mm, narrowest else band.width_mm)
    }
  }

  narrowest
}
