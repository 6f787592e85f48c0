import math { pi }
import ./samples { Measured, pour_of }

// A cylinder that's 1 m wide and 1 m high holds 785.4 litres.
expect cylinder_width(786, 1_000) == 1_000
expect cylinder_width(785, 1_000) == 999
expect cylinder_width(0, 1_000) == 0

test "a width is the cylinder's, to within a millimetre below" (volume: Litres, height: Depth) {
  if height == 0 { return }

  exact = 2.0 * (F64(volume) * 1e6 / (pi * F64(height))).sqrt()
  expect exact - 1.01 <= F64(cylinder_width(volume, height)) <= exact
}

test "each depth has the width of the truck that filled it" {
  pour = pour_of([(4_000, 16_000, 19_700), (2_000, 12_000, 19_700)])
  expect pour.width_at(20_000, 0) == 1_128
  expect pour.width_at(16_001, 0) == 1_128
  expect pour.width_at(16_000, 0) == 797
  expect pour.width_at(12_000, 0) == 797
  expect pour.width_at(11_999, 0) is none
  expect pour.width_at(20_001, 0) is none
}

test "concrete that didn't raise the level doesn't count toward any width" {
  pour = pour_of([
    (4_000, 16_000, 19_700),
    (4_000, 16_000, 19_700),
    (4_000, 17_000, 19_700),
    (2_000, 13_000, 19_700),
  ])
  expect pour.band(1, 0) is none and pour.band(2, 0) is none
  expect pour.width_at(16_500, 0) == 797
}

test "a rise within the tolerance gives no width, and a clear one is taken as measured" {
  pour = pour_of([(4_000, 16_000, 19_700), (100, 15_800, 19_700), (100, 15_599, 19_700)])
  expect pour.band(1, 200) is none
  expect pour.width_at(15_900, 200) is none
  expect pour.width_at(16_000, 200) == 1_128
  expect pour.width_at(15_800, 200) == 795
}

test "a sounding with a clear rise has a width of 0" {
  pour = pour_of([(4_000, 16_000, 19_700), (0, 15_799, 19_700)])
  expect pour.width_at(15_900, 200) == 0
  expect pour.width_at(15_900, 201) is none
}

type InHole = Int where 0 <= it <= 20_000

test "every depth under the concrete has a width" (log: List<(Litres, InHole)>, depth: InHole) {
  readings: List<Measured> = log.first_items(max_readings)
    .map(((volume, level)) => { (volume, Depth(level), some(Depth(19_700))) })

  pour = pour_of(readings)
  if pour.level() < 20_000 and depth >= pour.level() { expect pour.width_at(depth, 0) is not none }
}

test "a reading that can't be true is refused" {
  var pour = pour_of([(4_000, 16_000, 19_700)])
  next = Reading { number: 2, volume_litres: 4_000, level_mm: 12_000, pipe_mm: 19_000 }
  expect pour.add(Reading { ..next, number: each(0, 1, 3) }, Moment.epoch()) fails :out_of_sequence
  expect pour.add(Reading { ..next, level_mm: 20_001 }, Moment.epoch()) fails :below_bottom
  expect pour.add(Reading { ..next, pipe_mm: 20_001 }, Moment.epoch()) fails :below_bottom
}
