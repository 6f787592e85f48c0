import ./samples { inspection_of, sample }

const dawn = Moment.epoch()

fn Hole.mark(edit self, stop: Stop, passed: Bool = true, now: Moment = dawn) {
  @inspect(sample, inspection_of(stop, passed), now)
}

fn signed_hole() -> Hole {
  var hole = Hole()
  for stop in Stop.all { hole.mark(stop) }
  hole
}

test "the stops are passed in order" {
  var hole = Hole()
  expect hole.mark(:cleaning) fails :drilling_unsigned
  expect hole.authorize(sample, dawn) fails :drilling_unsigned
  hole.mark(:drilling)
  expect hole.mark(:cage) fails :cleaning_unsigned
  expect hole.authorize(sample, dawn) fails :cleaning_unsigned
  hole.mark(:cleaning)
  expect hole.authorize(sample, dawn) fails :cage_unsigned
  hole.mark(:cage)
  expect hole.start_pour(sample, dawn) fails :not_authorized
  hole.authorize(sample, dawn)
  expect hole.start_pour(sample, dawn) == 20_000
}

test "a hole that stops short of the toe can't pass" {
  var hole = Hole()
  expect hole.inspect(
    sample,
    Inspection { stop: :drilling, passed: true, depth_mm: 19_999 },
    dawn,
  ) fails :too_shallow
  hole.inspect(sample, Inspection { stop: :drilling, passed: false, depth_mm: 19_999 }, dawn)
  expect hole.drilled_mm is none
}

test "a cleaning expires on the dot, and takes its authorization with it" {
  var hole = signed_hole()
  hole.authorize(sample, dawn + 4h - 1ms)
  expect hole.cleaning_expiry(sample) == dawn + 4h

  late = dawn + each(4h, 24h * 36_500, -1ms)
  expect hole.start_pour(sample, late) fails :cleaning_expired
  expect hole.authorize(sample, late) fails :cleaning_expired
}

test "cleaning again keeps the cage's signature, but needs a new authorization" {
  var hole = signed_hole()
  hole.authorize(sample, dawn)
  hole.mark(:cleaning, now: dawn + 5h)
  expect hole.start_pour(sample, dawn + 5h) fails :not_authorized
  hole.authorize(sample, dawn + 5h)
}

test "a failed inspection stops the pour" {
  var hole = signed_hole()
  hole.authorize(sample, dawn)
  hole.mark(each(Stop.all), passed: false)
  expect hole.start_pour(sample, dawn) fails _
  expect hole.authorize(sample, dawn) fails _
}
