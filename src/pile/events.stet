// What an event may do to a pile, in the terms that the claims on `Pile.apply` use.
part of pile

spec fn passes(event: Event, stop: Stop) -> Bool {
  event is :inspected(inspection) and inspection.stop == stop and inspection.passed
}

spec fn is_first_load(reading: Reading, hole: Hole) -> Bool {
  reading.number == 1
    and reading.volume_litres > 0
    and hole.drilled_mm is some(bottom)
    and reading.level_mm <= bottom
    and reading.pipe_mm is some(tip)
    and tip <= bottom
}

spec fn trucks_of(pile: Pile) -> [Truck] {
  if pile.stage is :pouring(pour) | :poured(pour, _) { pour.trucks } else { [] }
}

spec fn holds_concrete(pile: Pile) -> Bool {
  any truck in trucks_of(pile) { truck.reading.volume_litres > 0 }
}

spec fn tests_of(pile: Pile) -> [Test] {
  if pile.stage is :poured(_, review) { review.tests } else { [] }
}

spec fn repairs_of(pile: Pile) -> [Repair] {
  if pile.stage is :poured(_, review) { review.repairs } else { [] }
}
