import ./crew { Signature }
import ./history { Event, signer_of }
import ./hole { Inspection }
import ./pile { Pile }
import ./pour { Reading }

const sample = Design { diameter_mm: 1_000, cutoff_mm: 2_000, toe_mm: 20_000 }
const truck = Reading { number: 1, volume_litres: 6_000, level_mm: 13_000, pipe_mm: 19_700 }

fn inspection(stop: Stop, passed: Bool) -> Event {
  depth_mm = if stop is :drilling { some(sample.toe_mm) } else { none }
  :inspected(Inspection { stop, passed, depth_mm })
}

const steps: List<Event> = Stop.all.map(stop => inspection(stop, true))
  + [Event.authorized]
  + Stop.all.map(stop => inspection(stop, false))

// Tries this pile, and every one that up to `left` more steps can lead to, an hour apart.
fn try_all(pile: Pile, entries: List<Entry>, left: Int) {
  now = Moment.epoch() + 1h * entries.size
  for time in [now - 90m, now, now + 2h - 1ms, now + 2h] {
    is_taken = pile.after(:poured(truck), time) is not none
    expect is_given(entries, sample, time) == is_taken
    if is_taken {
      expect check(entries, sample, time) succeeds
    } else {
      expect check(entries, sample, time) fails _
    }
  }

  if left == 0 { return }
  for event in steps {
    next = pile.after(event, now) else continue
    signed = Signature { id: "id", name: "name", role: signer_of(event), at: now }
    try_all(next, entries + [Entry { event, signed }], left - 1)
  }
}

test "the history permits the first concrete just when the hole would have" {
  try_all(Pile(sample), [], 7)
}
