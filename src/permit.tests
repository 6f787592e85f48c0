import ./crew { Signature }
import ./history { Event, signer_of }
import ./pile { Pile }
import ./samples { inspection_of, reading_of, sample, truck_a }

const steps: List<Event> = Stop.all.map(stop => Event.inspected(inspection_of(stop)))
  + [Event.authorized]
  + Stop.all.map(stop => Event.inspected(inspection_of(stop, passed: false)))

// Tries this pile, and every one that up to `left` more steps can lead to, an hour apart.
fn try_all(pile: Pile, entries: List<Entry>, left: Int) {
  now = Moment.epoch() + 1h * entries.size
  for time in [now - 90m, now, now + 2h - 1ms, now + 2h] {
    is_taken = pile.after(:poured(reading_of(1, truck_a)), time) is not none
    expect is_given(entries, sample, time) == is_taken
    if is_taken {
      expect check(entries, sample, time) succeeds
    } else {
      expect check(entries, sample, time) fails _
    }
  }

  if left == 0 { return }
  for event in steps {
    next = pile.after(event, now) else continue
    signed = Signature { id: "id", name: "name", role: signer_of(event), at: now }
    try_all(next, entries + [Entry { event, signed }], left - 1)
  }
}

test "the history permits the first concrete just when the hole would have" {
  try_all(Pile(sample), [], 7)
}
