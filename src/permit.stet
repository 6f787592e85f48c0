// What a pile's history says about its first concrete. A pour that an earlier version stored may
// have been started by a sounding, and the hole's signatures are then only in the history.
import ./design { Design }
import ./history { Entry }
import ./hole { Hole, Stop }

// The rule on the stored data uses the next few definitions, which share nothing with Hole.

// Entry `i` passed this stop, and neither that stop nor the drilling has been inspected since.
fn stands(entries: [Entry], i: Int, stop: Stop) -> Bool {
  0 <= i < entries.size
    and entries[i].event is :inspected(inspection)
    and inspection.stop == stop
    and inspection.passed
    and every j in i + 1..entries.size {
      not (entries[j].event is :inspected(later)
        and (later.stop == stop or later.stop is :drilling))
    }
}

// Entry `i` is an authorization, and nothing has been inspected since.
fn authorizes(entries: [Entry], i: Int) -> Bool {
  0 <= i < entries.size
    and entries[i].event is :authorized
    and every j in i + 1..entries.size { entries[j].event is not :inspected(_) }
}

// The entries have an authorization and all three stops, and the cleaning hasn't expired.
pub fn is_given(entries: [Entry], design: Design, now: Moment) -> Bool {
  (any i in 0..entries.size { authorizes(entries, i) })
    and (any i in 0..entries.size { stands(entries, i, :drilling) })
    and (any i in 0..entries.size { stands(entries, i, :cage) })
    and any i in 0..entries.size {
      stands(entries, i, :cleaning)
        and 0
          <= now.micros() - entries[i].signed.at.micros()
          < design.cleaning_valid_minutes * 60_000_000
    }
}

// Fails with the Refusal that a first truck would get, if it would get one.
pub fn check(entries: [Entry], design: Design, now: Moment) {
  claim if succeeds { is_given(entries, design, now) }

  var hole = Hole()
  for done, entry in entries {
    invariant if hole.is_authorized {
      any i in 0..done { authorizes(entries[..done], i) }
    }

    invariant if hole.drilled_mm is not none {
      any i in 0..done { stands(entries[..done], i, :drilling) }
    }

    invariant if hole.has_cage {
      any i in 0..done { stands(entries[..done], i, :cage) }
    }

    invariant if hole.cleaned_at is some(at) {
      any i in 0..done {
        stands(entries[..done], i, :cleaning) and entries[i].signed.at == at
      }
    }

    match entry.event {
      :inspected(inspection) => hole.inspect(design, inspection, entry.signed.at)
      :authorized => hole.authorize(design, entry.signed.at)
      else => {}
    }
  }

  _ = hole.start_pour(design, now)
}
