// The inspection stops that a hole passes before any concrete may go in.
import json { Json }
import server/store
import ./depths { Depth }
import ./design { Design }
import ./refusals { Refusal }

pub type Stop = drilling | cleaning | cage

pub data Inspection is Json { stop: Stop, passed: Bool, depth_mm: Depth? = none }
  where if stop is :drilling { depth_mm is not none or not passed } else { depth_mm is none },
    "depth_mm is needed to pass drilling, and isn't taken at the other stops"

// The signatures that are in force. Those that were withdrawn are only in the history.
pub type Hole {
  pub readonly drilled_mm: Depth? = none,
  pub readonly cleaned_at: Moment? = none,
  pub readonly has_cage: Bool = false,
  pub readonly is_authorized: Bool = false,
}
  claim if @is_authorized {
    @drilled_mm is not none and @cleaned_at is not none and @has_cage
  }

pub Hole is store.Row

pub fn Hole.new() -> Hole {
  claim result.drilled_mm is none and result.cleaned_at is none and not result.has_cage

  Hole {}
}

pub fn Hole.inspect(edit self, design: Design, inspection: Inspection, now: Moment) {
  // Only a passed inspection of a stop signs for it, and a failed one withdraws the signature.
  claim if succeeds {
    match inspection.stop {
      :drilling =>
        (@drilled_mm is not none) == inspection.passed and @cleaned_at is none and not @has_cage
      :cleaning => @cleaned_at == (if inspection.passed { some(now) } else { none })
        and @drilled_mm == old @drilled_mm
        and @has_cage == old @has_cage
      :cage => @has_cage == inspection.passed
        and @drilled_mm == old @drilled_mm
        and @cleaned_at == old @cleaned_at
    }
  }

  claim if succeeds { not @is_authorized }

  // The depth is the one that was measured, and it reaches the designed toe.
  claim if succeeds and inspection.stop is :drilling and @drilled_mm is some(depth) {
    inspection.depth_mm == depth and depth >= design.toe_mm
  }

  match inspection.stop {
    :drilling => {
      drilled_mm = if inspection.passed { inspection.depth_mm } else { none }
      if drilled_mm is some(depth) and depth < design.toe_mm { fail Refusal.too_shallow }

      // Drilling stirs up the bottom, and can't be done with the cage in.
      self = Hole { drilled_mm }
    }
    :cleaning => {
      if inspection.passed and @drilled_mm is none { fail Refusal.drilling_unsigned }

      // The cage's signature stands, since a hole is cleaned again through the pipe.
      self = Hole {
        ..self,
        cleaned_at: if inspection.passed { now } else { none },
        is_authorized: false,
      }
    }
    :cage => {
      if inspection.passed and @cleaned_at is none { fail Refusal.cleaning_unsigned }

      self = Hole { ..self, has_cage: inspection.passed, is_authorized: false }
    }
  }
}

// Whether all three stops are signed for, and the cleaning hasn't expired.
pub spec fn is_fit_to_pour(hole: Hole, design: Design, now: Moment) -> Bool {
  hole.drilled_mm is not none
    and hole.has_cage
    and hole.cleaned_at is some(cleaned)
    and 0 <= now.micros() - cleaned.micros() < design.cleaning_valid_minutes * 60_000_000
}

pub fn Hole.cleaning_expiry(self, design: Design) -> Moment? {
  (try @cleaned_at) + 1m * design.cleaning_valid_minutes
}

// Returns what stands in the way of pouring at this time, if anything does.
pub fn Hole.obstacle(self, design: Design, now: Moment) -> Refusal? {
  claim (result is none) == is_fit_to_pour(self, design, now)

  if @drilled_mm is none { return :drilling_unsigned }
  cleaned_at = @cleaned_at else return :cleaning_unsigned
  if not @has_cage { return :cage_unsigned }

  // If the clock has been set back past the inspection, its age isn't known.
  if cleaned_at <= now and now - cleaned_at < 1m * design.cleaning_valid_minutes {
    none
  } else {
    :cleaning_expired
  }
}

pub fn Hole.authorize(edit self, design: Design, now: Moment) {
  claim succeeds == is_fit_to_pour(old self, design, now)
  claim if succeeds { self == Hole { ..old self, is_authorized: true } }

  if @obstacle(design, now) is some(refusal) { fail refusal }
  @is_authorized = true
}

// Returns the depth of the hole if the first truck may go in now. An authorization lapses with the
// cleaning inspection that it was given on.
pub fn Hole.start_pour(self, design: Design, now: Moment) -> Depth {
  claim succeeds == (@is_authorized and is_fit_to_pour(self, design, now))

  if @obstacle(design, now) is some(refusal) { fail refusal }
  if not @is_authorized { fail Refusal.not_authorized }
  @drilled_mm else panic("an authorized hole has been drilled")
}
