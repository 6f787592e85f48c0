// One pile, from its design to the designer's decision.
import server/store
import ./design { Design }
import ./history { Event }
import ./hole { Hole, is_fit_to_pour }
import ./pour { Pour }
import ./refusals { Refusal }

pub type Stage = preparing(Hole) | pouring(Pour)

pub type Pile { pub readonly design: Design, pub readonly stage: Stage }
pub Pile is store.Row

pub fn Pile.new(design: Design) -> Pile { Pile { design, stage: :preparing(Hole()) } }

// The only way that a pile changes. Fails with a Refusal if the event can't happen now.
pub fn Pile.apply(edit self, event: Event, now: Moment) {
  // Authorizing a pour and starting it both need every signature, and a cleaning that's in date.
  claim if succeeds and event is :authorized {
    old @stage is :preparing(hole) and is_fit_to_pour(hole, @design, now)
  }

  claim if succeeds and old @stage is :preparing(hole) and @stage is not :preparing(_) {
    hole.is_authorized and is_fit_to_pour(hole, @design, now)
  }

  match edit @stage {
    :preparing(hole) => match event {
      :inspected(inspection) => hole.inspect(@design, inspection, now)
      :authorized => hole.authorize(@design, now)
      :poured(reading) => {
        var pour = Pour(hole.start_pour(@design, now))
        pour.add(reading, now)
        @stage = :pouring(pour)
      }
      else => fail Refusal.wrong_stage
    }
    :pouring(pour) => match event {
      :poured(reading) => pour.add(reading, now)
      else => fail Refusal.wrong_stage
    }
  }
}

pub fn Pile.pour(self) -> read Pour? {
  match @stage {
    :preparing(_) => none
    :pouring(pour) => pour
  }
}
