// One pile, from its design to the designer's decision.
import server/store
import ./design { Design }
import ./history { Event }
import ./hole { Hole }
import ./refusals { Refusal }

pub type Stage = preparing(Hole)

pub type Pile { pub readonly design: Design, pub readonly stage: Stage }
pub Pile is store.Row

pub fn Pile.new(design: Design) -> Pile { Pile { design, stage: :preparing(Hole()) } }

// The only way that a pile changes. Fails with a Refusal if the event can't happen now.
pub fn Pile.apply(edit self, event: Event, now: Moment) {
  match edit @stage {
    :preparing(hole) => match event {
      :inspected(inspection) => hole.inspect(@design, inspection, now)
      :authorized => hole.authorize(@design, now)
      else => fail Refusal.wrong_stage
    }
  }
}
