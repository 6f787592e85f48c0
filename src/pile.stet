// One pile, from its design to the designer's decision.
import server/store
import ./design { Design }

pub type Pile { pub readonly design: Design }
pub Pile is store.Row

pub fn Pile.new(design: Design) -> Pile { Pile { design } }
