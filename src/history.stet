// The signed record of everything that's done.
import json { Json }
import ./crew { Role, Signature }
import ./design { Design }

pub type Event = designed(Design)
pub Event is Json { tag = :member("type") }

// Who may sign for each event.
pub table signer_of(event: Event) -> Role { :designed(_) => :designer }

pub data Entry is Json { event: Event, signed: Signature }
