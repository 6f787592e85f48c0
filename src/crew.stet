// The people who work on the crossing.
import json { Json }

// An account has one role for good, so it can't inspect or accept its own work.
pub type Role = engineer | inspector | tester | designer
pub Role is Json

pub data Person { name: Text, role: Role }

// Who did something, and when by the server's clock.
pub data Signature is Json { id: Text, name: Text, role: Role, at: Moment }
