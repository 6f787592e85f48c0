// The people who work on the crossing.
import json { Json }

// An account has one role for good, so it can't inspect or accept its own work.
pub type Role = engineer | inspector | tester | designer
pub Role is Json

pub data Person { name: Text, role: Role }
