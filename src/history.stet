// The signed record of everything that's done.
import json { Json }
import ./crew { Role, Signature }
import ./depths { Span }
import ./design { Design, Plans, Tolerance }
import ./hole { Inspection }
import ./pour { Reading }
import ./review { Test }

pub data NewTolerance is Json { level_tolerance_mm: Tolerance }
pub data RepairOrder is Json { span: Span }
pub data RepairDone is Json { repair: Int }

// A rejection names its replacements, so that it can never leave a pier with less to wait for.
pub data Rejection is Json { replacements: Plans }

pub type Event =
  | designed(Design)
  | tolerance_set(NewTolerance)
  | inspected(Inspection)
  | authorized
  | poured(Reading)
  | pour_finished
  | tested(Test)
  | repair_ordered(RepairOrder)
  | repaired(RepairDone)
  | accepted
  | rejected(Rejection)
  | released  // of a pier. The rest are of a pile.

pub Event is Json { tag = :member("type") }

// Who may sign for each event.
pub table signer_of(event: Event) -> Role {
  :designed(_)       => :designer
  :tolerance_set(_)  => :designer
  :inspected(_)      => :inspector
  :authorized        => :engineer
  :poured(_)         => :engineer
  :pour_finished     => :engineer
  :tested(_)         => :tester
  :repair_ordered(_) => :designer
  :repaired(_)       => :engineer
  :rejected(_)       => :designer
  :released          => :engineer
  :accepted          => :designer
}

// The routes and the rules both go by that table, so this says it again from each role's side.
pub proof fn each_role_has_its_own_job(event: Event) {
  claim (signer_of(event) is :inspector) == (event is :inspected(_))
  claim (signer_of(event) is :tester) == (event is :tested(_))
  claim (signer_of(event) is :designer)
    == (event is :designed(_) | :tolerance_set(_) | :accepted | :repair_ordered(_) | :rejected(_))
}

// Remarks, such as a reason, or the number of a truck's ticket or a laboratory's report.
pub type Note = Text where it.size <= 4_000

pub data Entry is Json { event: Event, note: Note? = none, signed: Signature }

// The body of a request that has nothing else to say.
pub data Remark is Json { note: Note? = none }
