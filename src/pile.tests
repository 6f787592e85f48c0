// An undecided pile as an earlier release may have stored it, in a stage that events can't reach
// now.
pub fn stored_pile(design: Design, take stage: Stage) -> Pile { Pile { design, stage } }
