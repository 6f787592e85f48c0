# Bridge pile acceptance

An HTTP service that takes each bored pile of a bridge through inspection, pouring, testing and
acceptance. SPEC.md is the brief, and NOTES.md has the rules.
