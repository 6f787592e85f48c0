# Notes

## Open questions about the spec
SPEC.md is a brief, so these are our answers until the owner gives theirs.

1. **What are the limits?** The spec gives none, so the designer sets them for each pile. Unless
   they do, a cleaning inspection lasts 4 hours, the pipe has to be 2 m into the concrete, and trucks
   may be an hour apart. Check these against the contract.
2. **How little is too little concrete?** Any amount under what the designed diameter needs, with no
   tolerance.
3. **May two tests cover one range between them?** No. Suspect depths that touch or overlap are one
   range, and one test has to cover it all.
4. **Does a test that finds a defect count as covering a range?** No. What it found needs a later
   sound test, with or without a repair, or else the pile is rejected.
5. **Does an authorization outlast its cleaning inspection?** No. The first truck has to be logged
   before the inspection expires, and every time is the server's own. So a site that loses its
   connection can't enter a pour afterward with earlier times.
6. **What if a defect is found after acceptance?** It's recorded. The pile is no longer accepted, and
   its pier's release is withdrawn.

## Rules that must always hold
1. No concrete goes into a hole until its drilling, cleaning and cage are signed for, and never on an
   expired cleaning inspection.
2. No pile is accepted while a depth range with too little concrete or an unburied pipe lacks one
   sound test of that whole range.
3. No pile is accepted with a defect or a repair that hasn't been tested again since.
4. A pier proceeds only while all its required piles are accepted. Rejecting a pile never lets it
   proceed without a replacement.
5. Only an inspector signs a stop, only a tester reports a test, and only a designer decides.
6. What has been signed is never changed or lost.
