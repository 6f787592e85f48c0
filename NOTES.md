# Notes

## Open questions about the spec
1. **May a key be used again for a different request, once a day has passed?** It could before, and the
   ticket speaks only of repeats. It now gets 409 `key_reused`, as it does within the day, since a repeat
   whose JSON is laid out differently would otherwise be signed again. So a device mustn't start its keys
   afresh each day.

## Settled questions
SPEC.md is a brief, and the owner has confirmed these answers. A reading's *disturbed range* runs from
the higher of the levels before and after it, down to the deepest of those levels and the pipe's tip.
It has a *clear rise* if it raises the level by more than the pile's tolerance. A *run* is one or more
consecutive readings, soundings included, from the level before its first to the level after its last.

1. **What are the limits?** The spec gives none, so the designer sets them for each pile. Unless
   they do, a cleaning inspection lasts 4 hours, the pipe has to be 2 m into the concrete, and trucks
   may be an hour apart.
2. **How little is too little concrete, and what's a falling level?** A run is *short* if its litres are
   less than the designed diameter needs for its rise less the tolerance, and *falls* if it ends deeper
   than it began by more than the tolerance. That's the design's `level_tolerance_mm`, from 0 (the
   default) to 500, and it's given once for a run, however long. A short run with no smaller one inside
   it gets `too_little_concrete` between its two levels. A falling run likewise gets `level_fell`, from
   its higher level down to the drilled bottom, since the log can't say where the concrete went.
   The finding belongs to the run's last reading. Such runs may overlap.
3. **May two tests cover one range between them?** No. Suspect depths that touch or overlap are one
   range, and one test has to cover it all.
4. **Does a test that finds a defect count as covering a range?** No. What it found needs a later
   sound test, with or without a repair, or else the pile is rejected.
5. **Does an authorization outlast its cleaning inspection?** No. The first truck has to be logged
   before the inspection expires, and every time is the server's own. So a site that loses its
   connection can't enter a pour afterward with earlier times.
6. **What if a defect is found after acceptance?** It's recorded. The pile is no longer accepted, and
   its pier's release is withdrawn.
7. **Does a pulled pipe put later trucks in doubt?** Yes. Any reading whose own pipe is out, or isn't
   deep enough in the concrete, starts that doubt, even a truck with a clear rise. Each later truck with
   concrete gets `unburied_pipe` too, over its own disturbed range, whether or not it raises the level.
   A top-up isn't spared. The doubt goes on through the first later truck that has a clear rise, and
   nothing else cancels it. A truck doesn't start it merely by inheriting the sign, or by question 9.
   No reading gets the sign twice.
8. **Is a truck with no clear rise suspect?** Yes, if its level is deeper than the cutoff.
   It gets `no_rise` over its disturbed range, last among its findings. A sounding never does.
9. **Does the pipe have to start near the bottom?** Yes. A first truck whose pipe was more than 500 mm
   above the drilled bottom gets `unburied_pipe`, over its disturbed range.
10. **Is an accepted pile reopened if today's rules find more in its log?** No. It stays accepted, and
    its pier can stay released or be released. Its `doubts` show each new range until that's found
    sound, so look for accepted piles that have any. The designer can order a repair or reject it.
11. **How is a stored pour that opens with a sounding judged?** As it always was. The sounding and the
    first truck get `unburied_pipe`, even if that truck was good. Nothing says whether the truck came
    on an expired cleaning, and a pour with no concrete at all can be finished, tested and accepted.

## Rules that must always hold
1. A pile's first concrete goes in only on an authorization, with its drilling, cleaning and cage
   signed for and the cleaning in date, whatever was sent before it.
2. No pile is accepted while a depth range with too little concrete, an unburied pipe or a falling
   level, or one that the pour stopped short of, lacks one sound test of that whole range. Rule 3 has
   the other two ways to get `unburied_pipe`, and the concrete under a fall. Small errors can't add up
   unnoticed: however the concrete is divided into readings, every short or falling run is or contains
   a run with that finding.
3. No pile is newly accepted while the disturbed range of a truck lacks one sound test of all of it, if
   that truck ended a long pause, was poured while a pulled pipe's doubt carried, had no clear rise
   and left the level below the cutoff, or was the first and had its pipe over 500 mm up. Nor while the
   range of a `level_fell` does, down to the drilled bottom. That's so whenever it was poured, and however
   many soundings were logged. A sounding with `pipe_out` counts as a pulled pipe here.
4. No pile is accepted with a defect or a repair that hasn't been tested again since.
5. A pier proceeds only while all its required piles are accepted. Rejecting a pile never lets it
   proceed without a replacement. Each release is an engineer's entry in the pier's history.
6. Only an inspector signs a stop, only a tester reports a test, and only a designer decides.
7. What has been signed takes effect, and is never changed or lost. No pier or pile is removed. A change
   in how logs are read never undoes a designer's decision.
8. Good concrete, which has none of the faults in rules 2 and 3, isn't flagged. A pile or a pier that's
   ready isn't refused.
9. A log is read only with the tolerance that a designer had signed for before its first reading.
   Nothing else in a design ever changes.
10. With a tolerance of 0, each reading is judged by itself, with nothing allowed. No tolerance removes
    or narrows an `unburied_pipe`, `long_pause`, `no_rise` or `below_cutoff`.
11. A reading has either a `pipe_mm` or `pipe_out`, and only a sounding may have `pipe_out`. That sounding
    never gets `unburied_pipe`, and its level counts like any other's. So a good pour that's then sounded
    with the pipe out needs no test while the level holds, and a top that sank by more than the
    tolerance, or ended below the cutoff, still needs one.
12. One request under `/piers` is signed at most once, however late it's repeated under its
    `idempotency-key`. Nobody is refused for having used many keys.
13. Once a start has added a new admin, no earlier admin can do anything, ever again. A start that adds
    no admin shuts nobody out.

## Other rules that a user would notice
- The stops are passed in order, and drilling can't pass short of the designed toe. The pour starts
  from the drilled depth.
- A failed inspection withdraws that stop's signature. Any drilling inspection withdraws the other
  two. Cleaning again keeps the cage's.
- Any inspection withdraws the authorization. None is taken once the first truck is logged.
- A stored pour that has only soundings has a reading, so its tolerance can't be set.
- Setting a tolerance doesn't renew the cleaning. Setting the same one again is taken, and recorded.
- A replacement has the tolerance of its own plan, and not that of the pile that it replaces.
- A sounding before the first concrete gets `no_concrete_yet` only if nothing else is wrong with it.
- A stored pour that has only soundings keeps them, and takes its first concrete while its cleaning is
  in date. It can't be inspected again, so after that the designer rejects it and enters the hole as
  its replacement.
- A finished pour keeps the doubts that it was stored with, while its findings follow today's rules.
  A range of rule 3 that those doubts lack is shown as one too, joined to any range that it touches.
  If an accepted pile is reopened, it needs that range tested before it's accepted again.
- The first truck is the first reading with concrete, even in a stored pour that opens with a sounding.
  The level before the log's first reading is the drilled bottom, so a first truck can get `no_rise`.
- A truck's width is the average over the depths that it filled, rounded down, with nothing allowed
  for the cage or the pipe. So a neck much shorter than one truck's rise can be missed.
- A reading with no clear rise gives no width. Other widths are as measured, with nothing allowed for
  the tape, so one may be under the designed diameter with no finding. Where the level fell and a depth
  was filled twice, the narrower width is shown.
- The pipe is judged against the lower of the surfaces before and after a truck, or for the log's
  first reading, the one after. While its tip is within 500 mm of the bottom, it only has to be in the
  concrete.
- A sounding that gives a `pipe_mm` is judged by that alone, even after one with `pipe_out`.
- A null `pipe_mm` is the same as leaving it out. A null `pipe_out` gets 400.
- Suspect depths above the cutoff still need a test.
- A reading can't be corrected. If one hides a fault, the designer orders a repair or rejects the pile.
- Tests and repairs are taken only after the pour is finished. Neither they nor a reading may go below
  the bottom of the hole. An order to repair can't be canceled.
- A pile can be rejected at any stage, which is also how a mistaken design is put right. It then takes
  no more entries.
- An order to repair, a rejection or an added pile withdraws a pier's release, as a defect does. It
  has to be released again.
- An account keeps one role, and an admin has none of the four. An invitation lasts a week. Someone
  who forgets their password is dismissed and invited under a new name. Their signatures stand.
- A key belongs to its sender, and a request that's refused doesn't use it up.
- Names of piers and piles are case-sensitive, with up to 40 letters, digits, hyphens and underscores.
- The most allowed: 300 m of depth, 10 m of diameter, 20,000 litres in a truck, 4,000 bytes in a note,
  1,000 piles in a pier (rejected ones included), and for one pile 1,000 readings (soundings included),
  1,000 tests and 100 repairs. So a pile in a full pier can't be rejected, and one with 1,000 tests
  can't have a defect reported.
