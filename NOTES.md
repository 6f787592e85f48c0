# Notes

There are no open questions about the spec.

## Rules that must always hold
These rules use a few terms:
- A *reading* is one entry in a pile's log. It's a *truck* if it has concrete, and otherwise a *sounding*.
- A reading's *disturbed range* runs from the higher of the levels before and after it, down to the
  deepest of those levels and the pipe's tip. Before the first reading, the level is the drilled bottom.
- A reading has a *clear rise* if it raises the level by more than the pile's tolerance.
- A *run* is one or more consecutive readings, from the level before its first to the level after its
  last. It's *short* if its litres are less than the designed diameter needs for its rise less the
  tolerance, and it *falls* if it ends deeper than it began by more than the tolerance.

1. A pile's first concrete goes in only on an authorization, with its drilling, cleaning and cage
   signed for and the cleaning still in date, whatever was sent before it.
2. No pile is accepted, whenever it was poured, while one of these ranges lacks one sound test of all of
   it. Ranges that touch or overlap count as one, and two tests can't cover a range between them.

   | Sign | Where the log shows it | Range |
   |-|-|-|
   | `too_little_concrete` | A short run with no smaller one inside it | Between its two levels |
   | `level_fell` | A falling run with no smaller one inside it | From its higher level down to the drilled bottom |
   | `unburied_pipe` | A reading whose `pipe_mm` isn't deep enough in the concrete | Disturbed |
   | `unburied_pipe` | Each truck after that reading or after a sounding with `pipe_out`, through the first later truck that has a clear rise. Nothing else ends that doubt | Disturbed |
   | `unburied_pipe` | A first truck whose pipe was more than 500 mm above the drilled bottom | Disturbed |
   | `long_pause` | A truck that came more than `max_pause_minutes` after the last truck | Disturbed |
   | `no_rise` | A truck with no clear rise that leaves the level deeper than the cutoff | Disturbed |
   | `below_cutoff` | A finished pour that stopped short | From the cutoff down to its surface |

   So small errors can't add up unnoticed: however the concrete is divided into readings, every short or
   falling run is or contains a run with that finding. Rule 6 covers a pile that was already accepted
   when a later version added one of these ranges.
3. No pile is accepted with a defect or a repair that hasn't had a sound test of its whole range since.
   A test that finds a defect clears nothing, and one that's reported after acceptance reopens the pile.
4. A pier proceeds only while all its required piles are accepted. Rejecting a pile never lets it
   proceed without a replacement. Each release is an engineer's entry in the pier's history.
5. Only an inspector signs a stop, only a tester reports a test, and only a designer decides.
6. What has been signed takes effect, and is never changed or lost. No pier or pile is removed. A change
   in how logs are read never undoes a designer's decision, so a pile that an earlier version accepted
   stays accepted, and its pier can stay released or be released.
7. Good concrete, which has none of the signs in rule 2, isn't flagged. A pile or a pier that's ready
   isn't refused.
8. A log is read only with the tolerance that a designer had signed for before its first reading.
   Nothing else in a design ever changes.
9. With a tolerance of 0, each reading is judged by itself, with nothing allowed. No tolerance removes
   or narrows an `unburied_pipe`, `long_pause`, `no_rise` or `below_cutoff`.
10. A reading has either a `pipe_mm` or `pipe_out`, and only a sounding may have `pipe_out`. That sounding
    never gets `unburied_pipe`, and its level counts like any other's.
11. One request under `/piers` is signed at most once, however late it's repeated under its
    `idempotency-key`, and no other request is ever taken under that key. Nobody is refused for having
    used many keys.
12. Once a start has added a new admin, no earlier admin can do anything, ever again. A start that adds
    no admin shuts nobody out.

## Other rules that a user would notice
**Before the pour**
- Drilling can't pass short of the designed toe.
- Any drilling inspection withdraws the other two signatures. Cleaning again keeps the cage's.
- No inspection is taken once the log has a reading.
- Setting a tolerance doesn't renew the cleaning. Setting the same one again is taken, and recorded.

**The log**
- Every time is the server's own, so a site that loses its connection can't enter a pour afterward with
  earlier times.
- A sounding before the first concrete gets `no_concrete_yet` only if nothing else is wrong with it.
- A null `pipe_mm` is the same as leaving it out. A null `pipe_out` gets 400.
- A reading can't be corrected. If one hides a fault, the designer orders a repair or rejects the pile.
- The pipe is judged against the lower of the surfaces before and after a reading, or for the log's
  first reading, the one after. While its tip is within 500 mm of the bottom, it only has to be in the
  concrete.
- A sounding that gives a `pipe_mm` is judged by that alone, even after one with `pipe_out`.
- A run's finding belongs to its last reading, and such runs may overlap. No reading gets a sign twice,
  and `no_rise` is the last of a truck's findings.
- A reading's width is the average over the depths that it filled, rounded down, with nothing allowed
  for the cage, the pipe or the tape. So one may be under the designed diameter with no finding, and a
  sounding with a clear rise has a width of 0. Where a depth was filled twice, the narrower width is shown.

**The decision**
- Suspect depths above the cutoff still need a test.
- Tests and repairs are taken only after the pour is finished. Neither they nor a reading may go below
  the bottom of the hole. An order to repair can't be canceled.
- A pile can be rejected at any stage, which is also how a mistaken design is put right. It then takes
  no more entries. A replacement has the tolerance of its own plan.
- A defect, an order to repair, a rejection or an added pile withdraws a pier's release. It has to be
  released again.

**Piles that an earlier version stored**
- A finished pour keeps the doubts that it was stored with, while its findings follow today's rules.
  A range of rule 2 that those doubts lack is joined to any that it touches. If an accepted pile is
  reopened, it needs that range tested before it's accepted again.
- A log may open with a sounding. Its first truck is still the first reading with concrete. That
  sounding and that truck get `unburied_pipe`, even if the truck was good, and nothing says whether it
  came on an expired cleaning.
- A pour that has only soundings keeps them, and takes its first concrete while its cleaning is in date.
  It can't be inspected again or given a tolerance, so after that the designer rejects it and enters
  the hole as its replacement.

**Accounts, names and sizes**
- An account keeps one role, and an admin has none of the four. An invitation lasts a week. Someone
  who forgets their password is dismissed and invited under a new name. Their signatures stand.
- A key belongs to its sender, and a request that's refused doesn't use it up.
- Names of piers and piles are case-sensitive, with up to 40 letters, digits, hyphens and underscores.
- The most allowed: 300 m of depth, 10 m of diameter, 20,000 litres in a truck, 4,000 bytes in a note,
  1,000 piles in a pier (rejected ones included), and for one pile 1,000 readings, 1,000 tests and
  100 repairs. So a pile with 1,000 tests can't have a defect reported.
