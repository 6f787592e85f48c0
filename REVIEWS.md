# Reviews

## 2027-01-09, of 051a30f
**No bug found.** Tried on the built server:
- 1,000 random logs on the edges of each rule, with tolerances and `pipe_out`, against a model written
  from NOTES.md: findings, widths, doubts, tests 1 mm too short, acceptance and release.
- 200 piles stored by each of three earlier releases (5f5de51, f6b3da7, 2f56025), then upgraded.
- A cleaning that expires and a long pause, by the real clock and across a restart.
- Strangers, wrong roles, repeated keys and invitations, Bangla names, and bad or misspelled fields.
- 150 rounds of races: one truck sent four times, a sounding against the finish, and a defect against
  the acceptance and release. Ten kills under load lost no acknowledged reading.
- A second server on the same data, and a data file that's cut short, altered or missing. Each refuses
  to start. Data reached through a link works.
- 1,000 piles, readings and tests. The slowest write took 54 ms.

### For the owner to decide
These follow NOTES.md, but could hurt. Each pile is 1,000 mm wide, cut off at 2000 and drilled to
20000, with no tolerance. Readings are (litres, level, pipe). A is (6000, 13000, 19700), and Z is
(10000, 1000, 16000).

1. **A pulled pipe can be pushed back in and poured through with no test, if the top overflows.**
   A, Z, (0, 1000, out), (5000, 1000, 16000) has no finding. It was accepted, and its pier released.
   With a last level of 999, it needs a test of 999–16000. With a `pipe_mm` of 0 in place of "out",
   a test of just 1000–1000 is enough. Should any concrete after a pulled pipe need the test?
2. **A pipe that's pulled during a truck with a clear rise puts only that rise in doubt.**
   A, (4000, 9000, 0), (7000, 1000, 16000) was accepted on a test of 9000–13000, though the pipe went
   back down to 16000. Should that doubt carry to the next truck, as a sounding's does?
3. **A truck can all but vanish.** A, (8000, 12999, 16000), Z shows a width of 100,925 mm and no
   finding, and was accepted. Should a width far over the design's be a sign?
4. **A neck can hide in one truck's average.** A, Z has no finding, and is also the log of a pile that's
   500 mm wide for a metre and 1,065 mm for the rest of Z's 12 m. Should one reading's rise be limited?
5. **A pier's page doesn't show that an accepted pile has doubts.** The first release accepted
   (6000, 13000, 17000), Z. Today that pile has the doubt 13000–20000, while its pier shows `accepted`
   and `may_proceed`. Only reading each pile finds it. Should the pier list such piles?
6. **A stored pour with no concrete can be accepted.** The first release took (0, 20000, 20000). Today
   it was finished, given one sound test, accepted and released. Should that be refused?
7. **A sounding that's missed can't be added.** After A, Z and the finish, (0, 2500, out) gets 409, and
   the pile stays `awaiting_decision`. Someone has to report a defect, order a repair or reject it.
8. **A pile in a pier of 1,000 can't be rejected.** It gets 409 `too_many_piles`.
9. **An admin can sign in every role,** by inviting four names and using their codes.
