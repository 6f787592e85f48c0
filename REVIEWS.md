# Reviews

## 2027-01-09, of 051a30f
**No bug found.** Tried on the built server:
- 1,000 random logs on the edges of each rule, with tolerances and `pipe_out`, against a model written
  from NOTES.md: findings, widths, doubts, tests 1 mm too short, acceptance and release.
- 200 piles stored by each of three earlier releases (5f5de51, f6b3da7, 2f56025), then upgraded.
- A cleaning that expires and a long pause, by the real clock and across a restart.
- Strangers, wrong roles, repeated keys and invitations, Bangla names, and bad or misspelled fields.
- 150 rounds of races: one truck sent four times, a sounding against the finish, and a defect against
  the acceptance and release. Ten kills under load lost no acknowledged reading.
- A second server on the same data, and a data file that's cut short, altered or missing. Each refuses
  to start. Data reached through a link works.
- 1,000 piles, readings and tests. The slowest write took 54 ms.

### For the owner to decide
These follow NOTES.md, but could hurt. Each pile is 1,000 mm wide, cut off at 2000 and drilled to
20000, with no tolerance. Readings are (litres, level, pipe). A is (6000, 13000, 19700), and Z is
(10000, 1000, 16000).

1. **A pulled pipe can be pushed back in and poured through with no test, if the top overflows.**
   A, Z, (0, 1000, out), (5000, 1000, 16000) has no finding. It was accepted, and its pier released.
   With a last level of 999, it needs a test of 999–16000. With a `pipe_mm` of 0 in place of "out",
   a test of just 1000–1000 is enough. Should any concrete after a pulled pipe need the test?
2. **A pipe that's pulled during a truck with a clear rise puts only that rise in doubt.**
   A, (4000, 9000, 0), (7000, 1000, 16000) was accepted on a test of 9000–13000, though the pipe went
   back down to 16000. Should that doubt carry to the next truck, as a sounding's does?
3. **A truck can all but vanish.** A, (8000, 12999, 16000), Z shows a width of 100,925 mm and no
   finding, and was accepted. Should a width far over the design's be a sign?
4. **A neck can hide in one truck's average.** A, Z has no finding, and is also the log of a pile that's
   500 mm wide for a metre and 1,065 mm for the rest of Z's 12 m. Should one reading's rise be limited?
5. **A pier's page doesn't show that an accepted pile has doubts.** The first release accepted
   (6000, 13000, 17000), Z. Today that pile has the doubt 13000–20000, while its pier shows `accepted`
   and `may_proceed`. Only reading each pile finds it. Should the pier list such piles?
6. **A stored pour with no concrete can be accepted.** The first release took (0, 20000, 20000). Today
   it was finished, given one sound test, accepted and released. Should that be refused?
7. **A sounding that's missed can't be added.** After A, Z and the finish, (0, 2500, out) gets 409, and
   the pile stays `awaiting_decision`. Someone has to report a defect, order a repair or reject it.
8. **A pile in a pier of 1,000 can't be rejected.** It gets 409 `too_many_piles`.
9. **An admin can sign in every role,** by inviting four names and using their codes.

## 2027-01-09, of 0ebe499
**One bug found.** This review looked where the last one didn't. Tried on the built server:
- 75,000 random steps on 300 piers, against a model written from NOTES.md: failed stops, tests, defects,
  repairs, rejections, added piles and releases. Then a kill, and every history read a page at a time.
- Accounts: inviting again in another role or case, dismissal, logging out, new and wrong passwords,
  and restarts with another `ADMIN_NAME`.
- JSON with a field given twice, extreme numbers, bad UTF-8 or the longest notes. Odd paths, another
  list's cursor, and one key used for two requests or by two people.
- A pier of 1,000 piles with 150 readings each, and one of 40 with 1,000 each. Their pages took under
  0.1 s, and a restart 0.3 s.

And in scenes that aren't committed, with a simulated clock and disk: keys repeated after a day, a
clock that's set back, a power cut, and a defect reported on a full disk (507, and taken on a retry).

Piles, readings, A and Z are as in the review above.

### The bug: a request that's repeated after a day is signed again, and can clear a defect
README.md says that a repeat of an `idempotency-key` "gets the first reply", and neither it nor NOTES.md
gives a time limit. A device that lost its reply and then its connection could send one the next day.

- **Input:** In a pier of one pile, pour A, Z and finish. The tester posts
  `{"method":"sonic logging","outcome":"sound","span":{"from_mm":2000,"to_mm":20000}}` with
  `idempotency-key: report-1`, and then reports a defect at 9000–10000. After 25 hours, the first
  request is sent again, with the same key and body.
- **Right answer:** The first reply, with nothing recorded. Acceptance gets 409 `doubts_remain`, since
  nobody has tested the defect again (rule 4). A repeat after 23 hours does just that.
- **What it did:** It recorded a third test, which cleared the defect. The pile was accepted, and its
  pier released.

A passed cleaning inspection that's repeated after 25 hours is signed anew in the same way. Pouring was
then authorized on a hole last inspected 25 hours before. After 23 hours, that got 409 `cleaning_expired`.

### More for the owner to decide
These follow the notes, but could hurt.

10. **A top that sank is cleared by a test of where the concrete no longer is.** A, Z, (0, 1900, out)
    lost about 700 litres somewhere below 1900. It was accepted and released on a test of 1000–1900,
    which is empty, and above the cutoff. Should a fall put the concrete under it in doubt?
11. **A fault that's seen during the pour has nowhere to go.** After A, a failed cage inspection ("it
    floated") and a defect report each get 409 `wrong_stage`, and leave no entry. After Z, the pile was
    accepted with no test. Should an inspector be able to raise a doubt then?
12. **A pile that's added to the wrong pier holds it up until one more is built there.** Adding it
    withdraws the release, and rejecting it needs a new pile in the same pier. Should the designer be
    able to withdraw a pile that has no concrete?
13. **An admin can't be dismissed.** After a restart with a new `ADMIN_NAME`, the old admin still invited
    a designer. `GET /people` lists neither admin, and `DELETE` of the old one gets 404. With gap 9, an
    admin who has left can still sign in any role.
14. **A clock that's set back revives a cleaning, and hides a pause.** A was refused 5 hours after the
    cleaning, and taken once the clock went back 2. Z came 3 hours later, after the clock went back 6
    more. It's logged as earlier than A, with no finding, and the pile was accepted. Should a truck
    that's timed before the last one get `long_pause`?
15. **A withdrawn release can look as if it stands.** The pier's history still ends with `released`, and
    has no entry for the withdrawal. A repeat of the release's key gets 201 with `"may_proceed": true`,
    even after a defect. The pier's own page is right.
