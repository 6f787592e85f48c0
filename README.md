# Bridge pile acceptance

This is an HTTP service for the engineers who build a bridge on bored piles. A pile is made by drilling
a deep hole, lowering a steel cage into it and filling it with concrete through a pipe. Nobody can see
that concrete afterward, so the service reads the pouring log for signs that the pile narrowed or the
concrete was interrupted.

An inspector signs for the drilling, the cleaning and the cage. An engineer then authorizes the pour
and logs each truck. A tester examines any depths that are in doubt, and the designer accepts the pile,
orders a repair or rejects it. Once a pier's piles are accepted, an engineer *releases* the pier, and
work on it may proceed. SPEC.md is the brief, and NOTES.md has the exact rules.

## What's proved, in short
It's proved that no pour starts without its three signatures and a cleaning that's in date, that no
pile is accepted until each suspect range has a sound test of all of it, and that no pier proceeds
while one of its piles is undecided. It's also proved that a faultless pour needs no test, that each
step is signed by the right role, and that the history is never edited.

Reading requests, most of what the replies show, accounts, repeated requests and surviving a crash are
only tested. Nothing can tell whether a measurement or a test report is true. "How sure it is", at the
end, has the detail, and "Known limits" says what the rules can miss.

## Running it
Build the program, and start it with a name and a password for its first admin:

    stet build
    ADMIN_NAME=admin ADMIN_PASSWORD='a long password' tmp/main

It listens on `HOST` and `PORT` (127.0.0.1:8080), and keeps its data in the folder `DATA` (data/).
Set `HOSTS` to its public names.

This example hires a crew, takes one pile from its design to its acceptance, and releases its pier. Run
it in another shell, with curl and python3.

```sh
post() { curl -s "127.0.0.1:8080$2" -H "Authorization: Bearer $1" --json "${3:-"{}"}"; echo; }
field() { python3 -c "import json, sys; print(json.load(sys.stdin)['$1'])"; }
log_in() { post "" /login '{"name":"'$1'","password":"a long password"}' | field token; }
hire() {
  code=$(post $admin /people '{"name":"'$1'","role":"'$2'"}' | field code)
  post "" /join '{"code":"'$code'","password":"a long password"}' > /dev/null
  log_in $1
}
admin=$(log_in admin)
engineer=$(hire rahim engineer) inspector=$(hire nasrin inspector)
tester=$(hire karim tester) designer=$(hire farida designer)

pile=/piers/P1/piles/A
post $designer /piers '{"name":"P1","piles":[
  {"name":"A","design":{"diameter_mm":1000,"cutoff_mm":2000,"toe_mm":20000}}]}'
post $inspector $pile/inspections '{"stop":"drilling","passed":true,"depth_mm":20000}'
post $inspector $pile/inspections '{"stop":"cleaning","passed":true}'
post $inspector $pile/inspections '{"stop":"cage","passed":true}'
post $engineer $pile/authorization
post $engineer $pile/trucks '{"number":1,"volume_litres":6000,"level_mm":13000,"pipe_mm":19700}'
post $engineer $pile/trucks '{"number":2,"volume_litres":4000,"level_mm":7000,"pipe_mm":16000}'
post $engineer $pile/trucks '{"number":3,"volume_litres":5000,"level_mm":1000,"pipe_mm":10000}'
post $engineer $pile/finish
post $designer $pile/acceptance  # Refused: from 7 m to 13 m, the pile is only 921 mm wide.
post $tester $pile/tests '{"method":"sonic logging","outcome":"sound","span":{"from_mm":7000,"to_mm":13000}}'
post $designer $pile/acceptance
post $engineer /piers/P1/release
```

The next example goes on in the same shell, with a second pier. It allows for the tape's error before
the pour, and logs two soundings, which measure the level with nothing poured. Every step is taken.

```sh
pile=/piers/P2/piles/A
post $designer /piers '{"name":"P2","piles":[
  {"name":"A","design":{"diameter_mm":1000,"cutoff_mm":2000,"toe_mm":20000}}]}'
post $designer $pile/tolerance '{"level_tolerance_mm":200,"note":"thick slurry"}'
post $inspector $pile/inspections '{"stop":"drilling","passed":true,"depth_mm":20000}'
post $inspector $pile/inspections '{"stop":"cleaning","passed":true}'
post $inspector $pile/inspections '{"stop":"cage","passed":true}'
post $engineer $pile/authorization
post $engineer $pile/trucks '{"number":1,"volume_litres":6000,"level_mm":13000,"pipe_mm":19700}'
post $engineer $pile/trucks '{"number":2,"volume_litres":0,"level_mm":13000,"pipe_mm":16000}'
post $engineer $pile/trucks '{"number":3,"volume_litres":10000,"level_mm":1000,"pipe_mm":16000}'
post $engineer $pile/trucks '{"number":4,"volume_litres":0,"level_mm":1100,"pipe_out":true}'
post $engineer $pile/finish
post $designer $pile/acceptance  # The top sank by only 100 mm, so no test is needed.
```

## The API
Depths are whole millimetres below the top of the casing, and a span is `{from_mm, to_mm}`. A POST
takes a JSON object, and an error is `{error, message}`.

The lists of piers and of people, and the histories, come a page at a time as `{items, next}`. They take
`?limit=`, from 1 to 200, and `?from=` with the last page's `next`. `PILE/trucks` has no pages, and
gives the whole log as `{trucks}`.

Give each POST under `/piers` an `idempotency-key` header of its own, so that it's safe to send again.
Once it's been taken, a repeat by the same person records nothing, however late it comes. **For a day
it gets the first reply, and after that 409 `already_done`.** It gets that sooner if the reply wasn't
kept, for being over 1 MiB or because memory was half full. Another path or body under a used key gets
409 `key_reused` for good, and isn't recorded, so a device mustn't start its keys afresh each day.
There's no limit on keys.

PILE stands for `/piers/:pier/piles/:pile`. A POST under it returns the pile. Those and a release may
have a `note`, which goes in the history.

| POST | Who | Body |
|-|-|-|
| `/piers` | designer | `name`, `piles`: a list of plans |
| `/piers/:pier/piles` | designer | a plan: `name`, `design` |
| `PILE/tolerance` | designer | `level_tolerance_mm`, until the log has a reading |
| `PILE/inspections` | inspector | `stop` (`drilling`, `cleaning`, `cage`), `passed`, and for drilling `depth_mm` |
| `PILE/authorization` | engineer | |
| `PILE/trucks` | engineer | `number` from 1, `volume_litres`, `level_mm` after the truck, and `pipe_mm`, the highest that the pipe's tip has been since the last reading. A sounding may have `"pipe_out": true` in place of `pipe_mm` |
| `PILE/finish` | engineer | |
| `PILE/tests` | tester | `method`, `span`, `outcome` (`sound`, `defect`) |
| `PILE/repair-orders` | designer | `span` |
| `PILE/repairs` | engineer | `repair`: the number of the one that's done, as `doubts` gives it |
| `PILE/acceptance` | designer | |
| `PILE/rejection` | designer | `replacements`: a list of plans |
| `/piers/:pier/release` | engineer | |

| GET, for anyone who's signed in | Shows |
|-|-|
| `/piers`, `/piers/:pier` | `may_proceed`, and for one pier its piles and which it's `waiting_for` |
| `PILE` | its `status`, the `findings` in its log, its `tests`, and the `doubts` that block acceptance |
| `PILE/trucks` | each reading, the depths that it filled, and the width there |
| `PILE/width?depth_mm=` | the estimated width at one depth |
| `PILE/history`, `/piers/:pier/history` | who signed for what, and when |

An admin has `POST /people` (`name`, `role`), which returns a code to hand over, `GET /people` and
`DELETE /people/:id`. The rest are `POST /join` (`code`, `password`), `POST /login` (`name`,
`password`), `POST /logout`, `POST /password` (`old_password`, `new_password`) and `GET /healthz`.

### A pile's design
A design has `diameter_mm`, `cutoff_mm` for the top of the finished pile, and `toe_mm` for its bottom.
It may also set these limits.

| Field | Default | What it limits |
|-|-|-|
| `cleaning_valid_minutes` | 240 | How long after the cleaning inspection the first truck may be logged |
| `min_burial_mm` | 2000 | How far the pipe's tip has to be below the concrete's surface |
| `max_pause_minutes` | 60 | How far apart two trucks may be |
| `level_tolerance_mm` | 0 | How much is allowed for the tape's error (see below) |

### A pile's status
| `status` | What it means |
|-|-|
| `awaiting_drilling`, `awaiting_cleaning`, `awaiting_cage` | That stop has no signature in force. They're passed in this order. |
| `cleaning_expired` | All three are signed, but the cleaning has to be inspected again. |
| `awaiting_authorization` | An engineer may authorize the pour. |
| `authorized` | The first truck may go in. |
| `pouring` | The log has begun, and the pour isn't finished. |
| `in_doubt` | The pour is finished, and the pile has `doubts`. |
| `awaiting_decision` | Nothing is in doubt, so the designer may accept the pile. |
| `accepted` | The designer has accepted it. |
| `rejected` | The designer has rejected it, and `replaced_by` names the piles that take its place. |

### A pile's findings and doubts
A finding is a `sign` in the log, with the `span` where it shows. The signs are `too_little_concrete`,
`level_fell`, `unburied_pipe`, `long_pause`, `no_rise` and `below_cutoff`, and rule 2 in NOTES.md
defines each.

Once the pour is finished, the pile's `doubts` say what stands in the way of accepting it. Each has a
`need` and a `span`, and the last two kinds also have the number of their `repair`.

| `need` | What clears it |
|-|-|
| `test_of_suspect` | One sound test covers the whole span, which joins all the findings that touch. |
| `retest_of_defect` | A later sound test covers the span where a test found a defect. |
| `repair` | An engineer reports that the repair is done. |
| `retest_of_repair` | A sound test covers the span, after the repair was done. |

## Logging a pour
Each entry in the log is a *reading*. One with concrete is a *truck*, and one without is a *sounding*.
The API's `trucks` holds both.

To log a **sounding**, post a reading with `volume_litres` 0 and the next `number`, like reading 2 in
the second example. It goes in the log and the history, and in the count `pour.trucks`. Its level counts,
and it's checked for a falling level, an unburied pipe and too little concrete. Before the first concrete
it gets 409 `no_concrete_yet` and uses up no number, since the pour starts from the drilled depth.

To sound the top **once the pipe is out**, as after the casing is drawn, give `"pipe_out": true` in
place of `pipe_mm`, like reading 4. Do that before `PILE/finish`, as often as you like.

That sounding gets no `unburied_pipe`. Its level counts like any other's, so a top that sank by more
than the tolerance, or ended below the cutoff, still needs a test. The log and the history show it with
`pipe_out` and no `pipe_mm`. It gets 400 if it also has a `pipe_mm` or any concrete, and
`"pipe_out": false` is the same as leaving that out. If you pour more afterward, even to top up, it
counts as a pulled pipe (below), and needs a test.

A pause runs from one truck to the next, whatever soundings lie between. If it's more than
`max_pause_minutes`, the truck that ends it gets one `long_pause`.

The first truck gets `unburied_pipe` if its pipe was more than 500 mm above the drilled bottom. **If you
lift the pipe during the first truck, log that truck as two readings:** the litres and the level just
before the lift, and then the rest. The lifted pipe has to be `min_burial_mm` below that first level.

A reading has a **clear rise** if it raises the level by more than the tolerance. One that doesn't
shows no `filled` or `width_mm`, and gives no depth a width.

Any reading whose own pipe is out, or isn't deep enough in the concrete, counts as a **pulled pipe,**
even if it has a clear rise. Each later truck gets `unburied_pipe`, whether or not it raises the level,
up to and including the first that has a clear rise. Getting the sign that way, or as a first truck
more than 500 mm off the bottom, doesn't by itself count as a pulled pipe.

A truck with no clear rise that leaves the level deeper than the cutoff gets `no_rise`.

## Allowing for the tape's error
`level_tolerance_mm`, from 0 to 500, is the most by which the *difference between two levels* may be
off. **Choose twice the worst error of one measurement, and no more:** 200 for a tape that's up to
100 mm off either way. To find that error, sound one still surface several times, and take the gap
between the highest and the lowest as the tolerance.

Give it in the design, or set it later as the second example does. That leaves the signatures and any
authorization in force, and adds a `tolerance_set` entry to the history. Once the log has a reading it
gets 409 `wrong_stage`.

The allowance is given once for a *run* of consecutive readings, however long, so small errors can't
add up. A run is short if its litres are less than the designed diameter needs for its rise less the
tolerance, and it falls if it ends deeper than it began by more than the tolerance. Each such run with
no smaller one inside it gets `too_little_concrete` between its two levels, or `level_fell` from the
higher one down to the drilled bottom. The pipe's burial, the first truck's 500 mm, pauses, the cutoff
and the widths get no allowance.

A tolerance has two costs:
- **A neck that adds no more than the tolerance to a rise can be missed.** In a pile that's 2.5 m wide,
  200 mm is 981 litres, or a whole metre narrowed to 2.24 m. If the tape errs the other way, it can
  hide as much again.
- **A load too small for a clear rise is flagged** as `no_rise`, below the cutoff. In that pile a load
  needs about 1,000 litres, or 2,000 to be clear whatever the tape's error. That goes for each part of
  a first truck that's logged as two readings.

## Replacing the admin
Start the server with an `ADMIN_NAME` that nobody has had, and an `ADMIN_PASSWORD`. That adds the new
admin, and shuts out every earlier one for good, like someone who's dismissed. A name that's been used,
or a password that's refused, adds no admin and shuts nobody out, so log in to see that it worked.

The crew's accounts and invitations stand, and an earlier admin may know the password or the code of
any that they made. **So a new admin should look through `GET /people`,** and dismiss anyone whom they
can't vouch for.

## Upgrading
Take a backup first, since an earlier version of the program may not start on the data afterward. One
that forgot keys after a day won't start once a request with a key is taken. Nor will one from before
`pipe_out` once such a sounding is saved, or one from before tolerances once any pile is.
- Piles from before tolerances have a tolerance of 0.
- A finished pile may gain a range to test. One that's accepted stays so, and shows the range in its
  `doubts` until it's found sound. The designer can also order a repair or reject the pile.
- A key that was used under a version that forgot keys is still forgotten after a day.
- Admins whom an earlier version added all keep their powers, until a start adds a new one.

NOTES.md has the other rules for piles that an earlier version stored.

## Known limits
The log's rules can miss a bad pile:
- **A truck can all but vanish.** Any clear rise escapes `no_rise`, even of 1 mm if there's no
  tolerance. Such a truck shows only as a very large width in the log.
- **A neck can hide in one truck's average.** In a pile that's 1 m wide, a truck of 10,000 litres that
  rises 12 m has no finding, even if one metre of that is only 500 mm wide.
- **A clock that's set back can revive an expired cleaning, and hide a long pause.** A truck that's
  timed before the last one gets no finding for that.
- **A pour with no concrete can be finished, tested and accepted,** if an earlier version stored it with
  only soundings.

Some things can't be recorded:
- **A sounding that was missed can't be added after the finish.** Someone has to report a defect, order
  a repair or reject the pile.
- **A fault that's seen during the pour has nowhere to go.** A failed inspection or a defect gets 409
  `wrong_stage` then, and leaves no entry. Someone has to raise it again after the finish.
- **A pile that's added to the wrong pier can't be taken back.** Rejecting it needs a replacement in the
  same pier, so that pier waits until one more pile is built there.
- **A pile in a pier of 1,000 can't be rejected,** since there's no room for its replacement.

Some things are easy to misread:
- **A pier's page doesn't show that an accepted pile has doubts,** as one may after an upgrade. Read
  each pile's own page to find them.
- **A withdrawn release can look as if it stands.** The pier's history has no entry for the withdrawal.
  A request that's repeated within the day gets its first reply, which may still say that the pier may
  proceed. The pier's own page is right.
- **An admin can sign in every role,** by inviting four names and using their codes. The service knows
  accounts, and not people.

## How sure it is
**Proved** of a pile, before the pour:
- Pouring is authorized only while all three stops are signed and the cleaning inspection is in date.
  A pour starts only with concrete, which needs all of that and the authorization. With them, neither
  the authorization nor the first truck is refused, if its number and depths are possible.
- The tolerance can be set just while the pile isn't rejected and its log has no reading. That changes
  nothing else, and nothing else changes the design.
- Only a passed inspection signs a stop, and a failed one withdraws that signature. Any inspection
  withdraws the authorization. The log is read from the depth that the inspector measured.

**Proved** of its log:
- A pile isn't accepted until each of these has one sound test of its whole range:
  - A short or falling run with no smaller one inside it, between its two levels, and for a fall on down
    to the drilled bottom. Every other short or falling run contains one of those, and only that part
    needs the test. With a tolerance of 0, they are just the single readings with that fault.
  - All the concrete under the surface that a falling run leaves, down to the drilled bottom.
  - A reading whose `pipe_mm` isn't deep enough in the concrete, a truck that ends a long pause, each
    truck after a pulled pipe through the first with a clear rise, a truck with no clear rise below the
    cutoff, and a first truck whose pipe was high. Each range takes in the levels before and after the
    reading, and reaches down to the pipe's tip.
  - A pour that stopped short, from the cutoff down to its surface.
  - The bottom of the hole, if no reading has the pipe within 500 mm of it.
- Ranges that touch need one test of them all.
- A larger tolerance removes or narrows no `unburied_pipe`, `long_pause`, `no_rise` or `below_cutoff`.
- Each finding is one that the log shows, with just its own range, and finishing a pour lists no other
  depth for testing. A pour with none of those faults needs no test. Pi is rounded up, so a run with
  under one part in nine million to spare may count as short.
- A sounding with the pipe out can get only `level_fell` or `too_little_concrete`, and it counts as a
  pulled pipe. A faultless pour that ends with any number of them needs no test, unless they make a run
  short or falling, or end below the cutoff.

**Proved** of the decision:
- On an accepted pile, each defect has a later sound test of its whole range, and each repair is done
  and has one too. Once nothing is in doubt, the designer's acceptance isn't refused.
- Only a defect, an order to repair or a rejection undoes an acceptance.
- A pile's log, tests and repairs are just what its history's entries reported.
- On the pile's own page, its status is `authorized` only while the first truck may go in,
  `awaiting_decision` just while an acceptance would be taken, and `accepted` just while it's so. A
  finished pile that's undecided shows a doubt just while its acceptance would be refused.

**Proved** of every route, and also checked on every change, which isn't saved otherwise:
- A pile's first concrete needs its authorization, its three stops and a cleaning that's in date. For
  a stored pour that has only soundings, those have to be in its history.
- Under a released pier, every pile is accepted or rejected. A pier starts with at least one pile, and
  a rejection adds at least one new pile to it.
- Each release is a new entry in its pier's history, signed by the engineer who asked for it.
- The history is never edited. Each entry comes next in its order, and has the caller's own name and
  role, and the server's time. Only an inspector signs a stop, only a tester reports a test, and only
  a designer decides.
- A pile changes only as its new entry says, and no entry is left without its effect.
- A pile's tolerance is one that a designer signed for, and doesn't change once its log has a reading.
- No pier is removed, no pile is removed or otherwise redesigned, and only an admin gives out roles.
- The record of a used key is never removed or changed. That a request makes that record is only tested.

**Proved** of a pier: an engineer's release is refused only if the pier is missing, is already
released or has a pile that's undecided. An entry on a pile withdraws no release unless it leaves that
pile unaccepted, and then only its own pier's. A pier's own page has `may_proceed` just while it has
a release.

**Where the proofs stop:**
- They start from the entry that's saved in the history. That a request which succeeds has saved the
  entry that it asked for, such as a defect, is only tested.
- They take the store and sign-in libraries on trust.
- "Isn't refused" is about the rules above. A request can still fail, as when the disk is full. The
  store also answers 507 once memory is 75% full, or 70% to someone who has used 1,000 keys that day.
- Faults go by the rules in NOTES.md, so a bad pile can have none, as "Known limits" shows.
- A good pile can be flagged too, as for a top-up after the pipe is out, or a first truck that follows
  a stored opening sounding.
- The rules on changes don't look back at rows that an earlier version stored.
- A pour that an earlier version finished keeps its doubts, which may include a pause that a sounding
  made up. They may also lack a range that today's rules find: a long pause, the concrete under a fall, or
  a truck that followed a pulled pipe, gave no rise or was dropped from a high pipe. Acceptance then waits
  for a test of it, but a pile that's already accepted stays so (NOTES.md). A pile that lacks none gains
  no doubt.

These things are **only tested:**
- A valid inspection (a failed one included), later reading, test, repair or replacement isn't refused.
  The same goes for finishing a pour that has faults, and for the first concrete of a stored pour that
  has only soundings.
- The stops are passed in order, and a tape's errors within the tolerance don't flag a sound pile.
- The replies show the right widths, lists, findings and doubts, and each finding once and in order. They
  also show the other statuses rightly, and the statuses and `waiting_for` on a pier's page.
- A repeated request records nothing, and a new admin shuts out the earlier ones.
- Requests are read and replies written as described, accounts work, and the data survives crashes,
  races and the largest sizes.

None of this can tell whether a measurement, a test report or the server's clock is right.
