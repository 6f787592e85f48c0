# Bridge pile acceptance

An HTTP service that takes each bored pile of a bridge through inspection, pouring, testing and
acceptance. It reads the pouring log for signs of narrowing or interrupted concrete, and lets a pier
proceed only while its piles are accepted. SPEC.md is the brief, and NOTES.md has the rules and the
owner's answers.

## Running it
`stet build` writes the program to tmp/main.

    ADMIN_NAME=admin ADMIN_PASSWORD='a long password' tmp/main

It listens on `HOST` and `PORT` (127.0.0.1:8080), and keeps its data in the folder `DATA` (data/).
Set `HOSTS` to its public names. In another shell, with curl and python3:

```sh
post() { curl -s "127.0.0.1:8080$2" -H "Authorization: Bearer $1" --json "${3:-"{}"}"; echo; }
field() { python3 -c "import json, sys; print(json.load(sys.stdin)['$1'])"; }
log_in() { post "" /login '{"name":"'$1'","password":"a long password"}' | field token; }
hire() {
  code=$(post $admin /people '{"name":"'$1'","role":"'$2'"}' | field code)
  post "" /join '{"code":"'$code'","password":"a long password"}' > /dev/null
  log_in $1
}
admin=$(log_in admin)
engineer=$(hire rahim engineer) inspector=$(hire nasrin inspector)
tester=$(hire karim tester) designer=$(hire farida designer)

pile=/piers/P1/piles/A
post $designer /piers '{"name":"P1","piles":[
  {"name":"A","design":{"diameter_mm":1000,"cutoff_mm":2000,"toe_mm":20000}}]}'
post $inspector $pile/inspections '{"stop":"drilling","passed":true,"depth_mm":20000}'
post $inspector $pile/inspections '{"stop":"cleaning","passed":true}'
post $inspector $pile/inspections '{"stop":"cage","passed":true}'
post $engineer $pile/authorization
post $engineer $pile/trucks '{"number":1,"volume_litres":6000,"level_mm":13000,"pipe_mm":19700}'
post $engineer $pile/trucks '{"number":2,"volume_litres":4000,"level_mm":7000,"pipe_mm":16000}'
post $engineer $pile/trucks '{"number":3,"volume_litres":5000,"level_mm":1000,"pipe_mm":10000}'
post $engineer $pile/finish
post $designer $pile/acceptance  # Refused: from 7 m to 13 m, the pile is only 921 mm wide.
post $tester $pile/tests '{"method":"sonic logging","outcome":"sound","span":{"from_mm":7000,"to_mm":13000}}'
post $designer $pile/acceptance
post $engineer /piers/P1/release
```

## The API
Depths are whole millimetres below the top of the casing, and a span is `{from_mm, to_mm}`. A POST
takes a JSON object. An error is `{error, message}`. A list is `{items, next}`, and takes `?limit=` and
`?from=` with the last page's `next`.

Give each POST under `/piers` an `idempotency-key` header of its own, so that it's safe to send again.
Once it's been taken, a repeat by the same person records nothing, however late it comes. **For a day
it gets the first reply,** whose status may be out of date, **and after that 409 `already_done`.** It
gets that sooner if the reply wasn't kept, for being over 1 MiB or because memory was half full. Another
path or body under a used key gets 409 `key_reused`, and isn't recorded. There's no limit on keys.

Below, PILE is `/piers/:pier/piles/:pile`. A POST under it returns the pile. Those and a release may
have a `note`, which goes in the history.

| POST | Who | Body |
|-|-|-|
| `/piers` | designer | `name`, `piles`: a list of plans |
| `/piers/:pier/piles` | designer | a plan: `name`, `design` |
| `PILE/tolerance` | designer | `level_tolerance_mm`, until the log has a reading |
| `PILE/inspections` | inspector | `stop` (`drilling`, `cleaning`, `cage`), `passed`, and for drilling `depth_mm` |
| `PILE/authorization` | engineer | |
| `PILE/trucks` | engineer | `number` from 1, `volume_litres`, `level_mm` after the truck, and `pipe_mm`, the highest that the pipe's tip has been since the last reading. A sounding may have `"pipe_out": true` in place of `pipe_mm` |
| `PILE/finish` | engineer | |
| `PILE/tests` | tester | `method`, `span`, `outcome` (`sound`, `defect`) |
| `PILE/repair-orders` | designer | `span` |
| `PILE/repairs` | engineer | `repair`: the number of the one that's done, as `doubts` gives it |
| `PILE/acceptance` | designer | |
| `PILE/rejection` | designer | `replacements`: a list of plans |
| `/piers/:pier/release` | engineer | |

A design has `diameter_mm`, `cutoff_mm` and `toe_mm`. It may also set `cleaning_valid_minutes` (240),
`min_burial_mm` (2000), `max_pause_minutes` (60) and `level_tolerance_mm` (0).

To log a **sounding**, where the level is measured and nothing is poured, post a reading with
`volume_litres` 0 and the next `number`:

    post $engineer $pile/trucks '{"number":2,"volume_litres":0,"level_mm":13000,"pipe_mm":16000}'

It goes in the log and the history, and in the count `pour.trucks`. Its level counts, and it's checked
for a falling level, an unburied pipe and too little concrete. Before the first concrete it gets 409
`no_concrete_yet` and uses up no number, since the pour starts from the drilled depth.

To sound the top **once the pipe is out**, as after the casing is drawn, give `"pipe_out": true` in
place of `pipe_mm`. Do that before `PILE/finish`, as often as you like:

    post $engineer $pile/trucks '{"number":4,"volume_litres":0,"level_mm":1000,"pipe_out":true}'

That sounding gets no `unburied_pipe`. Its level counts like any other's, so a top that sank by more
than the tolerance, or ended below the cutoff, still needs a test. The log and the history show it with
`pipe_out` and no `pipe_mm`. It gets 400 if it also has a `pipe_mm` or any concrete, and
`"pipe_out": false` is the same as leaving that out. If you pour more afterward, even to top up, it
counts as a pulled pipe (below), and needs a test.

A pause runs from one reading with concrete to the next, whatever soundings lie between. If it's more
than `max_pause_minutes`, the truck that ends it gets one `long_pause`. NOTES.md has the rules for
piles that an earlier release stored.

The first truck gets `unburied_pipe` if its pipe was more than 500 mm above the drilled bottom. **If you
lift the pipe during the first truck, log that truck as two readings:** the litres and the level just
before the lift, and then the rest. The lifted pipe has to be `min_burial_mm` below that first level.

A reading has a **clear rise** if it raises the level by more than the tolerance. One that doesn't
shows no `filled` or `width_mm`, and gives no depth a width.

Any reading whose own pipe is out, or isn't deep enough in the concrete, counts as a **pulled pipe,**
even if it has a clear rise. Each later truck gets `unburied_pipe`, whether or not it raises the level,
up to and including the first that has a clear rise. Getting the sign that way, or as a first truck
more than 500 mm off the bottom, doesn't by itself count as a pulled pipe.

A truck with no clear rise that leaves the level deeper than the cutoff gets `no_rise`. Any clear rise
escapes that, even of 1 mm if there's no tolerance, so a truck that mostly vanished shows only as a
large width in the log.

| GET, for anyone who's signed in | Shows |
|-|-|
| `/piers`, `/piers/:pier` | `may_proceed`, and for one pier its piles and which it's `waiting_for` |
| `PILE` | its `status`, the `findings` in its log, its `tests`, and the `doubts` that block acceptance |
| `PILE/trucks` | each reading, the depths that it filled, and the width there |
| `PILE/width?depth_mm=` | the estimated width at one depth |
| `PILE/history`, `/piers/:pier/history` | who signed for what, and when |

An admin has `POST /people` (`name`, `role`), which returns a code to hand over, `GET /people` and
`DELETE /people/:id`. The rest are `POST /join` (`code`, `password`), `POST /login` (`name`,
`password`), `POST /logout`, `POST /password` (`old_password`, `new_password`) and `GET /healthz`.

## Replacing the admin
Start the server with an `ADMIN_NAME` that nobody has had, and an `ADMIN_PASSWORD`. That adds the new
admin, and shuts out every earlier one for good, like someone who's dismissed. A name that's been used,
or a password that's refused, adds no admin and shuts nobody out, so log in to see that it worked.

The crew's accounts and invitations stand, and an earlier admin may know the password or the code of
any that they made. **So a new admin should look through `GET /people`,** and dismiss anyone whom they
can't vouch for.

## Allowing for the tape's error
`level_tolerance_mm`, from 0 to 500, is the most by which the *difference between two levels* may be
off. **Choose twice the worst error of one measurement, and no more:** 200 for a tape that's up to
100 mm off either way. To find that error, sound one still surface several times, and take the gap
between the highest and the lowest as the tolerance.

Give it in the design, or set it later. That leaves the signatures and any authorization in force,
and adds a `tolerance_set` entry to the history. Once the log has a reading it gets 409 `wrong_stage`.

    post $designer $pile/tolerance '{"level_tolerance_mm":200,"note":"thick slurry"}'

The allowance is given once for a *run* of consecutive readings, however long, so small errors can't
add up. A run is short if its litres are less than the designed diameter needs for its rise less the
tolerance, and it falls if it ends deeper than it began by more than the tolerance. Each such run with
no smaller one inside it gets `too_little_concrete` between its two levels, or `level_fell` from the
higher one down to the drilled bottom. The pipe's burial, the first truck's 500 mm, pauses, the cutoff
and the widths get no allowance.

A tolerance has two costs:
- **A neck that adds no more than the tolerance to a rise can be missed.** In a pile that's 2.5 m wide,
  200 mm is 981 litres, or a whole metre narrowed to 2.24 m. If the tape errs the other way, it can
  hide as much again.
- **A load too small for a clear rise is flagged** as `no_rise`, below the cutoff. In that pile a load
  needs about 1,000 litres, or 2,000 to be clear whatever the tape's error. That goes for each part of
  a first truck that's logged as two readings.

## Upgrading
Take a backup first. Once a request with a key is taken, no earlier release will start on the data. Nor
will one from before `pipe_out` once such a sounding is saved, or one from before tolerances once any
pile is.
- Piles from before tolerances have a tolerance of 0.
- A finished pile may gain a range to test. One that's accepted stays so, and shows it in its `doubts`.
- A key that was used before this release is forgotten after a day, as it was then.
- Admins whom an earlier release added all keep their powers, until a start adds a new one.

## How sure it is
**Proved** of a pile, before the pour:
- Pouring is authorized only while all three stops are signed and the cleaning inspection is in date.
  A pour starts only with concrete, which needs all of that and the authorization. With them, neither
  the authorization nor the first truck is refused, if its number and depths are possible.
- The tolerance can be set just while the pile isn't rejected and its log has no reading. That changes
  nothing else, and nothing else changes the design.
- Only a passed inspection signs a stop, and a failed one withdraws that signature. Any inspection
  withdraws the authorization. The log is read from the depth that the inspector measured.

**Proved** of its log:
- A pile isn't accepted until each of these has one sound test of its whole range:
  - A short or falling run with no smaller one inside it, between its two levels, and for a fall on down
    to the drilled bottom. Every other short or falling run contains one of those, and only that part
    needs the test. With a tolerance of 0, they are just the single readings with that fault.
  - All the concrete under the surface that a falling run leaves, down to the drilled bottom.
  - A reading whose `pipe_mm` isn't deep enough in the concrete, a truck that ends a long pause, each
    truck after a pulled pipe through the first with a clear rise, a truck with no clear rise below the
    cutoff, and a first truck whose pipe was high. Each range takes in the levels before and after the
    reading, and reaches down to the pipe's tip.
  - A pour that stopped short, from the cutoff down to its surface.
  - The bottom of the hole, if no reading has the pipe within 500 mm of it.
- Ranges that touch need one test of them all.
- A larger tolerance removes or narrows no `unburied_pipe`, `long_pause`, `no_rise` or `below_cutoff`.
- Each finding is one that the log shows, with just its own range, and finishing a pour lists no other
  depth for testing. A pour with none of those faults needs no test. Pi is rounded up, so a run with
  under one part in nine million to spare may count as short.
- A sounding with the pipe out can get only `level_fell` or `too_little_concrete`, and it counts as a
  pulled pipe. A faultless pour that ends with any number of them needs no test, unless they make a run
  short or falling, or end below the cutoff.

**Proved** of the decision:
- On an accepted pile, each defect has a later sound test of its whole range, and each repair is done
  and has one too. Once nothing is in doubt, the designer's acceptance isn't refused.
- Only a defect, an order to repair or a rejection undoes an acceptance.
- A pile's log, tests and repairs are just what its history's entries reported.
- On the pile's own page, its status is `authorized` only while the first truck may go in,
  `awaiting_decision` just while an acceptance would be taken, and `accepted` just while it's so. A
  finished pile that's undecided shows a doubt just while its acceptance would be refused.

**Proved** of every route, and also checked on every change, which isn't saved otherwise:
- A pile's first concrete needs its authorization, its three stops and a cleaning that's in date. For
  a stored pour that has only soundings, those have to be in its history.
- Under a released pier, every pile is accepted or rejected. A pier starts with at least one pile, and
  a rejection adds at least one new pile to it.
- Each release is a new entry in its pier's history, signed by the engineer who asked for it.
- The history is never edited. Each entry comes next in its order, and has the caller's own name and
  role, and the server's time. Only an inspector signs a stop, only a tester reports a test, and only
  a designer decides.
- A pile changes only as its new entry says, and no entry is left without its effect.
- A pile's tolerance is one that a designer signed for, and doesn't change once its log has a reading.
- No pier is removed, no pile is removed or otherwise redesigned, and only an admin gives out roles.
- The record of a used key is never removed or changed. That a request makes that record is only tested.

**Proved** of a pier: an engineer's release is refused only if the pier is missing, is already
released or has a pile that's undecided. An entry on a pile withdraws no release unless it leaves that
pile unaccepted, and then only its own pier's. A pier's own page has `may_proceed` just while it has
a release.

**Where the proofs stop:**
- They start from the entry that's saved in the history. That a request which succeeds has saved the
  entry that it asked for, such as a defect, is only tested.
- They take the store and sign-in libraries on trust. They know accounts and not people: an admin can
  use an invitation's code, and so sign in any role.
- "Isn't refused" is about the rules above. A request can still fail, as when the disk is full. The
  store also answers 507 once memory is 75% full, or 70% to someone who has used 1,000 keys that day.
- Faults go by the rules in NOTES.md, so a bad pile can have none. Those rules can miss a neck that's
  much shorter than one truck's rise, and a truck that raises the level by far less than its volume
  should. REVIEWS.md has examples.
- A good pile can be flagged too, as for a top-up after the pipe is out, or a first truck that follows
  a stored opening sounding.
- The rules on changes don't look back at rows that an earlier release stored.
- A pour that an earlier release finished keeps its doubts, which may include a pause that a sounding
  made up. They may also lack a range that today's rules find: a long pause, the concrete under a fall, or
  a truck that followed a pulled pipe, gave no rise or was dropped from a high pipe. Acceptance then waits
  for a test of it, but a pile that's already accepted stays so (NOTES.md). A pile that lacks none gains
  no doubt.

**Only tested:**
- That a valid inspection (a failed one included), later reading, test, repair or replacement isn't
  refused. The same goes for finishing a pour that has faults, and for the first concrete of a stored
  pour that has only soundings.
- That the stops are passed in order, and that a tape's errors within the tolerance don't flag a sound
  pile.
- What's shown: the widths, the other statuses, which findings and doubts appear, the findings' order
  and that each appears just once, the statuses and `waiting_for` on a pier's page, and the lists.
- That a repeated request records nothing, and that a new admin shuts out the earlier ones.
- Reading requests and writing replies, accounts, and what survives crashes, races and the largest sizes.

None of this can tell whether a measurement, a test report or the server's clock is right.
