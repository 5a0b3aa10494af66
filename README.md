# Clean Downstream, Then Film

This is an HTTP service that dispatches one county's sewer crews. Each season, a supervisor chooses
the pipes to be cleaned and then filmed, which are called *targets*. Washing a pipe pushes debris
down the sewer, and *spoils* any cleaning below it. So the service offers cleaning from the top
down, and sends cameras only into pipes that are still clean. When a camera is blocked, it sends one
in from the other end. It reports one defect list for each pipe, the footage that's still unseen,
and the cleanings that have to be repeated.

**The main decisions are proved:** which pipes may be cleaned or filmed, what a wash spoils, which
footage is unseen, and that a pipe's list loses no defect. Reading requests, writing replies,
signing in and surviving crashes are only tested. "What's proved, and what's only tested", below,
says more. NOTES.md has the rules that must always hold, and the finer ones that this page leaves
out.

## Running it
Build the server, and start it with the first supervisor's name and password:

    stet build
    SUPERVISOR_NAME=boss SUPERVISOR_PASSWORD='a long password' tmp/main

It listens on `HOST` and `PORT` (127.0.0.1:8080), and keeps its data in the folder `DATA` (data/).
A supervisor's account is made only at startup, the first time that its name is given, and never
again. To replace one, restart with a new name, and have the new supervisor remove the old.

This example takes two pipes through a season. Run it in another shell, against a new server. The
replies that matter follow `#>`, with `…` for what's left out.

```sh
api() { curl -s "127.0.0.1:8080$2" -H "Authorization: Bearer $1" ${3:+--json "$3"}; echo; }
login() {
  curl -s 127.0.0.1:8080/login -d "name=$1&password=a long password" |
    sed 's/.*"token":"\([^"]*\)".*/\1/'
}

# The supervisor loads the map, the season's targets and the crews. AB drains into BC.
boss=$(login boss)
api $boss /manholes '{"manholes":[{"id":"A"},{"id":"B"},{"id":"C"}]}'
api $boss /pipes '{"pipes":[{"id":"AB","upstream":"A","downstream":"B","length_ft":300},
                            {"id":"BC","upstream":"B","downstream":"C","length_ft":250}]}'
api $boss /seasons '{"name":"Spring","cleaning_valid_days":14}'
api $boss /targets '{"pipes":["AB","BC"]}'
api $boss /crews '{"name":"jet1","password":"a long password","trade":"cleaning"}'
api $boss /crews '{"name":"cam1","password":"a long password","trade":"camera"}'

# Only AB is offered for cleaning. The crew claims the stretch from there, and works down it.
jet=$(login jet1)
api $jet /jobs/cleaning
#> {"total":1,"jobs":[{"pipe":"AB","upstream":"A","downstream":"B","length_ft":300.0}]}
api $jet /claims '{"start":"AB","max_pipes":5}'
#> {"id":"…","jobs":[{"pipe":"AB",…},{"pipe":"BC",…}]}
api $jet /targets/AB/cleaning '{}'
api $jet /targets/BC/cleaning '{}'

# Roots stop the camera 120 ft from A, just after it sees a crack.
cam=$(login cam1)
api $cam /claims '{"start":"AB"}'
api $cam /targets/AB/surveys '{"from":"A","reached_ft":120,"obstruction":"roots",
                               "defects":[{"distance_ft":118,"code":"CL","grade":2}]}'
#> {"id":"…","stage":"to_film","unseen_ft":180.0}

# So the next job on AB is from B. That camera passes the roots, and sees the same crack.
api $cam /claims '{"start":"AB"}'
#> {…"filming":{"from":"B","is_reversal":true,"reach_ft":180.0,"meet":"…","valid_until":"…"}}]}
api $cam /targets/AB/surveys '{"from":"B","reached_ft":185,
                               "defects":[{"distance_ft":182.3,"code":"CL","grade":3}]}'
#> {"id":"…","stage":"done","unseen_ft":0.0}

# The crack is listed once, 118 ft from A, with the worse of its two grades.
api $boss /reports/defects
#> {"items":[{"pipe":"AB","measured_from":"A","unseen_ft":0.0,"defects":[
#>   {"position_ft":118.0,"code":"CL","grade":3,"sightings":[
#>     {"survey":"…","position_ft":118.0,"distance_ft":118.0,"code":"CL","grade":2},
#>     {"survey":"…","position_ft":117.7,"distance_ft":182.3,"code":"CL","grade":3}]}]}]}

# An emergency wash of AB spoils BC, which has to be cleaned again before it can be filmed.
api $jet /pipes/AB/washes '{}'
#> {"spoiled":["BC"]}
api $boss /reports/repeats
#> {"items":[{"pipe":"BC","reason":"spoiled","since":"…","spoiled_by":"AB"}]}
api $boss /reports/unseen
#> {"items":[{"pipe":"BC",…"stage":"to_clean",…"unseen":{"from_ft":0.0,"to_ft":250.0}}]}
```

## Routes
Everyone who is logged in may use the routes marked "Read". A `?` marks an optional field.

| Who | Route | What it does |
|-|-|-|
| Anyone | `POST /login` | `{name, password}` gives a `token`, which lasts 30 days |
| Logged in | `POST /logout`, `POST /password` | The second takes `{password, new_password}` |
| Supervisor | `GET /supervisors`, `DELETE /supervisors/:id` | Lists each `{id, name}`, and removes one. Removing yourself is refused as `own_account` |
| Supervisor | `POST /crews`, `GET /crews`, `DELETE /crews/:id` | `{name, password, trade}`, where the trade is `cleaning` or `camera` |
| Supervisor | `POST /manholes`, `DELETE /manholes/:id` | Adds or replaces `{manholes: [{id, location?}]}` |
| Supervisor | `POST /pipes`, `DELETE /pipes/:id` | Adds or corrects `{pipes: [{id, upstream, downstream, length_ft}]}`. A map that flows in a loop is refused |
| Supervisor | `POST /seasons` | `{name, cleaning_valid_days?}` starts a season, and ends the last for good. With no days, only a wash ends a cleaning |
| Supervisor | `POST /targets`, `DELETE /targets/:pipe` | `{pipes: [id]}` are to be cleaned and filmed this season |
| Supervisor | `PUT`, `DELETE /targets/:pipe/waiver` | `{reason}` drops a target's remaining work, and `DELETE` restores it |
| Supervisor | `DELETE /targets/:pipe/cleaning` | Strikes a cleaning that was reported wrongly. It's refused as `not_cleaned` if there's none, or else as `held` if a cleaning crew has the pipe |
| Supervisor | `DELETE /targets/:pipe/obstructions` | Says that they're gone, so that a camera is sent again |
| Supervisor | `DELETE /targets/:pipe/surveys/:id` | Strikes a survey that was reported wrongly, and any measurement that it made. It's refused as `met` if another survey met it |
| Crew | `POST /claims` | `{start, max_pipes?}` claims an offered pipe, and those after it |
| Its crew, supervisor | `DELETE /claims/:id` | Releases what's left of a claim |
| Its crew | `POST /targets/:pipe/cleaning` | `{cleaned_at?}` reports a cleaning, and returns what it spoiled below |
| Its crew | `POST /targets/:pipe/surveys` | `{from, reached_ft, through?, met?: {survey, at_ft}, obstruction?, defects?: [{distance_ft, code, grade, note?}]}` |
| Cleaning crew, supervisor | `POST /pipes/:id/washes` | Reports any other wash, such as an emergency or half a job. It doesn't clean its own pipe, and its body is ignored |
| Read | `GET /manholes`, `/pipes`, `/seasons` | Lists them |
| Read | `GET /jobs/cleaning`, `/jobs/camera` | The offers. They're paged by `offset` and `limit` |
| Read | `GET /claims` | Your crew's jobs, or for a supervisor all: `ready`, `waiting` or `withdrawn` |
| Read | `GET /targets?stage=` | The targets: `to_clean`, `to_film`, `blocked`, `disputed`, `done` or `waived` |
| Read | `GET /targets/:pipe` | One pipe's surveys and defects, and the targets that it waits for |
| Read | `GET /reports/defects`, `/reports/unseen`, `/reports/repeats`, `/reports/summary` | The season's results |
| Read | `GET /reports/lengths` | Each measured target, as `{pipe, length_ft, measured_ft, survey, is_disputed}` |

- Crews give distances in feet, to a tenth, from the manhole where the camera went in. A
  `position_ft`, and the ends of what's `unseen`, are feet from the upstream manhole. A sighting
  also has the crew's own `distance_ft`.
- A list takes `limit`, and `from`, which is the `next` of the page before. The targets and the
  reports take `season`, to show an ended one.
- No write takes a query. One with any query parameter gets 400 `has_query`, once its caller has
  been let in. Logging in, logging out and changing a password ignore theirs.
- A refusal is `{error, message, field?}`, and saves nothing. A write that's repeated with the same
  `Idempotency-Key` header is done once.
- The map holds 100,000 manholes and 100,000 pipes, loaded up to 10,000 and 4 MiB at a time. A claim
  has up to 100 pipes, a survey up to 500 defects, and a pipe up to 50 surveys a season. A page has
  up to 1,000 items, and 100 by default.
- **A wash is limited only by the server's memory and time.** See "Very large washes".

## Reporting a cleaning late
**Crews should report each pipe as they finish it, or else give every pipe its `cleaned_at`.** A
report with no time is dated by its arrival. If it's really late, a wash above may have come in
between, and a camera is then sent into a dirty pipe.

The time is when the crew finished the pipe, as in `{"cleaned_at":"2027-03-01T04:00:00-05:00"}`.
That's an RFC 3339 time with `Z` or an offset, which is kept to the millisecond. It has to lie
between the season's start and the server's clock. The season's days count from it, so the cleaning
may be *stale* at once, which means that its days have run out.

If another pipe above was washed after that time, the cleaning is accepted, and is spoiled at once.
So a crew that dates a pipe earlier than the one above it, or leaves the time off just the upper
one, has to clean the lower one again.

The report's body is empty, or is a JSON object with no field but `cleaned_at`, which may be null.
The content type doesn't matter. A body that's compressed by its `Content-Encoding` gets 415, and
any other gets 400. The crew then keeps the job.

## Measuring a pipe
A camera's counter never quite agrees with the map, so a survey may measure the pipe in one of two
ways. Either may run past the mapped length, and the target then shows its `measured_ft`.
- `through: true` says that the camera reached the far manhole. The measured length is `reached_ft`.
  It can't go with `met` or an obstruction.
- `met: {survey, at_ft}` says that, with its counter at `at_ft`, the camera reached the spot where
  that survey from the opposite manhole stopped. The measured length is that survey's `reached_ft`
  plus `at_ft`. The camera may have gone further, up to that length, or been blocked. A job's
  `filming.meet` is the id of the furthest such survey.

**A survey with neither still goes by the map.** A longer one is refused, and a shorter one leaves
footage unseen, until a supervisor corrects the length.

The lengths agree if they differ by at most 5 ft or 3% of the mapped length, whichever is more. The
whole pipe is then seen, and all of its defects and obstructions are placed by the measured length.
A distance beyond that counts as the far manhole. Totals stay in mapped feet.

Otherwise the target is `disputed`, unless it's waived or `to_clean`, and no camera is sent. The
survey counts for no footage, and its length places only its own defects and obstruction. A
supervisor settles it by correcting the pipe's length or striking the survey. A correction can also
start a dispute.

## Merging defects
Sightings of one code within a foot, from different surveys, are listed as one defect. It stays at
its first sighting, which later ones are compared with, and has the worst of their grades. Each
survey is paired with as many known defects as it can be, in order along the pipe, then with the
nearest, and only then with the closest in grade. So cracks at 10 and 11 ft in one survey, and at 11
and 12 ft in the next, are listed as two and not three.

**Order and distance outrank grade, so close defects can still be mispaired.** Say that one survey
sees a grade 2 at 118 ft and a grade 5 at 118.5 ft, and the next sees just the grade 5, at 118 ft.
Both are then listed as grade 5. Each sighting keeps its own grade and note, so check those before
planning two repairs within a foot.

## Very large washes
A wash or a cleaning report saves every target that it spoils in one change, each with its surveys,
and other writes wait meanwhile. It has to fit in three quarters of the server's memory, which is
the machine's or `STET_MEMORY`. It's allowed a minute of CPU time, and two minutes in all. On a
4-core machine, a wash above 99,000 targets took:

| Each target's obstructions, of 200 characters | Time | Memory at its peak |
|-|-|-|
| 2 | 3 s | 530 MB, so give the server 1 GB |
| 10, at 4 bytes a character | 12 s | 4.2 GB |
| 25, at 4 bytes a character | 24 s | 10 GB |
| 50, at 4 bytes a character, which is the most | Refused | Over 16 GB, so 21 GB isn't enough |

Past those limits the report fails, with a 5xx or a 422, and is saved whole or not at all. **Until
it's saved, nothing is spoiled, and cameras are still sent.** So give the server more memory, and
send the report again. A reply of over 1 MiB isn't kept, so a repeat of one that was saved, with the
same `Idempotency-Key`, gets 409 `already_done`. Loading pipes and removing a crew have the same
limits.

The first row is tested by a script that takes about five minutes, so the gate doesn't run it:

    stet build && stet build slow/large_wash.stet -o tmp/large_wash
    (export PROGRAM=$PWD/tmp/main PORT=8080 URL=http://127.0.0.1:8080
     script=$PWD/tmp/large_wash; cd "$(mktemp -d)" && "$script" 2> log && echo passed)

## What's proved, and what's only tested
`stet prove` checks the proofs, which cover every map and every input. `stet test --scripts` runs
the tests, which cover the inputs that they try.

### Proved
Here, a target *needs cleaning* if it isn't waived, and it has no cleaning, has a spoiled one, has a
stale one and more that a camera could film, or is held by a cleaning crew.

These are proved of the functions that make each decision:
- **Offers.** A pipe is offered for cleaning exactly when it needs cleaning, nobody holds it, and no
  target above it needs cleaning. It's offered for filming only while it's clean and unheld, and its
  length isn't in dispute.
- **Stretches.** Every offer can start a stretch, which is connected, and is shorter than was asked
  only if no pipe could be added.
- **Washes.** A wash spoils every cleaning that's been reported below it, however far down. Each is
  then a repeat unless it's waived, and so is a stale cleaning where there's more to film.
- **Late reports.** A cleaning is saved with its stated time, unless another pipe's later wash above
  it spoils it at once. That time is allowed exactly when it's within the season so far.
- **Surveys.** The holder's survey is accepted exactly when the pipe is ready to film and the survey
  fits it, and is saved as reported. A blocked one opens a job from the opposite end, if a camera
  could see more from there. A job's `reach_ft` is just enough to pass all that's unseen.
- **Footage.** The unseen part of a pipe is exactly the part that no survey passed, counting one
  that measures the pipe as "Measuring a pipe" says. A pipe is never `done` while its length is
  disputed.
- **Defects.** A pipe's list has a sighting for each reported defect, and no others, placed from the
  upstream manhole. Each is under a defect that has its code, lies within a foot of it, and has the
  worst grade of its sightings. Two defects of one code are that close only if one survey saw both.
- **Corrections.** Striking a cleaning removes just that cleaning, and correcting a target's length
  changes no crew's readings.

These are proved of every route that saves, including any that's added later:
- A crew claims only for itself, and only what needs its trade. A cleaning crew gets a pipe only if
  each target above it that needs cleaning comes earlier in the same claim.
- Nobody takes over a job that hasn't been withdrawn. A cleaning or a survey comes only from the
  crew that held the job, and a survey only while the cleaning is valid.
- Once a cleaning is reported, none that was reported below it before is still valid. A cleaning is
  spoiled only by a wash above it, and never by its own pipe's.
- A cleaning is never dated later than its report, and a wash is never taken back.
- A target that's claimed, cleaned or filmed is never removed or given other manholes. The map has
  no loops, and every survey keeps its defects.
- Only a supervisor changes the map, the crews, the targets, the waivers or a saved survey, or
  strikes a cleaning. An ended season never changes.

### Only tested
- Reading each request, calling the right function and sending its answer are mostly only tested.
  That includes finding the time in a cleaning report's body, and refusing a write's query.
- That each survey's defects get the best pairing, by number, distance and grade, is tested against
  a slow model.
- Generated seasons are run on the server and on a plain model. They test the lists and totals, the
  order of camera offers, which side of a split a stretch takes, that a stretch is reported from the
  top, which wash a late report's repeat names, and the rest of what a supervisor can do to a
  season.
- Who may call each route, races and crashes are tested in simulations.
- The built server is tested on the largest map, where each request took under a second and it used
  under 200 MB, and on writes that each save over 64 MiB.

Two rules aren't proved, but are checked as the server runs, which undoes a write that breaks one:
that the map stays within its size, and that removing a supervisor leaves another.

### Where the proofs stop
- They don't show that a pipe is really clean. They go by the washes that have been reported, and by
  the map as it is at each report.
- They're about calls that return, and take the word of the store, the graph library, sign-in and
  the clock.
- Several assume that the stored rows are consistent, as src/state/invariants.stet defines. That's
  proved of a new server and after every change, but isn't checked of the rows on disk at startup.
- That a wash which isn't a cleaning job spoils what's below it is proved for today's route alone.

## Upgrading
**Take a backup before you upgrade.** A newer build opens older data, but an older build won't open
newer data. Some of what earlier builds did can't be made good:
- A late report is judged only by the washes on record. Builds from before `cleaned_at` recorded
  none, and some later ones kept just the first of those that shared a millisecond and a manhole.
- A pipe that an earlier build listed as spoiled by itself stays so, until its cleaning is struck or
  done again.
