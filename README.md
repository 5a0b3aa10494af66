# Clean Downstream, Then Film

An HTTP service that dispatches a county's sewer crews. It offers cleaning from the top of the sewer
down, sends cameras into pipes that are still clean, and sends them back from the other end when
they're blocked. It reports one defect list for each pipe, the footage that's still unseen, and the
cleanings that have to be repeated. NOTES.md has the rules, and the choices made where SPEC.md is
silent.

## Running it

    stet build
    SUPERVISOR_NAME=boss SUPERVISOR_PASSWORD='a long password' tmp/main

It listens on `HOST` and `PORT` (127.0.0.1:8080), and keeps its data in the folder `DATA` (data/).
A supervisor's account is made the first time that its name is given, and never again. To replace
one, restart with a new name, and have the new supervisor remove the old. In another shell:

```sh
api() { curl -s "127.0.0.1:8080$2" -H "Authorization: Bearer $1" ${3:+--json "$3"}; echo; }
login() {
  curl -s 127.0.0.1:8080/login -d "name=$1&password=a long password" |
    sed 's/.*"token":"\([^"]*\)".*/\1/'
}

# The supervisor loads the map, the season's targets and the crews.
boss=$(login boss)
api $boss /manholes '{"manholes":[{"id":"A"},{"id":"B"},{"id":"C"}]}'
api $boss /pipes '{"pipes":[{"id":"AB","upstream":"A","downstream":"B","length_ft":300},
                            {"id":"BC","upstream":"B","downstream":"C","length_ft":250}]}'
api $boss /seasons '{"name":"Spring","cleaning_valid_days":14}'
api $boss /targets '{"pipes":["AB","BC"]}'
api $boss /crews '{"name":"jet1","password":"a long password","trade":"cleaning"}'
api $boss /crews '{"name":"cam1","password":"a long password","trade":"camera"}'

# Only AB is offered. The cleaning crew claims the stretch from there, and works down it.
jet=$(login jet1)
api $jet /jobs/cleaning
api $jet /claims '{"start":"AB","max_pipes":5}'
api $jet /targets/AB/cleaning '{"cleaned_at":"'$(date -u +%FT%T.%3NZ)'"}'
api $jet /targets/BC/cleaning '{}'

# The camera is stopped 120 ft from A, so AB is offered again from B, with that survey to meet.
cam=$(login cam1)
api $cam /claims '{"start":"AB"}'
api $cam /targets/AB/surveys '{"from":"A","reached_ft":120,"obstruction":"roots",
                               "defects":[{"distance_ft":118,"code":"CL","grade":2}]}'
meet=$(api $cam /claims '{"start":"AB"}' | sed 's/.*"meet":"\([^"]*\)".*/\1/')
api $cam /targets/AB/surveys '{"from":"B","reached_ft":190,"met":{"survey":"'$meet'","at_ft":184},
                               "defects":[{"distance_ft":186.3,"code":"CL","grade":3}]}'

# It gets through BC. Both pipes are done, though they measured 304 and 246 ft.
api $cam /claims '{"start":"BC"}'
api $cam /targets/BC/surveys '{"from":"B","reached_ft":246,"through":true}'
api $boss /reports/lengths

# Both of AB's surveys saw one crack, at 118 ft. An emergency wash of AB then spoils BC.
api $boss /reports/defects
api $jet /pipes/AB/washes '{}'
api $boss /reports/repeats
api $boss /reports/unseen
```

## Routes
Everyone who is logged in may use the reads, except `GET /crews` and `GET /supervisors`. A `?` marks
an optional field.

| Who | Route | What it does |
|-|-|-|
| Anyone | `POST /login` | `{name, password}` gives a `token`, which lasts 30 days |
| Logged in | `POST /logout`, `POST /password` | The second takes `{password, new_password}` |
| Supervisor | `GET /supervisors`, `DELETE /supervisors/:id` | Lists each `{id, name}`, and removes one. Removing yourself is refused as `own_account` |
| Supervisor | `POST /crews`, `GET /crews`, `DELETE /crews/:id` | `{name, password, trade}`, where the trade is `cleaning` or `camera` |
| Supervisor | `POST /manholes`, `DELETE /manholes/:id` | Adds or replaces `{manholes: [{id, location?}]}` |
| Supervisor | `POST /pipes`, `DELETE /pipes/:id` | Adds or corrects `{pipes: [{id, upstream, downstream, length_ft}]}` |
| Supervisor | `POST /seasons` | `{name, cleaning_valid_days?}` starts a season, and ends the last |
| Supervisor | `POST /targets`, `DELETE /targets/:pipe` | `{pipes: [id]}` are to be cleaned and filmed this season |
| Supervisor | `PUT`, `DELETE /targets/:pipe/waiver` | `{reason}` drops a target's remaining work, and `DELETE` restores it |
| Supervisor | `DELETE /targets/:pipe/cleaning` | Strikes a cleaning that was reported wrongly. It's refused as `not_cleaned` if there's none, or else as `held` if a cleaning crew has the pipe |
| Supervisor | `DELETE /targets/:pipe/obstructions` | Says that they're gone, so that a camera is sent again |
| Supervisor | `DELETE /targets/:pipe/surveys/:id` | Strikes a survey that was reported wrongly, and any measurement that it made. It's refused as `met` if another survey met it |
| Crew | `POST /claims` | `{start, max_pipes?}` claims an offered pipe, and those after it |
| Its crew, supervisor | `DELETE /claims/:id` | Releases what's left of a claim |
| Its crew | `POST /targets/:pipe/cleaning` | `{cleaned_at?}` reports a cleaning, and returns what it spoiled below |
| Its crew | `POST /targets/:pipe/surveys` | `{from, reached_ft, through?, met?: {survey, at_ft}, obstruction?, defects?: [{distance_ft, code, grade, note?}]}` |
| Cleaning crew, supervisor | `POST /pipes/:id/washes` | Reports any other wash, such as an emergency or half a job |
| Read | `GET /manholes`, `/pipes`, `/seasons` | Lists them |
| Read | `GET /jobs/cleaning`, `/jobs/camera` | The offers. They're paged by `offset` and `limit` |
| Read | `GET /claims` | Your crew's jobs, or for a supervisor all: `ready`, `waiting` or `withdrawn` |
| Read | `GET /targets?stage=` | The targets: `to_clean`, `to_film`, `blocked`, `disputed`, `done` or `waived` |
| Read | `GET /targets/:pipe` | One pipe's surveys and defects, and the targets that it waits for |
| Read | `GET /reports/defects`, `/reports/unseen`, `/reports/repeats`, `/reports/summary` | The season's results |
| Read | `GET /reports/lengths` | Each measured target, as `{pipe, length_ft, measured_ft, survey, is_disputed}` |

- A cleaning that's reported late should say when the crew finished the pipe, as in
  `{"cleaned_at":"2027-03-01T04:00:00-05:00"}`. That's an RFC 3339 time with `Z` or an offset, kept
  to the millisecond, from the season's start up to the server's clock. The season's days count from
  it, so the cleaning may be stale at once. Without it, the cleaning is dated by its report.
- A cleaning report's body is empty, or is a JSON object with no field but `cleaned_at`, which may
  be null. The content type doesn't matter. A body that's compressed by its `Content-Encoding` gets
  415, as on other routes, and any other gets 400. The crew then keeps the job.
- **Crews: report each pipe as you finish it, or else give every pipe its `cleaned_at`.** If a pipe
  above was washed after that time, the cleaning is accepted, and is spoiled at once. A late report
  with no time counts as valid, and sends a camera into a dirty pipe.
- Crews give distances in feet, to a tenth, from the manhole where the camera went in. A
  `position_ft`, and the ends of what's `unseen`, are feet from the upstream manhole. A sighting
  also has the crew's own `distance_ft`.
- A list takes `limit`, and `from`, which is the `next` of the page before. The targets and the
  reports take `season`, to show an ended one.
- No write takes a query. One with any query parameter gets 400 `has_query`, once its caller has
  been let in. Logging in, logging out and changing a password ignore theirs.
- A refusal is `{error, message, field?}`, and saves nothing. A write that's repeated with the same
  `Idempotency-Key` header is done once.
- The map holds 100,000 manholes and 100,000 pipes, loaded up to 10,000 and 4 MiB at a time. A claim
  has up to 100 pipes, a survey up to 500 defects, and a pipe up to 50 surveys a season.
- **A wash is limited only by the server's memory and time.** See "Very large washes".

## Measuring a pipe
A camera's counter never quite agrees with the map, so a survey may measure the pipe in one of two
ways. Either may run past the mapped length, and the target then shows its `measured_ft`.
- `through: true` says that the camera reached the far manhole. The measured length is `reached_ft`.
  It can't go with `met` or an obstruction.
- `met: {survey, at_ft}` says that, with its counter at `at_ft`, the camera reached the spot where
  that survey from the opposite manhole stopped. The measured length is that survey's `reached_ft`
  plus `at_ft`. The camera may have gone further, up to that length, or been blocked. A job's
  `filming.meet` is the id of the furthest such survey.

**A survey with neither still goes by the map.** A longer one is refused, and a shorter one leaves
footage unseen.

The lengths agree if they differ by at most 5 ft or 3% of the mapped length, whichever is more. The
whole pipe is then seen, and all of its defects and obstructions are placed by the measured length.
A distance beyond that counts as the far manhole. Totals stay in mapped feet.

Otherwise the target is `disputed`, unless it's waived or `to_clean`, and no camera is sent. The
survey counts for no footage, and its length places only its own defects and obstruction. A
supervisor settles it by correcting the pipe's length or striking the survey. A correction can also
start a dispute.

## Merging defects
Sightings of one code within a foot, from different surveys, are listed as one defect with the worst
of their grades. Each survey is paired with as many known defects as it can be, in order along the
pipe, then with the nearest, and only then with the closest in grade.

**Order and distance outrank grade, so close defects can still be mispaired.** Say that one survey
sees a grade 2 at 118 ft and a grade 5 at 118.5 ft, and the next sees just the grade 5, at 118 ft.
Both are then listed as grade 5. Each sighting keeps its own grade and note, so check those before
planning two repairs within a foot.

## Very large washes
A wash or a cleaning report saves every target that it spoils in one change, each with its surveys,
and other writes wait meanwhile. It has to fit in three quarters of the server's memory, which is
the machine's or `STET_MEMORY`. It's allowed a minute of CPU time, and two minutes in all. On a
4-core machine, a wash above 99,000 targets took:

| Each target's obstructions, of 200 characters | Time | Memory at its peak |
|-|-|-|
| 2 | 3 s | 530 MB, so give the server 1 GB |
| 10, at 4 bytes a character | 12 s | 4.2 GB |
| 25, at 4 bytes a character | 24 s | 10 GB |
| 50, at 4 bytes a character, which is the most | Refused | Over 16 GB, so 21 GB isn't enough |

Past those limits the report fails, with a 5xx or a 422, and is saved whole or not at all. **Until
it's saved, nothing is spoiled, and cameras are still sent.** So give the server more memory, and
send the report again. A reply of over 1 MiB isn't kept, so a repeat of one that was saved, with the
same `Idempotency-Key`, gets 409 `already_done`. Loading pipes and removing a crew have the same
limits.

The first row is tested by a script that takes about five minutes, so the gate doesn't run it:

    stet build && stet build slow/large_wash.stet -o tmp/large_wash
    (export PROGRAM=$PWD/tmp/main PORT=8080 URL=http://127.0.0.1:8080
     script=$PWD/tmp/large_wash; cd "$(mktemp -d)" && "$script" 2> log && echo passed)

## What's proved, and what isn't
The rules below use these words:
- A cleaning is *valid* until a wash above *spoils* it, or the season's days run out and it's
  *stale*.
- Unseen footage is *in reach* unless the pipe is blocked at both ends, has had its 50 surveys, or
  has its length in dispute.
- A target is *due for cleaning* if it has no cleaning, a spoiled one, or a stale one and footage in
  reach. It's also due for as long as a cleaning crew holds it.
- It's *due for filming* if it has a valid cleaning and footage in reach, and isn't due for
  cleaning. A waived target is never due for either.
- The *record of washes* has the time and pipe of each cleaning or other wash, and the manhole that
  it ran into. It's kept to judge cleanings that are reported late.

Proved of the functions that make each decision, for every map:
- **Offers.** A pipe is offered for cleaning exactly when it's due, nobody holds it, and no target
  that drains into it, by any route, is due for cleaning. It's offered for filming exactly when it's
  due and nobody holds it.
- **Stretches.** Every offer can start a stretch, which is connected and has only pipes that are due
  and not held. A cleaning stretch has a pipe only after every target above it that's due. A stretch
  is shorter than was asked only if no pipe could be added.
- **Washes.** A cleaning or any other wash spoils every cleaning that has been reported below it,
  however far down. The spoiling changes nothing else, and names just those pipes.
- **Repeats.** A target that's due for cleaning because it's spoiled or stale is a repeat. No target
  is a repeat unless it has been cleaned and is due again.
- **Dated cleanings.** A `cleaned_at` is allowed exactly when it lies between the season's start and
  the server's clock. If another pipe's later wash on record drains to the pipe, the cleaning is
  spoiled at once. Otherwise it's saved with that time, and its days count from there. A report with
  no time is never spoiled at once, and its days count from its arrival. Finding the time in the
  report's body is only tested.
- **Struck cleanings.** A strike is accepted exactly when the target has a cleaning, even a stale or
  spoiled one, and no cleaning crew holds it. It removes that cleaning, and changes nothing else, so
  its wash stays on record. The pipe isn't then offered for filming, and unless it's waived, none
  below it is offered for cleaning.
- **Surveys.** The holder's survey is accepted exactly when the pipe is due for filming, and the
  manhole, the distances and any `through` or `met` fit it. It's saved as reported, with all of its
  defects and the length that it measures. A blocked one opens a job from the opposite end, if a
  camera could reach more from there.
- **Camera jobs.** A job names the upstream manhole unless that end is blocked, and never a blocked
  one. Its `reach_ft` is just enough to pass all that's unseen. The survey to meet is the furthest
  from the opposite end, and then the newest.
- **Footage.** The unseen part of a pipe is exactly the part that none of its surveys passed, from
  either end. A measuring survey counts as passing all of it while its length agrees with the map's
  present one, and otherwise none.
- **Disputes.** A target is `disputed` exactly when those lengths disagree, and it isn't waived or
  due for cleaning. While they disagree, it's never `done`, and no camera is offered it.
- **Corrections.** A target's length can be corrected exactly when no survey that goes by the map
  reached further. That changes nothing else that's saved, but the unseen footage, the defects'
  positions and any dispute are worked out again from the new length.
- **Defects.** A pipe's list has a sighting for each reported defect, and no others. A sighting has
  its crew's distance, and is placed from the upstream manhole by the length that "Measuring a pipe"
  gives. Each is under a defect that has its code, is within a foot of it, and has the worst grade
  of its sightings. Two defects with one code are within a foot of each other only if one survey saw
  both. That each survey gets the best pairing, by number, distance and grade, is only tested.

Proved of every route that saves, including any that's added later:
- A cleaning crew gets a pipe only if each target above it that's due is earlier in the same claim.
- Once a cleaning is reported, none that was reported below it before is still valid.
- A saved cleaning is spoiled only by a pipe above it. A new one is spoiled at once only by a wash
  on record that drains to it. No pipe comes to be spoiled by its own wash.
- A cleaning that's saved unspoiled goes on record as a wash of its pipe, even if another has the
  same time and manhole. If it's dated before its report, no other pipe's later wash on record
  drains to it.
- The map has no loops, and every survey keeps its defects, none of them beyond its reach.
- A measured length is what the saved readings add up to, so a survey that was met stays for as long
  as the one that met it.

Proved of every such route, and also checked on each write, which is undone if the check fails:
- A crew claims only for itself, and only what's due for its trade. Nobody takes over a hold that
  hasn't been withdrawn. A cleaning or a survey comes only from the crew that held the job, and a
  survey only while the cleaning is valid.
- A cleaning is never dated later than its report, and a wash is never taken off the record.
- A target that has a cleaning or a survey, or is in a claim, isn't removed or moved. This season's
  targets match the map, and a pipe has a manhole at each end.
- Only a supervisor strikes a cleaning, and its target keeps all else, including its surveys.
- Only a supervisor changes the map, the crews, the targets, the waivers or a saved survey, and an
  ended season never changes.

Where the proofs stop:
- They're about calls that return, and take the word of the store and the graph library, of sign-in
  for who is calling, and of the clock.
- Several rely on `State.is_valid`, in src/state/invariants.stet. It's proved of a new server and after every
  change, but isn't checked of the rows that are on disk at startup.
- They don't show that a pipe is really clean. They go by the washes that have been reported, and by
  the map as it is at each report. Changing the map spoils nothing, and can change which washes on
  record drain to a pipe. Washes from before the server took `cleaned_at` aren't on record.
  Earlier builds also kept just the first of the washes that shared a millisecond and a manhole, so
  if that pipe is then turned and reported late, the others don't spoil it.
- The first list is about the functions, and not the routes. That each route reads its request,
  calls the right function and sends what it returns is mostly only tested.
- That a wash which isn't a cleaning job spoils what's below it, and goes on record, is proved for
  today's route alone.
- The limit of 100,000 manholes and pipes is only checked on each write.
- That a supervisor is left is only checked on each removal, which is undone if its caller isn't one.

Only tested:
- Against a plain model of two seasons, on one fixed map and on generated ones: the replies that
  list offers, targets, repeats, defects, lengths and unseen footage, and the totals; that loading a
  pipe takes effect, and is refused as a loop only if it makes one; the order of the camera offers,
  and that each names its survey to meet; which side of a split a stretch takes; that a holder's
  report gets through; that a cleaning which is spoiled at once goes on record as a wash, and names
  the first wash after it; that a stretch is reported from the top; a held job's status;
  `waits_for`; and what releasing a claim, removing a crew, waiving, striking a survey, clearing
  obstructions, correcting a pipe and starting a season each do.
- By examples and generated input: that a survey is paired with as many known defects as it can be,
  then with the nearest, and then with the closest in grade; reading or refusing a cleaning report's
  body; who may call each route; races; and crashes.
- By examples: the list of supervisors, and that a removed one is
  shut out, even after a restart with their name; and that a pipe's record shows its measurement,
  and places its obstructions.
- On every route that writes: that a query parameter is refused, and nothing is saved.
- That the walks of the map stay quick where 30,000 pipes meet.
- On the built program: the largest map, as one trunk. There, each request took under a second, and
  the server used under 200 MB. Also a wash above 99,000 filmed targets, and a cleaning report, a
  batch of pipes and a crew's removal that each save over 64 MiB.
