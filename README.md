# Clean Downstream, Then Film

An HTTP service that dispatches a county's sewer crews. It offers cleaning from the top of the sewer
down, sends cameras into pipes that are still clean, and sends them back from the other end when
they're blocked. It reports one defect list for each pipe, the footage that's still unseen, and the
cleanings that have to be repeated. NOTES.md has the rules, and the choices made where SPEC.md is
silent.

## Running it

    stet build
    SUPERVISOR_NAME=boss SUPERVISOR_PASSWORD='a long password' tmp/main

It listens on `HOST` and `PORT` (127.0.0.1:8080), and keeps its data in the folder `DATA` (data/).
The supervisor's account is made the first time that its name is given. In another shell:

```sh
api() { curl -s "127.0.0.1:8080$2" -H "Authorization: Bearer $1" ${3:+--json "$3"}; echo; }
login() {
  curl -s 127.0.0.1:8080/login -d "name=$1&password=a long password" |
    sed 's/.*"token":"\([^"]*\)".*/\1/'
}

# The supervisor loads the map, the season's targets and the crews.
boss=$(login boss)
api $boss /manholes '{"manholes":[{"id":"A"},{"id":"B"},{"id":"C"}]}'
api $boss /pipes '{"pipes":[{"id":"AB","upstream":"A","downstream":"B","length_ft":300},
                            {"id":"BC","upstream":"B","downstream":"C","length_ft":250}]}'
api $boss /seasons '{"name":"Spring","cleaning_valid_days":14}'
api $boss /targets '{"pipes":["AB","BC"]}'
api $boss /crews '{"name":"jet1","password":"a long password","trade":"cleaning"}'
api $boss /crews '{"name":"cam1","password":"a long password","trade":"camera"}'

# Only AB is offered. The cleaning crew claims the stretch from there, and works down it.
jet=$(login jet1)
api $jet /jobs/cleaning
api $jet /claims '{"start":"AB","max_pipes":5}'
api $jet /targets/AB/cleaning '{}'
api $jet /targets/BC/cleaning '{}'

# The camera is stopped 120 ft from A, so AB is offered again from B.
cam=$(login cam1)
api $cam /claims '{"start":"AB"}'
api $cam /targets/AB/surveys '{"from":"A","reached_ft":120,"obstruction":"roots",
                               "defects":[{"distance_ft":118,"code":"CL","grade":2}]}'
api $cam /claims '{"start":"AB"}'
api $cam /targets/AB/surveys '{"from":"B","reached_ft":183,
                               "defects":[{"distance_ft":181.5,"code":"CL","grade":3}]}'

# Both surveys saw one crack, at 118 ft. An emergency wash of AB then spoils BC.
api $boss /reports/defects
api $jet /pipes/AB/washes '{}'
api $boss /reports/repeats
api $boss /reports/unseen
```

## Routes
Everyone who is logged in may use the reads, except `GET /crews`. A `?` marks an optional field.

| Who | Route | What it does |
|-|-|-|
| Anyone | `POST /login` | `{name, password}` gives a `token`, which lasts 30 days |
| Logged in | `POST /logout`, `POST /password` | The second takes `{password, new_password}` |
| Supervisor | `POST /crews`, `GET /crews`, `DELETE /crews/:id` | `{name, password, trade}`, where the trade is `cleaning` or `camera` |
| Supervisor | `POST /manholes`, `DELETE /manholes/:id` | Adds or replaces `{manholes: [{id, location?}]}` |
| Supervisor | `POST /pipes`, `DELETE /pipes/:id` | Adds or corrects `{pipes: [{id, upstream, downstream, length_ft}]}` |
| Supervisor | `POST /seasons` | `{name, cleaning_valid_days?}` starts a season, and ends the last |
| Supervisor | `POST /targets`, `DELETE /targets/:pipe` | `{pipes: [id]}` are to be cleaned and filmed this season |
| Supervisor | `PUT`, `DELETE /targets/:pipe/waiver` | `{reason}` drops a target's remaining work, and `DELETE` restores it |
| Supervisor | `DELETE /targets/:pipe/obstructions` | Says that they're gone, so that a camera is sent again |
| Supervisor | `DELETE /targets/:pipe/surveys/:id` | Strikes a survey that was reported wrongly |
| Crew | `POST /claims` | `{start, max_pipes?}` claims an offered pipe, and those after it |
| Its crew, supervisor | `DELETE /claims/:id` | Releases what's left of a claim |
| Its crew | `POST /targets/:pipe/cleaning` | Reports a cleaning, and returns what it spoiled |
| Its crew | `POST /targets/:pipe/surveys` | `{from, reached_ft, obstruction?, defects?: [{distance_ft, code, grade, note?}]}` |
| Cleaning crew, supervisor | `POST /pipes/:id/washes` | Reports any other wash, such as an emergency or half a job |
| Read | `GET /manholes`, `/pipes`, `/seasons` | Lists them |
| Read | `GET /jobs/cleaning`, `/jobs/camera` | The offers. They're paged by `offset` and `limit` |
| Read | `GET /claims` | Your crew's jobs, or for a supervisor all: `ready`, `waiting` or `withdrawn` |
| Read | `GET /targets?stage=` | The targets: `to_clean`, `to_film`, `blocked`, `done` or `waived` |
| Read | `GET /targets/:pipe` | One pipe's surveys and defects, and the targets that it waits for |
| Read | `GET /reports/defects`, `/reports/unseen`, `/reports/repeats`, `/reports/summary` | The season's results |

- Crews give distances in feet, to a tenth, from the manhole where the camera went in. A
  `position_ft`, and the ends of what's `unseen`, are feet from the upstream manhole.
- A list takes `limit`, and `from`, which is the `next` of the page before. The targets and the
  reports take `season`, to show an ended one.
- A refusal is `{error, message, field?}`, and saves nothing. A write that's repeated with the same
  `Idempotency-Key` header is done once.
- The map holds 100,000 manholes and 100,000 pipes, loaded up to 10,000 and 4 MiB at a time. A claim
  has up to 100 pipes, a survey up to 500 defects, and a pipe up to 50 surveys a season.

## What's proved, and what isn't
The proofs take the store's word for its tables. Proved, for every map:
- A pipe is offered for cleaning only if every target that drains into it, by any route, is waived
  or has a cleaning that isn't spoiled.
- The step that spoils cleanings leaves none standing below the washed pipe. A target that isn't
  waived, and has no cleaning or a spoiled one, is always at the stage `to_clean`.
- A pipe is offered to a camera crew, or put in its stretch, only if it has a cleaning that's
  neither spoiled nor past the season's limit.
- The unseen part of a pipe is exactly the part that none of its surveys passed, from either end.
- The end that's chosen for the next survey is never a blocked one, and there's one unless both are.
- Merging a pipe's sightings keeps their number, and puts each under a defect that has its code, is
  within a foot of it, and has a grade that's at least as bad.

Checked on every write, which is undone if the check fails:
- Nobody takes over another crew's hold. A cleaning or a survey comes only from the crew that held
  the job, and a survey only while the cleaning is valid.
- Only a supervisor changes the map, the crews, the targets, the waivers or a saved survey, and an
  ended season never changes.

Only tested:
- Against a plain model of whole seasons: that every job that's due is offered, which pipes a
  stretch gets, that each wash spoils what's below it and nothing else, that a camera job names the
  right manhole, and that the reports of repeats and unseen footage are right.
- By examples and generated input: refusing loops, gathering a pipe's sightings, listing a defect
  that two surveys saw only once, who may call each route, races, and crashes.
- On the built program: the largest map, as one trunk. There, each request took under a second, and
  the server used under 200 MB.
