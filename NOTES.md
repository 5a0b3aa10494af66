# Notes

## Open questions
None.

## Rules that must always hold
1. No crew is offered a pipe to clean while a targeted pipe above it is neither done nor waived.
2. A wash spoils every cleaning below it, and each of those is listed to be done again. One that a
   supervisor strikes is still to be done, but as a first cleaning and not a repeat.
3. No crew is offered a pipe to film unless its cleaning is still valid.
4. No two crews hold the same pipe, and only the crew that holds a job can report it. No job is
   offered whose report would have to be refused.
5. A foot of pipe counts as seen only if a camera passed it, and counts once, whichever end the
   camera came from. Totals are in mapped feet, even where a survey has measured the pipe.
6. A blocked survey leads to a job from the opposite manhole, unless that end is blocked too,
   nothing is left unseen, the pipe's length is in dispute or it has had its 50 surveys.
7. Every defect that a crew reports is in its pipe's list, placed from the upstream manhole, unless
   a supervisor strikes its survey.
8. Only a supervisor strikes a cleaning, and that never loses a survey or a defect, or makes any
   pipe count as clean.
9. A pipe that has a survey this season keeps its manholes and stays a target.
10. Removals never leave the county without a supervisor.
11. A crew's word that it got through or met completes a pipe only while the measured and mapped
    lengths agree, whatever is corrected or struck later.
12. Measuring never loses a defect, or changes a crew's readings or the map.
13. No camera is offered a pipe whose length is in dispute.
14. A cleaning's days count from when the work was done, and never from later than its report.
15. A cleaning report that's accepted is dated by its arrival exactly when its body is empty, `{}`
    or has a null `cleaned_at`.
16. A write that has a query parameter never changes the map, a season or its work.
17. A wash never spoils its own pipe, even if that has been turned or moved since.

## Other rules
- One server is one county. Every target is both cleaned and filmed.
- A map that flows in a loop is refused. Splits and parallel pipes are allowed.
- "Above" and "below" reach all the way, through pipes that aren't targets or are waived, and down
  both sides of a split.
- Each report, of a wash or a cleaning, goes by the map as it is when it arrives. Changing the map
  neither spoils nor restores a cleaning that's been reported. So after loading a missing pipe, the
  supervisor reports the wash again.
- A cleaning goes stale only if the supervisor gives the season a number of days. It's then repeated
  only if there is footage that a camera could still reach.
- A spoiled cleaning is repeated even if the pipe has been filmed. Its footage and defects count.
- A pipe whose cleaning is struck or has to be repeated holds up the cleaning below it, as a new
  target does.
- A cleaning can be struck whether it's valid, stale or spoiled. What it spoiled stays spoiled, and
  a wash can't be taken back, since the debris may really have moved.
- If a cleaning is spoiled, goes stale or is struck while a camera crew holds the pipe, the job is
  withdrawn and its survey is refused.
- Filming doesn't wait for the targets above, and a camera crew's claim doesn't hold up a wash.
- A cleaning stretch starts at an offered pipe, and goes on through pipes that wait only for that
  same stretch. Those are reserved, and have to be reported in order.
- At a split, a stretch takes the open pipe whose id sorts first.
- A claim has no time limit. It ends when it's reported or released, or its crew is removed.
- If a target above comes up after a pipe was claimed, the job shows as `waiting`. Its cleaning is
  still accepted, since the debris has moved, and is spoiled when the pipe above is washed.
- A wash spoils the cleanings below it that were reported before it, whatever their times. One
  that's reported after it is valid, unless its `cleaned_at` is earlier than the wash. So a crew
  that dates a pipe earlier than the one above it, or leaves the time off just the upper one, has to
  clean the lower one again.
- Such a late report is accepted, and spoils what's below it. The pipe that it reports is a repeat
  at once, in the name of the first other pipe to be washed above it after its `cleaned_at`, and
  since that wash's report.
- For a late report, a wash is above the pipe if the manhole that it ran into drains there, on the
  map as it is at that report. That's so even if pipes were loaded or removed since the wash. Washes
  that were reported before the server took `cleaned_at` have no record, and don't count.
- A `cleaned_at` may be earlier than the crew's claim.
- A wash that isn't a cleaning job doesn't clean its own pipe.
- A survey may start from either end, whichever the job named. It ends the crew's hold, so any
  camera crew may take the reversal.
- For a survey with neither `through` nor `met`, the map wins. A longer survey is refused, and a
  shorter one leaves footage unseen, until the supervisor corrects the length. That moves whatever
  was placed by the map from the downstream end.
- A pipe has at most one measuring survey, since no camera is sent after it until it's struck.
- A survey may meet any of the pipe's surveys from the opposite end, and not just the job's `meet`.
- A pipe stays `disputed` even if a correction leaves none of it unseen.
- Two sightings are one defect when they come from different surveys, have the same code, and lie
  within 1 ft of each other. The defect stays at its first sighting, which later ones are compared
  with. It keeps every sighting, and the worst grade. Where there's a choice, a survey is paired
  with as many known defects as it can be, in their order along the pipe, and then with the nearest.
  So cracks at 10 and 11 ft in one survey, and at 11 and 12 ft in the next, are listed as two and
  not three. Sightings on either side of an unseen gap of up to a foot are one defect too.
- Where that leaves a tie, the pairing whose grades differ least in total is taken. A known defect
  counts at its worst grade so far, and those at one position are paired in order of grade.
- The 1 ft rule covers a disputed survey's defects too. So a survey of the wrong pipe can join a
  sighting to a true defect, and raise its grade, until it's struck. It can't move or hide one.
- A pipe that has had its 50 surveys and still has unseen footage is `blocked`, until a supervisor
  strikes one.
- A survey that stops short with no obstruction makes no reversal.
- An obstruction stands until a supervisor clears it, or a later survey from that end passes it. A
  new cleaning doesn't clear it, and a supervisor clears both ends at once.
- A waived pipe gets no jobs and isn't listed as a repeat, but its footage still counts as unseen.
- A held pipe can't be waived, and a season can't be started while any pipe is held.
- While a target has a cleaning or a survey, or is in a claim, even as a withdrawn job, it can't be
  removed or given other manholes. Its length can be corrected, but not to less than a survey
  reached, unless that survey measured the pipe.
- A pipe stays on the map while it's one of this season's targets, and a manhole while it has pipes.
- A new season starts with no targets, cleanings or footage. An ended one can't be reopened.
- A crew that forgets its password is removed and added again. Its past work keeps its name.
- Any supervisor can remove any other, whose tokens and password stop working at once. What they did
  stands, including the crews that they added and those crews' passwords. Supervisors are added only
  at startup, and a removed name isn't added again.
