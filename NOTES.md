# Notes

## Rules that must always hold
1. No crew is offered a pipe to clean while a targeted pipe above it is neither done nor waived.
2. A wash spoils every cleaning below it, and each of those is listed to be done again. It never
   spoils its own pipe, even if that has been turned or moved since.
3. No crew is offered a pipe to film unless its cleaning is still valid, and its length isn't in
   dispute.
4. No two crews hold the same pipe, and only the crew that holds a job can report it. No job is
   offered whose report would have to be refused.
5. A foot of pipe counts as seen only if a camera passed it, and counts once, whichever end the
   camera came from. Totals are in mapped feet, even where a survey has measured the pipe.
6. A blocked survey leads to a job from the opposite manhole, unless that end is blocked too,
   nothing is left unseen, the pipe's length is in dispute or it has had its 50 surveys.
7. Every defect that a crew reports is in its pipe's list, placed from the upstream manhole, unless
   a supervisor strikes its survey.
8. Only a supervisor strikes a cleaning, and that never loses a survey or a defect, or makes any
   pipe count as clean. The pipe is still to be done, as a first cleaning and not a repeat.
9. A pipe that has a survey this season keeps its manholes and stays a target.
10. Removals never leave the county without a supervisor.
11. A crew's word that it got through or met completes a pipe only while the measured and mapped
    lengths agree, whatever is corrected or struck later. Measuring never loses a defect, or changes
    a crew's readings or the map.
12. A cleaning's days count from when the work was done, and never from later than its report. An
    accepted report is dated by its arrival exactly when its body is empty, `{}` or has a null
    `cleaned_at`.
13. A write that has a query parameter never changes the map, a season or its work.

## Other rules
These are the ones that neither SPEC.md nor README.md gives.

### The map and the seasons
- A map may have splits and parallel pipes. "Above" and "below" reach all the way, through pipes
  that aren't targets or are waived, and down both sides of a split.
- A pipe stays on the map while it's one of this season's targets, and a manhole while it has pipes.
- A withdrawn job still keeps its target from being removed or given other manholes.
- A target's length can't be corrected to less than a survey reached, unless that survey measured
  the pipe. A correction moves whatever was placed by the map from the downstream end.
- A waived pipe gets no jobs and isn't listed as a repeat, but its footage still counts as unseen.
- A held pipe can't be waived, and a season can't be started while any pipe is held.
- A new season starts with no targets, cleanings or footage.

### Claims
- A cleaning stretch starts at an offered pipe, and goes on through pipes that wait only for that
  same stretch. Those are reserved, and have to be reported in order.
- At a split, a stretch takes the open pipe whose id sorts first.
- A claim has no time limit. It ends when it's reported or released, or its crew is removed.
- If a target above comes up after a pipe was claimed, the job shows as `waiting`. Its cleaning is
  still accepted, since the debris has moved, and is spoiled when the pipe above is washed.
- Filming doesn't wait for the targets above, and a camera crew's claim doesn't hold up a wash. If
  the cleaning is spoiled, goes stale or is struck, the job is withdrawn and its survey is refused.

### Cleanings and washes
- A spoiled cleaning is repeated even if the pipe has been filmed, and its footage and defects still
  count. A stale one is repeated only if there is footage that a camera could still reach.
- A pipe holds up the cleaning below it whenever it's to be cleaned again, and for as long as a
  cleaning crew holds it.
- A cleaning can be struck whether it's valid, stale or spoiled. What it spoiled stays spoiled,
  since the debris may really have moved.
- A wash spoils the cleanings below it that were reported before it, whatever their times, on the
  map as it is at its report. Changing the map neither spoils nor restores a cleaning, so after
  loading a missing pipe, the supervisor reports the wash again.
- A late report is judged by the map as it is when it arrives: an earlier-reported wash is above the
  pipe if the manhole that it ran into drains there now. The repeat names the first other pipe to be
  washed there after the `cleaned_at`, and dates from that wash's report. The late report still
  spoils what's below it, and its time may be earlier than the crew's claim.

### Surveys
- A camera job names the upstream manhole, unless that end is blocked. If two surveys from the
  opposite end got equally far, its `meet` is the newer.
- A survey may start from either end, whichever the job named, and may meet any of the pipe's
  surveys from the opposite end. It ends the crew's hold, so any camera crew may take the reversal.
- A survey that stops short with no obstruction makes no reversal.
- An obstruction stands until a supervisor clears it, or a later survey from that end passes it. A
  supervisor clears both ends at once.
- A pipe is `blocked` if it has unseen footage, and either an obstruction at each end or all 50 of
  its surveys. Striking one of those lets it take another.
- A pipe has at most one measuring survey, since no camera is sent after it until it's struck.
- A pipe stays `disputed` even if a correction leaves none of it unseen.
- In pairing, a known defect counts at its worst grade so far, and those at one position are paired
  in order of grade. The closest pairing is the one whose gaps, or grades, differ least in total.
- A disputed survey's defects are paired too. So a survey of the wrong pipe can join a sighting to a
  true defect, and raise its grade, until it's struck. It can't move or hide one.

### Accounts
- A crew that forgets its password is removed and added again. Its past work keeps its name.
- A removed supervisor's tokens and password stop working at once. What they did stands, including
  the crews that they added and those crews' passwords.
