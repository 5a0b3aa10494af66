# Notes

## Open questions
SPEC.md leaves these open. Each has the answer that the program gives today.

- **How far do "upstream" and "below" reach?** All the way, through pipes that aren't targets or are
  waived, and down both sides of a split.
- **How can a cleaning crew claim a stretch, if each pipe waits for the one above it?** A stretch
  starts at an offered pipe, and goes on through pipes that wait only for that same stretch. Those
  are reserved, and have to be reported in order.
- **Does a cleaning go stale with age?** Only if the supervisor gives the season a number of days.
  A stale cleaning is repeated only if there is footage that a camera could still reach.
- **Is a spoiled cleaning repeated if the pipe has been filmed already?** Yes, since the debris is
  there. The footage and the defects still count.
- **What if a cleaning is spoiled or goes stale while a camera crew holds the pipe?** The job is
  withdrawn and its survey is refused, since nothing says whether it was filmed before or after.
- **When are two sightings one defect?** When they come from different surveys, have the same code,
  and lie within 1 ft of each other. The defect stays at its first sighting, which later ones are
  compared with. It keeps every sighting, and the worst grade. Where there's a choice, a survey is
  paired with as many known defects as it can be, in their order along the pipe, and then with the
  nearest. So cracks at 10 and 11 ft in one survey, and at 11 and 12 ft in the next, are listed as
  two and not three. Sightings on either side of an unseen gap of up to a foot are one defect too.
- **What if the camera's counter and the map disagree about a pipe's length?** The map wins. A
  longer survey is refused, and a shorter one leaves footage unseen, until the supervisor corrects
  the length. That moves whatever was measured from the downstream end.
- **What if a wash above is reported while a cleaning crew holds the pipe?** The cleaning counts as
  valid when it's reported. Reports carry no time of their own, so a crew that washed first and
  reported late leaves a dirty pipe on offer to cameras. The other answer is to count it as spoiled.
- **Does a pipe that was missing from the map carry earlier washes?** No. A wash spoils what's below
  it on the map at that time, which is right for a new pipe and wrong for an omission. The
  supervisor can report the wash again once the pipe is loaded.
- **Can a mistaken report be taken back?** Only a survey can. A cleaning or a wash can't, so a pipe
  that turns out to be mapped backward after it's cleaned stays so until the next season.
- **How is a supervisor removed?** There's no way. Starting the server with a new name adds a
  second, and the first keeps full access until someone who knows its password changes it.

## Rules that must always hold
1. No crew is offered a pipe to clean while a targeted pipe above it is neither done nor waived.
2. A wash spoils every cleaning below it, and each of those is listed to be done again.
3. No crew is offered a pipe to film unless its cleaning is still valid.
4. No two crews hold the same pipe, and only the crew that holds a job can report it. No job is
   offered whose report would have to be refused.
5. A foot of pipe counts as seen only if a camera passed it, and counts once, whichever end the
   camera came from.
6. A blocked survey leads to a job from the opposite manhole, unless that end is blocked too,
   nothing is left unseen or the pipe has had its 50 surveys.
7. Every defect that a crew reports is in its pipe's list, placed from the upstream manhole, unless
   a supervisor strikes its survey.

## Other rules
- One server is one county. Every target is both cleaned and filmed.
- A map that flows in a loop is refused. Splits and parallel pipes are allowed.
- A pipe whose cleaning has to be repeated holds up the cleaning below it, as a new target does.
- Filming doesn't wait for the targets above, and a camera crew's claim doesn't hold up a wash.
- At a split, a stretch takes the open pipe whose id sorts first.
- A claim has no time limit. It ends when it's reported or released, or its crew is removed.
- If a target above comes up after a pipe was claimed, the job shows as `waiting`. Its cleaning is
  still accepted, since the debris has moved, and is spoiled when the pipe above is washed.
- A wash that isn't a cleaning job neither cleans nor spoils its own pipe.
- A survey may start from either end, whichever the job named. It ends the crew's hold, so any
  camera crew may take the reversal.
- A pipe that has had its 50 surveys and still has unseen footage is `blocked`, until a supervisor
  strikes one.
- A survey that stops short with no obstruction makes no reversal.
- An obstruction stands until a supervisor clears it, or a later survey from that end passes it. A
  new cleaning doesn't clear it, and a supervisor clears both ends at once.
- A waived pipe gets no jobs and isn't listed as a repeat, but its footage still counts as unseen.
- A held pipe can't be waived, and a season can't be started while any pipe is held.
- Once a target is claimed or cleaned, it can't be removed or given other manholes. Its length can
  be corrected, but not to less than a survey reached.
- A pipe stays on the map while it's one of this season's targets, and a manhole while it has pipes.
- A new season starts with no targets, cleanings or footage. An ended one can't be reopened.
- A crew that forgets its password is removed and added again. Its past work keeps its name.
