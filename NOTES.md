# Notes

## Open questions
SPEC.md leaves these open. Each has the answer that the program gives today.

- **How far do "upstream" and "below" reach?** All the way, through pipes that aren't targets or are
  waived, and down both sides of a split.
- **How can a cleaning crew claim a stretch, if each pipe waits for the one above it?** A stretch
  starts at an offered pipe, and goes on through pipes that wait only for that same stretch. Those
  are reserved, and have to be reported in order.
- **Does a cleaning go stale with age?** Only if the supervisor gives the season a number of days.
  A stale cleaning is repeated only if there is footage that a camera could still reach.
- **Is a spoiled cleaning repeated if the pipe has been filmed already?** Yes, since the debris is
  there. The footage and the defects still count.
- **What if a cleaning is spoiled or goes stale while a camera crew holds the pipe?** The job is
  withdrawn and its survey is refused, since nothing says whether it was filmed before or after.
- **When are two sightings one defect?** When they come from different surveys, have the same code,
  and lie within 1 ft of each other. The list keeps both sightings, and the worse grade.

## Rules that must always hold
1. No crew is offered a pipe to clean while a targeted pipe above it is neither done nor waived.
2. A wash spoils every cleaning below it, and each of those is listed to be done again.
3. No crew is offered a pipe to film unless its cleaning is still valid.
4. No two crews hold the same pipe, and only the crew that holds a job can report it.
5. A foot of pipe counts as seen only if a camera passed it, and counts once, whichever end the
   camera came from.
6. A blocked survey leads to a job from the opposite manhole, unless that end is blocked too or
   nothing is left unseen.
7. Every defect that a crew reports is in its pipe's list, at its distance from the upstream manhole.
