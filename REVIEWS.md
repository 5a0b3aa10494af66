# Reviews
The four bugs below have since been fixed, and so have point 12 for writes, and point 1 for a time
that's sent in the wrong place. The owner has settled that the other points stay as they are.

## 2027-01-09, of a73c17f
Two bugs, both in dated cleaning reports, and both on uncommon input.

### What was tried
On the built server, unless it says otherwise. Nothing else went wrong.
- 200 random seasons against a new model, with 109 kills among them. They had splits, four crews,
  dated reports, measurements, strikes, waivers and corrections.
- About 30 forms of a cleaning report's body, and odd distances, names, paths and cursors.
- A stranger, the wrong role, removed accounts, repeats with and without a key, a second server on
  the same data, and 150 races of claims, reports and washes.
- 99,000 cleaned targets with 64-character ids, all spoiled by one wash, and then a kill. The wash
  took 1.3 s, and the server peaked at about 320 MB. One pipe with 25,000 defects was read in 0.5 s.
- In a scene, the second at which a late cleaning goes stale, and the reports of an ended season.
- README.md's sample, and data from the build before `cleaned_at`.

### Bugs
In both, every pipe is 300 ft, and jet1 is a cleaning crew.

**1. A `cleaned_at` that can't be read may be dropped silently, and a camera sent into a dirty
pipe.**
- Input: AB drains into BC, which is the only target. jet1 claims BC, and finishes it at time T.
  Then boss sends `POST /pipes/AB/washes`. jet1 sends `{"cleaned_at":"T"}` to
  `POST /targets/BC/cleaning`, gzipped and with `Content-Encoding: gzip`.
- Right answer: a refusal that leaves jet1 the job, or else BC spoiled by AB, as it is when the same
  body is sent plain. The ticket gives 400 for a time that can't be read, and NOTES.md refuses a
  body that isn't JSON if it names `cleaned_at`. `POST /claims` refuses a gzipped body with 415.
- The program replied 200 `{"spoiled":[]}`. BC was dated by the report's arrival, was `to_film` and
  was offered to cameras, and there were no repeats. That breaks rules 2, 3 and 14.
- A body in UTF-16, and `{"cleaned\u005fat":"yesterday"}`, also got 200 and the time of arrival.

**2. A pipe that was mapped backward is spoiled by its own wash.**
- Input: the target EF is mapped from E to F. jet1 claims it, finishes it at time T, and reports it
  with `{}`. It really flows from F to E, so boss strikes the cleaning, and turns the pipe with
  `POST /pipes`. jet1 claims it again, and reports `{"cleaned_at":"T"}`. No other pipe is washed.
- Right answer: EF is `to_film`, cleaned at T. By SPEC.md a wash spoils the pipes below it, and
  README.md spoils a late report only "if a pipe above was washed". No pipe is above itself.
- The program replied 200, and listed EF as a repeat with `"spoiled_by":"EF"`.
- The same happened with `POST /pipes/EF/washes` in place of the first cleaning, though NOTES.md
  says that such a wash "neither cleans nor spoils its own pipe". Its line that a late report "goes
  by the manhole that the wash ran into" does lead to this answer, so the two lines disagree.

### For the owner to decide
Each of these was seen, and is as README.md or NOTES.md says.

A camera is sent into a dirty pipe when:
1. A late report has no time, and a pipe above was washed in between. A time that's sent as
   `cleanedAt`, inside another object or in the query string counts as none, and gets 200.
2. A pipe between the wash and the cleaning is removed from the map before the late report comes.
3. The wash was reported to the build before `cleaned_at`, and the late report to this one.
4. A pipe that was missing from the map is loaded after a wash above it.
5. The machine's clock is set back. A stale cleaning was `to_film` again.

A clean pipe has to be washed again when:

6. A crew leaves the time off AB, and dates BC and CD below it. Both are spoiled at once, which is
   NOTES.md's open question. **A supervisor can't mend it.** With all three struck and reported
   again with their true times, BC and CD were still spoiled by AB's first report. The crew isn't
   told either: its reply is `{"spoiled":[]}`, and the target shows no `cleaned_at` or `cleaned_by`.
7. AB's late report is dated before BC's cleaning, but comes after BC's report. The ticket asks for
   this.

The results can be wrong or incomplete when:

8. The map is too short. A pipe mapped at 200 ft was blocked at 120 ft from one end, and at 100 ft
   from the other, with no `met`. It was `done` with nothing unseen, and no length was in dispute,
   though two cameras that stop at one obstruction make it at least 220 ft long.
9. BC is filmed after AB was washed, but before that's reported. The footage counts as seen.
10. A camera crew films a clean pipe, and reports after it's spoiled or stale. The survey is refused
    as `withdrawn`, with its defects, of any grade.

And on access:

11. A removed supervisor can still log in as any crew whose password they set, until it's changed.

## 2027-01-09, of 686e381
A second review of the same code, which looked where the first didn't. Two more bugs, both on
uncommon input. The first review's bugs and gaps weren't tried again.

### What was tried
All on the built server. Nothing else went wrong.
- 2,000 pipes with known defects, each filmed from both ends with a `met`, and 12 made by hand.
- 99,000 targets, cleaned and then filmed up to six times each, and washed from above. That wash
  took 3.2 to 4.7 s, where its route allows 5 s of CPU, and the server peaked at about 580 MB.
- 300 callers asking at once for those 99,000 camera offers, of whom 11 got 503. A branching map of
  100,000 manholes. A pipe with 25,000 defects and the longest notes, whose record is 35 MB.
- Data files that were cut short, damaged, missing, linked, or replaced while in use, and a limit on
  their size. A journal that's cut short after a kill starts without its last writes, and with no
  warning. After a clean stop, the server refuses to start on it.
- Data from a754cab, the first complete build, with its claims and an ended season, and going back.
- Odd crew names and passwords, a change of password during a job, a crew's or a removed name given
  as the supervisor's, reused keys, and unknown or doubled fields and query names.

### Bugs
**1. Where two defects share a spot, the worse one is listed twice, and the milder one not at all.**
- Input: AB is 300 ft. A camera from A is blocked at 120 ft, and reports two `CL` cracks at 118 ft:
  grade 2, "hairline", and grade 5, "open". The reversal from B reaches 185 ft, and reports only
  the grade 5, "open", at 182 ft, which is the same spot.
- Right answer: one defect of grade 2, and one of grade 5 with two sightings. SPEC.md counts
  overlapping footage once, and neither crew saw two of grade 5. NOTES.md doesn't say how a tie in
  distance is settled, but here two sightings agree in place, code, grade and note.
- The program listed two defects of grade 5. It had joined the reversal's "open" to the "hairline".
- With the surveys' defects swapped, it again listed two of grade 5, each with one "open" sighting.
- Of 1,000 generated pipes with such pairs, 97 had a grade too high. No grade was too low, and no
  count or position was wrong. The 1,000 without such pairs were all right.

**2. A wash above a very large, filmed sewer can't be reported.** This is within README.md's limits,
but it takes a map and remarks that few counties would have.
- Input: the pipe TOP drains into 990 runs of 100 pipes, with 36-character ids. Those 99,000 are
  targets. Each is cleaned, and then blocked from both ends, with a 200-character `obstruction` each
  time. boss clears one pipe's obstructions, and sends `POST /pipes/TOP/washes`.
- Right answer: 200, with all 99,000 spoiled, by rule 2. It is so with 24-character obstructions.
- The program replied 413 `too_large`, "a change can write at most 67108864 bytes". There were no
  repeats, and the cleared pipe was still offered to cameras, and took a survey that made it `done`.
- With TOP made a target, it was offered and claimed, and its cleaning report got the same 413.
  That breaks rule 4, that no job is offered whose report would have to be refused.

### For the owner to decide
Each of these was seen. The numbers go on from the first review's.

12. A write ignores `?season=`. In season 2, `DELETE /targets/AB/cleaning?season=1` got 204, and
    struck season 2's cleaning. Clearing obstructions and waiving did likewise. Any unknown query
    name is ignored too, so `/reports/summary?seson=1` gives this season.
13. Two cracks can be listed as one though no camera saw both spots. Surveys from each end stopped
    at 120 ft, with a grade 2 at 119.2 ft and a grade 5 at 120.2 ft. The list had one defect, of
    grade 5 at 119.2 ft. That's the 1 ft rule.
14. One crack is listed twice if the map is 2 ft out and the reversal gives no `met`. It was at 116
    and at 118 ft, and the pipe was `done`.
15. A late cleaning report is refused as `not_held` once a supervisor has released the claim, and
    its wash spoils nothing. With that pipe waived and the one below cleaned, the one below stayed
    on offer to cameras. The refusal doesn't tell the crew to report a wash instead.
16. A camera crew's `withdrawn` job leaves its `GET /claims` as soon as a cleaning crew claims the
    pipe. A crew that looks only then isn't told why the job has gone.
17. A season's days can't be corrected. `POST /seasons` with the same name and other days ended the
    season for good, and began one with no targets, cleanings or repeats.
