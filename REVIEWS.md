# Reviews

## 2027-01-09, of a73c17f
Two bugs, both in dated cleaning reports, and both on uncommon input.

### What was tried
On the built server, unless it says otherwise. Nothing else went wrong.
- 200 random seasons against a new model, with 109 kills among them. They had splits, four crews,
  dated reports, measurements, strikes, waivers and corrections.
- About 30 forms of a cleaning report's body, and odd distances, names, paths and cursors.
- A stranger, the wrong role, removed accounts, repeats with and without a key, a second server on
  the same data, and 150 races of claims, reports and washes.
- 99,000 cleaned targets with 64-character ids, all spoiled by one wash, and then a kill. The wash
  took 1.3 s, and the server peaked at about 320 MB. One pipe with 25,000 defects was read in 0.5 s.
- In a scene, the second at which a late cleaning goes stale, and the reports of an ended season.
- README.md's sample, and data from the build before `cleaned_at`.

### Bugs
In both, every pipe is 300 ft, and jet1 is a cleaning crew.

**1. A `cleaned_at` that can't be read may be dropped silently, and a camera sent into a dirty
pipe.**
- Input: AB drains into BC, which is the only target. jet1 claims BC, and finishes it at time T.
  Then boss sends `POST /pipes/AB/washes`. jet1 sends `{"cleaned_at":"T"}` to
  `POST /targets/BC/cleaning`, gzipped and with `Content-Encoding: gzip`.
- Right answer: a refusal that leaves jet1 the job, or else BC spoiled by AB, as it is when the same
  body is sent plain. The ticket gives 400 for a time that can't be read, and NOTES.md refuses a
  body that isn't JSON if it names `cleaned_at`. `POST /claims` refuses a gzipped body with 415.
- The program replied 200 `{"spoiled":[]}`. BC was dated by the report's arrival, was `to_film` and
  was offered to cameras, and there were no repeats. That breaks rules 2, 3 and 14.
- A body in UTF-16, and `{"cleaned\u005fat":"yesterday"}`, also got 200 and the time of arrival.

**2. A pipe that was mapped backward is spoiled by its own wash.**
- Input: the target EF is mapped from E to F. jet1 claims it, finishes it at time T, and reports it
  with `{}`. It really flows from F to E, so boss strikes the cleaning, and turns the pipe with
  `POST /pipes`. jet1 claims it again, and reports `{"cleaned_at":"T"}`. No other pipe is washed.
- Right answer: EF is `to_film`, cleaned at T. By SPEC.md a wash spoils the pipes below it, and
  README.md spoils a late report only "if a pipe above was washed". No pipe is above itself.
- The program replied 200, and listed EF as a repeat with `"spoiled_by":"EF"`.
- The same happened with `POST /pipes/EF/washes` in place of the first cleaning, though NOTES.md
  says that such a wash "neither cleans nor spoils its own pipe". Its line that a late report "goes
  by the manhole that the wash ran into" does lead to this answer, so the two lines disagree.

### For the owner to decide
Each of these was seen, and is as README.md or NOTES.md says.

A camera is sent into a dirty pipe when:
1. A late report has no time, and a pipe above was washed in between. A time that's sent as
   `cleanedAt`, inside another object or in the query string counts as none, and gets 200.
2. A pipe between the wash and the cleaning is removed from the map before the late report comes.
3. The wash was reported to the build before `cleaned_at`, and the late report to this one.
4. A pipe that was missing from the map is loaded after a wash above it.
5. The machine's clock is set back. A stale cleaning was `to_film` again.

A clean pipe has to be washed again when:

6. A crew leaves the time off AB, and dates BC and CD below it. Both are spoiled at once, which is
   NOTES.md's open question. **A supervisor can't mend it.** With all three struck and reported
   again with their true times, BC and CD were still spoiled by AB's first report. The crew isn't
   told either: its reply is `{"spoiled":[]}`, and the target shows no `cleaned_at` or `cleaned_by`.
7. AB's late report is dated before BC's cleaning, but comes after BC's report. The ticket asks for
   this.

The results can be wrong or incomplete when:

8. The map is too short. A pipe mapped at 200 ft was blocked at 120 ft from one end, and at 100 ft
   from the other, with no `met`. It was `done` with nothing unseen, and no length was in dispute,
   though two cameras that stop at one obstruction make it at least 220 ft long.
9. BC is filmed after AB was washed, but before that's reported. The footage counts as seen.
10. A camera crew films a clean pipe, and reports after it's spoiled or stale. The survey is refused
    as `withdrawn`, with its defects, of any grade.

And on access:

11. A removed supervisor can still log in as any crew whose password they set, until it's changed.
