# Reviews

## 2027-01-07, at fa44f7f

**No bug was found.** The gaps below could hurt a user, and are for the owner to decide.

### What was tried
- 12,000 small evenings against a fresh model, each run again with an edited file and a shuffled,
  incomplete list. They had hours that touch midnight, touching free spans, odd steps, long walks,
  many separate households, and `separation` and `arrive early` from 0 to 1440. The meetings, unmet
  requests, kept meetings, rows of Changes and arrival times were all right.
- Thirteen schools of 300 to 2,000 families, some short of teachers or interpreters. Eleven took 20
  seconds or less. Two, with 300 families of a dozen requests each, ran past README.md's half minute:
  48 seconds with 20 interpreters, and 78 for a ten-hour day. Four were running at a time.
- How good the schedules are. Three evenings built from a full timetable got 72 of 72, 359 of 360 and
  478 of 480 meetings. In 15 schools, none of the three longest waits could be shortened by planning
  that family's whole visit afresh.
- Names that look like keywords, joiners and emoji, bad `arrive early` values, a file and a list cut
  at every byte, each given twice, one inside the other, a link, UTF-16, a full disk, and the
  program's output piped into itself.

### For the owner to decide, worst first
The first four start from this file and list. Sam's slip has gone home, and says to arrive at 17:15.

```
evening: E
  hours: 17:00-19:00
  minutes: 10
  walking: 3
  arrive early: 15
teacher: Bell
  room: A1
teacher: Ito
  room: A2
family: Jo
  apart from: Sam
  Ellie sees: Bell
family: Sam
  Ellie sees: Bell
```
```
bookings: E
17:00-17:10, Jo, Ellie, Bell, A1
17:30-17:40, Sam, Ellie, Bell, A1
```

1. **`--changed` can leave separate households at school together.** Give Jo `Ellie sees: Bell, Ito`,
   and run with `--keep` and `--changed`. Jo now stays until 17:23, and Sam should come at 17:28. But
   Sam's slip isn't printed, and nothing in the output mentions Sam, who still comes at 17:15.
   README.md warns of it, and it's an open question in NOTES.md. Should Sam's slip be printed too?
2. **So can a meeting that's moved by hand.** In the list, move Jo's meeting to 17:15-17:25. Changes
   says `None.`, though Sam should now come at 17:30. README.md, as reviewed, says to reprint just
   that meeting's sheets, and to reprint both households only if Changes names one. An office that
   does so has Sam arrive as Jo's meeting starts. Printing more slips for 1 wouldn't cover this.
3. **A later opening can leave a slip that says to come before it.** With `hours: 17:30-19:00`,
   `--changed` leaves out Sam's slip. The ticket allows that, but README.md, as reviewed, doesn't have
   `hours` among the edits that call for reprinting.
4. **A list that has lost its last lines is accepted.** Without Sam's line, Sam is moved from 17:30 to
   17:15. Changes shows that as a new request, with `-` under Was, so the office isn't told that Sam
   holds a slip with another time.
5. **One person under two spellings can be booked in two rooms at once.** `teacher: Ms Vega` and
   `interpreter: Rosa Vega` both got 17:00-17:10. README.md says to use the same name.
6. **A household that follows a separate one may get no time to sign in.** In 2, Sam is asked for
   17:30, the minute that the meeting starts. This is NOTES.md's other open question.

These were seen too, but the owner has already settled them:
- A teacher who also comes as a parent was booked in two rooms at once.
- A family got 3 minutes to reach `The gym`, where the walk to `Gym` is 8.
- `Ana and Leo sees` is one meeting. So is the same line with an Arabic or a full-width comma.
- `hours: 5:00-19:00` is accepted, and a family was booked at 05:00.
- A door list shows each of two separate households when the other comes.
- A wait has no limit. In a ten-hour day that was short of interpreters, one family waited 469 minutes
  for nine meetings of 5.
