# Reviews

## 2027-01-07, at fa44f7f

**No bug was found.** The gaps below could hurt a user, and are for the owner to decide.

### What was tried
- 12,000 small evenings against a fresh model, each run again with an edited file and a shuffled,
  incomplete list. They had hours that touch midnight, touching free spans, odd steps, long walks,
  many separate households, and `separation` and `arrive early` from 0 to 1440. The meetings, unmet
  requests, kept meetings, rows of Changes and arrival times were all right.
- Thirteen schools of 300 to 2,000 families, some short of teachers or interpreters. Eleven took 20
  seconds or less. Two, with 300 families of a dozen requests each, ran past README.md's half minute:
  48 seconds with 20 interpreters, and 78 for a ten-hour day. Four were running at a time.
- How good the schedules are. Three evenings built from a full timetable got 72 of 72, 359 of 360 and
  478 of 480 meetings. In 15 schools, none of the three longest waits could be shortened by planning
  that family's whole visit afresh.
- Names that look like keywords, joiners and emoji, bad `arrive early` values, a file and a list cut
  at every byte, each given twice, one inside the other, a link, UTF-16, a full disk, and the
  program's output piped into itself.

### For the owner to decide, worst first
The first four start from this file and list. Sam's slip has gone home, and says to arrive at 17:15.

```
evening: E
  hours: 17:00-19:00
  minutes: 10
  walking: 3
  arrive early: 15
teacher: Bell
  room: A1
teacher: Ito
  room: A2
family: Jo
  apart from: Sam
  Ellie sees: Bell
family: Sam
  Ellie sees: Bell
```
```
bookings: E
17:00-17:10, Jo, Ellie, Bell, A1
17:30-17:40, Sam, Ellie, Bell, A1
```

1. **`--changed` can leave separate households at school together.** Give Jo `Ellie sees: Bell, Ito`,
   and run with `--keep` and `--changed`. Jo now stays until 17:23, and Sam should come at 17:28. But
   Sam's slip isn't printed, and nothing in the output mentions Sam, who still comes at 17:15.
   README.md warns of it, and it's an open question in NOTES.md. Should Sam's slip be printed too?
2. **So can a meeting that's moved by hand.** In the list, move Jo's meeting to 17:15-17:25. Changes
   says `None.`, though Sam should now come at 17:30. README.md, as reviewed, says to reprint just
   that meeting's sheets, and to reprint both households only if Changes names one. An office that
   does so has Sam arrive as Jo's meeting starts. Printing more slips for 1 wouldn't cover this.
3. **A later opening can leave a slip that says to come before it.** With `hours: 17:30-19:00`,
   `--changed` leaves out Sam's slip. The ticket allows that, but README.md, as reviewed, doesn't have
   `hours` among the edits that call for reprinting.
4. **A list that has lost its last lines is accepted.** Without Sam's line, Sam is moved from 17:30 to
   17:15. Changes shows that as a new request, with `-` under Was, so the office isn't told that Sam
   holds a slip with another time.
5. **One person under two spellings can be booked in two rooms at once.** `teacher: Ms Vega` and
   `interpreter: Rosa Vega` both got 17:00-17:10. README.md says to use the same name.
6. **A household that follows a separate one may get no time to sign in.** In 2, Sam is asked for
   17:30, the minute that the meeting starts. This is NOTES.md's other open question.

These were seen too, but the owner has already settled them:
- A teacher who also comes as a parent was booked in two rooms at once.
- A family got 3 minutes to reach `The gym`, where the walk to `Gym` is 8.
- `Ana and Leo sees` is one meeting. So is the same line with an Arabic or a full-width comma.
- `hours: 5:00-19:00` is accepted, and a family was booked at 05:00.
- A door list shows each of two separate households when the other comes.
- A wait has no limit. In a ten-hour day that was short of interpreters, one family waited 469 minutes
  for nine meetings of 5.

## 2027-01-07, a second look, at bfb7efc

**One minor bug was found.** No schedule broke any of NOTES.md's rules that must always hold.

### Bug: one more round can lose a meeting, or lengthen the longest wait, for nothing

```
evening: E
  hours: 17:00-17:40
  minutes: 10
  walking: 5
teacher: A
  room: A1
teacher: B
  room: B1
teacher: C
  room: C1
family: F0
  Ana sees: A, B, C
family: F1
  Ana sees: A, B, C
family: F2
  Ana sees: A, C
family: F3
  Ana sees: B, C, A
```

- **Input:** this file, with `--only summary --rounds 2`, and then with `--rounds 3`.
- **The right answer:** two rounds book 10 of the 11 requests, with all four families coming, so three
  should book at least 10. README.md says that a round "only loses meetings to gain a family, and only
  lengthens the longest wait to gain a family or a meeting".
- **What it did:** three rounds book 9, and so do four. The longest wait stays at 10 minutes.

Between 1 and 3 rounds, 15 of 200 crowded evenings of 14 families got worse. Five lost a meeting, and
ten got a longer longest wait, such as 30 minutes for 23, with as many families and meetings. It was
never seen to cost a family, or to happen at the default of 300 rounds or above.

### What else was tried
- 600 evenings of up to 33 families, each edited six times with its list carried forward, against the
  models in test/. The edits included those that the scripts don't make: `step`, `hours`, `walking`,
  `separation`, and families' and interpreters' free times. Every sheet was right.
- The most families that can come, against an exact matching, on 328 evenings of up to 300 families,
  and on 15 where an interpreter has to stay in one room for all to come. Each got the most possible.
- One family alone, against an exact search, on 1,500 evenings with part-time teachers. It always got
  the most meetings. In 68, the wait could have been shorter, by up to 15 minutes, as README.md allows.
- 6,000 files with names of combining, invisible and odd-cased characters. About 2,000 were accepted,
  and each read its own list back with no changes. The rest were refused as mistakes.
- Seventeen lopsided schools of 300 to 1,200 families: most free only in the last hour, all wanting one
  teacher, all in separate pairs, or long meetings among short ones. The slowest took 44 seconds.
- Bad and repeated options, a folder as the list, a slow pipe, a file name that isn't UTF-8, a closed
  output, and an evening with no families.

### For the owner to decide, worst first
All but 2 start from this file and list. Each run exits with 0.

```
evening: E
  hours: 17:00-19:00
  minutes: 10
  walking: 3
teacher: Bell
  room: A1
teacher: Ito
  room: A2
family: Jo
  Ana sees: Bell
family: Sam
  Bo sees: Ito
```
```
bookings: E
17:00-17:10, Jo, Ana, Bell, A1
17:10-17:20, Sam, Bo, Ito, A2
```

1. **Commenting out just a family's heading gives its children to the family above.** With
   `# family: Sam`, Jo's slip goes home with a meeting about Bo. With `--keep`, Changes has a row for
   it. In a first run, nothing points to it.
2. **A list that's saved with other rounds than the slips is a wrong record.** Print examples/spring.txt
   with `--rounds 1000`, and save its list without that. 13 of the 23 lines differ from the slips, and
   Changes then says `None.` README.md says to use the same rounds, but nothing can check it.
3. **Keeping an older list moves a family as if it had no slip.** Add `family: Lee`, with
   `Cy sees: Bell`, who gets 18:50. Then add Kim, who sees Bell and is free at 17:10-17:20, and keep
   the first list again. Lee moves to 17:20, with `-` under Was. This is like the last review's 4.
4. **A pasted apostrophe makes two people of one.** `teacher: Ms O'Neil` and `interpreter: Ms O’Neil`
   were booked in two rooms at once. This is the last review's 5, with names that look the same.
5. **An `interpreter` line under a family can invent an interpreter.** End Sam's section with
   `interpreter: yes` and `speaks: Spanish`. Sam is booked with no interpreter, and if Jo has
   `language: Spanish`, Jo is booked with one called `yes`.
6. **Opening earlier can move every kept meeting.** With `step: 10`, change `hours` to `16:45-19:00`.
   No listed meeting is on a step any more, and Sam goes from 17:10 to 18:45. Changes does report it.
7. **`free: 7:00-20:00`, typed for 19:00, is free all evening,** so Jo was booked at 17:00. The owner's
   rule for such slips stops just short of this one.
8. **`--only slips --only doors` prints just the door lists,** with no warning.
