# Notes

## Rules that must always hold
These hold with any `--rounds`, even 0, and whatever a saved list says. A meeting is *kept* if a list
promised it and `--keep` holds it in place.

1. No family, teacher or interpreter is ever expected in two meetings at once, or without time to walk
   from one room to the next.
2. Nobody is booked, or asked to arrive, at a time when they aren't free. No family is asked to arrive
   after its first meeting has begun.
3. Households that asked to attend separately are never at school at the same time. A visit starts at
   the arrival time, if the slip gives one, and the separation lies between the visits. This covers
   the slips that are already at home, so long as every slip that `--changed` prints is handed out.
   The list doesn't record what each slip said, so in two cases the office has to reprint for itself:
   - a family's own slip, when one of its meetings is moved by hand in the list;
   - all the slips, when `hours`, `arrive early` or a family's `free` is edited.
4. Every request is booked exactly once, or listed as needing another day, and never both.
5. A family that needs an interpreter has one who speaks its language, at every meeting.
6. No request is sent to another day while the timetable has a gap that would fit it.
7. No family is left without a meeting if one other family could make room for it by giving up some
   of its own meetings while retaining at least one, with no meeting moved. A kept meeting is never
   given up, but it counts as the one that its family retains.
8. A listed meeting that's still requested changes only if it can't be held as listed beside the kept
   ones. An unedited file with its own list gives the same schedule.
9. Every meeting that's added, altered or lost appears in Changes.
10. Commenting out lines never moves another line into a different section.
11. The printed schedule is never worse than with `--rounds 0`, by families coming, then meetings, and
    then the longest wait.

## Other rules

### The schedule
- A family's wait is all the time between its first and last meetings that isn't spent in one,
  including walking and any break in its own free times.
- Neither the order of the file nor being listed as `unmet` gives a request any priority. Once a family
  has one meeting, nothing evens out the rest, so one may get three and another one.
- A family stays with one interpreter where that's easy, but may change for a meeting or a shorter wait.
- There's no walk within a room. The direct walk is allowed between any two of someone's meetings,
  even if there's another meeting between them and the way round through its room is shorter.
- Siblings who see the same teacher get a meeting each.

### Mistakes in the file
- Only the first mistake that's found is reported, and then no sheets are printed. Sections are read
  a kind at a time, so it may not be the earliest in the file. The list is only opened once the file
  has been accepted.
- A line can end in any way that Unicode allows. Only LF, CR LF and CR count toward line numbers.
- `# # family: Sam` and `# family: Sam # cancelled` both count as commented-out headings, but
  `# family:` with no name doesn't, and nor does any comment in the list. If several come before the
  same line, the mistake names the last.
- An interpreter who lacks `speaks` is reported at the heading, even if the section has a misspelled
  line.
- Two `language` lines for one family are a mistake, even if one of them says `none`. A language that
  no interpreter speaks isn't one, and those requests are unmet.
- Asking twice for the same child and teacher is a mistake.
- Giving two rooms two different walks is a mistake, and so is naming a room that no teacher is in.
- Free times are cut to the evening's hours, which can't run past midnight. But two kinds of span are
  mistakes, since they're probably typed on the 12-hour clock:
  - one that's wholly outside the hours;
  - one that starts before the opening, if twelve hours after its start is later than the opening, and
    earlier than both its end and the evening's. That refuses `5:30-18:30` in an evening of
    17:00-19:00, and also `00:00-24:00` if the hours run across noon.
- The name of a family, child, teacher, interpreter, room or language can't have a comma.
- Case is ignored by Unicode's general rules, so the Turkish `Sınıf` and `SINIF` are different names.
- A teacher who also interprets needs the longest walk from their room between the free times of the
  two jobs, or the file is refused.

### Mistakes in the list
- Two lines with the same family, child and teacher are a mistake, even if that request has been
  withdrawn.
- A time outside the evening's hours, or a room or interpreter that the file doesn't have, isn't a
  mistake. That meeting just can't be kept as listed.

### The sheets
- Everyone gets a sheet, even with no meetings, in the order of the file, unless `--changed` leaves
  it out.
- A slip never names another household or gives the reason for an unmet request.
- A reason counts only the times that would hold a whole meeting and that start on a step. So a
  teacher and a family who share 9 minutes have "no time in common" for a meeting of 10.
- In Changes, Was has the list's spelling of the room and the interpreter. A withdrawn line has a row
  even if it was unmet.
- With `--changed`, a teacher who also interprets gets both sheets, even if a row names them in just
  one job. A family never counts as a member of staff.
