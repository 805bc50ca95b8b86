# Notes

## Open questions
- **Should the list record what each slip said?** Rule 13 relies on the office in two cases, since
  `--changed` can't see an old slip. If Jo's meeting is moved by hand, Jo's own slip isn't printed,
  and its old time may now be Sam's. If Sam's `free` now starts later, Sam's arrival is later without
  being held back, and the old one may now fall in Jo's visit. Editing `hours` or `arrive early` can do
  the same. For now, README.md tells the office to reprint those slips.

## Rules that must always hold
1. No family, teacher or interpreter is ever expected in two meetings at once.
2. Families and interpreters always have time to walk from one room to the next.
3. Households that asked to attend separately are never at school at the same time. A visit starts
   at the arrival time, if the slip gives one, and the separation lies between the visits.
4. Every request is booked exactly once, or listed as needing another day, and never both.
5. Nobody is booked at a time when they aren't free.
6. A family that needs an interpreter has one who speaks its language, at every meeting.
7. No request is sent to another day while the timetable has a gap that would fit it.
8. No family is left without a meeting if one other family could make room for it by giving up some
   of its own meetings while keeping at least one, with no meeting moved. This holds with any
   `--rounds`, even 0. A meeting that's kept by `--keep` is never given up, but it counts as the one
   that its family retains.
9. A listed meeting that's still requested changes only if it can't be held as listed beside the
   kept ones. An unedited file with its own list gives the same schedule.
10. Every meeting that's added, altered or lost appears in Changes.
11. A slip never asks a family to arrive after its first meeting has begun, or when it isn't free.
12. `arrive early` only adds a line to slips. Without it, no sheet gives an arrival time.
13. If every slip that `--changed` prints is handed out, a new or moved meeting for one household never
    brings it together with one that it's apart from. The open question says where that stops.
14. Commenting out lines never moves another line into a different section.
15. The printed schedule is never worse than with `--rounds 0`, by families coming, then meetings, and
    then the longest wait. Apart from that, more rounds may do worse.
16. All of these hold whatever the list says.

## Other rules
- A family's wait is all the time between its first and last meetings that isn't spent in one,
  including walking and any break in its own free times. It has no limit. Arriving early isn't part
  of it.
- The order of the file gives no priority. Once a family has one meeting, nothing evens out the rest,
  so one may get three and another one.
- A family keeps one interpreter where that's easy, but may change for a meeting or a shorter wait.
- A language that no interpreter speaks isn't a mistake in the file. Those requests are unmet.
- An interpreter who lacks `speaks` is reported at the heading, even if the section has a misspelled
  line. A list can still name an interpreter called `yes`, as it can any that the file doesn't have.
- Two `language` lines for one family are a mistake, even if one of them says `none`.
- A reason counts only the times that would hold a whole meeting and that start on a step. So a
  teacher and a family who share 9 minutes have "no time in common" for a meeting of 10.
- The direct walk is allowed between any two of someone's meetings, even if there's another meeting
  between them and the way round through its room is shorter.
- Siblings who see the same teacher get a meeting each. The same child and teacher twice is a mistake.
- There's no walk within a room. Giving two rooms two different walks is a mistake, and so is naming
  a room that no teacher is in.
- Free times are cut to the evening's hours, but a span that's wholly outside them is a mistake,
  since it's probably 5:00 typed for 17:00. An evening can't run past midnight.
- A free span that starts before the opening is a mistake too, if twelve hours after its start is
  later than the opening, and earlier than both its end and the evening's. That refuses `5:30-18:30`
  in an evening of 17:00-19:00, and also `00:00-24:00` if the hours run across noon.
- Two families, teachers or interpreters can't share a name. The name of a family, child, teacher,
  interpreter, room or language can't have a comma.
- An interpreter with a teacher's name is that teacher. The two jobs need separate free times, with
  the longest walk from the teacher's room between them, or the file is refused.
- Case is ignored by Unicode's general rules, so the Turkish `Sınıf` and `SINIF` are different names.
- Other marks that look like an apostrophe, such as `´` and `ʼ`, aren't the same as `'`.
- A line can end in any way that Unicode allows. Only LF, CR LF and CR count toward line numbers.
- `# # family: Sam` and `# family: Sam # cancelled` both count as commented-out headings, but
  `# family:` with no name doesn't, and nor does any comment in the list. If several come before the
  same line, the mistake names the last.
- Only the first mistake that's found is reported, and then no sheets are printed. Sections are read
  a kind at a time, so it may not be the earliest in the file.
- A slip never names another household or gives the reason for an unmet request. The office's list
  has the reasons.
- Everyone gets a sheet, even with no meetings, in the order of the file, unless `--changed` leaves
  it out.
- A listed time outside the evening's hours, or a room or interpreter that the file doesn't have,
  isn't a mistake in the list. That meeting just can't be kept as listed.
- Changes compares with the list as it's given, so a meeting that the office has moved there by hand
  has no row if it's kept.
- A request that's listed as `unmet` has no priority over a new one.
- In Changes, Was has the list's spelling of the room and the interpreter. A withdrawn line has a row
  even if it was unmet.
- Two lines with the same family, child and teacher are a mistake in the list, even if that request
  has been withdrawn.
- With `--changed`, a teacher who also interprets gets both sheets, even if a row names them in just
  one job. A family never counts as a member of staff.
- The list is only opened once the evening's file has been accepted.
