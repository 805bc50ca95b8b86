# Notes

## Open questions
- **How far apart are households that attend separately?** The spec says "never at overlapping
  times", which would let one household sit in a gap of the other's visit, or meet it at the door.
  The safer reading is used: their whole visits are kept apart, by 5 minutes unless the file says
  otherwise. This can leave more requests unmet.
- **Is one more meeting worth a long wait?** The spec doesn't say. Booking a request always comes
  first, so only a family's own free times limit its stay. In an overbooked school, that can mean three
  and a half hours for 55 minutes of meetings. The alternative is a limit on the wait.
- **Should sheets that have gone home survive an edit?** Each run starts afresh, so one late family
  can move nine in ten of the others. The alternative is to keep the earlier bookings.
- **Should the file list its rooms and languages?** Any spelling is accepted now. `Gym` and `The gym`
  are two rooms, and one that no `walk` names gets the usual walk with no warning.
- **Can a teacher or an interpreter also be a parent?** The file has no way to say so, and a family
  with the same name is taken to be someone else. The office has to give them separate free times.
- **May a door list show when a separated household is coming?** It names every family, since the
  teacher has to know who is next. An office with a safety concern shouldn't post that list.

## Rules that must always hold
1. No family, teacher or interpreter is ever expected in two meetings at once.
2. Families and interpreters always have time to walk from one room to the next.
3. Households that asked to attend separately are never at school at the same time.
4. Every request is booked exactly once, or listed as needing another day, and never both.
5. Nobody is booked at a time when they aren't free.
6. A family that needs an interpreter has one who speaks its language, at every meeting.
7. No request is sent to another day while the timetable has a gap that would fit it.
8. No family is left without a meeting if one other family could make room for it by giving up some
   of its own meetings while keeping at least one, with no meeting moved. This holds with any
   `--rounds`, even 0.

## Other rules
- A family's wait is all the time between its first and last meetings that isn't spent in one,
  including walking and any break in its own free times.
- The order of the file gives no priority. Once a family has one meeting, nothing evens out the rest,
  so one may get three and another one.
- A family keeps one interpreter where that's easy, but may change for a meeting or a shorter wait.
- A language that no interpreter speaks isn't a mistake in the file. Those requests are unmet.
- Two `language` lines for one family are a mistake, even if one of them says `none`.
- A reason counts only the times that would hold a whole meeting and that start on a step. So a
  teacher and a family who share 9 minutes have "no time in common" for a meeting of 10.
- The direct walk is allowed between any two of someone's meetings, even if there's another meeting
  between them and the way round through its room is shorter.
- Siblings who see the same teacher get a meeting each. The same child and teacher twice is a mistake.
- There's no walk within a room. Giving two rooms two different walks is a mistake, and so is naming
  a room that no teacher is in.
- Free times are cut to the evening's hours, but a span that's wholly outside them is a mistake,
  since it's probably 5:00 typed for 17:00. An evening can't run past midnight.
- A free span that starts before the opening is a mistake too, if twelve hours after its start is
  later than the opening, and earlier than both its end and the evening's. That refuses `5:30-18:30`
  in an evening of 17:00-19:00, and also `00:00-24:00` if the hours run across noon.
- Two families, teachers or interpreters can't share a name. The name of a family, child, teacher,
  room or language can't have a comma.
- An interpreter with a teacher's name is that teacher. The two jobs need separate free times, with
  the longest walk from the teacher's room between them, or the file is refused.
- Case is ignored by Unicode's general rules, so the Turkish `Sınıf` and `SINIF` are different names.
- A line can end in any way that Unicode allows. Only LF, CR LF and CR count toward line numbers.
- Only the first mistake that's found is reported, and then no sheets are printed. Sections are read
  a kind at a time, so it may not be the earliest in the file.
- A slip never names another household or gives the reason for an unmet request. The office's list
  has the reasons.
- Everyone gets a sheet, even with no meetings, in the order of the file.
