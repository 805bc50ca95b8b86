# Notes

## Open questions
- **How far apart are households that attend separately?** The spec says "never at overlapping
  times", which would let one household sit in a gap of the other's visit, or meet it at the door.
  The safer reading is used: their whole visits are kept apart, by 5 minutes unless the file says
  otherwise. This can leave more requests unmet.
- **Is one more meeting worth a long wait?** The spec doesn't say. Booking a request always comes
  first, so only a family's own free times limit its stay.
- **May a door list show when a separated household is coming?** It names every family, since the
  teacher has to know who is next. An office with a safety concern shouldn't post that list.

## Rules that must always hold
1. No family, teacher or interpreter is ever expected in two meetings at once.
2. Families and interpreters always have time to walk from one room to the next.
3. Households that asked to attend separately are never at school at the same time.
4. Every request is booked exactly once, or listed as needing another day, and never both.
5. Nobody is booked at a time when they aren't free.
6. A family that needs an interpreter has one who speaks its language, at every meeting.
7. No request is sent to another day while the timetable has a gap that would fit it.
