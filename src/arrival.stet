// When each family is asked to come, so that it can sign in and find its first room.

import ./clock { Time }
import ./evening { FamilyId }
import ./schedule { Schedule }

// Returns none if the evening has no "arrive early" line, or the family has no meeting.
pub fn time_for(schedule: Schedule, family: FamilyId) -> Time? {
  early = try schedule.evening.arrive_early
  visit = schedule.appointments.filter(meeting => meeting.family == family)
  first = try visit.min_by(meeting => meeting.time.start)

  // Free times have been joined, and cut to the evening's hours.
  free = schedule.evening.families[family].free.first_where(span => span.covers(first.time))
    else panic("a family is free for its meetings")

  max(first.time.start - early, free.start)
}
