// When each family is asked to come, so that it can sign in and find its first room.

import ./clock { Time }
import ./evening { FamilyId }
import ./schedule { Schedule }

// Returns none if the evening has no "arrive early" line, or the family has no meeting.
pub fn time_for(schedule: Schedule, family: FamilyId) -> Time? {
  early = try schedule.evening.arrive_early
  visit = schedule.appointments.filter(meeting => meeting.family == family)
  first = try visit.min_by(meeting => meeting.time.start)

  // Free times have been joined, and cut to the evening's hours.
  free = schedule.evening.families[family].free.first_where(span => span.covers(first.time))
    else panic("a family is free for its meetings")

  earliest = max(free.start, others_gone_by(schedule, family, first.time.start))
  max(first.time.start - early, earliest)
}

// When the households that attend separately from this one, and come before its first meeting, have
// all finished with the separation to spare. If there are none, it's the start of the day.
fn others_gone_by(schedule: Schedule, family: FamilyId, first_start: Time) -> Int {
  var gone = 0
  for (asker, named) in schedule.evening.separate {
    if family != asker and family != named { continue }
    other = if family == asker { named } else { asker }
    for meeting in schedule.appointments {
      if meeting.family == other and meeting.time.start < first_start {
        gone = max(gone, meeting.time.end + schedule.evening.separation)
      }
    }
  }

  gone
}
