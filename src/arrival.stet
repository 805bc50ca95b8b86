// When each family is asked to come, so that it can sign in and find its first room.

import ./clock { Time }
import ./evening { Appointment, FamilyId }
import ./rules
import ./schedule { Schedule }

// Returns none if the evening has no "arrive early" line, or the family has no meeting.
pub fn time_for(schedule: Schedule, family: FamilyId) -> Time? {
  claim (result is not none)
    == (schedule.evening.arrive_early is not none
      and rules.is_coming(schedule.appointments, family))
  claim if result is some(time) { can_arrive_at(schedule, family, time) }

  // The reader is proved to leave a gap between any two free spans.
  claim if result is some(time) and clock.is_spaced(schedule.evening.families[family].free) {
    every earlier in 0..time { not can_arrive_at(schedule, family, earlier) }
  }

  first = try first_meeting(schedule, family)
  max(try time_if_alone(schedule, first), others_gone_by(schedule, family, first.time.start))
}

// Whether the family is asked to come later than it would be if it were apart from nobody.
pub fn is_held_back(schedule: Schedule, family: FamilyId) -> Bool {
  claim if schedule.evening.families.get(Int(family)) is some(household)
      and clock.is_spaced(household.free) {
    result == could_come_too_soon(schedule, family)
  }

  first = first_meeting(schedule, family) else return false
  alone = time_if_alone(schedule, first) else return false
  others_gone_by(schedule, family, first.time.start) > alone
}

fn first_meeting(schedule: Schedule, family: FamilyId) -> Appointment? {
  claim (result is not none) == rules.is_coming(schedule.appointments, family)
  claim if result is some(first) {
    schedule.appointments.has(first) and is_first_meeting(schedule, family, first)
  }

  visit = schedule.appointments.filter(meeting => meeting.family == family)
  visit.min_by(meeting => meeting.time.start)
}

// When a family that's apart from nobody would be asked to come for this first meeting.
fn time_if_alone(schedule: Schedule, first: Appointment) -> Time? {
  proved require schedule.appointments.has(first)
    and is_first_meeting(schedule, first.family, first)
  claim (result is none) == (schedule.evening.arrive_early is none)
  claim if result is some(time) { could_arrive_alone(schedule, first.family, time) }
  claim if result is some(time) and clock.is_spaced(schedule.evening.families[first.family].free) {
    every earlier in 0..time { not could_arrive_alone(schedule, first.family, earlier) }
  }

  early = try schedule.evening.arrive_early

  // Free times have been joined, and cut to the evening's hours.
  spans = schedule.evening.families[first.family].free
  free = spans.first_where(span => span.covers(first.time))
    else panic("a family is free for its meetings")
  prove if clock.is_spaced(spans) { not clock.includes(spans, free.start - 1) }

  max(first.time.start - early, free.start)
}

// When the households that attend separately from this one, and come before its first meeting, have
// all finished with the separation to spare. If there are none, it's the start of the day.
fn others_gone_by(schedule: Schedule, family: FamilyId, first_start: Time) -> Int {
  claim every time: Size {
    (result <= time) == have_others_gone(schedule, family, first_start, time)
  }

  others = households_apart_from(schedule, family)
  var gone = 0
  for meeting in schedule.appointments {
    if others.has(meeting.family) and meeting.time.start < first_start {
      gone = max(gone, meeting.time.end + schedule.evening.separation)
    }
  }

  gone
}

fn households_apart_from(schedule: Schedule, family: FamilyId) -> List<FamilyId> {
  claim every other: FamilyId {
    result.has(other) == attend_separately(schedule, family, other)
  }

  var others = List<FamilyId>()
  for (asker, named) in schedule.evening.separate {
    if asker == family { others.push(named) }
    if named == family { others.push(asker) }
  }

  others
}

spec fn attend_separately(schedule: Schedule, one: FamilyId, other: FamilyId) -> Bool {
  schedule.evening.separate.has((one, other)) or schedule.evening.separate.has((other, one))
}

spec fn have_others_gone(
  schedule: Schedule,
  family: FamilyId,
  first_start: Int,
  time: Int,
) -> Bool {
  every meeting in schedule.appointments {
    if attend_separately(schedule, family, meeting.family) and meeting.time.start < first_start {
      meeting.time.end + schedule.evening.separation <= time
    }
  }
}

spec fn is_first_meeting(schedule: Schedule, family: FamilyId, first: Appointment) -> Bool {
  first.family == family and every meeting in schedule.appointments {
    if meeting.family == family { first.time.start <= meeting.time.start }
  }
}

// The family would be in time, no earlier than the office wants, and free from then until its first
// meeting.
pub spec fn could_arrive_alone(schedule: Schedule, family: FamilyId, time: Int) -> Bool {
  schedule.evening.arrive_early is some(early)
    and schedule.evening.families.get(Int(family)) is some(household)
    and any first in schedule.appointments {
      is_first_meeting(schedule, family, first)
        and first.time.start - early <= time <= first.time.start
        and every minute in time..=first.time.start { clock.includes(household.free, minute) }
    }
}

// It would also be clear of any household that it's apart from.
spec fn can_arrive_at(schedule: Schedule, family: FamilyId, time: Int) -> Bool {
  could_arrive_alone(schedule, family, time) and any first in schedule.appointments {
    is_first_meeting(schedule, family, first)
      and have_others_gone(schedule, family, first.time.start, time)
  }
}

// A slip that took no account of other households could bring the family before one has gone.
pub spec fn could_come_too_soon(schedule: Schedule, family: FamilyId) -> Bool {
  any time: Size {
    could_arrive_alone(schedule, family, time) and not can_arrive_at(schedule, family, time)
  }
}
