// Tests meetings against the rules. Each function is proved to give its rule's answer.

import ./evening { Appointment, Evening, FamilyId }
import ./rules

// Whether all of the meetings can be held. There may be room for more.
pub fn is_valid(evening: Evening, meetings: [Appointment]) -> Bool {
  claim result == rules.is_valid(evening, meetings)

  meetings.all(meeting => is_as_requested(evening, meeting) and is_understood(evening, meeting))
    and not has_clash(evening, meetings)
    and evening.separate.all(((one, other)) => are_apart(evening, meetings, one, other))
}

pub fn is_as_requested(evening: Evening, meeting: Appointment) -> Bool {
  claim result == rules.is_as_requested(evening, meeting)

  request = evening.requests[meeting.request]
  teacher = evening.teachers[request.teacher]
  (meeting.family, meeting.teacher) == (request.family, request.teacher)
    and (meeting.room, meeting.time.minutes()) == (teacher.room, teacher.meeting_length)
    and evening.hours.covers(meeting.time)
    and (meeting.time.start - evening.hours.start) % evening.step == 0
    and teacher.free.any(span => span.covers(meeting.time))
    and evening.families[request.family].free.any(span => span.covers(meeting.time))
}

pub fn is_understood(evening: Evening, meeting: Appointment) -> Bool {
  claim result == rules.is_understood(evening, meeting)

  language = evening.families[meeting.family].language else return meeting.interpreter is none
  interpreter = evening.interpreters[meeting.interpreter else return false]
  interpreter.languages.has(language) and interpreter.free.any(span => span.covers(meeting.time))
}

pub fn leave_time_to_walk(evening: Evening, a: Appointment, b: Appointment) -> Bool {
  claim result == (rules.can_walk_in_time(evening, a, b) or rules.can_walk_in_time(evening, b, a))

  a.time.end + evening.walk(a.room, b.room) <= b.time.start
    or b.time.end + evening.walk(b.room, a.room) <= a.time.start
}

pub fn clashes(evening: Evening, a: Appointment, b: Appointment) -> Bool {
  claim result == not rules.can_both_happen(evening, a, b)

  if a.request == b.request { return true }
  if a.family == b.family or (a.interpreter is not none and a.interpreter == b.interpreter) {
    return not leave_time_to_walk(evening, a, b)
  }

  a.teacher == b.teacher and a.time.overlaps(b.time)
}

fn has_clash(evening: Evening, meetings: [Appointment]) -> Bool {
  claim result == not rules.none_clash(evening, meetings)

  for i, meeting in meetings {
    for j in 0..i {
      if clashes(evening, meeting, meetings[j]) { return true }
    }
  }

  false
}

fn leaves_before(
  evening: Evening,
  meetings: [Appointment],
  first: FamilyId,
  second: FamilyId,
) -> Bool {
  claim result == rules.leaves_before(evening, meetings, first, second)

  meetings.all(a => {
    a.family != first
      or meetings.all(b => b.family != second or a.time.end + evening.separation <= b.time.start)
  })
}

pub fn are_apart(
  evening: Evening,
  meetings: [Appointment],
  one: FamilyId,
  other: FamilyId,
) -> Bool {
  claim result == rules.are_apart(evening, meetings, one, other)

  leaves_before(evening, meetings, one, other) or leaves_before(evening, meetings, other, one)
}
