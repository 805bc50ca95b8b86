// A finished schedule. The search only proposes appointments, and the check here decides whether
// they become a Schedule, which is the only thing that can be printed.

import ./evening { Appointment, Evening, FamilyId, RequestId }
import ./rules

pub type Schedule {
  pub readonly evening: Evening,
  pub readonly appointments: List<Appointment>,
  pub readonly unmet: List<RequestId>,
}
  claim rules.is_valid(@evening, @appointments)
  claim every request in 0..@evening.requests.size {
    rules.mentions(@appointments, @unmet, request) == 1
  }

// Returns none if the appointments break a rule.
pub fn Schedule.approve(take evening: Evening, take appointments: List<Appointment>) -> Schedule? {
  claim (result is not none) == rules.is_valid(old evening, old appointments)
  claim if result is some(schedule) {
    schedule.evening == old evening and schedule.appointments == old appointments
  }

  if not appointments.all(meeting => is_possible(evening, meeting)) { return none }
  if has_clash(evening, appointments) or not keeps_apart(evening, appointments) { return none }

  unmet = unmet_requests(evening, appointments)
  Schedule { evening, appointments, unmet }
}

fn is_possible(evening: Evening, meeting: Appointment) -> Bool {
  claim result
    == (rules.is_as_requested(evening, meeting) and rules.is_understood(evening, meeting))

  request = evening.requests[meeting.request]
  teacher = evening.teachers[request.teacher]
  family = evening.families[request.family]
  is_as_requested = (meeting.family, meeting.teacher) == (request.family, request.teacher)
    and (meeting.room, meeting.time.minutes()) == (teacher.room, teacher.meeting_length)
    and evening.hours.covers(meeting.time)
    and (meeting.time.start - evening.hours.start) % evening.step == 0
    and teacher.free.any(span => span.covers(meeting.time))
    and family.free.any(span => span.covers(meeting.time))
  if not is_as_requested { return false }

  language = family.language else return meeting.interpreter is none
  interpreter = evening.interpreters[meeting.interpreter else return false]
  interpreter.languages.has(language) and interpreter.free.any(span => span.covers(meeting.time))
}

fn clashes(evening: Evening, a: Appointment, b: Appointment) -> Bool {
  claim result == not rules.can_both_happen(evening, a, b)

  if a.request == b.request { return true }
  if a.family == b.family or (a.interpreter is not none and a.interpreter == b.interpreter) {
    return a.time.end + evening.walk(a.room, b.room) > b.time.start
      and b.time.end + evening.walk(b.room, a.room) > a.time.start
  }

  a.teacher == b.teacher and a.time.overlaps(b.time)
}

fn has_clash(evening: Evening, meetings: [Appointment]) -> Bool {
  claim result == not rules.none_clash(evening, meetings)

  for i, meeting in meetings {
    for j in 0..i {
      if clashes(evening, meeting, meetings[j]) { return true }
    }
  }

  false
}

fn leaves_before(
  evening: Evening,
  meetings: [Appointment],
  first: FamilyId,
  second: FamilyId,
) -> Bool {
  claim result == rules.leaves_before(evening, meetings, first, second)

  meetings.all(a => {
    a.family != first
      or meetings.all(b => b.family != second or a.time.end + evening.separation <= b.time.start)
  })
}

fn keeps_apart(evening: Evening, meetings: [Appointment]) -> Bool {
  claim result == rules.households_are_apart(evening, meetings)

  evening.separate.all(((one, other)) => {
    leaves_before(evening, meetings, one, other) or leaves_before(evening, meetings, other, one)
  })
}

fn unmet_requests(evening: Evening, meetings: [Appointment]) -> List<RequestId> {
  proved require rules.none_clash(evening, meetings)
  claim every request in 0..evening.requests.size { rules.mentions(meetings, result, request) == 1 }

  var unmet = List<RequestId>()
  for request in 0..evening.requests.size {
    invariant every id in unmet { Int(id) < request }
    invariant every done in 0..request { rules.mentions(meetings, unmet, done) == 1 }

    if not meetings.any(meeting => Int(meeting.request) == request) {
      unmet.push(RequestId(request))
    }
  }

  unmet
}

// The harms that the rules are there to prevent, in terms of where people are at a given minute.

spec fn is_under_way(meeting: Appointment, minute: Int) -> Bool {
  meeting.time.start <= minute < meeting.time.end
}

pub proof fn nobody_is_in_two_meetings(schedule: Schedule, i: Size, j: Size, minute: Int) {
  require i < schedule.appointments.size and j < schedule.appointments.size and i != j

  spec a = schedule.appointments[i]
  spec b = schedule.appointments[j]
  claim if is_under_way(a, minute) and is_under_way(b, minute) {
    a.family != b.family
      and a.teacher != b.teacher
      and (a.interpreter is none or a.interpreter != b.interpreter)
  }
}

// A family is at school from the start of its first meeting to the end of its last.
spec fn is_at_school(schedule: Schedule, family: FamilyId, minute: Int) -> Bool {
  (any meeting in schedule.appointments {
    meeting.family == family and meeting.time.start <= minute
  })
    and any meeting in schedule.appointments {
      meeting.family == family and minute < meeting.time.end
    }
}

pub proof fn separate_households_never_meet(
  schedule: Schedule,
  one: FamilyId,
  other: FamilyId,
  minute: Int,
) {
  require schedule.evening.separate.has((one, other))

  claim not (is_at_school(schedule, one, minute) and is_at_school(schedule, other, minute))
}
