// Says why a request wasn't booked, so that the office knows what to change.

import ./clock { Span }
import ./evening { Evening, RequestId }
import ./schedule { Schedule }
import ./timetable { Timetable }

pub table Reason    | text: Str {
  no_common_time    | "the teacher and the family have no time in common"
  no_speaker        | "no interpreter speaks the language"
  interpreters_away | "no interpreter is there when both can meet"
  teacher_full      | "the teacher is booked whenever the family can come"
  family_busy       | "the teacher's gaps clash with the family's other meetings"
  interpreters_busy | "the interpreters are booked or away whenever both can meet"
  kept_apart        | "the only gaps would break a request to attend separately"
}

fn has_room(evening: Evening, spans: [Span], length: Int) -> Bool {
  spans.any(span => timetable.opening_in(evening, span, length, none) is not none)
}

// Adds one constraint at a time, and blames the first that leaves no room.
fn reason_for(id: RequestId, blank: Timetable, booked: Timetable) -> Reason {
  evening = booked.evening
  request = evening.requests[id]
  family = evening.families[request.family]
  length = evening.teachers[request.teacher].meeting_length
  any_time = [evening.hours]

  if not has_room(evening, blank.shared_times(request, any_time), length) { return :no_common_time }
  if family.language is not none and booked.speakers_for(request.family).is_empty() {
    return :no_speaker
  }

  if blank.openings(id, any_time).is_empty() { return :interpreters_away }

  teacher_gaps = clock.intersect(booked.gaps(request.teacher), family.free)
  if not has_room(evening, teacher_gaps, length) { return :teacher_full }
  shared = booked.shared_times(request, any_time)
  if not has_room(evening, shared, length) { return :family_busy }
  if blank.openings(id, shared).is_empty() { return :interpreters_away }
  if booked.openings(id, any_time).is_empty() { return :interpreters_busy }
  if booked.openings(id, booked.stretches(request.family)).is_empty() { return :kept_apart }
  panic("the planner leaves no request unmet that has an opening")
}

pub fn explain_unmet(schedule: Schedule) -> List<(RequestId, Reason)> {
  blank = Timetable.new(schedule.evening)
  var booked = Timetable.new(schedule.evening)
  for meeting in schedule.appointments { booked.book(meeting) }
  schedule.unmet.map(id => (id, reason_for(id, blank, booked)))
}
