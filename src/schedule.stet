// A finished schedule. The search only proposes appointments, and the check here decides whether
// they become a Schedule, which is the only thing that can be printed.

import ./check
import ./evening { Appointment, Evening, RequestId }
import ./fairness
import ./gaps
import ./rules

pub type Schedule {
  pub readonly evening: Evening,
  pub readonly appointments: List<Appointment>,
  pub readonly unmet: List<RequestId>,
  pub readonly kept: List<Appointment>,  // The meetings that had been promised already.
}
  claim rules.is_valid(@evening, @appointments)
  claim rules.is_full(@evening, @appointments)
  claim rules.is_fair(@evening, @appointments, @kept)
  claim rules.has_all(@appointments, @kept)
  claim every request in 0..@evening.requests.size {
    rules.mentions(@appointments, @unmet, request) == 1
  }
  claim every id in @unmet { Int(id) < @evening.requests.size }
  claim every id in @unmet {
    every meeting in @appointments { meeting.request != id }
  }

// Returns none if the appointments break a rule, lack a kept meeting, leave a gap that an unmet
// request would fit, or leave out a family that another could make room for.
pub fn Schedule.approve(
  take evening: Evening,
  take appointments: List<Appointment>,
  take kept: List<Appointment> = [],
) -> Schedule? {
  claim (result is not none)
    == (rules.is_valid(old evening, old appointments)
      and rules.is_full(old evening, old appointments)
      and rules.is_fair(old evening, old appointments, old kept)
      and rules.has_all(old appointments, old kept))
  claim if result is some(schedule) {
    schedule.evening == old evening
      and schedule.appointments == old appointments
      and schedule.kept == old kept
  }

  if not check.is_valid(evening, appointments) { return none }
  if not kept.all(meeting => appointments.has(meeting)) { return none }
  unmet = unmet_requests(evening, appointments)
  if unmet.any(id => gaps.has_gap(evening, appointments, id)) { return none }
  prove every extra: Appointment { not rules.is_valid(evening, appointments + [extra]) } by {
    gaps.adding_one(evening, appointments, extra)
    cases unmet.has(extra.request)
  }

  if not fairness.is_fair(evening, appointments, kept) { return none }
  Schedule { evening, appointments, unmet, kept }
}

fn unmet_requests(evening: Evening, meetings: [Appointment]) -> List<RequestId> {
  proved require rules.none_clash(evening, meetings)
  claim every request in 0..evening.requests.size { rules.mentions(meetings, result, request) == 1 }
  claim every id: RequestId {
    result.has(id)
      == (Int(id) < evening.requests.size and not meetings.any(meeting => meeting.request == id))
  }

  var unmet = List<RequestId>()
  for request in 0..evening.requests.size {
    invariant every id in unmet { Int(id) < request }
    invariant every done in 0..request { rules.mentions(meetings, unmet, done) == 1 }

    if not meetings.any(meeting => Int(meeting.request) == request) {
      unmet.push(RequestId(request))
    }
  }

  unmet
}
