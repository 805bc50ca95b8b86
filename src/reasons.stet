// Says why a request wasn't booked, so that the office knows what to change.

import ./evening { Appointment, Evening, FamilyId, InterpreterId, RequestId }
import ./gaps
import ./schedule { Schedule }

pub table Reason    | text: Str {
  no_common_time    | "the teacher and the family have no time in common"
  no_speaker        | "no interpreter speaks the language"
  interpreters_away | "no interpreter is there when both can meet"
  teacher_full      | "the teacher is booked whenever the family can come"
  family_busy       | "the teacher's gaps clash with the family's other meetings"
  interpreters_busy | "the interpreters are booked or away whenever both can meet"
  not_apart         | "the only gaps would break a request to attend separately"
}

// Booked or not, an interpreter who speaks the language is free, or else none is needed.
spec fn is_covered(evening: Evening, slot: Appointment) -> Bool {
  any helper: InterpreterId? { gaps.can_interpret(evening, [], slot, helper) }
}

spec fn lacks_a_speaker(evening: Evening, id: RequestId) -> Bool {
  evening.requests.get(Int(id)) is some(request)
    and evening.families.get(Int(request.family)) is some(family)
    and family.language is some(language)
    and every interpreter in evening.interpreters { not interpreter.languages.has(language) }
}

// What each reason means. A reason that blames a booking or a rule needs a slot that it took away.
spec fn is_true(reason: Reason, evening: Evening, meetings: [Appointment], id: RequestId) -> Bool {
  has_common = any slot: Appointment { gaps.is_common(evening, id, slot) }
  has_gap = any slot: Appointment { gaps.is_teacher_gap(evening, meetings, id, slot) }
  can_meet = any slot: Appointment { gaps.can_meet(evening, meetings, id, slot) }
  can_talk = any slot: Appointment { gaps.can_talk(evening, meetings, id, slot) }
  is_open = any slot: Appointment { gaps.is_open(evening, meetings, id, slot) }
  is_ever_covered = any slot: Appointment {
    gaps.is_common(evening, id, slot) and is_covered(evening, slot)
  }

  is_covered_in_a_gap = any slot: Appointment {
    gaps.can_meet(evening, meetings, id, slot) and is_covered(evening, slot)
  }

  match reason {
    :no_common_time => not has_common
    :no_speaker => lacks_a_speaker(evening, id)
    :interpreters_away =>
      (has_common and not is_ever_covered) or (can_meet and not is_covered_in_a_gap)
    :teacher_full => has_common and not has_gap
    :family_busy => has_gap and not can_meet
    :interpreters_busy => is_covered_in_a_gap and not can_talk
    :not_apart => can_talk and not is_open
  }
}

fn has_cover(evening: Evening, family: FamilyId, slots: [Appointment]) -> Bool {
  proved require every slot in slots { slot.family == family }
  claim result == any slot in slots { is_covered(evening, slot) }

  covered = gaps.with_interpreter(evening, [], family, slots)
  not covered.is_empty()
}

// Adds one constraint at a time, and blames the first that leaves no room.
fn reason_for(schedule: Schedule, id: RequestId) -> Reason {
  proved require schedule.unmet.has(id)
  claim is_true(result, schedule.evening, schedule.appointments, id)

  evening = schedule.evening
  family = evening.requests[id].family
  slots = gaps.slots_for(evening, schedule.appointments, id)
  if slots.common.is_empty() { return :no_common_time }
  prove gaps.is_common(evening, id, slots.common[0])
  if evening.families[family].language is some(language)
      and not evening.interpreters.any(interpreter => interpreter.languages.has(language)) {
    return :no_speaker
  }

  if not has_cover(evening, family, slots.common) { return :interpreters_away }
  if slots.teacher_gaps.is_empty() { return :teacher_full }
  prove gaps.is_teacher_gap(evening, schedule.appointments, id, slots.teacher_gaps[0])
  if slots.can_meet.is_empty() { return :family_busy }
  prove gaps.can_meet(evening, schedule.appointments, id, slots.can_meet[0])
  if not has_cover(evening, family, slots.can_meet) { return :interpreters_away }
  if slots.can_talk.is_empty() { return :interpreters_busy }
  prove gaps.can_talk(evening, schedule.appointments, id, slots.can_talk[0])
  proof gaps.none_is_open(evening, schedule.appointments, id)
  :not_apart
}

pub fn explain_unmet(schedule: Schedule) -> List<(RequestId, Reason)> {
  claim result.map(((id, _)) => id) == schedule.unmet
  claim every (id, reason) in result {
    is_true(reason, schedule.evening, schedule.appointments, id)
  }

  schedule.unmet.map(id => (id, reason_for(schedule, id)))
}
