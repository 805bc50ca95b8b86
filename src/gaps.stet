// Where a request could still go in a finished schedule. This tries every start, and shares no code
// with the search, so that it can catch a gap that the search has missed.

import ./check
import ./evening { Appointment, Evening, FamilyId, InterpreterId, RequestId, TeacherId }
import ./rules

// A slot is a meeting that hasn't been given an interpreter. Each list has those of the one above
// it that pass one more rule.
pub data Slots {
  common: List<Appointment>,        // The teacher and the family are both free.
  teacher_gaps: List<Appointment>,  // The teacher isn't booked.
  can_meet: List<Appointment>,      // The family isn't booked, and has time to walk.
  can_talk: List<Appointment>,      // It needs no interpreter, or one is to be had.
  open: List<Appointment>,          // It's clear of its separate households.
}

// What the lists mean, stated for the prover.

pub spec fn is_common(evening: Evening, id: RequestId, slot: Appointment) -> Bool {
  slot.request == id and slot.interpreter is none and rules.is_as_requested(evening, slot)
}

pub spec fn teacher_is_booked(meetings: [Appointment], slot: Appointment) -> Bool {
  any other in meetings {
    other.teacher == slot.teacher
      and other.time.start < slot.time.end
      and slot.time.start < other.time.end
  }
}

pub spec fn are_too_close(evening: Evening, a: Appointment, b: Appointment) -> Bool {
  not rules.can_walk_in_time(evening, a, b) and not rules.can_walk_in_time(evening, b, a)
}

pub spec fn family_is_booked(evening: Evening, meetings: [Appointment], slot: Appointment) -> Bool {
  any other in meetings {
    other.family == slot.family and are_too_close(evening, slot, other)
  }
}

// For a family that needs no interpreter, this holds when `helper` is none.
pub spec fn can_interpret(
  evening: Evening,
  meetings: [Appointment],
  slot: Appointment,
  helper: InterpreterId?,
) -> Bool {
  rules.is_understood(evening, Appointment { ..slot, interpreter: helper })
    and (helper is none or not any other in meetings {
      other.interpreter == helper and are_too_close(evening, slot, other)
    })
}

pub spec fn is_teacher_gap(
  evening: Evening,
  meetings: [Appointment],
  id: RequestId,
  slot: Appointment,
) -> Bool {
  is_common(evening, id, slot) and not teacher_is_booked(meetings, slot)
}

pub spec fn can_meet(
  evening: Evening,
  meetings: [Appointment],
  id: RequestId,
  slot: Appointment,
) -> Bool {
  is_teacher_gap(evening, meetings, id, slot) and not family_is_booked(evening, meetings, slot)
}

pub spec fn can_talk(
  evening: Evening,
  meetings: [Appointment],
  id: RequestId,
  slot: Appointment,
) -> Bool {
  can_meet(evening, meetings, id, slot)
    and any helper: InterpreterId? { can_interpret(evening, meetings, slot, helper) }
}

pub spec fn is_open(
  evening: Evening,
  meetings: [Appointment],
  id: RequestId,
  slot: Appointment,
) -> Bool {
  can_talk(evening, meetings, id, slot) and rules.households_are_apart(evening, meetings + [slot])
}

fn common_slots(evening: Evening, id: RequestId) -> List<Appointment> {
  claim every slot: Appointment { result.has(slot) == is_common(evening, id, slot) }

  length = evening.teachers[evening.requests[id].teacher].meeting_length
  var slots = List<Appointment>()
  for start in 0..evening.hours.end - length + 1 {
    invariant every slot: Appointment {
      slots.has(slot) == (is_common(evening, id, slot) and slot.time.start < start)
    }

    slot = evening.appointment(id, start, none)
    if check.is_as_requested(evening, slot) { slots.push(slot) }
  }

  slots
}

// Whether someone with this diary could be at the slot too.
fn has_time_for(evening: Evening, diary: [Appointment], slot: Appointment) -> Bool {
  claim result == not any other in diary { are_too_close(evening, slot, other) }

  diary.all(other => check.leave_time_to_walk(evening, slot, other))
}

fn with_teacher(
  meetings: [Appointment],
  teacher: TeacherId,
  slots: [Appointment],
) -> List<Appointment> {
  proved require every slot in slots { slot.teacher == teacher }
  claim every slot: Appointment {
    result.has(slot) == (slots.has(slot) and not teacher_is_booked(meetings, slot))
  }

  diary = meetings.filter(other => other.teacher == teacher)
  slots.filter(slot => not diary.any(other => other.time.overlaps(slot.time)))
}

fn with_family(
  evening: Evening,
  meetings: [Appointment],
  family: FamilyId,
  slots: [Appointment],
) -> List<Appointment> {
  proved require every slot in slots { slot.family == family }
  claim every slot: Appointment {
    result.has(slot) == (slots.has(slot) and not family_is_booked(evening, meetings, slot))
  }

  diary = meetings.filter(other => other.family == family)
  slots.filter(slot => has_time_for(evening, diary, slot))
}

// A slot is listed once for each interpreter who could take it.
pub fn with_interpreter(
  evening: Evening,
  meetings: [Appointment],
  family: FamilyId,
  slots: [Appointment],
) -> List<Appointment> {
  proved require every slot in slots { slot.family == family }
  claim every slot: Appointment {
    result.has(slot)
      == (slots.has(slot)
        and any helper: InterpreterId? { can_interpret(evening, meetings, slot, helper) })
  }

  language = evening.families[family].language else return slots
  var found = List<Appointment>()
  for helper: InterpreterId, interpreter in evening.interpreters {
    invariant every slot: Appointment {
      found.has(slot)
        == (slots.has(slot) and any done: InterpreterId {
          Int(done) < Int(helper) and can_interpret(evening, meetings, slot, done)
        })
    }

    if not interpreter.languages.has(language) { continue }
    diary = meetings.filter(other => other.interpreter == helper)
    found.append(slots.filter(slot => {
      interpreter.free.any(span => span.covers(slot.time)) and has_time_for(evening, diary, slot)
    }))
  }

  found
}

fn with_separation(
  evening: Evening,
  meetings: [Appointment],
  family: FamilyId,
  slots: [Appointment],
) -> List<Appointment> {
  proved require rules.households_are_apart(evening, meetings)
  proved require every slot in slots { slot.family == family }
  claim every slot: Appointment {
    result.has(slot) == (slots.has(slot) and rules.households_are_apart(evening, meetings + [slot]))
  }

  var left = copy slots
  for at, (one, other) in evening.separate {
    invariant every slot: Appointment {
      left.has(slot)
        == (slots.has(slot) and every pair in evening.separate[..at] {
          rules.are_apart(evening, meetings + [slot], pair.0, pair.1)
        })
    }

    if one != family and other != family { continue }
    theirs = meetings.filter(meeting => meeting.family == one or meeting.family == other)
    left.retain(slot => check.are_apart(evening, copy theirs + [slot], one, other))
  }

  left
}

pub fn slots_for(evening: Evening, meetings: [Appointment], id: RequestId) -> Slots {
  proved require rules.households_are_apart(evening, meetings)
  claim every slot: Appointment {
    result.common.has(slot) == is_common(evening, id, slot)
      and result.teacher_gaps.has(slot) == is_teacher_gap(evening, meetings, id, slot)
      and result.can_meet.has(slot) == can_meet(evening, meetings, id, slot)
      and result.can_talk.has(slot) == can_talk(evening, meetings, id, slot)
      and result.open.has(slot) == is_open(evening, meetings, id, slot)
  }

  request = evening.requests[id]
  common = common_slots(evening, id)
  teacher_gaps = with_teacher(meetings, request.teacher, common)
  meeting_slots = with_family(evening, meetings, request.family, teacher_gaps)
  talking_slots = with_interpreter(evening, meetings, request.family, meeting_slots)
  open = with_separation(evening, meetings, request.family, talking_slots)
  Slots { common, teacher_gaps, can_meet: meeting_slots, can_talk: talking_slots, open }
}

// Whether a meeting for the request could be added, with nothing moved and no rule broken.
pub fn has_gap(evening: Evening, meetings: [Appointment], id: RequestId) -> Bool {
  proved require rules.is_valid(evening, meetings)
  proved require every other in meetings { other.request != id }
  claim result == any extra: Appointment {
    extra.request == id and rules.is_valid(evening, meetings + [extra])
  }

  open = slots_for(evening, meetings, id).open

  // Any meeting that fits is an open slot, once its interpreter is left off.
  prove every extra: Appointment {
    if extra.request == id and rules.is_valid(evening, meetings + [extra]) {
      open.has(Appointment { ..extra, interpreter: none })
    }
  }

  slot = open.first() else return false

  // An open slot fits, with whichever interpreter made it open.
  prove every helper: InterpreterId? {
    if can_interpret(evening, meetings, slot, helper) {
      rules.is_valid(evening, meetings + [Appointment { ..slot, interpreter: helper }])
    }
  }

  true
}

// Whether this very meeting could be added. It's much quicker than checking them all again.
pub fn can_add(evening: Evening, meetings: [Appointment], extra: Appointment) -> Bool {
  proved require rules.is_valid(evening, meetings)
  claim result == rules.is_valid(evening, meetings + [extra])

  check.is_as_requested(evening, extra)
    and check.is_understood(evening, extra)
    and not meetings.any(other => check.clashes(evening, extra, other))
    and with_separation(evening, meetings, extra.family, [extra]).has(extra)
}

// What it takes for one more meeting to keep a schedule valid.
pub proof fn adding_one(evening: Evening, meetings: [Appointment], extra: Appointment) {
  require rules.is_valid(evening, meetings)

  claim rules.is_valid(evening, meetings + [extra])
    == (rules.is_as_requested(evening, extra)
      and rules.is_understood(evening, extra)
      and (every other in meetings { rules.can_both_happen(evening, extra, other) })
      and rules.households_are_apart(evening, meetings + [extra]))
}

pub proof fn none_is_open(evening: Evening, meetings: [Appointment], id: RequestId) {
  require rules.is_valid(evening, meetings) and rules.is_full(evening, meetings)
  require every other in meetings { other.request != id }

  claim every slot: Appointment { not is_open(evening, meetings, id, slot) }
}
