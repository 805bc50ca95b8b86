// Chooses which of the meetings that a list promised are kept. The search has to leave those alone.

import ./bookings { Line }
import ./clock { Time }
import ./evening { Appointment, Evening, InterpreterId, RequestId }
import ./gaps
import ./meaning
import ./promises
import ./rules
import ./spelling

fn interpreter_named(evening: Evening, name: Str) -> InterpreterId? {
  evening.interpreters
    .find_where(interpreter => spelling.is_same_name(interpreter.name, name))
    .map(at => InterpreterId(at))
}

// The request's meeting, with its teacher's present room and length. Returns none if that would run
// past midnight.
fn starting_at(evening: Evening, id: RequestId, start: Time) -> Appointment? {
  length = evening.teachers[evening.requests[id].teacher].meeting_length
  if start + length > clock.minutes_per_day { none } else { evening.appointment(id, start, none) }
}

// The line's meeting, if it's still requested, its room and length are still its teacher's, and its
// interpreter is still in the file.
fn as_listed(evening: Evening, line: Line) -> Appointment? {
  claim if result is some(found) { promises.is_as_listed(evening, line, found) }
  claim if meaning.offers_nobody_twice(evening) {
    every promised: Appointment {
      if promises.is_as_listed(evening, line, promised)
          and rules.is_as_requested(evening, promised) {
        result == promised
      }
    }
  }

  listed = try line.meeting
  meeting = try starting_at(evening, try line.request, listed.time.start)
  room = evening.rooms[meeting.room].name
  if meeting.time != listed.time or not spelling.is_same_name(room, listed.room) { return none }

  name = listed.interpreter else return meeting
  Appointment { ..meeting, interpreter: try interpreter_named(evening, name) }
}

// The ways to keep just the line's start, in order of preference.
fn with_same_start(evening: Evening, line: Line) -> List<Appointment> {
  listed = line.meeting else return []
  meeting = starting_at(evening, line.request else return [], listed.time.start) else return []
  if evening.families[meeting.family].language is none { return [meeting] }

  var helpers = List.filled_by(evening.interpreters.size, at => InterpreterId(at))
  if listed.interpreter is some(name) and interpreter_named(evening, name) is some(helper) {
    helpers.insert(0, helper)
  }

  helpers.map(helper => Appointment { ..meeting, interpreter: helper })
}

// Keeps each meeting that's allowed beside those kept so far. The rules allow one for each request.
fn keep_in_order(evening: Evening, edit kept: List<Appointment>, wanted: [Appointment]) {
  proved require rules.is_valid(evening, kept)
  claim rules.is_valid(evening, kept) and (old kept).is_prefix_of(kept)
  claim every meeting in kept { (old kept).has(meeting) or wanted.has(meeting) }
  claim every meeting in wanted {
    kept.has(meeting) or not rules.is_valid(evening, kept + [meeting])
  }

  for meeting in wanted {
    if gaps.can_add(evening, kept, meeting) { kept.push(meeting) }
  }
}

pub fn choose(evening: Evening, sent: [Line]) -> List<Appointment> {
  claim rules.is_valid(evening, result)
  claim if meaning.offers_nobody_twice(evening) { promises.are_kept(evening, sent, result) }

  var kept = List<Appointment>()
  keep_in_order(evening, edit kept, sent.filter_map(line => as_listed(evening, line)))

  spec exact = kept
  prove every meeting in exact { promises.is_listed(evening, sent, meeting) }
  prove exact.filter(meeting => promises.is_listed(evening, sent, meeting)) == exact

  done = Set.of(kept.map(meeting => meeting.request))
  remaining = sent.filter(line => line.request is some(id) and not done.has(id))
  keep_in_order(evening, edit kept, remaining.flat_map(line => with_same_start(evening, line)))
  proof promises.kept_among_more(evening, sent, exact, kept)
  kept
}
