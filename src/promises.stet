// What a list of bookings promises, stated for the prover. None of this runs. It takes on trust
// which request a line belongs to, and when two names are the same.

import ./bookings { Line }
import ./evening { Appointment, Evening }
import ./meaning
import ./rules
import ./subsets

// The meeting is for the line's request, and has its time, its room and its interpreter, or none.
pub spec fn is_as_listed(evening: Evening, line: Line, meeting: Appointment) -> Bool {
  line.request == meeting.request
    and line.meeting is some(listed)
    and listed.time == meeting.time
    and evening.rooms.get(Int(meeting.room)) is some(room)
    and meaning.is_same_name(room.name, listed.room)
    and if listed.interpreter is some(name) {
      meeting.interpreter is some(id)
        and evening.interpreters.get(Int(id)) is some(interpreter)
        and meaning.is_same_name(interpreter.name, name)
    } else {
      meeting.interpreter is none
    }
}

pub spec fn is_listed(evening: Evening, sent: [Line], meeting: Appointment) -> Bool {
  any line in sent { is_as_listed(evening, line, meeting) }
}

// A listed meeting is missing only if it couldn't be held beside the listed ones that are there.
// So a meeting that's new or altered is never the excuse.
pub spec fn are_kept(evening: Evening, sent: [Line], meetings: [Appointment]) -> Bool {
  every promised: Appointment {
    if is_listed(evening, sent, promised) and not meetings.has(promised) {
      not rules.is_valid(
        evening,
        meetings.filter(other => is_listed(evening, sent, other)) + [promised],
      )
    }
  }
}

pub proof fn kept_among_more(
  evening: Evening,
  sent: [Line],
  fewer: [Appointment],
  more: [Appointment],
) {
  require rules.is_valid(evening, fewer) and rules.has_all(more, fewer)

  claim if are_kept(evening, sent, fewer) { are_kept(evening, sent, more) }

  spec few_listed = fewer.filter(other => is_listed(evening, sent, other))
  spec more_listed = more.filter(other => is_listed(evening, sent, other))
  subsets.filtering_keeps_the_rules(evening, fewer, few_listed)
  prove every extra: Appointment {
    if rules.is_valid(evening, more_listed + [extra]) {
      rules.is_valid(evening, few_listed + [extra])
    }
  } by {
    subsets.fits_among_fewer(evening, more_listed, few_listed, extra)
  }
}

// Each line is withdrawn, or has one of the evening's requests to itself.
pub spec fn is_list_for(evening: Evening, sent: [Line]) -> Bool {
  every i, line in sent {
    if line.request is some(id) {
      Int(id) < evening.requests.size and every j in 0..i { sent[j].request != id }
    }
  }
}
