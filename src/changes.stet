// How a schedule differs from the list that the office has handed out slips for.

import ./bookings { Line, Meeting, Names }
import ./evening { Appointment, Evening, RequestId }
import ./promises
import ./schedule { Schedule }
import ./spelling

pub type Change = added(Line) | altered(was: Line, now: Line) | withdrawn(Line)

pub fn Change.was(self) -> Line? {
  match self {
    :added(_) => none
    :altered(line, _) | :withdrawn(line) => line
  }
}

pub fn Change.now(self) -> Line? {
  match self {
    :added(line) | :altered(_, line) => line
    :withdrawn(_) => none
  }
}

// These are spelled as in the evening's file, if the request is still there.
pub fn Change.names(self) -> Names {
  match self {
    :added(line) | :altered(_, line) | :withdrawn(line) => line.names
  }
}

// Another case of the same name is no change.
fn is_same(was: Meeting?, now: Meeting?) -> Bool {
  (some(one), some(other)) = (was, now) else return was == now
  one.time == other.time
    and spelling.is_same_name(one.room, other.room)
    and one.interpreter.map(name => spelling.name_key(name))
      == other.interpreter.map(name => spelling.name_key(name))
}

fn change_of(was: Line?, now: Line) -> Change? {
  claim if result is some(change) { change.was() == was and change.now() == now }
  claim if result is none {
    was is some(line) and (line.meeting is none) == (now.meeting is none)
  }

  claim if result is none and was is some(line) and line.request == now.request {
    every evening: Evening, booked: Appointment {
      promises.is_as_listed(evening, line, booked) == promises.is_as_listed(evening, now, booked)
    }
  }

  line = was else return :added(now)
  if is_same(line.meeting, now.meeting) { none } else { :altered(line, now) }
}

fn by_request(sent: [Line]) -> Map<RequestId?, Line> {
  claim every request, line in result { sent.has(line) and line.request == request }
  claim every line in sent { result.has(line.request) }

  var lines = Map<RequestId?, Line>()
  for line in sent { lines[line.request] = line }
  lines
}

// The requests that are new or differ from their lines, in the file's order, and then the withdrawn
// lines, in the list's.
pub fn since(sent: [Line], schedule: Schedule) -> List<Change> {
  // A meeting that was added or altered is under Now.
  claim every booked in schedule.appointments {
    promises.is_listed(schedule.evening, sent, booked) or any change in result {
      change.now() is some(line) and promises.is_as_listed(schedule.evening, line, booked)
    }
  }

  // A meeting that was altered or lost is under Was.
  claim if promises.is_list_for(schedule.evening, sent) {
    every line in sent {
      line.meeting is none
        or (any booked in schedule.appointments {
          promises.is_as_listed(schedule.evening, line, booked)
        })
        or any change in result { change.was() == line }
    }
  }

  listed = by_request(sent)
  lines = bookings.lines_of(schedule)
  changed = lines.filter_map(now => change_of(listed.get(now.request), now))
  withdrawn = sent.filter(line => line.request is none).map(line => Change.withdrawn(line))
  prove every line in sent { line.request is not none or withdrawn.has(:withdrawn(line)) }
  prove if promises.is_list_for(schedule.evening, sent) {
    every line in sent {
      if line.request is some(id) {
        listed.get(lines[Int(id)].request) == line
          and if change_of(line, lines[Int(id)]) is some(change) {
            changed.has(change)
          } else {
            line.meeting is none or any booked in schedule.appointments {
              promises.is_as_listed(schedule.evening, line, booked)
            }
          }
      }
    }
  }

  changed + withdrawn
}
