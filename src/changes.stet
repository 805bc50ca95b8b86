// How a schedule differs from the list that the office has handed out slips for.

import ./bookings { Line, Meeting, Names }
import ./evening { RequestId }
import ./schedule { Schedule }
import ./spelling

pub type Change = added(Line) | altered(was: Line, now: Line) | withdrawn(Line)

pub fn Change.was(self) -> Line? {
  match self {
    :added(_) => none
    :altered(line, _) | :withdrawn(line) => line
  }
}

pub fn Change.now(self) -> Line? {
  match self {
    :added(line) | :altered(_, line) => line
    :withdrawn(_) => none
  }
}

// These are spelled as in the evening's file, if the request is still there.
pub fn Change.names(self) -> Names {
  match self {
    :added(line) | :altered(_, line) | :withdrawn(line) => line.names
  }
}

// Two spellings of one meeting have the same key.
fn key(meeting: Meeting?) -> Meeting? {
  Meeting { time, room, interpreter } = try meeting
  Meeting {
    time,
    room: spelling.name_key(room),
    interpreter: interpreter.map(name => spelling.name_key(name)),
  }
}

// The requests that are new or differ from their lines, in the file's order, and then the withdrawn
// lines, in the list's.
pub fn since(sent: [Line], schedule: Schedule) -> List<Change> {
  var listed = Map<RequestId?, Line>()
  for line in sent { listed[line.request] = line }

  changed = bookings.lines_of(schedule).filter_map(now => {
    was = listed.get(now.request) else return Change.added(now)
    if key(was.meeting) == key(now.meeting) { none } else { Change.altered(was, now) }
  })

  changed + sent.filter(line => line.request is none).map(line => Change.withdrawn(line))
}
