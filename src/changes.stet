// How a schedule differs from the list that the office has handed out slips for.

import ./bookings { Line, Meeting, Names }
import ./evening { RequestId }
import ./schedule { Schedule }
import ./spelling

pub type Change = added(Line) | altered(was: Line, now: Line) | withdrawn(Line)

pub fn Change.was(self) -> Line? {
  match self {
    :added(_) => none
    :altered(line, _) | :withdrawn(line) => line
  }
}

pub fn Change.now(self) -> Line? {
  match self {
    :added(line) | :altered(_, line) => line
    :withdrawn(_) => none
  }
}

// These are spelled as in the evening's file, if the request is still there.
pub fn Change.names(self) -> Names {
  match self {
    :added(line) | :altered(_, line) | :withdrawn(line) => line.names
  }
}

// Two spellings of one meeting have the same key.
fn key(meeting: Meeting?) -> Meeting? {
  Meeting { time, room, interpreter } = try meeting
  Meeting {
    time,
    room: spelling.name_key(room),
    interpreter: interpreter.map(name => spelling.name_key(name)),
  }
}

// The requests that are new or differ from their lines, in the file's order, and then the withdrawn
// lines, in the list's.
pub fn since(sent: [Line], schedule: Schedule) -> List<Change> {
  var listed = Map<RequestId?, Line>()
  for line in sent { listed[line.request] = line }

  changed = bookings.lines_of(schedule).filter_map(now => {
    was = listed.get(now.request) else return Change.added(now)
    if key(was.meeting) == key(now.meeting) { none } else { Change.altered(was, now) }
  })

  changed + sent.filter(line => line.request is none).map(line => Change.withdrawn(line))
}

// Whose sheets to print. The sets hold names' keys. A teacher who also interprets is one person,
// but a family that has a teacher's name isn't that teacher.
pub type Owners = everyone | named(families: Set<Text>, staff: Set<Text>)

pub fn Owners.has_family(self, name: Str) -> Bool {
  :named(families, _) = self else return true
  families.has(spelling.name_key(name))
}

pub fn Owners.has_staff(self, name: Str) -> Bool {
  :named(_, staff) = self else return true
  staff.has(spelling.name_key(name))
}

pub fn named_in(changes: [Change]) -> Owners {
  var families = Set<Text>(), staff = Set<Text>()
  for change in changes {
    _ = families.add(spelling.name_key(change.names().family))
    _ = staff.add(spelling.name_key(change.names().teacher))
    if change.was()?.meeting?.interpreter is some(name) { _ = staff.add(spelling.name_key(name)) }
    if change.now()?.meeting?.interpreter is some(name) { _ = staff.add(spelling.name_key(name)) }
  }

  :named(families, staff)
}
