// How a schedule differs from the list that the office has handed out slips for.

import ./arrival
import ./bookings { Line, Meeting, Names }
import ./clock { Time }
import ./evening { Appointment, Evening, FamilyId, RequestId }
import ./promises
import ./schedule { Schedule }
import ./spelling

pub type Change = added(Line) | altered(was: Line, now: Line) | withdrawn(Line)

pub fn Change.was(self) -> Line? {
  match self {
    :added(_) => none
    :altered(line, _) | :withdrawn(line) => line
  }
}

pub fn Change.now(self) -> Line? {
  match self {
    :added(line) | :altered(_, line) => line
    :withdrawn(_) => none
  }
}

// These are spelled as in the evening's file, if the request is still there.
pub fn Change.names(self) -> Names {
  match self {
    :added(line) | :altered(_, line) | :withdrawn(line) => line.names
  }
}

// Another case of the same name is no change.
fn is_same(was: Meeting?, now: Meeting?) -> Bool {
  (some(one), some(other)) = (was, now) else return was == now
  one.time == other.time
    and spelling.is_same_name(one.room, other.room)
    and one.interpreter.map(name => spelling.name_key(name))
      == other.interpreter.map(name => spelling.name_key(name))
}

fn change_of(was: Line?, now: Line) -> Change? {
  claim if result is some(change) { change.was() == was and change.now() == now }
  claim if result is none {
    was is some(line) and (line.meeting is none) == (now.meeting is none)
  }

  claim if result is none and was is some(line) and line.request == now.request {
    every evening: Evening, booked: Appointment {
      promises.is_as_listed(evening, line, booked) == promises.is_as_listed(evening, now, booked)
    }
  }

  line = was else return :added(now)
  if is_same(line.meeting, now.meeting) { none } else { :altered(line, now) }
}

fn by_request(sent: [Line]) -> Map<RequestId?, Line> {
  claim every request, line in result { sent.has(line) and line.request == request }
  claim every line in sent { result.has(line.request) }

  var lines = Map<RequestId?, Line>()
  for line in sent { lines[line.request] = line }
  lines
}

// The requests that are new or differ from their lines, in the file's order, and then the withdrawn
// lines, in the list's.
pub fn since(sent: [Line], schedule: Schedule) -> List<Change> {
  // A meeting that was added or altered is under Now.
  claim every booked in schedule.appointments {
    promises.is_listed(schedule.evening, sent, booked) or any change in result {
      change.now() is some(line) and promises.is_as_listed(schedule.evening, line, booked)
    }
  }

  // A meeting that was altered or lost is under Was.
  claim if promises.is_list_for(schedule.evening, sent) {
    every line in sent {
      line.meeting is none
        or (any booked in schedule.appointments {
          promises.is_as_listed(schedule.evening, line, booked)
        })
        or any change in result { change.was() == line }
    }
  }

  listed = by_request(sent)
  lines = bookings.lines_of(schedule)
  changed = lines.filter_map(now => change_of(listed.get(now.request), now))
  withdrawn = sent.filter(line => line.request is none).map(line => Change.withdrawn(line))
  prove every line in sent { line.request is not none or withdrawn.has(:withdrawn(line)) }
  prove if promises.is_list_for(schedule.evening, sent) {
    every line in sent {
      if line.request is some(id) {
        listed.get(lines[Int(id)].request) == line
          and if change_of(line, lines[Int(id)]) is some(change) {
            changed.has(change)
          } else {
            line.meeting is none or any booked in schedule.appointments {
              promises.is_as_listed(schedule.evening, line, booked)
            }
          }
      }
    }
  }

  changed + withdrawn
}

// Whose sheets to print. The sets hold names' keys. A teacher who also interprets is one person,
// but a family that has a teacher's name isn't that teacher.
pub type Owners = everyone | named(families: Set<Text>, staff: Set<Text>)

pub fn Owners.has_family(self, name: Str) -> Bool {
  :named(families, _) = self else return true
  families.has(spelling.name_key(name))
}

pub fn Owners.has_staff(self, name: Str) -> Bool {
  :named(_, staff) = self else return true
  staff.has(spelling.name_key(name))
}

// Everyone who is named in the changes, and each family whose arrival is held back. The list
// doesn't record arrivals, so that family's slip at home may be too early even if nothing has
// changed.
pub fn to_reprint(changes: [Change], schedule: Schedule) -> Owners {
  claim every id: FamilyId, family in schedule.evening.families {
    if clock.is_spaced(family.free) and arrival.could_come_too_soon(schedule, id) {
      result.has_family(family.name)
    }
  }

  var families = Set<Text>(), staff = Set<Text>()
  for change in changes {
    _ = families.add(spelling.name_key(change.names().family))
    _ = staff.add(spelling.name_key(change.names().teacher))
    if change.was()?.meeting?.interpreter is some(name) { _ = staff.add(spelling.name_key(name)) }
    if change.now()?.meeting?.interpreter is some(name) { _ = staff.add(spelling.name_key(name)) }
  }

  for id: FamilyId, family in schedule.evening.families {
    if arrival.is_held_back(schedule, id) { _ = families.add(spelling.name_key(family.name)) }
  }

  :named(families, staff)
}

// The harm that leaving a slip out must never do. A family that gets a new slip comes when that
// says. Any other holds one from a run in which it had the same meetings, but anyone could have had
// others.
pub proof fn old_slips_bring_no_separate_households_together(
  changes: [Change],
  schedule: Schedule,
  one: FamilyId,
  other: FamilyId,
  ours: Time,
  theirs: Time,
  minute: Int,
) {
  require schedule.evening.separate.has((one, other))

  claim if to_reprint(changes, schedule) returns reprinted
      and schedule.evening.families.get(Int(one)) is some(us)
      and schedule.evening.families.get(Int(other)) is some(them)
      and clock.is_spaced(us.free)
      and clock.is_spaced(them.free)
      and (arrival.time_for(schedule, one) == ours
        or (not reprinted.has_family(us.name) and arrival.could_arrive_alone(schedule, one, ours)))
      and (arrival.time_for(schedule, other) == theirs
        or (not reprinted.has_family(them.name)
          and arrival.could_arrive_alone(schedule, other, theirs))) {
    not (arrival.is_there(schedule, one, ours, minute)
      and arrival.is_there(schedule, other, theirs, minute))
  }
}
