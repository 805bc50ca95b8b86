// The sheets that the office prints. Each is a text that ends with a newline.

import unicode
import ./arrival
import ./bookings { Line }
import ./changes { Change }
import ./clock
import ./evening { Appointment, Evening, FamilyId, InterpreterId, TeacherId }
import ./reasons
import ./reprints { Owners }
import ./schedule { Schedule }
import ./timetable

// The columns that a sheet's table of meetings can have.
table Column  | heading: Str {
  time        | "Time"
  room        | "Room"
  teacher     | "Teacher"
  child       | "Child"
  family      | "Family"
  interpreter | "Interpreter"
  language    | "Language"
  walk        | "Then"
}

fn cell(evening: Evening, column: Column, meeting: Appointment, next: Appointment?) -> Text {
  match column {
    :time => meeting.time.text()
    :room => evening.rooms[meeting.room].name
    :teacher => evening.teachers[meeting.teacher].name
    :child => evening.requests[meeting.request].child
    :family => evening.families[meeting.family].name
    :interpreter => evening.interpreters[meeting.interpreter else return ""].name
    :language => evening.languages[evening.families[meeting.family].language else return ""]
    :walk => {
      minutes = evening.walk(meeting.room, (next else return "").room)
      if minutes == 0 { "" } else { "{minutes} min walk" }
    }
  }
}

// Leaves out a column that would be empty.
fn meetings_table(evening: Evening, columns: [Column], meetings: [Appointment]) -> Text {
  if meetings.is_empty() { return "No meetings are booked.\n" }

  var rows = List.filled(meetings.size + 1, List<Text>())
  for column in columns {
    cells =
      List.filled_by(meetings.size, at => cell(evening, column, meetings[at], meetings.get(at + 1)))
    if cells.all(text => text.is_empty()) { continue }
    rows[0].push(column.heading)
    for at, text in cells { rows[at + 1].push(text) }
  }

  unicode.format_table(rows, [])
}

fn sheet(evening: Evening, heading: Str, body: Str) -> Text {
  width = max(unicode.display_width(heading), unicode.display_width(evening.title))
  "{evening.title}\n{heading}\n{"=".repeat(width)}\n{body}"
}

fn meetings_where(schedule: Schedule, is_wanted: fn(Appointment) -> Bool) -> List<Appointment> {
  schedule.appointments.filter(is_wanted).sorted_by(meeting => meeting.time.start)
}

// A slip goes home, so it never names another household.
fn family_slip(schedule: Schedule, family: FamilyId) -> Text {
  evening = schedule.evening
  meetings = meetings_where(schedule, meeting => meeting.family == family)
  var body = ""
  if arrival.time_for(schedule, family) is some(time) {
    body += "Please arrive at {clock.time_text(time)}.\n"
  }

  body += meetings_table(evening, [:time, :room, :teacher, :child, :interpreter, :walk], meetings)
  for id in schedule.unmet {
    request = evening.requests[id]
    if request.family == family {
      body += "Needs another day: {evening.teachers[request.teacher].name}, for {request.child}\n"
    }
  }

  sheet(evening, "Family slip: {evening.families[family].name}", body)
}

fn door_list(schedule: Schedule, id: TeacherId) -> Text {
  evening = schedule.evening
  teacher = evening.teachers[id]
  meetings = meetings_where(schedule, meeting => meeting.teacher == id)
  body = meetings_table(evening, [:time, :child, :family, :interpreter], meetings)
  sheet(evening, "Door list: {teacher.name}, {evening.rooms[teacher.room].name}", body)
}

fn interpreter_schedule(schedule: Schedule, id: InterpreterId) -> Text {
  evening = schedule.evening
  meetings = meetings_where(schedule, meeting => meeting.interpreter == id)
  body =
    meetings_table(evening, [:time, :room, :teacher, :family, :child, :language, :walk], meetings)
  sheet(evening, "Interpreter schedule: {evening.interpreters[id].name}", body)
}

pub fn family_slips(schedule: Schedule, owners: Owners = :everyone) -> List<Text> {
  var slips = List<Text>()
  for id: FamilyId, family in schedule.evening.families {
    if owners.has_family(family.name) { slips.push(family_slip(schedule, id)) }
  }

  slips
}

pub fn door_lists(schedule: Schedule, owners: Owners = :everyone) -> List<Text> {
  var lists = List<Text>()
  for id: TeacherId, teacher in schedule.evening.teachers {
    if owners.has_staff(teacher.name) { lists.push(door_list(schedule, id)) }
  }

  lists
}

pub fn interpreter_schedules(schedule: Schedule, owners: Owners = :everyone) -> List<Text> {
  var schedules = List<Text>()
  for id: InterpreterId, interpreter in schedule.evening.interpreters {
    if owners.has_staff(interpreter.name) { schedules.push(interpreter_schedule(schedule, id)) }
  }

  schedules
}

// For the office, which has to arrange these meetings.
pub fn unmet_list(schedule: Schedule) -> Text {
  evening = schedule.evening
  var rows: List<List<Text>> = [["Family", "Child", "Teacher", "Interpreter for", "Why"]]
  for (id, reason) in reasons.explain_unmet(schedule) {
    request = evening.requests[id]
    family = evening.families[request.family]
    language = family.language.map(language => evening.languages[language]) else ""
    teacher = evening.teachers[request.teacher]
    rows.push([family.name, request.child, teacher.name, language, reason.text])
  }

  body = if schedule.unmet.is_empty() { "None.\n" } else { unicode.format_table(rows, []) }
  sheet(evening, "Requests that need another day", body)
}

fn booking_text(line: Line?) -> Text {
  meeting = (line else return "-").meeting else return "unmet"
  interpreter = meeting.interpreter.map(name => " with {name}") else ""
  "{meeting.time.text()} {meeting.room}{interpreter}"
}

// For the office, which has to tell these people.
pub fn change_list(evening: Evening, changes: [Change]) -> Text {
  var rows: List<List<Text>> = [["Family", "Child", "Teacher", "Was", "Now"]]
  for change in changes {
    names = change.names()
    rows.push([
      names.family,
      names.child,
      names.teacher,
      booking_text(change.was()),
      booking_text(change.now()),
    ])
  }

  body = if changes.is_empty() { "None.\n" } else { unicode.format_table(rows, []) }
  sheet(evening, "Changes", body)
}

// For the office, to judge the schedule before it hands anything out.
pub fn summary(schedule: Schedule) -> Text {
  evening = schedule.evening
  var waits = List<(Int, Str)>()
  for id: FamilyId, family in evening.families {
    visit = meetings_where(schedule, meeting => meeting.family == id)
    if not visit.is_empty() { waits.push((timetable.wait(visit), family.name)) }
  }

  var body = "Requests booked: {schedule.appointments.size} of {evening.requests.size}\n"
  body += "Families coming: {waits.size} of {evening.families.size}\n"
  if waits.max_by(((wait, _)) => wait) is some((longest, name)) and longest > 0 {
    average = F64(waits.sum(((wait, _)) => wait)) / F64(waits.size)
    body += "Average wait, with walking: {average.to_fixed(1)} min\n"
    body += "Longest wait, with walking: {longest} min ({name})\n"
  }

  sheet(evening, "Summary", body)
}
