// The list of bookings, which the office saves as its record of the slips that it has handed out.

import ./clock { Span }
import ./evening { Appointment, Evening, RequestId }
import ./promises
import ./schedule { Schedule }
import ./spelling
import ./text_file { Mistake }

// The list goes by names, since the evening's file may have been edited by the time it's read.
pub data Names { family: Text, child: Text, teacher: Text }
pub data Meeting { time: Span, room: Text, interpreter: Text? }

pub data Line {
  names: Names,
  request: RequestId?,  // The request with those names, or none if it has been withdrawn.
  meeting: Meeting?,    // This is none if the request is unmet.
}

fn Names.key(self) -> Names {
  Names {
    family: spelling.name_key(@family),
    child: spelling.name_key(@child),
    teacher: spelling.name_key(@teacher),
  }
}

fn names_of(evening: Evening, id: RequestId) -> Names {
  request = evening.requests[id]
  Names {
    family: evening.families[request.family].name,
    child: request.child,
    teacher: evening.teachers[request.teacher].name,
  }
}

fn meeting_of(evening: Evening, booked: Appointment) -> Meeting {
  Meeting {
    time: booked.time,
    room: evening.rooms[booked.room].name,
    interpreter: booked.interpreter.map(id => evening.interpreters[id].name),
  }
}

// A line for each request, in the file's order.
pub fn lines_of(schedule: Schedule) -> List<Line> {
  claim result.size == schedule.evening.requests.size
  claim every at, line in result { line.request == RequestId(at) }
  claim every booked in schedule.appointments {
    promises.is_as_listed(schedule.evening, result[Int(booked.request)], booked)
  }

  claim every line in result {
    line.meeting is none or any booked in schedule.appointments { line.request == booked.request }
  }

  evening = schedule.evening
  var lines = List.filled_by(evening.requests.size, at => {
    Line { names: names_of(evening, RequestId(at)), request: RequestId(at), meeting: none }
  })

  for booked in schedule.appointments {
    lines[Int(booked.request)].meeting = meeting_of(evening, booked)
  }

  lines
}

fn Line.text(self) -> Text {
  names = "{@names.family}, {@names.child}, {@names.teacher}"
  meeting = @meeting else return "unmet, {names}"
  interpreter = meeting.interpreter.map(name => ", {name}") else ""
  "{meeting.time.text()}, {names}, {meeting.room}{interpreter}"
}

pub fn list_text(schedule: Schedule) -> Text {
  var text = "bookings: {schedule.evening.title}\n"
  for line in lines_of(schedule) { text += "{line.text()}\n" }
  text
}

fn check_heading(text: Str, number: Int, evening: Evening) {
  (key, some(title)) = text.cut(':') else fail no_heading(number, evening)
  if not key.trim().equals_no_case_ascii("bookings") or title.is_blank() {
    fail no_heading(number, evening)
  }

  if not spelling.is_same_name(title.trim(), evening.title) {
    message = "this list is for \"{title.trim()}\", but the evening is \"{evening.title}\""
    fail Mistake { line: number, message }
  }
}

fn no_heading(number: Int, evening: Evening) -> Mistake {
  Mistake { line: number, message: "the list has to begin with \"bookings: {evening.title}\"" }
}

fn parse_line(text: Str) -> (Names, Meeting?)? {
  items = text.split(',').map(item => item.trim())
  [first, family, child, teacher, ..] = items else return none
  if items.has("") { return none }

  names = Names { family, child, teacher }
  match items[4..] {
    [] if first.equals_no_case_ascii("unmet") => (names, none)
    [room] => (names, Meeting { time: try clock.parse_span(first), room, interpreter: none })
    [room, interpreter] => (names, Meeting { time: try clock.parse_span(first), room, interpreter })
    else => none
  }
}

const line_forms = `"17:00-17:10, FAMILY, CHILD, TEACHER, ROOM" and any interpreter, `
  + `or "unmet, FAMILY, CHILD, TEACHER"`

fn requests_by_key(evening: Evening) -> Map<Names, RequestId> {
  claim every key, id in result {
    Int(id) < evening.requests.size
      and every other, other_id in result { other_id != id or other == key }
  }

  var requests = Map<Names, RequestId>()
  for id: RequestId, _ in evening.requests {
    invariant every _, done in requests { Int(done) < Int(id) }

    requests[names_of(evening, id).key()] = id
  }

  requests
}

// Reads a list that was saved for this evening, or says which line is wrong.
pub fn read_list(file: [u8], evening: Evening) -> List<Line> {
  claim if succeeds { promises.is_list_for(evening, result) }

  requests = requests_by_key(evening)
  var lines = List<Line>(), line_numbers = Map<Names, Int>(), has_heading = false
  text_file.for_each_line(file, (text, number) => {
    invariant promises.is_list_for(evening, lines)
    invariant every key, id in requests {
      line_numbers.has(key) or every line in lines { line.request != id }
    }

    if not has_heading {
      check_heading(text, number, evening)
      has_heading = true
      return
    }

    (names, meeting) = parse_line(text)
      else fail Mistake { line: number, message: "expected {line_forms}" }
    key = names.key()
    if line_numbers.get(key) is some(earlier) {
      fail Mistake { line: number, message: "this request is already on line {earlier}" }
    }

    line_numbers[key] = number
    lines.push(Line { names, request: requests.get(key), meeting })
  })

  if not has_heading { fail no_heading(1, evening) }
  lines
}
