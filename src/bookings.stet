// The list of bookings, which the office saves as its record of the slips that it has handed out.

import ./clock { Span }
import ./evening { Appointment, Evening, RequestId }
import ./schedule { Schedule }

// The list goes by names, since the evening's file may have been edited by the time it's read.
pub data Names { family: Text, child: Text, teacher: Text }
pub data Meeting { time: Span, room: Text, interpreter: Text? }

// A line has no meeting if its request is unmet.
pub data Line { names: Names, meeting: Meeting? }

fn names_of(evening: Evening, id: RequestId) -> Names {
  request = evening.requests[id]
  Names {
    family: evening.families[request.family].name,
    child: request.child,
    teacher: evening.teachers[request.teacher].name,
  }
}

fn meeting_of(evening: Evening, booked: Appointment) -> Meeting {
  Meeting {
    time: booked.time,
    room: evening.rooms[booked.room].name,
    interpreter: booked.interpreter.map(id => evening.interpreters[id].name),
  }
}

// A line for each request, in the file's order.
pub fn lines_of(schedule: Schedule) -> List<Line> {
  evening = schedule.evening
  var lines = List.filled_by(evening.requests.size, at => {
    Line { names: names_of(evening, RequestId(at)), meeting: none }
  })

  for booked in schedule.appointments {
    lines[Int(booked.request)].meeting = meeting_of(evening, booked)
  }

  lines
}

fn Line.text(self) -> Text {
  names = "{@names.family}, {@names.child}, {@names.teacher}"
  meeting = @meeting else return "unmet, {names}"
  interpreter = meeting.interpreter.map(name => ", {name}") else ""
  "{meeting.time.text()}, {names}, {meeting.room}{interpreter}"
}

pub fn list_text(schedule: Schedule) -> Text {
  var text = "bookings: {schedule.evening.title}\n"
  for line in lines_of(schedule) { text += "{line.text()}\n" }
  text
}
