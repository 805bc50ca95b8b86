// Everything that the office has entered about one evening.

import ./clock { Minutes, Span, Time }

pub type RoomId = index of Evening.rooms
pub type LanguageId = index of Evening.languages
pub type TeacherId = index of Evening.teachers
pub type InterpreterId = index of Evening.interpreters
pub type FamilyId = index of Evening.families
pub type RequestId = index of Evening.requests

pub type Length = Minutes where it >= 1

// `walks` has the time from this room to each room, including itself.
pub data Room { name: Text, walks: List<Minutes> }

// Each `free` lies within the evening's hours, is in order, and has a gap between its spans.
pub data Teacher { name: Text, room: RoomId, meeting_length: Length, free: List<Span> }
pub data Interpreter { name: Text, languages: List<LanguageId>, free: List<Span> }

// A family is one household. It has a language only if it needs an interpreter.
pub data Family { name: Text, language: LanguageId?, free: List<Span> }

// A family's wish to see one teacher about one child.
pub data Request { family: FamilyId, child: Text, teacher: TeacherId }

pub data Evening {
  title: Text,
  hours: Span,
  step: Length,  // Meetings start at multiples of this, counted from the start of the hours.
  separation: Minutes,  // The least time between the visits of households that attend separately.
  arrive_early: Minutes?,  // Without this, slips don't say when to arrive.
  rooms: List<Room>,
  languages: List<Text>,
  teachers: List<Teacher>,
  interpreters: List<Interpreter>,
  families: List<Family>,
  requests: List<Request>,
  separate: List<(FamilyId, FamilyId)>,  // The pairs of households that attend separately.
}

// A request that has been given a time. It repeats who is meeting and where, since the search
// reads those far too often to look them up.
pub data Appointment {
  request: RequestId,
  family: FamilyId,
  teacher: TeacherId,
  room: RoomId,
  interpreter: InterpreterId?,
  time: Span,
}

pub fn Evening.walk(self, from: RoomId, to: RoomId) -> Minutes { @rooms[from].walks[Int(to)] }

pub fn Evening.step_at_or_before(self, time: Int) -> Int {
  time - (time - @hours.start).floor_mod(@step)
}

pub fn Evening.step_at_or_after(self, time: Int) -> Int { @step_at_or_before(time + @step - 1) }

pub fn Evening.appointment(
  self,
  id: RequestId,
  start: Time,
  interpreter: InterpreterId?,
) -> Appointment {
  request = @requests[id]
  teacher = @teachers[request.teacher]
  Appointment {
    request: id,
    family: request.family,
    teacher: request.teacher,
    room: teacher.room,
    interpreter,
    time: Span { start, end: start + teacher.meeting_length },
  }
}
