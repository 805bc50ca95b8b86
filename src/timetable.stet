// The bookings that the search is working on, and the times that they leave open.

import ./clock { Minutes, Span, Time }
import ./evening {
  Appointment, Evening, FamilyId, InterpreterId, Request, RequestId, RoomId, TeacherId,
}

// One person's appointments, in order of time.
pub type Diary = List<Appointment>

pub type Timetable {
  pub readonly evening: read Evening,
  pub readonly requests_of: SideTable<FamilyId, List<RequestId>>,
  pub readonly apart_from: SideTable<FamilyId, List<FamilyId>>,
  demand: SideTable<TeacherId, Int>,  // How many requests each teacher has, booked or not.
  kept: SideTable<RequestId, Bool>,   // Whether the request's meeting has to stay as it is.
  pub readonly families: SideTable<FamilyId, Diary>,
  pub readonly teachers: SideTable<TeacherId, Diary>,
  pub readonly interpreters: SideTable<InterpreterId, Diary>,
  // Whether `thrifty` keeps room for requests that may be booked later.
  pub saves_room: Bool = true,
}

// A meeting could start at `first`, at `last` or at any of the evening's steps between them.
pub data Opening { first: Time, last: Time, interpreter: InterpreterId? }

pub fn Timetable.new(evening: Evening) -> Timetable {
  var requests_of = SideTable<FamilyId, List<RequestId>>.filled(evening.families, [])
  var demand = SideTable<TeacherId, Int>.filled(evening.teachers, 0)
  for id: RequestId, request in evening.requests {
    requests_of[request.family].push(id)
    demand[request.teacher] += 1
  }

  var apart_from = SideTable<FamilyId, List<FamilyId>>.filled(evening.families, [])
  for (one, other) in evening.separate {
    apart_from[one].push_unique(other)
    apart_from[other].push_unique(one)
  }

  Timetable {
    evening,
    requests_of,
    apart_from,
    demand,
    kept: SideTable<RequestId, Bool>.filled(evening.requests, false),
    families: SideTable<FamilyId, Diary>.filled(evening.families, []),
    teachers: SideTable<TeacherId, Diary>.filled(evening.teachers, []),
    interpreters: SideTable<InterpreterId, Diary>.filled(evening.interpreters, []),
  }
}

pub fn write_in(edit diary: Diary, meeting: Appointment) {
  diary.insert(diary.partition_point(other => other.time.start < meeting.time.start), meeting)
}

fn strike_out(edit diary: Diary, meeting: Appointment) {
  diary.retain(other => other.request != meeting.request)
}

// The meeting has to be in one of its request's openings.
pub fn Timetable.book(edit self, meeting: Appointment) {
  write_in(edit @families[meeting.family], meeting)
  write_in(edit @teachers[meeting.teacher], meeting)
  if meeting.interpreter is some(id) { write_in(edit @interpreters[id], meeting) }
}

// Books a meeting that can never be canceled.
pub fn Timetable.keep(edit self, meeting: Appointment) {
  @book(meeting)
  @kept[meeting.request] = true
}

pub fn Timetable.is_kept(self, id: RequestId) -> Bool { @kept[id] }

pub fn Timetable.cancel(edit self, meeting: Appointment) {
  require not @is_kept(meeting.request)

  strike_out(edit @families[meeting.family], meeting)
  strike_out(edit @teachers[meeting.teacher], meeting)
  if meeting.interpreter is some(id) { strike_out(edit @interpreters[id], meeting) }
}

// The family's kept meetings stay.
pub fn Timetable.cancel_visit(edit self, family: FamilyId) {
  while @families[family].last_where(other => not @is_kept(other.request)) is some(meeting) {
    @cancel(meeting)
  }
}

// Books the visit, apart from its kept meetings, which are there already.
pub fn Timetable.book_unless_kept(edit self, visit: [Appointment]) {
  for meeting in visit {
    if not @is_kept(meeting.request) { @book(meeting) }
  }
}

// The family's kept meetings stay, even if `visit` lacks them. Returns the visit that it had.
pub fn Timetable.replace_visit(edit self, family: FamilyId, visit: [Appointment]) -> Diary {
  original = copy @families[family]
  @cancel_visit(family)
  @book_unless_kept(visit)
  original
}

pub fn Timetable.appointments(self) -> List<Appointment> {
  @families.items.flat_map(diary => diary)
}

pub fn Timetable.unbooked(self, family: FamilyId) -> List<RequestId> {
  @requests_of[family].filter(id => not @families[family].any(meeting => meeting.request == id))
}

// Whether there's nothing left to decide, since all of the family's requests have kept meetings.
pub fn Timetable.is_all_kept(self, family: FamilyId) -> Bool {
  @requests_of[family].all(id => @is_kept(id))
}

// The interpreters who speak the family's language, if it needs one.
pub fn Timetable.speakers_for(self, family: FamilyId) -> List<InterpreterId> {
  language = @evening.families[family].language else return []
  var speakers = List<InterpreterId>()
  for id: InterpreterId, interpreter in @evening.interpreters {
    if interpreter.languages.has(language) { speakers.push(id) }
  }

  speakers
}

// From the start of the first meeting to the end of the last.
pub fn stay(diary: [Appointment]) -> Span? {
  Span { start: (try diary.first()).time.start, end: (try diary.last()).time.end }
}

// The part of a stay that isn't spent in meetings. Walking counts, or else the search could shorten
// a wait by sending the family the long way round.
pub fn wait(diary: [Appointment]) -> Minutes {
  (stay(diary) else return 0).minutes() - diary.sum(meeting => meeting.time.minutes())
}

pub fn interpreter_changes(diary: [Appointment]) -> Int {
  var changes = 0
  for at in 1..diary.size {
    if diary[at].interpreter != diary[at - 1].interpreter { changes += 1 }
  }

  changes
}

// The parts of the evening between the visits of the households that this one is apart from.
// Its own visit has to be all in one part, so once that has begun, only that part is returned.
pub fn Timetable.stretches(self, family: FamilyId) -> List<Span> {
  var stretches: List<Span> = [@evening.hours]
  for other in @apart_from[family] {
    theirs = stay(@families[other]) else continue
    margin = @evening.separation
    clock.take_out(edit stretches, theirs.start - margin, theirs.end + margin)
  }

  if stay(@families[family]) is some(ours) { stretches.retain(stretch => stretch.covers(ours)) }
  stretches
}

// Takes out the times when someone with this diary is in a meeting, or walking to or from `room`.
fn Timetable.take_out_diary(self, edit spans: List<Span>, diary: [Appointment], room: RoomId) {
  for meeting in diary {
    leave_by = meeting.time.start - @evening.walk(room, meeting.room)
    back_at = meeting.time.end + @evening.walk(meeting.room, room)
    clock.take_out(edit spans, leave_by, back_at)
  }
}

// The times when the teacher is free and has no meeting.
fn Timetable.gaps(self, teacher: TeacherId) -> List<Span> {
  var gaps = copy @evening.teachers[teacher].free
  for meeting in @teachers[teacher] {
    clock.take_out(edit gaps, meeting.time.start, meeting.time.end)
  }

  gaps
}

// The times within `allowed` when the teacher and the family could both be in the teacher's room.
fn Timetable.shared_times(self, request: Request, allowed: [Span]) -> List<Span> {
  family_times = clock.intersect(@evening.families[request.family].free, allowed)
  var shared = clock.intersect(@gaps(request.teacher), family_times)
  @take_out_diary(edit shared, @families[request.family], @evening.teachers[request.teacher].room)
  shared
}

// Every way to book the request within `allowed`. To keep households apart, that has to be one or
// more of the family's stretches.
pub fn Timetable.openings(self, id: RequestId, allowed: [Span]) -> List<Opening> {
  request = @evening.requests[id]
  teacher = @evening.teachers[request.teacher]
  shared = @shared_times(request, allowed)
  if @evening.families[request.family].language is none {
    return shared.filter_map(span => opening_in(@evening, span, teacher.meeting_length, none))
  }

  var openings = List<Opening>()
  for helper in @speakers_for(request.family) {
    var spans = clock.intersect(shared, @evening.interpreters[helper].free)
    @take_out_diary(edit spans, @interpreters[helper], teacher.room)
    for span in spans {
      openings.push(opening_in(@evening, span, teacher.meeting_length, helper) else continue)
    }
  }

  openings
}

pub fn Timetable.has_room_for(self, meeting: Appointment) -> Bool {
  allowed = clock.intersect(@stretches(meeting.family), [meeting.time])
  @openings(meeting.request, allowed).any(opening => opening.interpreter == meeting.interpreter)
}

// A meeting in the middle of a teacher's gap can leave a few useless minutes on each side, and so
// use up the room for two. This leaves out such starts, if the teacher has no room to spare.
pub fn Timetable.thrifty(self, id: RequestId, openings: [Opening]) -> List<Opening> {
  if not @saves_room { return openings }

  teacher = @evening.requests[id].teacher
  length = @evening.teachers[teacher].meeting_length
  pitch = length.round_up(@evening.step)
  gaps = @gaps(teacher).filter_map(span => opening_in(@evening, span, length, none))
  room = gaps.sum(gap => (gap.last - gap.first) / pitch + 1)
  if @teachers[teacher].size + room > @demand[teacher] { return openings }

  var thrifty = List<Opening>()
  for gap in gaps {
    spare = (gap.last - gap.first) % pitch
    for start in gap.first..=gap.last by pitch {
      for opening in openings {
        first = max(opening.first, start)
        last = min(opening.last, start + spare)
        if first <= last { thrifty.push(Opening { ..opening, first, last }) }
      }
    }
  }

  thrifty
}

fn opening_in(evening: Evening, span: Span, length: Int, interpreter: InterpreterId?) -> Opening? {
  first = evening.step_at_or_after(span.start)
  last = evening.step_at_or_before(span.end - length)
  if first <= last { Opening { first, last, interpreter } } else { none }
}
