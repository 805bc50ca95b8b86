// From an evening to its schedule.

import ./bookings { Line }
import ./chains
import ./evening { Appointment, Evening, FamilyId }
import ./keeping
import ./meaning
import ./outline { Section }
import ./promises
import ./rules
import ./schedule { Schedule }
import ./sharing
import ./timetable { Timetable }
import ./visits

pub const default_rounds = 300

// `sent` is the list of bookings that the office has handed out slips for.
pub fn plan(evening: Evening, rounds: Size = default_rounds, sent: [Line] = []) -> Schedule {
  claim result.evening == evening
  claim if meaning.offers_nobody_twice(evening) {
    promises.are_kept(evening, sent, result.appointments)
  }

  kept = keeping.choose(evening, sent)
  var board = Timetable.new(evening)
  for meeting in kept { board.keep(meeting) }
  visits.book_everyone(edit board)
  _ = sharing.share_out(edit board)
  chains.improve(edit board, rounds)
  booked = Schedule.approve(evening, board.appointments(), kept)
    else panic("the search books only in openings, leaves none unused, and ends by sharing out")
  proof promises.kept_among_more(evening, sent, booked.kept, booked.appointments)
  booked
}

// The harms again, now in terms of what the office typed. These join the reader's proof to the
// check's, so they'd fail if the two meant different things by a walk, a free time or a pair.

pub proof fn nobody_is_called_while_away(
  sections: [Section],
  booked: Schedule,
  meeting: Appointment,
  minute: Int,
) {
  require meaning.gives_evening(sections, booked.evening)
  require booked.appointments.has(meeting) and meeting.time.start <= minute < meeting.time.end

  spec hours = booked.evening.hours
  claim meaning.of_kind(sections, :family).get(Int(meeting.family)) is some(family)
    and meaning.is_free_at(family, hours, minute)
  claim meaning.of_kind(sections, :teacher).get(Int(meeting.teacher)) is some(teacher)
    and meaning.is_free_at(teacher, hours, minute)
  claim if meeting.interpreter is some(id) {
    meaning.of_kind(sections, :interpreter).get(Int(id)) is some(interpreter)
      and meaning.is_free_at(interpreter, hours, minute)
  }
}

pub proof fn nobody_has_to_run(
  sections: [Section],
  booked: Schedule,
  i: Size,
  j: Size,
  walk: Section,
) {
  require meaning.gives_evening(sections, booked.evening)
  require meaning.of_kind(sections, :walk).has(walk)
  require i < booked.appointments.size and j < booked.appointments.size and i != j

  spec first = booked.appointments[i]
  spec second = booked.appointments[j]
  spec rooms = booked.evening.rooms
  claim if first.time.start <= second.time.start
      and rules.share_a_walker(first, second)
      and first.room != second.room
      and rooms.get(Int(first.room)) is some(from)
      and rooms.get(Int(second.room)) is some(to)
      and meaning.joins(walk, from.name, to.name) {
    walk.heading.value.parse_digits(10) is some(minutes)
      and first.time.end + minutes <= second.time.start
  }

  if first.room != second.room
      and rooms.get(Int(first.room)) is some(from)
      and rooms.get(Int(second.room)) is some(to) {
    if meaning.joins(walk, from.name, to.name) {
      prove from.walks.get(Int(second.room)) is some(minutes)
        and meaning.is_minutes(walk.heading, minutes)
    }
  }
}

pub proof fn asking_to_be_apart_is_enough(
  sections: [Section],
  booked: Schedule,
  one: FamilyId,
  other: FamilyId,
  minute: Int,
) {
  require meaning.gives_evening(sections, booked.evening)
  require meaning.asks_to_be_apart(meaning.of_kind(sections, :family), one, other)

  claim not (schedule.is_at_school(booked, one, minute)
    and schedule.is_at_school(booked, other, minute))

  schedule.separate_households_never_meet(booked, one, other, minute)
}

// The meeting's teacher or its interpreter goes by this name.
spec fn calls_for(evening: Evening, meeting: Appointment, name: Str) -> Bool {
  (evening.teachers.get(Int(meeting.teacher)) is some(teacher)
      and meaning.is_same_name(teacher.name, name))
    or (meeting.interpreter is some(id)
      and evening.interpreters.get(Int(id)) is some(interpreter)
      and meaning.is_same_name(interpreter.name, name))
}

pub proof fn no_name_is_in_two_places(booked: Schedule, i: Size, j: Size, name: Str) {
  require meaning.offers_nobody_twice(booked.evening)
  require i < booked.appointments.size and j < i

  spec a = booked.appointments[i]
  spec b = booked.appointments[j]
  claim if calls_for(booked.evening, a, name) and calls_for(booked.evening, b, name) {
    a.time.end <= b.time.start or b.time.end <= a.time.start
  }

  // The check covers someone who has the same job at both, and the reader one who has each job.
  spec evening = booked.evening
  prove rules.can_both_happen(evening, a, b)
  jobs_never_overlap(evening, a, b)
  jobs_never_overlap(evening, b, a)
}

proof fn jobs_never_overlap(evening: Evening, taught: Appointment, helped: Appointment) {
  require meaning.offers_nobody_twice(evening)
  require rules.is_as_requested(evening, taught) and rules.is_understood(evening, helped)

  claim if evening.teachers.get(Int(taught.teacher)) is some(teacher)
      and helped.interpreter is some(id)
      and evening.interpreters.get(Int(id)) is some(interpreter)
      and meaning.is_same_name(teacher.name, interpreter.name) {
    taught.time.end <= helped.time.start or helped.time.end <= taught.time.start
  }
}
