// The harms that must never happen, each with its proof. None of this runs, and nothing imports it,
// but `stet prove` and a release both check it.
//
// rules.stet says what makes a schedule right. These say what that means for people, so a slip in a
// rule would show here. Those that take `sections` are in terms of what the office typed. They join
// the reader's proof to the check's, so they'd fail if the two meant different things by a walk, a
// free time or a pair.

import ./arrival
import ./changes { Change }
import ./clock { Time }
import ./evening { Appointment, Evening, FamilyId }
import ./meaning
import ./outline { Section }
import ./reprints
import ./rules
import ./schedule { Schedule }

// Nobody is expected in two places at once, or without time to get there.

spec fn is_under_way(meeting: Appointment, minute: Int) -> Bool {
  meeting.time.start <= minute < meeting.time.end
}

pub proof fn nobody_is_in_two_meetings(schedule: Schedule, i: Size, j: Size, minute: Int) {
  require i < schedule.appointments.size and j < schedule.appointments.size and i != j

  spec a = schedule.appointments[i]
  spec b = schedule.appointments[j]
  claim if is_under_way(a, minute) and is_under_way(b, minute) {
    a.family != b.family
      and a.teacher != b.teacher
      and (a.interpreter is none or a.interpreter != b.interpreter)
  }
}

// The meeting's teacher or its interpreter goes by this name.
spec fn calls_for(evening: Evening, meeting: Appointment, name: Str) -> Bool {
  (evening.teachers.get(Int(meeting.teacher)) is some(teacher)
      and meaning.is_same_name(teacher.name, name))
    or (meeting.interpreter is some(id)
      and evening.interpreters.get(Int(id)) is some(interpreter)
      and meaning.is_same_name(interpreter.name, name))
}

pub proof fn no_name_is_in_two_places(schedule: Schedule, i: Size, j: Size, name: Str) {
  require meaning.offers_nobody_twice(schedule.evening)
  require i < schedule.appointments.size and j < i

  spec a = schedule.appointments[i]
  spec b = schedule.appointments[j]
  claim if calls_for(schedule.evening, a, name) and calls_for(schedule.evening, b, name) {
    a.time.end <= b.time.start or b.time.end <= a.time.start
  }

  // The check covers someone who has the same job at both, and the reader one who has each job.
  spec evening = schedule.evening
  prove rules.can_both_happen(evening, a, b)
  jobs_never_overlap(evening, a, b)
  jobs_never_overlap(evening, b, a)
}

proof fn jobs_never_overlap(evening: Evening, taught: Appointment, helped: Appointment) {
  require meaning.offers_nobody_twice(evening)
  require rules.is_as_requested(evening, taught) and rules.is_understood(evening, helped)

  claim if evening.teachers.get(Int(taught.teacher)) is some(teacher)
      and helped.interpreter is some(id)
      and evening.interpreters.get(Int(id)) is some(interpreter)
      and meaning.is_same_name(teacher.name, interpreter.name) {
    taught.time.end <= helped.time.start or helped.time.end <= taught.time.start
  }
}

pub proof fn nobody_has_to_run(
  sections: [Section],
  schedule: Schedule,
  i: Size,
  j: Size,
  walk: Section,
) {
  require meaning.gives_evening(sections, schedule.evening)
  require meaning.of_kind(sections, :walk).has(walk)
  require i < schedule.appointments.size and j < schedule.appointments.size and i != j

  spec first = schedule.appointments[i]
  spec second = schedule.appointments[j]
  spec rooms = schedule.evening.rooms
  claim if first.time.start <= second.time.start
      and rules.share_a_walker(first, second)
      and first.room != second.room
      and rooms.get(Int(first.room)) is some(from)
      and rooms.get(Int(second.room)) is some(to)
      and meaning.joins(walk, from.name, to.name) {
    walk.heading.value.parse_digits(10) is some(minutes)
      and first.time.end + minutes <= second.time.start
  }

  if first.room != second.room
      and rooms.get(Int(first.room)) is some(from)
      and rooms.get(Int(second.room)) is some(to) {
    if meaning.joins(walk, from.name, to.name) {
      prove from.walks.get(Int(second.room)) is some(minutes)
        and meaning.is_minutes(walk.heading, minutes)
    }
  }
}

// Nobody is asked to come when they can't, or too late.

pub proof fn nobody_is_called_while_away(
  sections: [Section],
  schedule: Schedule,
  meeting: Appointment,
  minute: Int,
) {
  require meaning.gives_evening(sections, schedule.evening)
  require schedule.appointments.has(meeting) and meeting.time.start <= minute < meeting.time.end

  spec hours = schedule.evening.hours
  claim meaning.of_kind(sections, :family).get(Int(meeting.family)) is some(family)
    and meaning.is_free_at(family, hours, minute)
  claim meaning.of_kind(sections, :teacher).get(Int(meeting.teacher)) is some(teacher)
    and meaning.is_free_at(teacher, hours, minute)
  claim if meeting.interpreter is some(id) {
    meaning.of_kind(sections, :interpreter).get(Int(id)) is some(interpreter)
      and meaning.is_free_at(interpreter, hours, minute)
  }
}

pub proof fn nobody_comes_late_or_while_busy(schedule: Schedule, family: FamilyId) {
  claim if arrival.time_for(schedule, family) is some(time) {
    clock.includes(schedule.evening.families[family].free, time)
      and every meeting in schedule.appointments {
        if meeting.family == family { time <= meeting.time.start }
      }
  }
}

// Households that attend separately never meet.

// From the start of the family's first meeting to the end of its last. That's its whole visit only
// if its slip gives no arrival time.
pub spec fn is_there_from_first_meeting(schedule: Schedule, family: FamilyId, minute: Int) -> Bool {
  (any meeting in schedule.appointments {
    meeting.family == family and meeting.time.start <= minute
  })
    and any meeting in schedule.appointments {
      meeting.family == family and minute < meeting.time.end
    }
}

pub proof fn separate_households_never_meet(
  schedule: Schedule,
  one: FamilyId,
  other: FamilyId,
  minute: Int,
) {
  require schedule.evening.separate.has((one, other))

  claim not (is_there_from_first_meeting(schedule, one, minute)
    and is_there_from_first_meeting(schedule, other, minute))
}

pub proof fn asking_to_be_apart_is_enough(
  sections: [Section],
  schedule: Schedule,
  one: FamilyId,
  other: FamilyId,
  minute: Int,
) {
  require meaning.gives_evening(sections, schedule.evening)
  require meaning.asks_to_be_apart(meaning.of_kind(sections, :family), one, other)

  claim not (is_there_from_first_meeting(schedule, one, minute)
    and is_there_from_first_meeting(schedule, other, minute))

  separate_households_never_meet(schedule, one, other, minute)
}

// If a slip gives an arrival time, the visit starts then, and lasts until the last meeting ends.
pub spec fn is_there_from_arrival(
  schedule: Schedule,
  family: FamilyId,
  arrives: Int,
  minute: Int,
) -> Bool {
  arrives <= minute and any meeting in schedule.appointments {
    meeting.family == family and minute < meeting.time.end
  }
}

pub proof fn arriving_early_brings_no_separate_households_together(
  schedule: Schedule,
  one: FamilyId,
  other: FamilyId,
  minute: Int,
) {
  require schedule.evening.separate.has((one, other))

  claim if arrival.time_for(schedule, one) is some(ours)
      and arrival.time_for(schedule, other) is some(theirs) {
    not (is_there_from_arrival(schedule, one, ours, minute)
      and is_there_from_arrival(schedule, other, theirs, minute))
  }
}

// A family that gets a new slip comes when that says. Any other holds one from a run in which it
// had the same meetings, but anyone could have had others.
pub proof fn old_slips_bring_no_separate_households_together(
  changes: [Change],
  schedule: Schedule,
  one: FamilyId,
  other: FamilyId,
  ours: Time,
  theirs: Time,
  minute: Int,
) {
  require schedule.evening.separate.has((one, other))

  claim if reprints.choose(changes, schedule) returns reprinted
      and schedule.evening.families.get(Int(one)) is some(us)
      and schedule.evening.families.get(Int(other)) is some(them)
      and clock.is_spaced(us.free)
      and clock.is_spaced(them.free)
      and (arrival.time_for(schedule, one) == ours
        or (not reprinted.has_family(us.name) and arrival.could_arrive_alone(schedule, one, ours)))
      and (arrival.time_for(schedule, other) == theirs
        or (not reprinted.has_family(them.name)
          and arrival.could_arrive_alone(schedule, other, theirs))) {
    not (is_there_from_arrival(schedule, one, ours, minute)
      and is_there_from_arrival(schedule, other, theirs, minute))
  }
}
