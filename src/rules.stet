// What makes a schedule right, stated for the prover. None of this runs, and it calls nothing that
// does, so that a slip in the program can't change the rules too. harms.stet proves that they
// prevent the harms that they're meant to.

import ./clock { Span }
import ./evening { Appointment, Evening, FamilyId, RequestId }

pub spec fn is_within(time: Span, free: [Span]) -> Bool {
  any span in free { span.start <= time.start and time.end <= span.end }
}

// It starts on a step, and lies within the evening's hours.
pub spec fn is_on_the_clock(evening: Evening, time: Span) -> Bool {
  evening.hours.start <= time.start
    and time.end <= evening.hours.end
    and (time.start - evening.hours.start) % evening.step == 0
}

// The meeting is the one that was asked for, in the teacher's room and of the teacher's length, at
// a time that the evening offers, and both sides are free for all of it.
pub spec fn is_as_requested(evening: Evening, meeting: Appointment) -> Bool {
  evening.requests.get(Int(meeting.request)) is some(request)
    and evening.teachers.get(Int(request.teacher)) is some(teacher)
    and evening.families.get(Int(request.family)) is some(family)
    and meeting.family == request.family
    and meeting.teacher == request.teacher
    and meeting.room == teacher.room
    and meeting.time.end - meeting.time.start == teacher.meeting_length
    and is_on_the_clock(evening, meeting.time)
    and is_within(meeting.time, teacher.free)
    and is_within(meeting.time, family.free)
}

// A family that needs an interpreter has a free one who speaks its language. No other family has.
pub spec fn is_understood(evening: Evening, meeting: Appointment) -> Bool {
  family = evening.families.get(Int(meeting.family)) else return false
  language = family.language else return meeting.interpreter is none
  meeting.interpreter is some(id)
    and evening.interpreters.get(Int(id)) is some(interpreter)
    and interpreter.languages.has(language)
    and is_within(meeting.time, interpreter.free)
}

pub spec fn can_walk_in_time(evening: Evening, first: Appointment, second: Appointment) -> Bool {
  evening.rooms.get(Int(first.room)) is some(room)
    and room.walks.get(Int(second.room)) is some(walk)
    and first.time.end + walk <= second.time.start
}

pub spec fn share_a_walker(a: Appointment, b: Appointment) -> Bool {
  a.family == b.family or (a.interpreter is not none and a.interpreter == b.interpreter)
}

// The two are for different requests, and anyone who is expected at both can be at both.
pub spec fn can_both_happen(evening: Evening, a: Appointment, b: Appointment) -> Bool {
  a.request != b.request
    and (a.teacher != b.teacher or a.time.end <= b.time.start or b.time.end <= a.time.start)
    and (not share_a_walker(a, b)
      or can_walk_in_time(evening, a, b)
      or can_walk_in_time(evening, b, a))
}

// All of one household's meetings are over, with the separation to spare, before any of the
// other's.
pub spec fn leaves_before(
  evening: Evening,
  meetings: [Appointment],
  first: FamilyId,
  second: FamilyId,
) -> Bool {
  every a in meetings {
    every b in meetings {
      if a.family == first and b.family == second {
        a.time.end + evening.separation <= b.time.start
      }
    }
  }
}

pub spec fn are_apart(
  evening: Evening,
  meetings: [Appointment],
  one: FamilyId,
  other: FamilyId,
) -> Bool {
  leaves_before(evening, meetings, one, other) or leaves_before(evening, meetings, other, one)
}

pub spec fn each_is_possible(evening: Evening, meetings: [Appointment]) -> Bool {
  every meeting in meetings {
    is_as_requested(evening, meeting) and is_understood(evening, meeting)
  }
}

pub spec fn none_clash(evening: Evening, meetings: [Appointment]) -> Bool {
  every i in 0..meetings.size {
    every j in 0..i { can_both_happen(evening, meetings[i], meetings[j]) }
  }
}

pub spec fn households_are_apart(evening: Evening, meetings: [Appointment]) -> Bool {
  every pair in evening.separate { are_apart(evening, meetings, pair.0, pair.1) }
}

pub spec fn is_valid(evening: Evening, meetings: [Appointment]) -> Bool {
  each_is_possible(evening, meetings)
    and none_clash(evening, meetings)
    and households_are_apart(evening, meetings)
}

// No meeting at all could be added without breaking a rule.
pub spec fn is_full(evening: Evening, meetings: [Appointment]) -> Bool {
  every extra: Appointment { not is_valid(evening, meetings + [extra]) }
}

pub spec fn has_all(meetings: [Appointment], kept: [Appointment]) -> Bool {
  every meeting in kept { meetings.has(meeting) }
}

pub spec fn is_coming(meetings: [Appointment], family: FamilyId) -> Bool {
  any meeting in meetings { meeting.family == family }
}

// `fewer` is what's left once the giver has given up some of its meetings that aren't in `kept`,
// and retained at least one of either kind.
pub spec fn gives_way(
  meetings: [Appointment],
  kept: [Appointment],
  giver: FamilyId,
  fewer: [Appointment],
) -> Bool {
  is_coming(fewer, giver)
    and (every meeting in fewer { meetings.has(meeting) })
    and every meeting in meetings {
      (meeting.family == giver and not kept.has(meeting)) or fewer.has(meeting)
    }
}

// A family that has no meeting couldn't get one even if one other family gave way.
pub spec fn is_fair(evening: Evening, meetings: [Appointment], kept: [Appointment]) -> Bool {
  every giver: FamilyId, fewer: List<Appointment>, extra: Appointment {
    if gives_way(meetings, kept, giver, fewer) and not is_coming(meetings, extra.family) {
      not is_valid(evening, fewer + [extra])
    }
  }
}

// How often a request appears, among the meetings and the unmet requests together.
pub spec fn mentions(meetings: [Appointment], unmet: [RequestId], request: Int) -> Int {
  meetings.count(meeting => Int(meeting.request) == request) + unmet.count(id => Int(id) == request)
}
