// Whether a finished schedule leaves out a family that another could make room for. Like the check
// for gaps, it shares no code with the search.

import ./evening { Appointment, Evening, FamilyId, Request, RequestId }
import ./gaps
import ./rules
import ./subsets

pub fn is_fair(evening: Evening, meetings: [Appointment], kept: [Appointment]) -> Bool {
  proved require rules.is_valid(evening, meetings) and rules.is_full(evening, meetings)
  claim result == rules.is_fair(evening, meetings, kept)

  // A kept meeting, or a family's only one, is never given up. That alone rules out most requests,
  // and quickly.
  fixed = fixed_meetings(meetings, kept)
  proof subsets.filtering_keeps_the_rules(evening, meetings, fixed)
  for id: RequestId, request in evening.requests {
    invariant every giver: FamilyId, fewer: List<Appointment>, extra: Appointment {
      if Int(extra.request) < Int(id) { not lets_in(evening, meetings, kept, giver, fewer, extra) }
    }

    if meetings.any(meeting => meeting.family == request.family) { continue }
    if not gaps.has_gap(evening, fixed, id) {
      prove every giver: FamilyId, fewer: List<Appointment>, extra: Appointment {
        if extra.request == id { not lets_in(evening, meetings, kept, giver, fewer, extra) }
      } by {
        subsets.fits_among_fewer(evening, fewer, fixed, extra)
      }

      continue
    }

    if could_make_room(evening, meetings, kept, id) { return false }
  }

  true
}

// By giving way, the giver makes room for the first meeting of another family.
spec fn lets_in(
  evening: Evening,
  meetings: [Appointment],
  kept: [Appointment],
  giver: FamilyId,
  fewer: [Appointment],
  extra: Appointment,
) -> Bool {
  rules.gives_way(meetings, kept, giver, fewer)
    and not rules.is_coming(meetings, extra.family)
    and rules.is_valid(evening, fewer + [extra])
}

fn fixed_meetings(meetings: [Appointment], kept: [Appointment]) -> List<Appointment> {
  proved require subsets.is_part(meetings, meetings)
  claim subsets.is_part(result, meetings)
  claim every giver: FamilyId, fewer: List<Appointment> {
    if rules.gives_way(meetings, kept, giver, fewer) {
      every meeting in result { fewer.has(meeting) }
    }
  }

  meetings.filter(
    fixed => kept.has(fixed)
      or meetings.all(other => other.family != fixed.family or other == fixed)
  )
}

// The most that a family can do for the request is to retain just one meeting, and any kept ones.
fn fits_beside(
  evening: Evening,
  meetings: [Appointment],
  kept: [Appointment],
  retained: Appointment,
  id: RequestId,
) -> Bool {
  proved require rules.is_valid(evening, meetings)
  proved require every other in meetings { other.request != id }
  claim if result and meetings.has(retained) {
    any fewer: List<Appointment>, extra: Appointment {
      extra.request == id
        and rules.gives_way(meetings, kept, retained.family, fewer)
        and rules.is_valid(evening, fewer + [extra])
    }
  }

  claim result or every fewer: List<Appointment>, extra: Appointment {
    if extra.request == id
        and fewer.has(retained)
        and (every meeting in meetings {
          (meeting.family == retained.family and not kept.has(meeting)) or fewer.has(meeting)
        }) {
      not rules.is_valid(evening, fewer + [extra])
    }
  }

  fewest = meetings.filter(
    meeting => meeting.family != retained.family or meeting == retained or kept.has(meeting)
  )
  proof subsets.filtering_keeps_the_rules(evening, meetings, fewest)
  prove every fewer: List<Appointment>, extra: Appointment {
    if rules.is_valid(evening, fewer + [extra])
        and (every meeting in fewest { fewer.has(meeting) }) {
      rules.is_valid(evening, fewest + [extra])
    }
  } by {
    subsets.fits_among_fewer(evening, fewer, fewest, extra)
  }

  gaps.has_gap(evening, fewest, id)
}

// Whether the meeting could stand in the request's way.
fn is_rival(evening: Evening, request: Request, meeting: Appointment) -> Bool {
  needs_interpreter = evening.families.get(Int(request.family))?.language is not none
  meeting.teacher == request.teacher
    or (needs_interpreter and meeting.interpreter is not none)
    or evening.separate.has((request.family, meeting.family))
    or evening.separate.has((meeting.family, request.family))
}

fn could_make_room(
  evening: Evening,
  meetings: [Appointment],
  kept: [Appointment],
  id: RequestId,
) -> Bool {
  proved require rules.is_valid(evening, meetings) and rules.is_full(evening, meetings)
  proved require evening.requests.get(Int(id)) is some(request)
    and not rules.is_coming(meetings, request.family)
  claim result == any giver: FamilyId, fewer: List<Appointment>, extra: Appointment {
    extra.request == id and lets_in(evening, meetings, kept, giver, fewer, extra)
  }

  rivals = meetings.filter(meeting => is_rival(evening, evening.requests[id], meeting))
  proof subsets.filtering_keeps_the_rules(evening, meetings, rivals)
  for at, retained in meetings {
    invariant every done in meetings[..at] {
      every fewer: List<Appointment>, extra: Appointment {
        if extra.request == id and fewer.has(done) {
          not lets_in(evening, meetings, kept, done.family, fewer, extra)
        }
      }
    }

    if not rivals.any(rival => rival.family == retained.family) {
      prove every fewer: List<Appointment>, extra: Appointment {
        if extra.request == id {
          not lets_in(evening, meetings, kept, retained.family, fewer, extra)
        }
      } by {
        only_a_rival_can_help(evening, meetings, kept, retained.family, fewer, extra)
      }

      continue
    }

    // The rivals are far fewer, so it's much quicker to be refused by them.
    if fits_beside(evening, rivals, kept, retained, id)
        and fits_beside(evening, meetings, kept, retained, id) {
      return true
    }
  }

  prove every giver: FamilyId, fewer: List<Appointment> {
    if rules.gives_way(meetings, kept, giver, fewer) {
      any retained in meetings { retained.family == giver and fewer.has(retained) }
    }
  }

  false
}

// Any other family's meetings weren't in the way, so the schedule would have had a gap already.
proof fn only_a_rival_can_help(
  evening: Evening,
  meetings: [Appointment],
  kept: [Appointment],
  giver: FamilyId,
  fewer: [Appointment],
  extra: Appointment,
) {
  require rules.is_valid(evening, meetings) and rules.is_full(evening, meetings)

  claim if lets_in(evening, meetings, kept, giver, fewer, extra) {
    evening.requests.get(Int(extra.request)) is some(request) and any meeting in meetings {
      meeting.family == giver and is_rival(evening, request, meeting)
    }
  }

  if lets_in(evening, meetings, kept, giver, fewer, extra) {
    prove rules.is_valid(evening, fewer)
    gaps.adding_one(evening, fewer, extra)
    gaps.adding_one(evening, meetings, extra)
  }
}
