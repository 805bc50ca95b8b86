import ./clock { Span }
import ./planner
import ./samples

fn reasons_for(lines: Str, free: [(Str, Str)] = []) -> List<Reason> {
  explain_unmet(planner.plan(samples.small_evening(lines, free))).map(((_, reason)) => reason)
}

const one_meeting = "free: 17:00-17:10\n"
const needs_urdu = "family: F\nlanguage: Urdu\nAna sees: A\n"

test "reasons that no other booking causes" {
  expect reasons_for("family: F\nAna sees: A", free: [("A", "none")]) == [:no_common_time]
  expect reasons_for("family: F\nfree: 17:00-17:09\nAna sees: A") == [:no_common_time]
  expect reasons_for(needs_urdu + "interpreter: I\nspeaks: Farsi") == [:no_speaker]
  expect reasons_for(needs_urdu + one_meeting + "interpreter: I\nspeaks: Urdu\nfree: 17:01-19:00")
    == [:interpreters_away]
}

test "reasons that come from other bookings" {
  first = "family: G\nBo sees: B\n" + one_meeting
  expect reasons_for(first + "family: F\nAna sees: B\n" + one_meeting) == [:teacher_full]
  expect reasons_for(first + "Cy sees: A") == [:family_busy]
  expect reasons_for(
    first + "language: Urdu\n" + needs_urdu + one_meeting + "interpreter: I\nspeaks: Urdu"
  ) == [:interpreters_busy]
  expect reasons_for(first + "family: F\napart from: G\nAna sees: A\n" + one_meeting)
    == [:not_apart]
}

test "an interpreter who has gone home isn't said to be booked" {
  evening = samples.small_evening(
    "interpreter: I\nspeaks: Urdu\n{one_meeting}family: G\nBo sees: A\n{one_meeting}{needs_urdu}"
  )
  schedule = Schedule.approve(evening, [evening.appointment(RequestId(0), 17 * 60, none)])
  expect schedule.map(found => explain_unmet(found)) == [(RequestId(1), :interpreters_away)]
}

// What's the case at one time when the teacher and the family are both free.
data Chance {
  has_speaker_there: Bool,
  teacher_is_booked: Bool,
  family_is_booked: Bool,
  has_speaker_to_spare: Bool,
  meets_other_household: Bool,
}

fn is_free(free: [Span], time: Span) -> Bool {
  List
    .filled_by(time.end - time.start, at => time.start + at)
    .all(minute => free.any(span => span.start <= minute < span.end))
}

fn chance_at(schedule: Schedule, wanted: Appointment) -> Chance {
  evening = schedule.evening
  booked = schedule.appointments
  Span { start, end } = wanted.time
  too_close = booked.filter(other => {
    walk = evening.rooms[other.room].walks[Int(wanted.room)]
    other.time.start < end + walk and start < other.time.end + walk
  })

  language = evening.families[wanted.family].language
  var has_speaker_there = language is none, has_speaker_to_spare = language is none
  for id: InterpreterId, helper in evening.interpreters {
    if helper.languages.any(spoken => spoken == language) and is_free(helper.free, wanted.time) {
      has_speaker_there = true
      if not too_close.any(other => other.interpreter == id) { has_speaker_to_spare = true }
    }
  }

  ours = booked.filter(other => other.family == wanted.family) + [wanted]
  Chance {
    has_speaker_there,
    teacher_is_booked: too_close.any(other => other.teacher == wanted.teacher),
    family_is_booked: too_close.any(other => other.family == wanted.family),
    has_speaker_to_spare,
    meets_other_household: evening.separate.any(((one, other)) => {
      theirs = booked.filter(meeting => {
        (meeting.family, wanted.family) == (one, other)
          or (meeting.family, wanted.family) == (other, one)
      })

      ours.any(a => theirs.any(b => a.time.start < b.time.end + evening.separation))
        and ours.any(a => theirs.any(b => b.time.start < a.time.end + evening.separation))
    }),
  }
}

// Takes the reason at its word, and looks at every start. It uses none of the program's helpers.
fn is_so(schedule: Schedule, id: RequestId, reason: Reason) -> Bool {
  evening = schedule.evening
  family = evening.families[evening.requests[id].family]
  teacher = evening.teachers[evening.requests[id].teacher]
  var common = List<Chance>()
  for start in evening.hours.start..=evening.hours.end - teacher.meeting_length by evening.step {
    wanted = evening.appointment(id, start, none)
    if is_free(teacher.free, wanted.time) and is_free(family.free, wanted.time) {
      common.push(chance_at(schedule, wanted))
    }
  }

  gaps = common.filter(chance => not chance.teacher_is_booked)
  can_meet = gaps.filter(chance => not chance.family_is_booked)
  can_talk = can_meet.filter(chance => chance.has_speaker_to_spare)
  match reason {
    :no_common_time => common.is_empty()
    :no_speaker => family.language is some(language)
      and not evening.interpreters.any(helper => helper.languages.has(language))
    :interpreters_away => not common.is_empty()
      and (if can_meet.is_empty() { common } else { can_meet }).all(
        chance => not chance.has_speaker_there
      )
    :teacher_full => not common.is_empty() and gaps.is_empty()
    :family_busy => not gaps.is_empty() and can_meet.is_empty()
    :interpreters_busy => can_meet.any(chance => chance.has_speaker_there) and can_talk.is_empty()
    :not_apart => not can_talk.is_empty() and can_talk.all(chance => chance.meets_other_household)
  }
}

// Returns the reasons that were given.
fn check_reasons(seed: Int, rounds: Size) -> List<Reason> {
  schedule = planner.plan(samples.random_evening(seed), rounds)
  explained = explain_unmet(schedule)
  expect explained.map(((id, _)) => id) == schedule.unmet
  expect (seed, explained.filter(((id, reason)) => not is_so(schedule, id, reason))) == (seed, [])
  explained.map(((_, reason)) => reason)
}

test "every unmet request has a reason, and it's true" (seed: u32) {
  _ = check_reasons(seed, rounds: 2)
}

test "the samples call for each reason often, and it's true each time" {
  var given = List<Reason>()
  for seed in 0..500 { given.append(check_reasons(seed, rounds: 0)) }
  expect Reason.all.filter(reason => given.count(other => other == reason) < 20) == []
}
