import ./planner
import ./samples

fn reasons_for(lines: Str, free: [(Str, Str)] = []) -> List<Reason> {
  explain_unmet(planner.plan(samples.small_evening(lines, free))).map(((_, reason)) => reason)
}

const one_meeting = "free: 17:00-17:10\n"
const needs_urdu = "family: F\nlanguage: Urdu\nAna sees: A\n"

test "reasons that no other booking causes" {
  expect reasons_for("family: F\nAna sees: A", free: [("A", "none")]) == [:no_common_time]
  expect reasons_for("family: F\nfree: 17:00-17:09\nAna sees: A") == [:no_common_time]
  expect reasons_for(needs_urdu + "interpreter: I\nspeaks: Farsi") == [:no_speaker]
  expect reasons_for(needs_urdu + one_meeting + "interpreter: I\nspeaks: Urdu\nfree: 17:01-19:00")
    == [:interpreters_away]
}

test "reasons that come from other bookings" {
  first = "family: G\nBo sees: B\n" + one_meeting
  expect reasons_for(first + "family: F\nAna sees: B\n" + one_meeting) == [:teacher_full]
  expect reasons_for(first + "Cy sees: A") == [:family_busy]
  expect reasons_for(
    first + "language: Urdu\n" + needs_urdu + one_meeting + "interpreter: I\nspeaks: Urdu"
  ) == [:interpreters_busy]
  expect reasons_for(first + "family: F\napart from: G\nAna sees: A\n" + one_meeting)
    == [:kept_apart]
}

test "every unmet request has a reason" (seed: u32) {
  schedule = planner.plan(samples.random_evening(seed), rounds: 2)
  expect explain_unmet(schedule).map(((id, _)) => id) == schedule.unmet
}
