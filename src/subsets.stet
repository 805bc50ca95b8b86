// Leaving meetings out never breaks a rule. These lemmas tell the prover so, and none of them runs.

import ./evening { Appointment, Evening }
import ./rules

// Some of the meetings, and none of them twice.
pub spec fn is_part(part: [Appointment], meetings: [Appointment]) -> Bool {
  (every meeting in part { meetings.has(meeting) }) and every i in 0..part.size {
    every j in 0..i { part[i] != part[j] }
  }
}

pub proof fn filtering_keeps_the_rules(
  evening: Evening,
  meetings: [Appointment],
  part: [Appointment],
) {
  require rules.is_valid(evening, meetings) and is_part(part, meetings)

  claim rules.is_valid(evening, part)
}

pub proof fn fits_among_fewer(
  evening: Evening,
  meetings: [Appointment],
  fewer: [Appointment],
  extra: Appointment,
) {
  require rules.is_valid(evening, fewer)

  claim if rules.is_valid(evening, meetings + [extra])
      and every meeting in fewer { meetings.has(meeting) } {
    rules.is_valid(evening, fewer + [extra])
  }
}
