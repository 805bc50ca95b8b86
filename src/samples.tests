// Small, crowded evenings for tests, and a slow way to find where a request would fit.

import random { Rng }
import ./bookings { Line }
import ./check
import ./clock
import ./evening { Appointment, Evening, InterpreterId, RequestId }
import ./planner
import ./reader

const languages = ["Arabic", "Polish", "Somali"]

fn random_free(edit rng: Rng, opens: Int) -> Text {
  if rng.chance(0.5) { return "" }
  if rng.chance(0.1) { return "free: none\n" }
  spans = List.filled_by(rng.between(1, 2), _ => {
    start = opens + rng.below(40)
    "{clock.time_text(start)}-{clock.time_text(min(start + rng.between(5, 50), 1440))}"
  })

  "free: {spans.join(", ")}\n"
}

// An hour, which may be at either end of the day. Some walks are longer than a way round through
// another room, some teachers share a room, and nobody speaks the last language.
pub fn random_file(seed: Int) -> Text {
  var rng = random.new(seed)
  opens = [0, 1021, 1380][rng.below(3)]
  var file = "evening: Sample\nhours: {clock.time_text(opens)}-{clock.time_text(opens + 60)}\n"
  file += "minutes: 10\nwalking: {rng.below(4)}\nseparation: {rng.below(8)}\n"
  file += "step: {[1, 1, 3, 5][rng.below(4)]}\n"
  file += "walk: {rng.below(25)}\nfrom: R0\nto: R2\n"
  for teacher in 0..4 {
    file += "teacher: T{teacher}\nroom: R{teacher % 3}\n" + random_free(edit rng, opens)
    if rng.chance(0.3) { file += "minutes: {rng.between(1, 15)}\n" }
  }

  for interpreter in 0..rng.below(4) {
    file += "interpreter: I{interpreter}\nspeaks: {languages[..rng.between(1, 2)].join(", ")}\n"
    file += random_free(edit rng, opens)
  }

  for family in 0..rng.between(1, 6) {
    file += "family: F{family}\n" + random_free(edit rng, opens)
    if rng.chance(0.4) { file += "language: {languages[rng.below(3)]}\n" }
    if family > 0 and rng.chance(0.4) { file += "apart from: F{rng.below(family)}\n" }
    for child in 0..rng.between(1, 2) {
      teachers = rng.sample(["T0", "T1", "T2", "T3"], rng.between(1, 3))
      file += "C{child} sees: {teachers.join(", ")}\n"
    }
  }

  file
}

pub fn random_evening(seed: Int) -> Evening { reader.read_evening(random_file(seed)) }

// A list for the evening that has been edited at random: lines are dropped, moved and reordered.
pub fn random_list(evening: Evening, seed: Int) -> List<Line> {
  var rng = random.new(seed), lines = bookings.lines_of(planner.plan(evening, rounds: 0))
  lines.retain(_ => rng.chance(0.7))
  for edit line in lines {
    edit meeting = line.meeting else continue
    if rng.chance(0.2) { meeting.room = "R{rng.below(3)}" }
    if rng.chance(0.2) { meeting.interpreter = "I{rng.below(3)}" }
    if rng.chance(0.4) {
      start = evening.step_at_or_before(evening.hours.start + rng.below(45))
      meeting.time = clock.Span { start, end: start + meeting.time.minutes() }
    }
  }

  rng.shuffle(edit lines)
  lines
}

// Tries each start with each interpreter, and asks the proved check whether it could be added.
pub fn possible_meetings(
  evening: Evening,
  booked: [Appointment],
  id: RequestId,
) -> List<Appointment> {
  var helpers: List<InterpreterId?> = [none]
  for helper: InterpreterId, _ in evening.interpreters { helpers.push(helper) }

  length = evening.teachers[evening.requests[id].teacher].meeting_length
  var possible = List<Appointment>()
  for helper in helpers {
    for start in evening.hours.start..=evening.hours.end - length by evening.step {
      meeting = evening.appointment(id, start, helper)
      if check.is_valid(evening, [meeting] + booked) { possible.push(meeting) }
    }
  }

  possible
}

// An evening from 17:00 to 19:00, with meetings of 10 minutes and walks of 2. Teachers A, B and C
// have rooms of the same names, and are free all evening unless `free` says otherwise.
pub fn small_evening(lines: Str, free: [(Str, Str)] = []) -> Evening {
  var file = "evening: Sample\nhours: 17:00-19:00\nminutes: 10\nwalking: 2\n{lines}\n"
  for name in ["A", "B", "C"] {
    file += "teacher: {name}\nroom: {name}\n"
    for (teacher, times) in free {
      if teacher == name { file += "free: {times}\n" }
    }
  }

  reader.read_evening(file)
}

// Each family's meetings, as in "17:00 A, 17:12 B".
pub fn visits_text(evening: Evening, booked: [Appointment]) -> List<Text> {
  List.filled_by(evening.families.size, family => {
    booked
      .filter(meeting => Int(meeting.family) == family)
      .map(meeting => {
        helper = meeting.interpreter.map(id => " with {evening.interpreters[id].name}") else ""
        "{clock.time_text(meeting.time.start)} {evening.teachers[meeting.teacher].name}{helper}"
      })
      .join(", ")
  })
}

// A drawn file with an apostrophe in its title, and in every kind of name.
pub fn file_with_apostrophes(seed: Int) -> Text {
  var file = random_file(seed).replace("Sample", "St Mary's").replace("Arabic", "K'iche'")
  for initial in ["T", "R", "I", "F", "C"] { file = file.replace(initial, "O'{initial}") }
  file
}

// Types each apostrophe in any of its three ways.
pub fn with_any_apostrophes(text: Str, seed: Int) -> Text {
  var rng = random.new(seed), pasted = ""
  for character in text.chars {
    pasted += if character == '\'' { ["'", "‘", "’"][rng.below(3)] } else { "{character}" }
  }

  pasted
}
