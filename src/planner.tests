import ./evening { Appointment, RequestId }
import ./reader
import ./samples

type FewRounds = Size where it <= 3

test "no request is left for another day while a gap would fit it" (seed: u32, rounds: FewRounds) {
  evening = samples.random_evening(seed)
  schedule = plan(evening, rounds)
  for id in schedule.unmet {
    expect samples.possible_meetings(evening, schedule.appointments, id) == []
  }
}

test "an evening with no families has an empty schedule" {
  schedule = plan(samples.small_evening(""))
  expect schedule.appointments.is_empty() and schedule.unmet.is_empty()
}

test "the same evening always gets the same schedule" (seed: u32) {
  evening = samples.random_evening(seed)
  expect plan(evening, rounds: 2).appointments == plan(evening, rounds: 2).appointments
}

test "twelve families fill every minute of three teachers' evenings" {
  people = List.filled_by(12, family => "family: F{family}\nAna sees: A, B, C\n").join("")
  schedule = plan(samples.small_evening(people))
  expect schedule.unmet == []
}

fn longest_wait(booked: [Appointment]) -> Int {
  waits = booked.map(meeting => {
    visit =
      booked.filter(other => other.family == meeting.family).sorted_by(other => other.time.start)
    List.filled_by(visit.size - 1, at => visit[at + 1].time.start - visit[at].time.end).sum()
  })

  waits.max() else 0
}

// The families with no meeting, then the unmet requests, and then the longest wait, worked out
// without the search's helpers.
fn shortfall(evening: Evening, booked: [Appointment]) -> (Int, Int, Int) {
  coming = Set.of(booked.map(meeting => meeting.family))
  (evening.families.size - coming.size, evening.requests.size - booked.size, longest_wait(booked))
}

fn expect_no_worse_than_the_draft(evening: Evening, rounds: Size, sent: [Line] = []) {
  draft = shortfall(evening, plan(evening, 0, sent).appointments)
  expect shortfall(evening, plan(evening, rounds, sent).appointments) <= draft
}

test "no number of rounds does worse than none, with or without a list" (
  seed: u32,
  rounds: FewRounds,
) {
  evening = samples.random_evening(seed)
  expect_no_worse_than_the_draft(evening, rounds + 1)
  expect_no_worse_than_the_draft(evening, rounds + 1, samples.random_list(evening, seed))
}

// Here three rounds book a meeting fewer than two, which is allowed.
test "nor does it where one more round can lose a meeting" {
  file = """
    evening: Crowded
      hours: 17:00-17:40
      minutes: 10
      walking: 5
    teacher: A
      room: A1
    teacher: B
      room: B1
    teacher: C
      room: C1
    family: F0
      Ana sees: A, B, C
    family: F1
      Ana sees: A, B, C
    family: F2
      Ana sees: A, C
    family: F3
      Ana sees: B, C, A
    """
  expect_no_worse_than_the_draft(reader.read_evening(file), each(1, 2, 3, 4, default_rounds))
}

// Tries every way to book or skip each request from `next` on.
fn least_shortfall(evening: Evening, booked: [Appointment], next: Size) -> (Int, Int, Int) {
  if next == evening.requests.size { return shortfall(evening, booked) }

  var least = least_shortfall(evening, booked, next + 1)
  for meeting in samples.possible_meetings(evening, booked, RequestId(next)) {
    least = min(least, least_shortfall(evening, booked + [meeting], next + 1))
  }

  least
}

// The search doesn't promise this for every evening, so the samples are fixed.
test "on tiny evenings, it does as well as trying every schedule" {
  set_time_limit(120s)
  var compared = 0
  for seed in 0..3000 {
    evening = samples.random_evening(seed)
    if evening.requests.size > 5 or evening.step < 5 { continue }
    found = shortfall(evening, plan(evening).appointments)
    expect (seed, found) == (seed, least_shortfall(evening, [], 0))
    compared += 1
  }

  expect compared > 150
}

test "every meeting starts on a step" (seed: u32) {
  evening = samples.random_evening(seed)
  for meeting in plan(evening, rounds: 3).appointments {
    expect (meeting.time.start - evening.hours.start) % evening.step == 0
  }
}

test "shifting doesn't change a family's interpreter for nothing" {
  people = """
    interpreter: I
      speaks: Urdu
      free: 17:00-17:10, 17:30-17:45, 18:00-18:15, 18:45-19:00
    interpreter: J
      speaks: Urdu
    family: F
      language: Urdu
      Ana sees: A, B, C
    """
  schedule = plan(samples.small_evening(people), rounds: each(0..30))
  expect schedule.appointments.map(meeting => meeting.interpreter.map(id => Int(id))) == [1, 1, 1]
}

// Nobody speaks Urdu, so G's requests make A look busy, but can never be booked.
test "a family doesn't wait all evening to save room that nobody uses" {
  people = """
    family: F
      free: 17:03-19:00
      Ana sees: A, B
    family: G
      language: Urdu
      Bo sees: A
      Cy sees: A
    """
  free: [(Str, Str)] = [("A", "17:00-17:20, 18:50-19:00"), ("B", "17:15-17:25")]
  evening = samples.small_evening(people, free)
  expect samples.visits_text(evening, plan(evening).appointments) == ["17:03 A, 17:15 B", ""]
}

// The ways to move one meeting, and nothing else, that would shorten its family's wait.
fn shortcuts(schedule: Schedule) -> List<Appointment> {
  evening = schedule.evening
  schedule.appointments.flat_map(meeting => {
    others = schedule.appointments.filter(other => other != meeting)
    rest_of_visit = others.filter(other => other.family == meeting.family)
    wait = longest_wait(rest_of_visit + [meeting])
    samples.possible_meetings(evening, others, meeting.request)
      .filter(moved => longest_wait(rest_of_visit + [moved]) < wait)
  })
}

test "no wait could be shortened by moving just one meeting" (seed: u32, rounds: FewRounds) {
  expect shortcuts(plan(samples.random_evening(seed), rounds + 1)) == []
}

test "the usual number of rounds leaves no such move either" {
  set_time_limit(120s)
  for seed in 0..200 {
    expect (seed, shortcuts(plan(samples.random_evening(seed)))) == (seed, [])
  }
}

test "an unedited file with its own list gives the same schedule" (
  seed: u32,
  first_rounds: FewRounds,
  rounds: FewRounds,
) {
  evening = samples.random_evening(seed)
  first = plan(evening, first_rounds, samples.random_list(evening, seed))
  again = plan(evening, rounds, bookings.read_list(bookings.list_text(first), evening))
  expect (again.appointments, again.unmet) == (first.appointments, first.unmet)
}

test "whatever the list says, the search leaves the kept meetings and passes the check" (
  seed: u32,
  rounds: FewRounds,
) {
  evening = samples.random_evening(seed)
  sent = samples.random_list(evening, seed)
  schedule = plan(evening, rounds, sent)
  expect keeping.choose(evening, sent).all(meeting => schedule.appointments.has(meeting))
  if rounds > 0 {
    expect shortcuts(schedule)
      .all(moved => schedule.kept.any(kept => kept.request == moved.request))
  }
}

test "a family's new meetings gather around its kept one" {
  evening = samples.small_evening("family: F\nAna sees: A, B, C")
  sent = bookings.read_list("bookings: Sample\n18:50-19:00, F, Ana, B, B", evening)
  expect longest_wait(plan(evening, each(0, 20), sent).appointments) == 4
}

test "on tiny evenings, it does as well as trying every schedule around the kept meetings" {
  set_time_limit(120s)
  var compared = 0
  for seed in 0..4000 {
    evening = samples.random_evening(seed)
    if evening.requests.size > 5 or evening.step < 5 { continue }
    schedule = plan(evening, sent: samples.random_list(evening, seed))
    if schedule.kept.is_empty() { continue }
    found = shortfall(evening, schedule.appointments)
    expect (seed, found) == (seed, least_shortfall(evening, schedule.kept, 0))
    compared += 1
  }

  expect compared > 100
}
