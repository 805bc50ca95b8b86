import ./samples

type FewRounds = Size where it <= 3

test "no request is left for another day while a gap would fit it" (seed: u32, rounds: FewRounds) {
  evening = samples.random_evening(seed)
  schedule = plan(evening, rounds)
  for id in schedule.unmet {
    expect samples.possible_meetings(evening, schedule.appointments, id) == []
  }
}

test "an evening with no families has an empty schedule" {
  schedule = plan(samples.small_evening(""))
  expect schedule.appointments.is_empty() and schedule.unmet.is_empty()
}

test "the same evening always gets the same schedule" (seed: u32) {
  evening = samples.random_evening(seed)
  expect plan(evening, rounds: 2).appointments == plan(evening, rounds: 2).appointments
}

test "twelve families fill every minute of three teachers' evenings" {
  people = List.filled_by(12, family => "family: F{family}\nAna sees: A, B, C\n").join("")
  schedule = plan(samples.small_evening(people))
  expect schedule.unmet == []
}
