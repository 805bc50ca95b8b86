import ./clock { Time }
import ./samples

const five = 17 * 60

// Cy's teacher isn't there, so request 0 is never met.
const people = """
  family: F
    Cy sees: C
    Ana sees: A
  family: G
    Bo sees: A
  """

fn unmet_with(teacher_free: Str, starts: [(Int, Time)]) -> List<Int>? {
  evening = samples.small_evening(people, free: [("A", teacher_free), ("C", "none")])
  meetings = starts.map(((id, start)) => evening.appointment(RequestId(id), start, none))
  Schedule.approve(evening, meetings).map(schedule => schedule.unmet.map(id => Int(id)))
}

test "whatever isn't booked is unmet" {
  expect unmet_with("17:00-17:19", [(1, five)]) == [0, 2]
  expect unmet_with("17:00-17:20", [(1, five), (2, five + 10)]) == [0]
}

test "meetings that break a rule are refused" {
  expect unmet_with("17:00-17:19", [(1, five), (2, five + 9)]) is none
}

test "a schedule is refused if it has a gap that would fit, even at the very start or end" {
  expect unmet_with("17:00-17:20", [(1, five + 10)]) is none
  expect unmet_with("18:40-19:00", [(1, five + 100)]) is none
  expect unmet_with("18:40-19:00", [(1, five + 101)]) == [0, 2]
}

test "a schedule is refused if one family could give way to another that has nothing" {
  evening = samples.small_evening(
    "family: F\nAna sees: A\nLeo sees: A\nfamily: G\nBo sees: A",
    free: [("A", "17:00-17:20")],
  )
  ana = evening.appointment(RequestId(0), five, none)
  leo = evening.appointment(RequestId(1), five + 10, none)
  bo = evening.appointment(RequestId(2), five + 10, none)
  expect Schedule.approve(evening, [ana, leo]) is none
  expect Schedule.approve(evening, [ana, bo]) is not none
}

test "a kept meeting has to be there and never gives way, but counts as the one that's retained" {
  evening = samples.small_evening(
    "family: F\nAna sees: A\nLeo sees: A\nfamily: G\nBo sees: A",
    free: [("A", "17:00-17:20")],
  )
  ana = evening.appointment(RequestId(0), five, none)
  leo = evening.appointment(RequestId(1), five + 10, none)
  bo = evening.appointment(RequestId(2), five + 10, none)
  expect Schedule.approve(evening, [ana, leo], kept: [ana, leo]) is not none
  expect Schedule.approve(evening, [ana, leo], kept: [each(ana, leo)]) is none
  expect Schedule.approve(evening, [ana, bo], kept: [ana]) is not none
  expect Schedule.approve(evening, [ana, bo], kept: [leo]) is none
}
