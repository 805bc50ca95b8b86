import ./samples { small_evening }
import ./schedule { Schedule }
import ./sharing

fn visits_for(evening: Evening) -> List<Text> {
  var board = Timetable.new(evening)
  book_everyone(edit board)
  samples.visits_text(evening, board.appointments())
}

test "siblings' meetings are back to back, with only the walks between them" {
  evening = small_evening("family: F\nAna sees: A, B\nLeo sees: C, A")
  expect visits_for(evening) == ["17:00 A, 17:10 A, 17:22 B, 17:34 C"]
}

test "a visit gathers around the teacher who has least time" {
  evening = small_evening("family: F\nAna sees: A, B, C", free: [("C", "18:50-19:00")])
  expect visits_for(evening) == ["18:26 B, 18:38 A, 18:50 C"]
}

test "a visit takes the short way round" {
  evening = small_evening("walk: 9\nfrom: A\nto: B\nfamily: F\nAna sees: A, B, C")
  expect visits_for(evening) == ["17:00 A, 17:12 C, 17:24 B"]
}

test "meetings start on the evening's steps" {
  evening = small_evening("step: 5\nfamily: F\nfree: 17:01-18:00\nAna sees: A, B")
  expect visits_for(evening) == ["17:05 A, 17:20 B"]
}

test "the family with least time to spare goes first" {
  evening = small_evening("family: F\nAna sees: A\nfamily: G\nfree: 17:00-17:10\nBo sees: A")
  expect visits_for(evening) == ["17:10 A", "17:00 A"]
}

test "an interpreter walks from one family to the next" {
  people = "interpreter: I\nspeaks: Urdu, Farsi\n"
    + "family: F\nlanguage: Urdu\nAna sees: A\nfamily: G\nlanguage: Farsi\nBo sees: B"
  expect visits_for(small_evening(people)) == ["17:00 A with I", "17:12 B with I"]
}

test "a family keeps one interpreter, unless that would cost it a meeting" {
  family = "family: F\nlanguage: Urdu\nAna sees: A, B\n"
  early = "interpreter: I\nspeaks: Urdu\nfree: 17:00-17:10\n"
  expect visits_for(small_evening(family + early + "interpreter: J\nspeaks: Urdu"))
    == ["17:00 A with J, 17:12 B with J"]
  expect visits_for(
    small_evening(family + early + "interpreter: J\nspeaks: Urdu\nfree: 17:12-17:22")
  ) == ["17:00 A with I, 17:12 B with J"]
}

test "a separate household comes after the other has left" {
  evening = small_evening("family: F\nAna sees: A, B\nfamily: G\napart from: F\nAna sees: C")
  expect visits_for(evening) == ["17:00 A, 17:12 B", "17:27 C"]
}

test "the first draft keeps every rule" (seed: u32) {
  evening = samples.random_evening(seed)
  var board = Timetable.new(evening)
  book_everyone(edit board)
  _ = sharing.share_out(edit board)
  expect Schedule.approve(evening, board.appointments()) is not none
}

test "a teacher with no room to spare isn't left with useless minutes" {
  people = "family: F\nfree: 17:03-18:00\nAna sees: A\nfamily: G\nBo sees: A"
  expect visits_for(small_evening(people, free: [("A", "17:00-17:20")])) == ["17:10 A", "17:00 A"]
  expect visits_for(small_evening(people, free: [("A", "17:00-17:30")])) == ["17:03 A", "17:13 A"]
}

test "minutes are wasted if that's the only way to book a request" {
  people = "family: F\nfree: 17:03-17:13\nAna sees: A\nfamily: G\nfree: none\nBo sees: A"
  expect visits_for(small_evening(people, free: [("A", "17:00-17:20")])) == ["17:03 A", ""]
}
