import ./evening { Evening }
import ./samples { small_evening }
import ./schedule { Schedule }

fn visits_after(rounds: Size, evening: Evening) -> List<Text> {
  var board = Timetable.new(evening)
  visits.book_everyone(edit board)
  improve(edit board, rounds)
  samples.visits_text(evening, board.appointments())
}

test "a family with one meeting makes way for one that would wait all evening" {
  people = """
    family: F
      free: 17:00-17:10, 18:50-19:00
      Bo sees: A
    family: G
      Ana sees: A
      Leo sees: B
    """
  evening = small_evening(people, free: [("A", "17:00-17:10, 18:50-19:00"), ("B", "17:12-17:22")])
  expect visits_after(0, evening) == ["17:00 A", "17:12 B, 18:50 A"]
  expect visits_after(20, evening) == ["18:50 A", "17:00 A, 17:12 B"]
}

test "three families each move along, to let a fourth in" {
  people = """
    family: F
      free: 17:00-17:20
      Ana sees: A
    family: G
      free: 17:10-17:30
      Bo sees: A
    family: H
      free: 17:20-17:40
      Cy sees: A
    family: K
      free: 17:00-17:10, 18:00-19:00
      Di sees: A
    """
  evening = small_evening(people, free: [("A", "17:00-17:40")])
  expect visits_after(0, evening) == ["17:00 A", "17:10 A", "17:20 A", ""]
  expect visits_after(20, evening) == ["17:10 A", "17:20 A", "17:30 A", "17:00 A"]
}

test "a family moves to free an interpreter, or the time that a separate household needs" {
  first = "family: F\nfree: 17:00-17:10, 18:00-18:10\nAna sees: A\n"
  second = "family: G\nBo sees: B\n"
  free: [(Str, Str)] = [("B", "17:00-17:10")]

  sharing = small_evening(
    "{first}language: Urdu\n{second}language: Urdu\ninterpreter: I\nspeaks: Urdu",
    free,
  )
  expect visits_after(0, sharing) == ["17:00 A with I", ""]
  expect visits_after(20, sharing) == ["18:00 A with I", "17:00 B with I"]

  separate = small_evening("{first}{second}apart from: F", free)
  expect visits_after(0, separate) == ["17:00 A", ""]
  expect visits_after(20, separate) == ["18:00 A", "17:00 B"]
}

// Lower is better: more families, then more meetings, and then a shorter longest wait.
fn standing(board: Timetable) -> (Int, Int, Int) {
  coming = board.families.items.count(visit => not visit.is_empty())
  (-coming, -board.appointments().size, longest_wait(board))
}

test "a round keeps every rule, and only gives up a lesser aim for a greater one" (seed: u32) {
  evening = samples.random_evening(seed)
  var board = Timetable.new(evening), rng = random.new(seed)
  visits.book_everyone(edit board)
  for _ in 0..3 {
    before = standing(board)
    run_round(edit board, edit rng)
    expect Schedule.approve(evening, board.appointments()) is not none
    expect standing(board) <= before
  }
}

// Neither can make room alone, and whichever is planned afresh would take the whole half hour.
test "two families both give way to a household that's apart from each" {
  people = """
    family: F
      Ana sees: A
      Leo sees: A
      Mia sees: A
    family: G
      Bo sees: B
      Cy sees: B
      Di sees: B
    family: H
      apart from: F, G
      El sees: C
      Flo sees: C
    """
  half_hour = "17:00-17:30"
  evening = small_evening(people, free: [("A", half_hour), ("B", half_hour), ("C", half_hour)])
  expect visits_after(0, evening) == ["17:00 A, 17:10 A, 17:20 A", "17:00 B, 17:10 B, 17:20 B", ""]
  expect not visits_after(20, evening).has("")
}
