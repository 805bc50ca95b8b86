import ./clock { Time }
import ./evening { Evening }
import ./planner
import ./samples { small_evening }

const five = 17 * 60

// Books the first requests at these times, and then shares the evening out.
fn shared_out(evening: Evening, starts: [Time]) -> List<Text> {
  var board = Timetable.new(evening)
  for at, start in starts { board.book(evening.appointment(RequestId(at), start, none)) }
  _ = share_out(edit board)
  samples.visits_text(evening, board.appointments())
}

const three_children = "family: F\nAna sees: A\nLeo sees: A\nMia sees: A\n"

test "a family gives up no more than it has to" {
  evening = small_evening(three_children + "family: G\nfree: 17:05-17:20\nBo sees: A", free: [
    ("A", "17:00-17:30"),
  ])
  expect shared_out(evening, [five, five + 10, five + 20]) == ["17:00 A, 17:20 A", "17:10 A"]
}

test "a family gives way to several others, but retains its last meeting" {
  others = ["G", "H", "K"].map(name => "family: {name}\nBo sees: A\nCy sees: A\n").join("")
  evening = small_evening(three_children + others, free: [("A", "17:00-17:30")])
  expect shared_out(evening, [five, five + 10, five + 20]) == ["17:00 A", "17:10 A", "17:20 A", ""]
}

test "a household comes later for a separate one, and a third family gets the time it frees" {
  people = "family: G\nCy sees: C, A\nfamily: H\napart from: F\nBo sees: B"
  evening =
    small_evening(three_children + people, free: [("A", "17:00-17:30"), ("B", "17:00-17:10")])
  expect shared_out(evening, [five, five + 10, five + 20, five + 22])
    == ["17:20 A", "17:10 A, 17:22 C", "17:00 B"]
}

// Every way to retain at least one of the meetings.
fn ways_to_retain(visit: [Appointment]) -> List<Diary> {
  var ways: List<Diary> = [[]]
  for meeting in visit { ways.append(ways.map(way => way + [meeting])) }
  ways.filter(way => not way.is_empty())
}

// This takes none of the shortcuts that the search and the check do.
test "no family is left out that one other could make room for" (seed: u32) {
  evening = samples.random_evening(seed)
  schedule = planner.plan(evening, rounds: each(0, 1))
  booked = schedule.appointments
  for id in schedule.unmet {
    if booked.any(meeting => meeting.family == evening.requests[id].family) { continue }
    for giver: FamilyId, _ in evening.families {
      others = booked.filter(meeting => meeting.family != giver)
      for retained in ways_to_retain(booked.filter(meeting => meeting.family == giver)) {
        expect samples.possible_meetings(evening, others + retained, id) == []
      }
    }
  }
}

test "a family gives up only a meeting that isn't kept, even if it's left with just kept ones" {
  evening = small_evening(three_children + "family: G\nBo sees: A\nfamily: H\nCy sees: A", free: [
    ("A", "17:00-17:30"),
  ])
  var board = Timetable.new(evening)
  board.keep(evening.appointment(RequestId(0), five, none))
  board.book(evening.appointment(RequestId(1), five + 10, none))
  board.keep(evening.appointment(RequestId(2), five + 20, none))
  _ = share_out(edit board)
  expect samples.visits_text(evening, board.appointments()) == ["17:00 A, 17:20 A", "17:10 A", ""]
}
