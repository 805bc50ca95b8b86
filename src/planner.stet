// From an evening to its schedule.

import ./chains
import ./evening { Evening }
import ./schedule { Schedule }
import ./timetable { Timetable }
import ./visits

pub const default_rounds = 300

pub fn plan(evening: Evening, rounds: Size = default_rounds) -> Schedule {
  var board = Timetable.new(evening)
  visits.book_everyone(edit board)
  chains.improve(edit board, rounds)
  Schedule.approve(evening, board.appointments())
    else panic("the search only books meetings in their openings, and leaves no opening unused")
}
