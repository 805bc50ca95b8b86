// From an evening to its schedule.

import ./evening { Evening }
import ./schedule { Schedule }
import ./timetable { Timetable }
import ./visits

pub fn plan(evening: Evening) -> Schedule {
  var board = Timetable.new(evening)
  visits.book_everyone(edit board)
  Schedule.approve(evening, board.appointments())
    else panic("the search only books meetings in their openings")
}
