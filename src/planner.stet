// From an evening to its schedule.

import ./bookings { Line }
import ./chains
import ./evening { Evening }
import ./keeping
import ./meaning
import ./promises
import ./schedule { Schedule }
import ./sharing
import ./timetable { Timetable }
import ./visits

pub const default_rounds = 300

// `sent` is the list of bookings that the office has handed out slips for.
pub fn plan(evening: Evening, rounds: Size = default_rounds, sent: [Line] = []) -> Schedule {
  claim result.evening == evening
  claim if meaning.offers_nobody_twice(evening) {
    promises.are_kept(evening, sent, result.appointments)
  }

  kept = keeping.choose(evening, sent)
  var board = Timetable.new(evening)
  for meeting in kept { board.keep(meeting) }
  visits.book_everyone(edit board)
  _ = sharing.share_out(edit board)
  chains.improve(edit board, rounds)
  booked = Schedule.approve(evening, board.appointments(), kept)
    else panic("the search books only in openings, leaves none unused, and ends by sharing out")
  proof promises.kept_among_more(evening, sent, booked.kept, booked.appointments)
  booked
}
