// Books one family's visit, as compactly as everyone else's bookings allow.

import ./clock { Span, Time }
import ./evening { Appointment, Evening, FamilyId, InterpreterId, Length, RequestId, RoomId }
import ./timetable { Diary, Opening, Timetable }

// Trying more places to start a visit from gains less than spending that time on chains.
const max_anchors = 12

// A request, with the times that are open to it while the family has only its kept meetings.
type Wish { request: RequestId, room: RoomId, length: Length, openings: List<Opening> }

// A wish that a growing visit doesn't have yet. To leave time for walking, it has to start by
// `before` if it goes at the front, and not until `after` if it goes at the back.
type Pending { wish: Size, before: Int, after: Int }

// A place for a pending wish. The cost is the wait that it adds, and then whether the family would
// have to change interpreters.
type Addition { pending: Size, start: Time, interpreter: InterpreterId?, cost: (Int, Bool) }

fn cheapest_addition(wishes: [Wish], pending: [Pending], visit: [Appointment]) -> Addition? {
  front = visit[0]
  back = visit[visit.size - 1]
  var best: Addition? = none
  for index, waiting in pending {
    wish = wishes[waiting.wish]
    for Opening { first, last, interpreter } in wish.openings {
      if waiting.after <= last {
        start = max(first, waiting.after)
        cost = (start - back.time.end, interpreter != back.interpreter)
        if is_cheaper(cost, best) { best = Addition { pending: index, start, interpreter, cost } }
      }

      if first <= waiting.before {
        start = min(last, waiting.before)
        cost = (front.time.start - start - wish.length, interpreter != front.interpreter)
        if is_cheaper(cost, best) { best = Addition { pending: index, start, interpreter, cost } }
      }
    }
  }

  best
}

fn is_cheaper(cost: (Int, Bool), best: Addition?) -> Bool { cost < (best else return true).cost }

// Builds a visit around one meeting, by adding whichever meeting is closest, at either end.
fn grow(evening: Evening, wishes: [Wish], anchor: Appointment) -> Diary {
  var pending = List<Pending>()
  for index, wish in wishes {
    if wish.request != anchor.request {
      pending.push(Pending { wish: index, before: anchor.time.start, after: anchor.time.end })
    }
  }

  var visit: Diary = [anchor], newest = anchor
  loop {
    for edit waiting in pending {
      wish = wishes[waiting.wish]
      before = newest.time.start - evening.walk(wish.room, newest.room) - wish.length
      after = newest.time.end + evening.walk(newest.room, wish.room)
      waiting.before = min(waiting.before, evening.step_at_or_before(before))
      waiting.after = max(waiting.after, evening.step_at_or_after(after))
    }

    addition = cheapest_addition(wishes, pending, visit) else return visit
    wish = wishes[pending.remove(addition.pending).wish]
    newest = evening.appointment(wish.request, addition.start, addition.interpreter)
    visit.insert(if addition.start < anchor.time.start { 0 } else { visit.size }, newest)
  }
}

// Lower is better: more meetings, then less waiting, then fewer changes of interpreter, and then a
// start that's nearer to `aim`.
fn rank(visit: [Appointment], aim: Time) -> (Int, Int, Int, Int) {
  first = visit.first() else return (0, 0, 0, 0)
  changes = timetable.interpreter_changes(visit)
  (-visit.size, timetable.wait(visit), changes, (first.time.start - aim).abs())
}

fn wishes_within(board: Timetable, family: FamilyId, stretch: Span) -> List<Wish> {
  board.unbooked(family).map(request => {
    teacher = board.evening.teachers[board.evening.requests[request].teacher]
    openings = board.thrifty(request, board.openings(request, [stretch]))
    Wish { request, room: teacher.room, length: teacher.meeting_length, openings }
  })
}

// Only the two ends of an opening are worth trying, since a visit can slide until one of its
// meetings reaches an end. That also keeps teachers' meetings back to back.
pub fn meetings_at_ends(
  evening: Evening,
  request: RequestId,
  openings: [Opening],
) -> List<Appointment> {
  var meetings = List<Appointment>()
  for Opening { first, last, interpreter } in openings {
    meetings.push(evening.appointment(request, first, interpreter))
    if last != first {
      meetings.push(evening.appointment(request, last, interpreter))
    }
  }

  meetings
}

// The meetings to grow a visit from. Large families have hundreds, so only a few are tried. Half
// are the nearest to `aim`, and the rest belong to the requests that have the fewest openings.
fn anchors(evening: Evening, wishes: [Wish], aim: Time) -> List<Appointment> {
  var all = wishes
    .sorted_by(wish => wish.openings.size)
    .flat_map(wish => meetings_at_ends(evening, wish.request, wish.openings))
  if all.size > max_anchors {
    all[max_anchors / 2..].sort_by_int(meeting => (meeting.time.start - aim).abs())
    all.truncate(max_anchors)
  }

  all
}

// Books the best visit that it can find, around any kept meetings. Of equally good ones, it takes
// the nearest to `aim`.
pub fn book_visit(edit board: Timetable, family: FamilyId, aim: Time) {
  require board.families[family].all(meeting => board.is_kept(meeting.request))

  kept = copy board.families[family]
  var best: Diary = [], best_rank = rank(kept, aim)
  for stretch in board.stretches(family) {
    wishes = wishes_within(board, family, stretch)
    for anchor in anchors(board.evening, wishes, aim) {
      var visit = grow(board.evening, wishes, anchor)
      for meeting in kept { timetable.write_in(edit visit, meeting) }
      visit_rank = rank(visit, aim)
      if visit_rank < best_rank {
        best = visit
        best_rank = visit_rank
      }
    }
  }

  board.book_unless_kept(best)
  fill_gaps(edit board, family)
}

// Books the request if it fits anywhere, where it lengthens its family's stay least. Of equally
// good times, it takes the nearest to `aim`.
pub fn fit_in(edit board: Timetable, request: RequestId, aim: Time) {
  family = board.evening.requests[request].family
  openings = board.openings(request, board.stretches(family))
  if openings.is_empty() { return }

  thrifty = board.thrifty(request, openings)
  choices = if thrifty.is_empty() { openings } else { thrifty }
  stay = timetable.stay(board.families[family]) else board.evening.hours
  best = meetings_at_ends(board.evening, request, choices).min_by(meeting => {
    new_stay = max(stay.end, meeting.time.end) - min(stay.start, meeting.time.start)
    (new_stay, (meeting.time.start - aim).abs())
  })

  board.book(best else panic("an opening has an end"))
}

// Books each of the family's remaining requests that fits, without moving anything.
pub fn fill_gaps(edit board: Timetable, family: FamilyId) {
  for request in board.unbooked(family) { fit_in(edit board, request, board.evening.hours.start) }
}

// Books every family's visit, starting with those that are hardest to place: families that need an
// interpreter, and then those with the least time to spare for each request.
pub fn book_everyone(edit board: Timetable) {
  var queue = List<(Bool, Int, FamilyId)>()
  for id: FamilyId, family in board.evening.families {
    free_minutes = family.free.sum(span => span.minutes())
    queue.push((family.language is none, free_minutes / board.requests_of[id].size, id))
  }

  for (_, _, family) in queue.sorted() {
    stay = timetable.stay(board.families[family]) else board.evening.hours
    book_visit(edit board, family, stay.start)
  }
}
