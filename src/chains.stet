// Improves a timetable by shifting chains of appointments. A family clears a time that it wants,
// and those who held it are booked again around it. Whoever lost most by that goes next, and so on.
// Links are accepted once they leave their families no worse off overall, and are otherwise undone.

import random { Rng }
import ./clock { Span, Time }
import ./evening { Appointment, FamilyId, RequestId }
import ./sharing
import ./timetable { Diary, Timetable }
import ./visits

// Longer chains seldom pay for the time that they take.
const max_links = 4

// Moving whole visits gets out of more dead ends, but takes over ten times as long.
const whole_visit_share = 0.2

// How badly off a family is, or several in total. Lower is better. A family with no meeting
// outweighs any number of bookings, and any booking outweighs any wait. Squaring makes one long
// wait count for more than several short ones.
data Hardship {
  left_out: Int = 0,
  unmet: Int = 0,
  squared_wait: Int = 0,
  interpreter_changes: Int = 0,
}

Hardship is Ordered

fn Hardship.plus(self, other: Hardship) -> Hardship {
  Hardship {
    left_out: @left_out + other.left_out,
    unmet: @unmet + other.unmet,
    squared_wait: @squared_wait + other.squared_wait,
    interpreter_changes: @interpreter_changes + other.interpreter_changes,
  }
}

fn hardship(board: Timetable, family: FamilyId, visit: [Appointment]) -> Hardship {
  wait = timetable.wait(visit)
  Hardship {
    left_out: if visit.is_empty() { 1 } else { 0 },
    unmet: board.requests_of[family].size - visit.size,
    squared_wait: wait * wait,
    interpreter_changes: timetable.interpreter_changes(visit),
  }
}

fn longest_wait(board: Timetable) -> Int {
  board.families.items.map(visit => timetable.wait(visit)).max() else 0
}

// The visits that a chain has moved, as they were before it began.
type Chain { originals: Map<FamilyId, Diary> = Map() }

// One step of a chain: a family's wish for a better time, and the meetings that are in its way.
data Link { family: FamilyId, request: RequestId, wanted: Span, obstacles: List<Appointment> }

fn Link.families(self) -> List<FamilyId> {
  var families: List<FamilyId> = [@family]
  for meeting in @obstacles { families.push_unique(meeting.family) }
  families
}

// Adds about half of the households that the link's family is apart from.
fn Link.families_and_some_apart(self, board: Timetable, edit rng: Rng) -> List<FamilyId> {
  var families = @families()
  for other in board.apart_from[@family] {
    if rng.chance(0.5) { families.push_unique(other) }
  }

  families
}

fn Chain.remember(edit self, board: Timetable, family: FamilyId) {
  _ = @originals.get_or_insert(family, board.families[family])
}

// Moves only the meetings that the link names.
fn Chain.shift_meetings(edit self, edit board: Timetable, link: Link) {
  families = link.families()
  for family in families { @remember(board, family) }
  for meeting in link.obstacles { board.cancel(meeting) }
  moving = board.families[link.family].first_where(meeting => meeting.request == link.request)
  if moving is some(meeting) { board.cancel(meeting) }

  visits.fit_in(edit board, link.request, link.wanted.start)
  for family in families { visits.fill_gaps(edit board, family) }
}

// For a family that has been left out. Its separate households may have to move too, even if
// they're nowhere near the time. Whoever is left with nothing gets one meeting before anyone gets
// more.
fn Chain.shift_for_newcomer(edit self, edit board: Timetable, link: Link, edit rng: Rng) {
  families = link.families_and_some_apart(board, edit rng)
  for family in families { @remember(board, family) }
  for meeting in link.obstacles { board.cancel(meeting) }
  for family in families {
    if family == link.family or board.apart_from[link.family].has(family) {
      board.cancel_visit(family)
    }
  }

  visits.fit_in(edit board, link.request, link.wanted.start)
  for family in families {
    if board.families[family].is_empty() and rng.choice(board.unbooked(family)) is some(request) {
      visits.fit_in(edit board, request, board.evening.hours.start)
    }
  }

  for family in families { visits.fill_gaps(edit board, family) }
}

// Plans each of the link's visits afresh, and perhaps those of the family's separate households.
fn Chain.shift_visits(edit self, edit board: Timetable, link: Link, edit rng: Rng) {
  families = link.families_and_some_apart(board, edit rng)
  for family in families {
    @remember(board, family)
    board.cancel_visit(family)
  }

  hours = board.evening.hours
  for family in families {
    aim = if family == link.family {
      link.wanted.start
    } else {
      rng.between(hours.start, hours.end)
    }

    visits.book_visit(edit board, family, aim)
  }
}

fn Chain.undo(self, edit board: Timetable) {
  for family, _ in @originals { board.cancel_visit(family) }
  for _, visit in @originals { board.book_unless_kept(visit) }
}

// A chain that's no worse is accepted too, since moving visits about opens up other chains. Only an
// extra family or booking justifies a wait that's longer than `longest`.
fn Chain.is_acceptable(self, board: Timetable, longest: Int) -> Bool {
  var before = Hardship {}, after = Hardship {}
  for family, original in @originals {
    before = before.plus(hardship(board, family, original))
    after = after.plus(hardship(board, family, board.families[family]))
  }

  (after.left_out, after.unmet) < (before.left_out, before.unmet)
    or (after <= before
      and @originals.all((family, _) => timetable.wait(board.families[family]) <= longest))
}

// Returns none if nobody is worse off.
fn Chain.biggest_loser(self, board: Timetable) -> FamilyId? {
  losses = @originals.map((family, original) => {
    before = hardship(board, family, original)
    after = hardship(board, family, board.families[family])
    loss = (
      after.left_out - before.left_out,
      after.unmet - before.unmet,
      after.squared_wait - before.squared_wait,
    )
    (loss, family)
  })

  (loss, family) = try losses.max()
  if loss > (0, 0, 0) { family } else { none }
}

// Picks a time that the family might like better for one of its requests. That's usually next to
// one of its meetings, but may be any time that it's free, so that the whole visit can move.
fn wanted_time(board: Timetable, id: RequestId, edit rng: Rng) -> Span? {
  request = board.evening.requests[id]
  teacher = board.evening.teachers[request.teacher]
  length = teacher.meeting_length
  var spans = clock.intersect(teacher.free, board.evening.families[request.family].free)
  if rng.choice(board.families[request.family]) is some(meeting) and rng.chance(0.7) {
    clock.take_out(edit spans, -1, meeting.time.start - 2 * length)
    clock.take_out(edit spans, meeting.time.end + 2 * length, clock.minutes_per_day)
  }

  span = try rng.choice(spans.filter(span => span.minutes() >= length))
  start = rng.between(span.start, span.end - length)
  Span { start, end: start + length }
}

// A wait is shortened by moving a visit's first or last meeting, so those are picked most often.
fn pick_request(board: Timetable, family: FamilyId, edit rng: Rng) -> RequestId? {
  visit = board.families[family]
  if rng.chance(0.5) and rng.choice(board.unbooked(family)) is some(id) { return id }
  if not visit.is_empty() and rng.chance(0.7) {
    return visit[if rng.chance(0.5) { 0 } else { visit.size - 1 }].request
  }

  rng.choice(board.requests_of[family])
}

// Returns none if the request that's picked has no other time to ask for.
fn pick_link(board: Timetable, family: FamilyId, edit rng: Rng) -> Link? {
  request = try pick_request(board, family, edit rng)
  if board.is_kept(request) { return none }
  wanted = try wanted_time(board, request, edit rng)
  var rivals = board.teachers[board.evening.requests[request].teacher] + board.families[family]
  if rng.choice(board.speakers_for(family)) is some(interpreter) {
    rivals.extend(board.interpreters[interpreter])
  }

  obstacles =
    rivals.filter(meeting => meeting.time.overlaps(wanted) and not board.is_kept(meeting.request))
  Link { family, request, wanted, obstacles }
}

fn try_chain(edit board: Timetable, first: FamilyId, longest: Int, edit rng: Rng) {
  var chain = Chain {}, mover = first
  moves_whole_visits = rng.chance(whole_visit_share)
  is_for_newcomer = board.families[first].is_empty()
  for _ in 0..max_links {
    link = pick_link(board, mover, edit rng) else continue
    if moves_whole_visits {
      chain.shift_visits(edit board, link, edit rng)
    } else if is_for_newcomer {
      chain.shift_for_newcomer(edit board, link, edit rng)
    } else {
      chain.shift_meetings(edit board, link)
    }

    // Even when the links so far are accepted, whoever paid for them gets a turn.
    loser = chain.biggest_loser(board)
    if chain.is_acceptable(board, longest) { chain = Chain {} }
    mover = loser else break
  }

  chain.undo(edit board)
}

// Every family with something to decide starts a chain in each round, and the tenth of them who
// wait longest start several more.
fn run_round(edit board: Timetable, edit rng: Rng) {
  everyone = List
    .filled_by(board.evening.families.size, at => FamilyId(at))
    .filter(family => not board.is_all_kept(family))
  by_wait = everyone.sorted_by(family => -timetable.wait(board.families[family]))
  worst_off = by_wait.first_items(by_wait.size.ceil_div(10))
  longest = longest_wait(board)
  for _ in 0..5 {
    for family in worst_off { try_chain(edit board, family, longest, edit rng) }
  }

  for family in by_wait { try_chain(edit board, family, longest, edit rng) }

  // A visit that has moved may have left room for someone who wasn't in its chain.
  _ = sharing.share_out(edit board)
}

// Changes one family's visit, and undoes that unless it helps. Returns whether it did.
fn try_alone(edit board: Timetable, family: FamilyId, change: fn(edit Timetable)) -> Bool {
  var chain = Chain {}
  chain.remember(board, family)
  before = hardship(board, family, board.families[family])
  change(edit board)
  helped = hardship(board, family, board.families[family]) < before
  if not helped { chain.undo(edit board) }
  helped
}

// Looks for a better visit for the family, without moving anyone else. Returns whether it found
// one.
fn tighten(edit board: Timetable, family: FamilyId) -> Bool {
  if try_alone(edit board, family, (edit trial) => visits.fill_gaps(edit trial, family)) {
    return true
  }

  visit = copy board.families[family]
  first = visit.first() else return false
  try_alone(edit board, family, (edit trial) => {
    trial.cancel_visit(family)
    visits.book_visit(edit trial, family, first.time.start)
  })
    or visit.any(
      meeting => not board.is_kept(meeting.request)
        and try_alone(edit board, family, (edit trial) => {
          trial.cancel(meeting)
          visits.fit_in(edit trial, meeting.request, meeting.time.start)
        })
    )
}

// Room that has been saved until now won't be used, so it goes to shortening waits. This ends,
// since each change lets one more family in, or helps one and costs the others nothing.
fn settle(edit board: Timetable) {
  board.saves_room = false
  var is_settled = false
  while not is_settled {
    is_settled = true
    for family: FamilyId, _ in board.evening.families {
      if tighten(edit board, family) { is_settled = false }
    }

    if sharing.share_out(edit board) { is_settled = false }
  }
}

pub fn improve(edit board: Timetable, rounds: Size) {
  // The seed is fixed, so that sheets printed by separate runs agree.
  var rng = random.new(1)
  for _ in 0..rounds { run_round(edit board, edit rng) }
  if rounds > 0 { settle(edit board) }
}
