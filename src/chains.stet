// Improves a timetable by shifting chains of visits. A family takes the time that it wants, and
// those who held it are booked again around it. If that leaves one of them worse off, it goes next,
// and so on. The chain is kept as soon as it's an improvement overall, and is otherwise undone.

import random { Rng }
import ./clock { Span, Time }
import ./evening { Appointment, FamilyId, RequestId }
import ./timetable { Diary, Timetable }
import ./visits

// Longer chains seldom pay for the time that they take.
const max_links = 4

// How badly off a family is, or several in total. Lower is better, and any booking outweighs any
// wait. Squaring makes one long wait count for more than several short ones.
data Hardship { unmet: Int = 0, squared_wait: Int = 0 }
Hardship is Ordered

fn Hardship.plus(self, other: Hardship) -> Hardship {
  Hardship { unmet: @unmet + other.unmet, squared_wait: @squared_wait + other.squared_wait }
}

fn hardship(board: Timetable, family: FamilyId, visit: [Appointment]) -> Hardship {
  wait = timetable.wait(visit)
  Hardship { unmet: board.requests_of[family].size - visit.size, squared_wait: wait * wait }
}

fn longest_wait(board: Timetable) -> Int {
  board.families.items.map(visit => timetable.wait(visit)).max() else 0
}

// The visits that a chain has moved, as they were before it began.
type Chain { originals: Map<FamilyId, Diary> = Map() }

fn Chain.rebook(edit self, edit board: Timetable, families: [FamilyId], edit rng: Rng) {
  for family in families {
    _ = @originals.get_or_insert(family, board.families[family])
    board.cancel_visit(family)
  }

  hours = board.evening.hours
  for family in families {
    visits.book_visit(edit board, family, rng.between(hours.start, hours.end))
  }
}

fn Chain.undo(self, edit board: Timetable) {
  for family, _ in @originals { board.cancel_visit(family) }
  for _, visit in @originals {
    for meeting in visit { board.book(meeting) }
  }
}

// A chain that's no worse is kept too, since moving visits about opens up other chains. Only an
// extra booking justifies a wait that's longer than `longest`.
fn Chain.is_worth_keeping(self, board: Timetable, longest: Int) -> Bool {
  var before = Hardship {}, after = Hardship {}
  for family, original in @originals {
    before = before.plus(hardship(board, family, original))
    after = after.plus(hardship(board, family, board.families[family]))
  }

  after.unmet < before.unmet
    or (after <= before
      and @originals.all((family, _) => timetable.wait(board.families[family]) <= longest))
}

fn Chain.biggest_loser(self, board: Timetable) -> FamilyId? {
  losses = @originals.map((family, original) => {
    before = hardship(board, family, original)
    after = hardship(board, family, board.families[family])
    (after.unmet - before.unmet, after.squared_wait - before.squared_wait, family)
  })

  losses.max().map(((_, _, family)) => family)
}

// Picks a time that the family might like better for one of its requests. That's usually next to
// one of its meetings, but may be any time that it's free, so that the whole visit can move.
fn wanted_time(board: Timetable, id: RequestId, edit rng: Rng) -> Span? {
  request = board.evening.requests[id]
  teacher = board.evening.teachers[request.teacher]
  length = teacher.meeting_length
  var spans = clock.intersect(teacher.free, board.evening.families[request.family].free)
  if rng.choice(board.families[request.family]) is some(meeting) and rng.chance(0.7) {
    clock.take_out(edit spans, -1, meeting.time.start - 2 * length)
    clock.take_out(edit spans, meeting.time.end + 2 * length, clock.minutes_per_day)
  }

  span = try rng.choice(spans.filter(span => span.minutes() >= length))
  start = rng.between(span.start, span.end - length)
  Span { start, end: start + length }
}

// The family itself, and then those in the way of a meeting that it wants.
fn next_link(board: Timetable, family: FamilyId, edit rng: Rng) -> List<FamilyId> {
  var link: List<FamilyId> = [family]
  id = rng.choice(board.unbooked(family))
    else rng.choice(board.requests_of[family])
    else return link
  wanted = wanted_time(board, id, edit rng) else return link

  var rivals = copy board.teachers[board.evening.requests[id].teacher]
  if rng.choice(board.speakers_for(family)) is some(interpreter) {
    rivals.extend(board.interpreters[interpreter])
  }

  for meeting in rivals {
    if meeting.time.overlaps(wanted) { link.push_unique(meeting.family) }
  }

  for other in board.apart_from[family] {
    if rng.chance(0.5) { link.push_unique(other) }
  }

  link
}

fn try_chain(edit board: Timetable, first: FamilyId, longest: Int, edit rng: Rng) {
  var chain = Chain {}, mover = first
  for _ in 0..max_links {
    chain.rebook(edit board, next_link(board, mover, edit rng), edit rng)
    if chain.is_worth_keeping(board, longest) { return }
    mover = chain.biggest_loser(board) else panic("a chain has at least its first family")
  }

  chain.undo(edit board)
}

// Every family starts a chain in each round, and the tenth who wait longest start several more.
fn run_round(edit board: Timetable, edit rng: Rng) {
  everyone = List.filled_by(board.evening.families.size, at => FamilyId(at))
  by_wait = everyone.sorted_by(family => -timetable.wait(board.families[family]))
  worst_off = by_wait.first_items(by_wait.size.ceil_div(10))
  longest = longest_wait(board)
  for _ in 0..5 {
    for family in worst_off { try_chain(edit board, family, longest, edit rng) }
  }

  for family in by_wait { try_chain(edit board, family, longest, edit rng) }

  // A visit that has moved may have left room for someone who wasn't in its chain.
  for family in everyone { visits.fill_gaps(edit board, family) }
}

pub fn improve(edit board: Timetable, rounds: Size) {
  // The seed is fixed, so that sheets printed by separate runs agree.
  var rng = random.new(1)
  for _ in 0..rounds { run_round(edit board, edit rng) }
}
