// Shares the evening out, so that no family is sent away for the sake of another's extra meetings.

import ./evening { Appointment, FamilyId, RequestId }
import ./timetable { Diary, Timetable }
import ./visits

// A first meeting for one family, and the visit that another would be left with.
type Offer { meeting: Appointment, giver: FamilyId, visit: Diary, meetings_lost: Int }

// The families that could be in the request's way and have a meeting to spare, those with the most
// first.
fn possible_givers(board: Timetable, id: RequestId) -> List<FamilyId> {
  request = board.evening.requests[id]
  var rivals = board.teachers[request.teacher].map(meeting => meeting.family)
  for helper in board.speakers_for(request.family) {
    for meeting in board.interpreters[helper] { rivals.push(meeting.family) }
  }

  rivals.extend(board.apart_from[request.family])
  rivals.retain(rival => board.families[rival].size > 1 and not board.is_all_kept(rival))
  rivals.sort_by(rival => (-board.families[rival].size, rival))
  rivals.dedup()
  rivals
}

// Where the request could go if the giver retained only these meetings, and its kept ones. Leaves
// the board as it was.
fn places_beside(
  edit board: Timetable,
  id: RequestId,
  giver: FamilyId,
  retained: [Appointment],
) -> List<Appointment> {
  original = board.replace_visit(giver, retained)
  openings = board.openings(id, board.stretches(board.evening.requests[id].family))
  _ = board.replace_visit(giver, original)
  visits.meetings_at_ends(board.evening, id, openings)
}

// Besides `retained`, the giver holds on to whatever still fits, and moves what it can of the rest.
// Leaves the board as it was.
fn offer_of(edit board: Timetable, meeting: Appointment, retained: Appointment) -> Offer {
  giver = retained.family
  original = board.replace_visit(giver, [retained])
  board.book(meeting)
  for other in original {
    if other != retained and board.has_room_for(other) { board.book(other) }
  }

  visits.fill_gaps(edit board, giver)
  board.cancel(meeting)
  visit = board.replace_visit(giver, original)
  Offer { meeting, giver, meetings_lost: original.size - visit.size, visit }
}

// The offer that loses fewest meetings. One meeting for another is good enough to end the search.
fn best_offer(edit board: Timetable, family: FamilyId) -> Offer? {
  var offers = List<Offer>()
  for id in board.unbooked(family) {
    for giver in possible_givers(board, id) {
      if places_beside(edit board, id, giver, []).is_empty() { continue }
      for retained in copy board.families[giver] {
        for meeting in places_beside(edit board, id, giver, [retained]) {
          offer = offer_of(edit board, meeting, retained)
          if offer.meetings_lost <= 1 { return offer }
          offers.push(offer)
        }
      }
    }
  }

  offers.min_by(offer => offer.meetings_lost)
}

// Finds a first meeting for the family, in a gap if there is one. Returns whether it did.
fn let_in(edit board: Timetable, family: FamilyId) -> Bool {
  for id in board.unbooked(family) {
    visits.fit_in(edit board, id, board.evening.hours.start)
    if not board.families[family].is_empty() { return true }
  }

  offer = best_offer(edit board, family) else return false
  _ = board.replace_visit(offer.giver, offer.visit)
  board.book(offer.meeting)
  true
}

// Gives a meeting to each family that one other can make room for, and then fills the gaps. Each of
// those can open the way for the other. This ends, since a family never loses its last meeting, and
// meetings are only lost when a family gets its first. Returns whether anything changed.
pub fn share_out(edit board: Timetable) -> Bool {
  var has_changed = false
  loop {
    var is_done = true
    for family: FamilyId, _ in board.evening.families {
      if board.families[family].is_empty() and let_in(edit board, family) { is_done = false }
    }

    for family: FamilyId, _ in board.evening.families {
      before = board.families[family].size
      visits.fill_gaps(edit board, family)
      if board.families[family].size > before { is_done = false }
    }

    if is_done { return has_changed }
    has_changed = true
  }
}
