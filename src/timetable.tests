import random
import ./samples

fn Timetable.meetings_in_openings(self, id: RequestId) -> List<Appointment> {
  var meetings = List<Appointment>()
  for opening in @openings(id, @stretches(@evening.requests[id].family)) {
    for start in opening.first..=opening.last by @evening.step {
      meetings.push(@evening.appointment(id, start, opening.interpreter))
    }
  }

  meetings
}

test "the openings are exactly the meetings that the rules would allow" (seed: u32) {
  evening = samples.random_evening(seed)
  var timetable = Timetable.new(evening), rng = random.new(seed)
  for _ in 0..12 {
    family = FamilyId(rng.below(evening.families.size))
    if rng.chance(0.1) { timetable.cancel_visit(family) }
    if rng.chance(0.1) and rng.choice(timetable.families[family]) is some(meeting) {
      timetable.cancel(meeting)
    }

    id = rng.choice(timetable.unbooked(family)) else continue
    offered = timetable.meetings_in_openings(id)
    expect offered == samples.possible_meetings(evening, timetable.appointments(), id)
    timetable.book(rng.choice(offered) else continue)
  }
}
