// Chooses whose sheets --changed prints.

import ./arrival
import ./changes { Change }
import ./clock
import ./evening { FamilyId }
import ./schedule { Schedule }
import ./spelling

// Whose sheets to print. The sets hold names' keys. A teacher who also interprets is one person,
// but a family that has a teacher's name isn't that teacher.
pub type Owners = everyone | named(families: Set<Text>, staff: Set<Text>)

pub fn Owners.has_family(self, name: Str) -> Bool {
  :named(families, _) = self else return true
  families.has(spelling.name_key(name))
}

pub fn Owners.has_staff(self, name: Str) -> Bool {
  :named(_, staff) = self else return true
  staff.has(spelling.name_key(name))
}

// Everyone who is named in the changes, and each family whose arrival is held back. The list
// doesn't record arrivals, so that family's slip at home may be too early even if nothing has
// changed.
pub fn choose(changes: [Change], schedule: Schedule) -> Owners {
  claim every id: FamilyId, family in schedule.evening.families {
    if clock.is_spaced(family.free) and arrival.could_come_too_soon(schedule, id) {
      result.has_family(family.name)
    }
  }

  var families = Set<Text>(), staff = Set<Text>()
  for change in changes {
    _ = families.add(spelling.name_key(change.names().family))
    _ = staff.add(spelling.name_key(change.names().teacher))
    if change.was()?.meeting?.interpreter is some(name) { _ = staff.add(spelling.name_key(name)) }
    if change.now()?.meeting?.interpreter is some(name) { _ = staff.add(spelling.name_key(name)) }
  }

  for id: FamilyId, family in schedule.evening.families {
    if arrival.is_held_back(schedule, id) { _ = families.add(spelling.name_key(family.name)) }
  }

  :named(families, staff)
}
