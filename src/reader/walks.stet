// Reads the "walk" sections, and gives each room its walks to the others.

import ../clock { Minutes }
import ../evening { Room }
import ../meaning
import ../outline { Section }
import ./name_table { NameTable }
import ./values

// The walks that the file gives, by the rooms' positions, with the lower first.
type Walks = Map<(Size, Size), Minutes>

spec fn is_between(pair: (Size, Size), these: [Size], those: [Size]) -> Bool {
  pair.0 < pair.1
    and ((these.has(pair.0) and those.has(pair.1)) or (these.has(pair.1) and those.has(pair.0)))
}

spec fn is_updated(
  before: Walks,
  after: Walks,
  pair: (Size, Size),
  minutes: Minutes,
  is_named: Bool,
) -> Bool {
  if is_named {
    after.get(pair) == minutes and (before.get(pair) else minutes) == minutes
  } else {
    after.get(pair) == before.get(pair)
  }
}

// Each "walk" section gives the time, both ways, between its "from" rooms and its "to" rooms.
fn read_walk(section: Section, names: NameTable, edit given: Walks) {
  claim if succeeds {
    every b, other in names.typed {
      every a, one in names.typed[..b] {
        if meaning.joins(section, one, other) {
          given.get((a, b)) is some(minutes)
            and meaning.is_minutes(section.heading, minutes)
            and ((old given).get((a, b)) else minutes) == minutes
        } else {
          given.get((a, b)) == (old given).get((a, b))
        }
      }
    }
  }

  section.allow_only(["from", "to"])
  minutes = values.read_minutes(section.heading)
  from = section.required("from")
  to = section.required("to")
  origins = names.find_all(from)
  destinations = names.find_all(to)
  for i, a in origins {
    invariant every pair: (Size, Size) {
      is_updated(old given, given, pair, minutes, is_between(pair, origins[..i], destinations))
    }

    for j, b in destinations {
      invariant every pair: (Size, Size) {
        is_updated(
          old given,
          given,
          pair,
          minutes,
          is_between(pair, origins[..i], destinations) or is_between(pair, [a], destinations[..j]),
        )
      }

      if a != b and given.get_or_insert((min(a, b), max(a, b)), minutes) != minutes {
        walk = "the walk from {names.typed[a]} to {names.typed[b]}"
        fail section.heading.mistake("{walk} was already given a different time")
      }
    }
  }
}

pub fn read_rooms(names: NameTable, usual_walk: Minutes, sections: [Section]) -> List<Room> {
  claim if succeeds { result.map(room => room.name) == names.typed }
  claim if succeeds { meaning.gives_walks(sections, usual_walk, result) }

  var given: Walks = Map()
  for at, section in sections {
    invariant every b, other in names.typed {
      every a, one in names.typed[..b] {
        meaning.gives_walk(
          sections[..at],
          usual_walk,
          one,
          other,
          given.get((a, b)) else usual_walk,
        ) and given.has((a, b)) == any done in sections[..at] { meaning.joins(done, one, other) }
      }
    }

    read_walk(section, names, edit given)
  }

  count = names.typed.size
  List.filled_by(count, a => Room {
    name: names.typed[a],
    walks: List.filled_by(count, b => {
      if a == b { 0 } else { given.get((min(a, b), max(a, b))) else usual_walk }
    }),
  })
}
