// Turns the names in the file into positions, which the rest of the program goes by.

import ../meaning
import ../outline { Field, Section }
import ../spelling

// Numbers the names of one kind of thing in the order they were added, ignoring their case.
pub type NameTable {
  noun: Text,
  pub readonly typed: List<Text> = [],
  positions: Map<Text, Size> = Map(),
}
  claim every at, name in @typed { @positions.get(spelling.name_key(name)) == at }
  claim every key, at in @positions { at < @typed.size and spelling.name_key(@typed[at]) == key }

// `noun` is what a mistake calls one of these things.
pub fn NameTable.new(noun: Str) -> NameTable { NameTable { noun } }

pub fn NameTable.find_or_add(edit self, name: Str) -> Size {
  claim result < @typed.size and meaning.is_same_name(name, @typed[result])
  claim (old @typed).is_prefix_of(@typed)
  claim @typed == old @typed or (@typed == old @typed + [name] and result == old @typed.size)

  position = @positions.get_or_insert(spelling.name_key(name), @typed.size)
  if position == @typed.size { @typed.push(name) }
  position
}

pub fn NameTable.find(self, name: Str, field: Field) -> Size {
  claim if succeeds {
    result < @typed.size
      and every at, typed in @typed { (at == result) == meaning.is_same_name(name, typed) }
  }

  @positions.get(spelling.name_key(name))
    else fail field.mistake("there's no {@noun} called \"{name}\"")
}

// The position of each name in the field's list.
pub fn NameTable.find_all(self, field: Field) -> List<Size> {
  claim if succeeds {
    every at in result { at < @typed.size }
  }

  claim if succeeds {
    every at, typed in @typed { result.has(at) == meaning.has_name(field, typed) }
  }

  field.items().map(name => @find(name, field))
}

// The sections' names have to differ, or two people would get the same sheet.
pub fn refuse_repeats(sections: [Section]) {
  claim if succeeds {
    meaning.has_no_repeats(sections.map(section => section.heading.value))
  }

  var seen = Map<Text, Size>()
  for index, section in sections {
    invariant every at, done in sections[..index] {
      seen.get(spelling.name_key(done.heading.value)) == at
    }

    first = seen.get_or_insert(spelling.name_key(section.heading.value), index)
    if first != index {
      earlier = sections[first].heading
      person = "{section.kind.name} \"{earlier.value}\""
      fail section.heading.mistake("{person} is already on line {earlier.line}")
    }
  }
}

// Each name gets its section's position, so a repeated one is refused.
pub fn NameTable.of_headings(noun: Str, sections: [Section]) -> NameTable {
  claim if succeeds {
    result.typed == sections.map(section => section.heading.value)
  }

  refuse_repeats(sections)
  var names = NameTable.new(noun)
  for section in sections { _ = names.find_or_add(section.heading.value) }

  names
}
