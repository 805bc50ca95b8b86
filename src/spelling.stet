// Text as the office sees it. Pasting brings in invisible characters, which nobody could find to
// delete, so they mustn't change what a line means.

import unicode

// An invisible character that changes how its neighbors are drawn, as in Persian or Japanese names.
fn shapes_letters(character: Char) -> Bool {
  character is '\u{200C}' | '\u{200D}' | '\u{180E}'
    or unicode.category(character) == :nonspacing_mark
}

// Evens out the spaces, and drops the invisible characters that a printed name doesn't need.
pub fn tidy(typed: Str) -> Text {
  var needed = "", can_be_shaped = false
  for character in typed.chars {
    if not unicode.is_default_ignorable(character) {
      needed.push_char(character)
      can_be_shaped = character.utf8_size() > 1 and not character.is_space()
    } else if can_be_shaped and shapes_letters(character) {
      needed.push_char(character)
    }
  }

  unicode.words(needed).join(" ")
}

// Two names are the same if they have the same key. Word processors curl an apostrophe either way.
pub fn name_key(name: Str) -> Text {
  var visible = ""
  for character in name.chars {
    if unicode.is_default_ignorable(character) { continue }
    visible.push_char(if character is '‘' | '’' { '\'' } else { character })
  }

  unicode.name_key(visible)
}

pub fn is_same_name(one: Str, other: Str) -> Bool { name_key(one) == name_key(other) }
