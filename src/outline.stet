// The layout of the office's file: lines of the form `key: value`, in sections. This module knows
// nothing of what they mean.

import unicode
import ./spelling

// Something in the file that the office has to correct.
pub data Mistake { line: Int, message: Text }

pub data Field { line: Int, key: Text, value: Text }

// A section begins with a line that has one of these keys, and runs until the next such line.
pub type Kind = evening | walk | teacher | interpreter | family

pub data Section { kind: Kind, heading: Field, fields: List<Field> }

pub fn Field.mistake(self, message: Str) -> Mistake { Mistake { line: @line, message } }

// The value's parts between commas.
pub fn Field.items(self) -> List<Str> {
  items = @value.split(',').map(item => item.trim())
  if items.has("") { fail @mistake("there's a comma too many") }
  items
}

pub fn Section.optional(self, key: Str) -> Field? {
  claim if succeeds {
    result == @fields.first_where(field => field.key.equals_no_case_ascii(key))
  }

  claim if succeeds {
    every field: Field {
      (result == field) == (@fields.has(field) and field.key.equals_no_case_ascii(key))
    }
  }

  found = @fields.filter(field => field.key.equals_no_case_ascii(key))
  if found.get(1) is some(second) {
    fail second.mistake("\"{key}\" was already given on line {found[0].line}")
  }

  found.first()
}

pub fn Section.required(self, key: Str) -> Field {
  @optional(key) else fail @heading.mistake("this {@kind.name} needs a line for \"{key}\"")
}

// Refuses any other key, so that a misspelled line isn't silently ignored.
pub fn Section.allow_only(self, keys: [Str]) {
  for field in @fields {
    if not keys.any(key => field.key.equals_no_case_ascii(key)) {
      fail field.mistake("expected one of {keys.join(", ")}, but found \"{field.key}\"")
    }
  }
}

// A "#" begins a comment, unless it's a number sign, as in "Room #4".
fn has_comment(text: Str) -> Bool {
  text.split('#').list()[1..].any(after => after.get(0) is not some('0'..='9'))
}

fn is_comment(text: Str) -> Bool { text.starts_with("#") }

fn check_characters(text: Str, line: Int) {
  if text.char_list().any(character => character.is_unsafe_to_print()) {
    fail Mistake { line, message: "there's a control character in this line" }
  }

  if has_comment(text) {
    fail Mistake {
      line,
      message: `a comment needs its own line, and any other "#" a digit after it`,
    }
  }
}

fn parse_field(text: Str, line: Int) -> Field {
  (key, some(value)) = text.cut(':') else fail Mistake { line, message: "expected \"key: value\"" }
  if value.is_blank() {
    fail Mistake { line, message: "there's nothing after the colon" }
  }

  Field { line, key: key.trim(), value: value.trim() }
}

// These come with text that's pasted from a word processor. They end a line, but editors don't
// count them in their line numbers.
fn is_pasted_break(character: Char) -> Bool {
  character is '\u{B}' | '\u{C}' | '\u{85}' | '\u{2028}' | '\u{2029}'
}

// Passes on each line that isn't blank, tidied, and with its number.
fn for_each_line_or_comment(file: [u8], handle: fn(Str, Int) fails Mistake) {
  plain = file.replace("\r\n", "\n").replace("\r", "\n")
  for index, bytes in plain.split('\n').list() {
    line = index + 1
    decoded = bytes.utf8() else fail Mistake { line, message: "the file has to be saved as UTF-8" }
    for typed in unicode.split_where(decoded, is_pasted_break) {
      text = spelling.tidy(typed)
      if text.is_empty() { continue }
      if not is_comment(text) { check_characters(text, line) }
      handle(text, line)
    }
  }
}

// The same, but without the comments.
pub fn for_each_line(file: [u8], handle: fn(Str, Int) fails Mistake) {
  for_each_line_or_comment(file, (text, line) => {
    if not is_comment(text) { handle(text, line) }
  })
}

fn kind_begun_by(key: Str) -> Kind? { Kind.from_name(key.lower_ascii()) }

fn is_heading(text: Str) -> Bool {
  (key, some(value)) = text.cut(':') else return false
  kind_begun_by(key.trim()) is not none and not value.is_blank()
}

const comment_marks = ascii_set("# ")

// A heading can't be commented out without its lines, since they would join the section above.
fn parse_lines(file: [u8]) -> List<Field> {
  var fields = List<Field>(), commented_heading: Int? = none
  for_each_line_or_comment(file, (text, line) => {
    if is_comment(text) {
      if is_heading(text.trim_start_chars(comment_marks)) { commented_heading = line }
      return
    }

    if commented_heading.take() is some(comment) and not is_heading(text) {
      problem = "this heading is commented out, but line {line} isn't"
      fail Mistake { line: comment, message: "{problem}: comment out the whole section" }
    }

    fields.push(parse_field(text, line))
  })

  fields
}

pub fn parse(file: [u8]) -> List<Section> {
  var sections = List<Section>()
  for field in parse_lines(file) {
    if kind_begun_by(field.key) is some(kind) {
      sections.push(Section { kind, heading: field, fields: [] })
    } else if sections.is_empty() {
      fail field.mistake("expected a section, such as \"evening: Spring parent evening\"")
    } else {
      sections[sections.size - 1].fields.push(field)
    }
  }

  sections
}
