// The layout of the evening's file: lines of the form `key: value`, in sections. This module knows
// nothing of what they mean.

import ./text_file { Mistake }

pub data Field { line: Int, key: Text, value: Text }

// A section begins with a line that has one of these keys, and runs until the next such line.
pub type Kind = evening | walk | teacher | interpreter | family

pub data Section { kind: Kind, heading: Field, fields: List<Field> }

pub fn Field.mistake(self, message: Str) -> Mistake { Mistake { line: @line, message } }

pub fn Field.has_key_in(self, keys: [Str]) -> Bool {
  keys.any(key => @key.equals_no_case_ascii(key))
}

pub fn Field.unexpected(self, expected: [Str]) -> Mistake {
  @mistake("expected one of {expected.join(", ")}, but found \"{@key}\"")
}

// The value's parts between commas.
pub fn Field.items(self) -> List<Str> {
  items = @value.split(',').map(item => item.trim())
  if items.has("") { fail @mistake("there's a comma too many") }
  items
}

pub fn Section.optional(self, key: Str) -> Field? {
  claim if succeeds {
    result == @fields.first_where(field => field.key.equals_no_case_ascii(key))
  }

  claim if succeeds {
    every field: Field {
      (result == field) == (@fields.has(field) and field.key.equals_no_case_ascii(key))
    }
  }

  found = @fields.filter(field => field.key.equals_no_case_ascii(key))
  if found.get(1) is some(second) {
    fail second.mistake("\"{key}\" was already given on line {found[0].line}")
  }

  found.first()
}

pub fn Section.required(self, key: Str) -> Field {
  @optional(key) else fail @heading.mistake("this {@kind.name} needs a line for \"{key}\"")
}

// Refuses any other key, so that a misspelled line isn't silently ignored.
pub fn Section.allow_only(self, keys: [Str]) {
  for field in @fields {
    if not field.has_key_in(keys) { fail field.unexpected(keys) }
  }
}

fn parse_field(text: Str, line: Int) -> Field {
  (key, some(value)) = text.cut(':') else fail Mistake { line, message: "expected \"key: value\"" }
  if value.is_blank() {
    fail Mistake { line, message: "there's nothing after the colon" }
  }

  Field { line, key: key.trim(), value: value.trim() }
}

// If the text is a heading, returns its section, which has no fields yet.
fn section_begun_by(text: Str, line: Int) -> Section? {
  (key, some(value)) = text.cut(':') else return none
  kind = try Kind.from_name(key.trim().lower_ascii())
  if value.is_blank() { return none }
  Section { kind, heading: Field { line, key: key.trim(), value: value.trim() }, fields: [] }
}

const comment_marks = ascii_set("# ")

// A heading can't be commented out without its fields, since they would join the section above.
fn half_commented_section(heading_line: Int, field_line: Int) -> Mistake {
  problem = "this heading is commented out, but line {field_line} isn't"
  Mistake { line: heading_line, message: "{problem}: comment out the whole section" }
}

// The nearest heading above a field, which decides what becomes of it.
type HeadingAbove = missing | live | commented_out(line: Int)

pub fn parse(file: [u8]) -> List<Section> {
  var sections = List<Section>(), strays = List<Field>(), above = HeadingAbove.missing
  text_file.for_each_line_or_comment(file, (text, line) => {
    is_comment = text_file.is_comment_line(text)
    match section_begun_by(text.trim_start_chars(comment_marks), line) {
      some(_) if is_comment => above = :commented_out(line)
      some(section) => {
        sections.push(section)
        above = :live
      }
      none if is_comment => {}
      none => match above {
        :missing => strays.push(parse_field(text, line))
        :live => sections[sections.size - 1].fields.push(parse_field(text, line))
        :commented_out(heading_line) => fail half_commented_section(heading_line, line)
      }
    }
  })

  // This waits until the end, since any other mistake in the layout is reported first.
  if strays.first() is some(stray) {
    fail stray.mistake("expected a section, such as \"evening: Spring parent evening\"")
  }

  sections
}
