// The layout of the evening's file: lines of the form `key: value`, in sections. This module knows
// nothing of what they mean.

import ./text_file { Mistake }

pub data Field { line: Int, key: Text, value: Text }

// A section begins with a line that has one of these keys, and runs until the next such line.
pub type Kind = evening | walk | teacher | interpreter | family

pub data Section { kind: Kind, heading: Field, fields: List<Field> }

pub fn Field.mistake(self, message: Str) -> Mistake { Mistake { line: @line, message } }

// The value's parts between commas.
pub fn Field.items(self) -> List<Str> {
  items = @value.split(',').map(item => item.trim())
  if items.has("") { fail @mistake("there's a comma too many") }
  items
}

pub fn Section.optional(self, key: Str) -> Field? {
  claim if succeeds {
    result == @fields.first_where(field => field.key.equals_no_case_ascii(key))
  }

  claim if succeeds {
    every field: Field {
      (result == field) == (@fields.has(field) and field.key.equals_no_case_ascii(key))
    }
  }

  found = @fields.filter(field => field.key.equals_no_case_ascii(key))
  if found.get(1) is some(second) {
    fail second.mistake("\"{key}\" was already given on line {found[0].line}")
  }

  found.first()
}

pub fn Section.required(self, key: Str) -> Field {
  @optional(key) else fail @heading.mistake("this {@kind.name} needs a line for \"{key}\"")
}

// Refuses any other key, so that a misspelled line isn't silently ignored.
pub fn Section.allow_only(self, keys: [Str]) {
  for field in @fields {
    if not keys.any(key => field.key.equals_no_case_ascii(key)) {
      fail field.mistake("expected one of {keys.join(", ")}, but found \"{field.key}\"")
    }
  }
}

fn parse_field(text: Str, line: Int) -> Field {
  (key, some(value)) = text.cut(':') else fail Mistake { line, message: "expected \"key: value\"" }
  if value.is_blank() {
    fail Mistake { line, message: "there's nothing after the colon" }
  }

  Field { line, key: key.trim(), value: value.trim() }
}

fn kind_begun_by(key: Str) -> Kind? { Kind.from_name(key.lower_ascii()) }

fn is_heading(text: Str) -> Bool {
  (key, some(value)) = text.cut(':') else return false
  kind_begun_by(key.trim()) is not none and not value.is_blank()
}

const comment_marks = ascii_set("# ")

// A heading can't be commented out without its lines, since they would join the section above.
fn parse_lines(file: [u8]) -> List<Field> {
  var fields = List<Field>(), commented_heading: Int? = none
  text_file.for_each_line_or_comment(file, (text, line) => {
    if text_file.is_comment_line(text) {
      if is_heading(text.trim_start_chars(comment_marks)) { commented_heading = line }
      return
    }

    if commented_heading.take() is some(comment) and not is_heading(text) {
      problem = "this heading is commented out, but line {line} isn't"
      fail Mistake { line: comment, message: "{problem}: comment out the whole section" }
    }

    fields.push(parse_field(text, line))
  })

  fields
}

pub fn parse(file: [u8]) -> List<Section> {
  var sections = List<Section>()
  for field in parse_lines(file) {
    if kind_begun_by(field.key) is some(kind) {
      sections.push(Section { kind, heading: field, fields: [] })
    } else if sections.is_empty() {
      fail field.mistake("expected a section, such as \"evening: Spring parent evening\"")
    } else {
      sections[sections.size - 1].fields.push(field)
    }
  }

  sections
}
