// Reads the values that several kinds of section have: minutes, times and names.

import ../clock { Minutes, Span }
import ../evening { Length }
import ../meaning
import ../outline { Field, Section }

pub fn read_minutes(field: Field) -> Minutes {
  if field.value.parse_digits(10) is some(number) and Minutes.of(number) is some(minutes) {
    return minutes
  }

  fail field.mistake("expected a number of minutes, up to {clock.minutes_per_day}")
}

pub fn read_length(field: Field) -> Length {
  Length.of(read_minutes(field)) else fail field.mistake("this has to be at least 1 minute")
}

pub fn read_span(text: Str, field: Field) -> Span {
  clock.parse_span(text)
    else fail field.mistake("expected times such as 17:00-18:30, but found \"{text}\"")
}

pub fn says_none(text: Str) -> Bool { text.equals_no_case_ascii("none") }

pub fn read_free(section: Section, hours: Span) -> List<Span> {
  claim if succeeds { meaning.gives_free_times(section, hours, result) }

  field = section.optional("free") else return [hours]
  if says_none(field.value) { return [] }

  items = field.items()
  var spans = List<Span>()
  for at, item in items {
    invariant every minute: Int {
      clock.includes(spans, minute)
        == (hours.start <= minute < hours.end and any done in items[..at] {
          clock.parse_span(done) is some(span) and span.start <= minute < span.end
        })
    }

    span = read_span(item, field)

    // This is most likely 5:00 typed for 17:00, which would otherwise lose the whole visit.
    if not span.overlaps(hours) {
      fail field.mistake("{span.text()} is outside the evening's hours, {hours.text()}")
    }

    // The same slip in just the start would make someone free before they can come.
    meant = span.start + clock.minutes_per_day / 2
    if span.start < hours.start < meant < min(span.end, hours.end) {
      advice = "write {clock.time_text(meant)} if that was meant, or the opening time"
      fail field.mistake("{span.text()} starts in the morning: {advice}")
    }

    spans.push(Span { start: max(span.start, hours.start), end: min(span.end, hours.end) })
  }

  clock.merge(spans)
}

// A name that goes in a list can't have a comma of its own.
pub fn read_name(field: Field) -> Text {
  if field.value.has(',') { fail field.mistake("this name can't have a comma in it") }
  field.value
}
