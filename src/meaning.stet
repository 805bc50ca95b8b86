// What the lines of the office's file mean, stated for the prover. None of this runs. It takes on
// trust how a line is cut into items, how a span is read, and when two names are the same.

import ./clock { Span }
import ./outline { Field, Section }

pub spec fn lists_minute(field: Field, minute: Int) -> Bool {
  field.items() returns items and any item in items {
    clock.parse_span(item) is some(span) and span.start <= minute < span.end
  }
}

// Someone with no "free" line is free all evening.
pub spec fn is_free_at(section: Section, hours: Span, minute: Int) -> Bool {
  hours.start <= minute < hours.end and every field in section.fields {
    if field.key.equals_no_case_ascii("free") {
      not field.value.equals_no_case_ascii("none") and lists_minute(field, minute)
    }
  }
}

// The spans have just the minutes that the section gives. There's a gap between any two, so a
// meeting that's free at every minute lies within one of them.
pub spec fn gives_free_times(section: Section, hours: Span, free: [Span]) -> Bool {
  clock.is_spaced(free) and every minute: Int {
    clock.includes(free, minute) == is_free_at(section, hours, minute)
  }
}
