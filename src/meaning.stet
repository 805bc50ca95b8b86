// What the lines of the office's file mean, stated for the prover. None of this runs. It takes on
// trust how a line is cut into items, how a span is read, and when two names are the same.

import unicode
import ./clock { Span }
import ./evening { Evening, Family, FamilyId, Interpreter, Room, Teacher }
import ./outline { Field, Kind, Section }

pub spec fn lists_minute(field: Field, minute: Int) -> Bool {
  field.items() returns items and any item in items {
    clock.parse_span(item) is some(span) and span.start <= minute < span.end
  }
}

// Someone with no "free" line is free all evening.
pub spec fn is_free_at(section: Section, hours: Span, minute: Int) -> Bool {
  hours.start <= minute < hours.end and every field in section.fields {
    if field.key.equals_no_case_ascii("free") {
      not field.value.equals_no_case_ascii("none") and lists_minute(field, minute)
    }
  }
}

// The spans have just the minutes that the section gives. There's a gap between any two, so a
// meeting that's free at every minute lies within one of them.
pub spec fn gives_free_times(section: Section, hours: Span, free: [Span]) -> Bool {
  clock.is_spaced(free) and every minute: Int {
    clock.includes(free, minute) == is_free_at(section, hours, minute)
  }
}

pub spec fn is_same_name(one: Str, other: Str) -> Bool {
  unicode.name_key(one) == unicode.name_key(other)
}

pub spec fn has_name(field: Field, name: Str) -> Bool {
  field.items() returns items and any item in items { is_same_name(item, name) }
}

// The section has a line with this key, and the name is in its list.
pub spec fn lists(section: Section, key: Str, name: Str) -> Bool {
  any field in section.fields {
    field.key.equals_no_case_ascii(key) and has_name(field, name)
  }
}

pub spec fn is_minutes(field: Field, minutes: Int) -> Bool {
  field.value.parse_digits(10) is some(number) and number == minutes
}

// A "walk" section holds both ways.
pub spec fn joins(section: Section, one: Str, other: Str) -> Bool {
  (lists(section, "from", one) and lists(section, "to", other))
    or (lists(section, "from", other) and lists(section, "to", one))
}

// Every section that joins the two rooms gives this time. If none does, it's the usual walk.
pub spec fn gives_walk(
  sections: [Section],
  usual: Int,
  one: Str,
  other: Str,
  minutes: Int,
) -> Bool {
  (every section in sections {
    if joins(section, one, other) { is_minutes(section.heading, minutes) }
  }) and (minutes == usual or any section in sections { joins(section, one, other) })
}

pub spec fn gives_walks(sections: [Section], usual: Int, rooms: [Room]) -> Bool {
  every a, room in rooms {
    room.walks.size == rooms.size and every b, other in rooms {
      if a == b {
        room.walks[b] == 0
      } else {
        gives_walk(sections, usual, room.name, other.name, room.walks[b])
      }
    }
  }
}

pub spec fn asks_to_be_apart(sections: [Section], one: FamilyId, other: FamilyId) -> Bool {
  sections.get(Int(one)) is some(asker)
    and sections.get(Int(other)) is some(named)
    and lists(asker, "apart from", named.heading.value)
}

pub spec fn gives_pairs(sections: [Section], pairs: [(FamilyId, FamilyId)]) -> Bool {
  every pair: (FamilyId, FamilyId) {
    pairs.has(pair) == asks_to_be_apart(sections, pair.0, pair.1)
  }
}

pub spec fn line(section: Section, key: Str) -> Field? {
  section.fields.first_where(field => field.key.equals_no_case_ascii(key))
}

pub spec fn gives_minutes(section: Section, key: Str, usual: Int, minutes: Int) -> Bool {
  if line(section, key) is some(field) { is_minutes(field, minutes) } else { minutes == usual }
}

pub spec fn gives_settings(section: Section, evening: Evening) -> Bool {
  line(section, "hours") is some(hours)
    and clock.parse_span(hours.value) == evening.hours
    and gives_minutes(section, "step", 1, evening.step)
    and gives_minutes(section, "separation", 5, evening.separation)
}

pub spec fn gives_teacher(section: Section, hours: Span, teacher: Teacher) -> Bool {
  teacher.name == section.heading.value and gives_free_times(section, hours, teacher.free)
}

pub spec fn gives_interpreter(section: Section, hours: Span, interpreter: Interpreter) -> Bool {
  interpreter.name == section.heading.value and gives_free_times(section, hours, interpreter.free)
}

pub spec fn gives_family(section: Section, hours: Span, family: Family) -> Bool {
  family.name == section.heading.value and gives_free_times(section, hours, family.free)
}

pub spec fn gives_teachers(sections: [Section], hours: Span, teachers: [Teacher]) -> Bool {
  teachers.size == sections.size
    and every at, teacher in teachers { gives_teacher(sections[at], hours, teacher) }
}

pub spec fn gives_interpreters(
  sections: [Section],
  hours: Span,
  interpreters: [Interpreter],
) -> Bool {
  interpreters.size == sections.size and every at, interpreter in interpreters {
    gives_interpreter(sections[at], hours, interpreter)
  }
}

pub spec fn gives_families(sections: [Section], hours: Span, families: [Family]) -> Bool {
  families.size == sections.size
    and every at, family in families { gives_family(sections[at], hours, family) }
}

pub spec fn of_kind(sections: [Section], kind: Kind) -> [Section] {
  sections.filter(section => section.kind == kind)
}

pub spec fn gives_evening(sections: [Section], evening: Evening) -> Bool {
  of_kind(sections, :evening) is [settings]
    and gives_settings(settings, evening)
    and line(settings, "walking") is some(walking)
    and walking.value.parse_digits(10) is some(usual_walk)
    and gives_walks(of_kind(sections, :walk), usual_walk, evening.rooms)
    and gives_teachers(of_kind(sections, :teacher), evening.hours, evening.teachers)
    and gives_interpreters(of_kind(sections, :interpreter), evening.hours, evening.interpreters)
    and gives_families(of_kind(sections, :family), evening.hours, evening.families)
    and gives_pairs(of_kind(sections, :family), evening.separate)
}
