// What the lines of the office's file mean, stated for the prover. None of this runs. It takes on
// trust how a line is cut into items, how a span is read, and when two names are the same.

import ./clock { Span }
import ./evening { Evening, Family, FamilyId, Interpreter, Request, Room, Teacher }
import ./outline { Field, Kind, Section }
import ./spelling

pub spec fn lists_minute(field: Field, minute: Int) -> Bool {
  field.items() returns items and any item in items {
    clock.parse_span(item) is some(span) and span.start <= minute < span.end
  }
}

// Someone with no "free" line is free all evening.
pub spec fn is_free_at(section: Section, hours: Span, minute: Int) -> Bool {
  hours.start <= minute < hours.end and every field in section.fields {
    if field.key.equals_no_case_ascii("free") {
      not field.value.equals_no_case_ascii("none") and lists_minute(field, minute)
    }
  }
}

// The spans have just the minutes that the section gives. There's a gap between any two, so a
// meeting that's free at every minute lies within one of them.
pub spec fn gives_free_times(section: Section, hours: Span, free: [Span]) -> Bool {
  clock.is_spaced(free) and every minute: Int {
    clock.includes(free, minute) == is_free_at(section, hours, minute)
  }
}

pub spec fn is_same_name(one: Str, other: Str) -> Bool {
  spelling.name_key(one) == spelling.name_key(other)
}

pub spec fn has_name(field: Field, name: Str) -> Bool {
  field.items() returns items and any item in items { is_same_name(item, name) }
}

// The section has a line with this key, and the name is in its list.
pub spec fn lists(section: Section, key: Str, name: Str) -> Bool {
  any field in section.fields {
    field.key.equals_no_case_ascii(key) and has_name(field, name)
  }
}

pub spec fn is_minutes(field: Field, minutes: Int) -> Bool {
  field.value.parse_digits(10) is some(number) and number == minutes
}

// A "walk" section holds both ways.
pub spec fn joins(section: Section, one: Str, other: Str) -> Bool {
  (lists(section, "from", one) and lists(section, "to", other))
    or (lists(section, "from", other) and lists(section, "to", one))
}

// Every section that joins the two rooms gives this time. If none does, it's the usual walk.
pub spec fn gives_walk(
  sections: [Section],
  usual: Int,
  one: Str,
  other: Str,
  minutes: Int,
) -> Bool {
  (every section in sections {
    if joins(section, one, other) { is_minutes(section.heading, minutes) }
  }) and (minutes == usual or any section in sections { joins(section, one, other) })
}

pub spec fn gives_walks(sections: [Section], usual: Int, rooms: [Room]) -> Bool {
  every a, room in rooms {
    room.walks.size == rooms.size and every b, other in rooms {
      if a == b {
        room.walks[b] == 0
      } else {
        gives_walk(sections, usual, room.name, other.name, room.walks[b])
      }
    }
  }
}

pub spec fn asks_to_be_apart(sections: [Section], one: FamilyId, other: FamilyId) -> Bool {
  sections.get(Int(one)) is some(asker)
    and sections.get(Int(other)) is some(named)
    and lists(asker, "apart from", named.heading.value)
}

pub spec fn gives_pairs(sections: [Section], pairs: [(FamilyId, FamilyId)]) -> Bool {
  every pair: (FamilyId, FamilyId) {
    pairs.has(pair) == asks_to_be_apart(sections, pair.0, pair.1)
  }
}

pub spec fn line(section: Section, key: Str) -> Field? {
  section.fields.first_where(field => field.key.equals_no_case_ascii(key))
}

pub spec fn gives_minutes(section: Section, key: Str, usual: Int, minutes: Int) -> Bool {
  if line(section, key) is some(field) { is_minutes(field, minutes) } else { minutes == usual }
}

pub spec fn gives_settings(section: Section, evening: Evening) -> Bool {
  line(section, "hours") is some(hours)
    and clock.parse_span(hours.value) == evening.hours
    and gives_minutes(section, "step", 1, evening.step)
    and gives_minutes(section, "separation", 5, evening.separation)
    and if line(section, "arrive early") is some(field) {
      evening.arrive_early is some(minutes) and is_minutes(field, minutes)
    } else {
      evening.arrive_early is none
    }
}

// Rooms, languages and people are told apart by their positions, so none can be listed twice.
pub spec fn has_no_repeats(names: [Text]) -> Bool {
  every i in 0..names.size {
    every j in 0..i { not is_same_name(names[i], names[j]) }
  }
}

pub spec fn is_named(names: [Text], position: Int, typed: Str) -> Bool {
  names.get(position) is some(name) and is_same_name(typed, name)
}

pub spec fn gives_teacher(
  section: Section,
  hours: Span,
  usual_length: Int,
  rooms: [Text],
  teacher: Teacher,
) -> Bool {
  teacher.name == section.heading.value
    and gives_free_times(section, hours, teacher.free)
    and gives_minutes(section, "minutes", usual_length, teacher.meeting_length)
    and line(section, "room") is some(room)
    and is_named(rooms, Int(teacher.room), room.value)
}

// What a family might put after "interpreter:", to say whether it needs one.
spec fn is_an_answer(name: Str) -> Bool {
  name.equals_no_case_ascii("yes")
    or name.equals_no_case_ascii("no")
    or name.equals_no_case_ascii("none")
    or name.equals_no_case_ascii("needed")
}

pub spec fn gives_interpreter(
  section: Section,
  hours: Span,
  languages: [Text],
  interpreter: Interpreter,
) -> Bool {
  interpreter.name == section.heading.value
    and not interpreter.name.has(',')
    and not is_an_answer(interpreter.name)
    and gives_free_times(section, hours, interpreter.free)
    and line(section, "speaks") is some(speaks)
    and speaks.items() returns items
    and (every item in items { not item.equals_no_case_ascii("none") })
    and items.size == interpreter.languages.size
    and every at, id in interpreter.languages { is_named(languages, Int(id), items[at]) }
}

pub spec fn gives_family(section: Section, hours: Span, languages: [Text], family: Family) -> Bool {
  family.name == section.heading.value
    and gives_free_times(section, hours, family.free)
    and if line(section, "language") is some(needed)
        and not needed.value.equals_no_case_ascii("none") {
          family.language is some(id) and is_named(languages, Int(id), needed.value)
        } else {
          family.language is none
        }
}

pub spec fn gives_teachers(
  sections: [Section],
  hours: Span,
  usual_length: Int,
  rooms: [Text],
  teachers: [Teacher],
) -> Bool {
  teachers.size == sections.size and every at, teacher in teachers {
    gives_teacher(sections[at], hours, usual_length, rooms, teacher)
  }
}

pub spec fn gives_interpreters(
  sections: [Section],
  hours: Span,
  languages: [Text],
  interpreters: [Interpreter],
) -> Bool {
  interpreters.size == sections.size and every at, interpreter in interpreters {
    gives_interpreter(sections[at], hours, languages, interpreter)
  }
}

pub spec fn gives_families(
  sections: [Section],
  hours: Span,
  languages: [Text],
  families: [Family],
) -> Bool {
  families.size == sections.size
    and every at, family in families { gives_family(sections[at], hours, languages, family) }
}

// The line is "CHILD sees", and lists the request's teacher.
pub spec fn asks_for(field: Field, teachers: [Text], request: Request) -> Bool {
  field.key.cut_last(' ') is (child, some(verb))
    and verb.equals_no_case_ascii("sees")
    and child == request.child
    and teachers.get(Int(request.teacher)) is some(teacher)
    and has_name(field, teacher)
}

pub spec fn is_asked(sections: [Section], teachers: [Text], request: Request) -> Bool {
  sections.get(Int(request.family)) is some(section)
    and any field in section.fields { asks_for(field, teachers, request) }
}

// A comma makes a list everywhere else in the file, so a name with one would be several children.
pub spec fn has_one_child_each(requests: [Request]) -> Bool {
  every request in requests { not request.child.has(',') }
}

pub spec fn has_each_once(requests: [Request]) -> Bool {
  every i in 0..requests.size {
    every j in 0..i { requests[i] != requests[j] }
  }
}

pub spec fn gives_requests(sections: [Section], teachers: [Text], requests: [Request]) -> Bool {
  has_each_once(requests) and has_one_child_each(requests) and every request: Request {
    requests.has(request) == is_asked(sections, teachers, request)
  }
}

pub spec fn of_kind(sections: [Section], kind: Kind) -> [Section] {
  sections.filter(section => section.kind == kind)
}

pub spec fn gives_evening(sections: [Section], evening: Evening) -> Bool {
  hours = evening.hours
  rooms = evening.rooms.map(room => room.name)
  teachers = of_kind(sections, :teacher).map(section => section.heading.value)
  languages = evening.languages
  of_kind(sections, :evening) is [settings]
    and gives_settings(settings, evening)
    and line(settings, "minutes")?.value.parse_digits(10) is some(usual_length)
    and line(settings, "walking")?.value.parse_digits(10) is some(usual_walk)
    and has_no_repeats(rooms)
    and has_no_repeats(languages)
    and gives_walks(of_kind(sections, :walk), usual_walk, evening.rooms)
    and gives_teachers(of_kind(sections, :teacher), hours, usual_length, rooms, evening.teachers)
    and gives_interpreters(of_kind(sections, :interpreter), hours, languages, evening.interpreters)
    and gives_families(of_kind(sections, :family), hours, languages, evening.families)
    and gives_requests(of_kind(sections, :family), teachers, evening.requests)
    and gives_pairs(of_kind(sections, :family), evening.separate)
}

// The times for the two jobs leave room for the walk between the teacher's room and any other.
spec fn jobs_are_apart(rooms: [Room], teacher: Teacher, interpreter: Interpreter) -> Bool {
  rooms.get(Int(teacher.room)) is some(room) and room.walks.size > 0 and every walk in room.walks {
    every teaching in teacher.free {
      every helping in interpreter.free {
        teaching.end + walk <= helping.start or helping.end + walk <= teaching.start
      }
    }
  }
}

pub spec fn second_jobs_are_apart(
  rooms: [Room],
  teachers: [Teacher],
  interpreters: [Interpreter],
) -> Bool {
  every interpreter in interpreters {
    every teacher in teachers {
      if is_same_name(teacher.name, interpreter.name) {
        jobs_are_apart(rooms, teacher, interpreter)
      }
    }
  }
}

// The search keeps a diary for each section, so two sections for one person could double-book them.
pub spec fn offers_nobody_twice(evening: Evening) -> Bool {
  has_no_repeats(evening.families.map(family => family.name))
    and has_no_repeats(evening.teachers.map(teacher => teacher.name))
    and has_no_repeats(evening.interpreters.map(interpreter => interpreter.name))
    and second_jobs_are_apart(evening.rooms, evening.teachers, evening.interpreters)
}
