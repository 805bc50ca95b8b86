// Turns the office's file into an Evening, or says which line is wrong. README.md has the format.
// This module reads the "evening" section, and those in reader/ read the other kinds.

import ./clock { Span }
import ./evening { Evening, Interpreter }
import ./meaning
import ./outline { Kind, Section }
import ./reader/households { Households }
import ./reader/name_table { NameTable }
import ./reader/staff
import ./reader/values
import ./reader/walks
import ./text_file { Mistake }

const default_separation = 5

fn of_kind(sections: [Section], kind: Kind) -> List<Section> {
  claim result == meaning.of_kind(sections, kind)

  sections.filter(section => section.kind == kind)
}

fn only_evening(sections: [Section]) -> Section {
  claim if succeeds { meaning.of_kind(sections, :evening) == [result] }

  found = of_kind(sections, :evening)
  if found.get(1) is some(second) {
    fail second.heading.mistake("a file can have only one evening")
  }

  found.first() else fail Mistake { line: 1, message: "the file has no \"evening:\" section" }
}

fn read_sections(sections: [Section]) -> Evening {
  claim if succeeds { meaning.gives_evening(sections, result) }
  claim if succeeds { meaning.offers_nobody_twice(result) }

  settings = only_evening(sections)
  settings.allow_only(["hours", "minutes", "walking", "step", "separation", "arrive early"])
  hours_field = settings.required("hours")
  hours = values.read_span(hours_field.value, hours_field)
  usual_length = values.read_length(settings.required("minutes"))
  usual_walk = values.read_minutes(settings.required("walking"))
  step = settings.optional("step").map(field => values.read_length(field)) else 1
  separation =
    settings.optional("separation").map(field => values.read_minutes(field)) else default_separation
  arrive_early = settings.optional("arrive early").map(field => values.read_minutes(field))

  teacher_sections = of_kind(sections, :teacher)
  teacher_names = NameTable.of_headings("teacher", teacher_sections)
  var room_names = NameTable.new("teacher's room"), languages = NameTable.new("language")
  teachers = staff.read_teachers(teacher_sections, hours, usual_length, edit room_names)
  rooms = walks.read_rooms(room_names, usual_walk, of_kind(sections, :walk))
  interpreters = staff.read_interpreters(of_kind(sections, :interpreter), hours, edit languages)
  staff.check_second_jobs(of_kind(sections, :interpreter), interpreters, teachers, rooms)
  spec spoken = languages.typed
  Households { families, requests, separate } =
    households.read_households(of_kind(sections, :family), hours, teacher_names, edit languages)
  proof more_languages(
    meaning.of_kind(sections, :interpreter),
    hours,
    spoken,
    languages.typed,
    interpreters,
  )
  proof has_no_repeats(room_names)
  proof has_no_repeats(languages)
  prove teachers.map(teacher => teacher.name) == teacher_names.typed
  prove meaning.gives_minutes(settings, "step", 1, step)
  prove meaning.gives_minutes(settings, "separation", 5, separation)
  prove meaning.line(settings, "minutes")?.value.parse_digits(10) is some(n) and n == usual_length
  prove meaning.line(settings, "walking")?.value.parse_digits(10) is some(m) and m == usual_walk

  Evening {
    title: settings.heading.value,
    hours,
    step,
    separation,
    arrive_early,
    rooms,
    languages: languages.typed,
    teachers,
    interpreters,
    families,
    requests,
    separate,
  }
}

pub fn read_evening(file: [u8]) -> Evening {
  claim if succeeds {
    outline.parse(file) returns sections and meaning.gives_evening(sections, result)
  }

  claim if succeeds { meaning.offers_nobody_twice(result) }

  read_sections(outline.parse(file))
}

proof fn has_no_repeats(names: NameTable) { claim meaning.has_no_repeats(names.typed) }

// A family can add a language that nobody speaks, which leaves the interpreters' as they were.
proof fn more_languages(
  sections: [Section],
  hours: Span,
  before: [Text],
  after: [Text],
  interpreters: [Interpreter],
) {
  require before.is_prefix_of(after)
  require meaning.gives_interpreters(sections, hours, before, interpreters)

  claim meaning.gives_interpreters(sections, hours, after, interpreters)
}
