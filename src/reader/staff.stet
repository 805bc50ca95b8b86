// Reads the "teacher" and "interpreter" sections.

import ../clock { Span }
import ../evening { Interpreter, LanguageId, Length, Room, RoomId, Teacher }
import ../meaning
import ../outline { Section }
import ../spelling
import ./name_table { NameTable }
import ./values

fn read_teacher(
  section: Section,
  hours: Span,
  usual_length: Length,
  edit rooms: NameTable,
) -> Teacher {
  claim (old rooms.typed).is_prefix_of(rooms.typed)
  claim if succeeds {
    meaning.gives_teacher(section, hours, usual_length, rooms.typed, result)
  }

  section.allow_only(["room", "free", "minutes"])
  Teacher {
    name: values.read_name(section.heading),
    room: RoomId(rooms.find_or_add(values.read_name(section.required("room")))),
    meeting_length: if section.optional("minutes") is some(field) {
      values.read_length(field)
    } else {
      usual_length
    },
    free: values.read_free(section, hours),
  }
}

pub fn read_teachers(
  sections: [Section],
  hours: Span,
  usual_length: Length,
  edit rooms: NameTable,
) -> List<Teacher> {
  claim if succeeds {
    meaning.gives_teachers(sections, hours, usual_length, rooms.typed, result)
  }

  var teachers = List<Teacher>()
  for at, section in sections {
    invariant meaning.gives_teachers(sections[..at], hours, usual_length, rooms.typed, teachers)

    teachers.push(read_teacher(section, hours, usual_length, edit rooms))
  }

  teachers
}

fn language_ids(names: [Str], edit languages: NameTable) -> List<LanguageId> {
  claim (old languages.typed).is_prefix_of(languages.typed) and result.size == names.size
  claim every at, id in result { meaning.is_named(languages.typed, Int(id), names[at]) }

  var ids = List<LanguageId>()
  for index, name in names {
    invariant (old languages.typed).is_prefix_of(languages.typed) and ids.size == index

    ids.push(LanguageId(languages.find_or_add(name)))
  }

  ids
}

// An "interpreter" line that's typed under a family begins a section, though it wasn't meant to.
const answers = ["yes", "no", "none", "needed"]
const how_to_ask = `a family asks for an interpreter with a "language" line`

fn read_interpreter(section: Section, hours: Span, edit languages: NameTable) -> Interpreter {
  claim (old languages.typed).is_prefix_of(languages.typed)
  claim if succeeds {
    meaning.gives_interpreter(section, hours, languages.typed, result)
  }

  heading = section.heading
  if answers.any(answer => heading.value.equals_no_case_ascii(answer)) {
    fail heading.mistake("\"{heading.value}\" isn't an interpreter's name: {how_to_ask}")
  }

  speaks = section.optional("speaks")
    else fail heading.mistake("this interpreter needs a line for \"speaks\", but {how_to_ask}")
  section.allow_only(["speaks", "free"])
  spoken = speaks.items()
  if spoken.any(name => values.says_none(name)) {
    fail speaks.mistake(`"none" isn't a language that an interpreter can speak`)
  }

  Interpreter {
    name: values.read_name(heading),
    languages: language_ids(spoken, edit languages),
    free: values.read_free(section, hours),
  }
}

pub fn read_interpreters(
  sections: [Section],
  hours: Span,
  edit languages: NameTable,
) -> List<Interpreter> {
  claim if succeeds {
    meaning.gives_interpreters(sections, hours, languages.typed, result)
  }

  claim if succeeds {
    meaning.has_no_repeats(result.map(interpreter => interpreter.name))
  }

  var interpreters = List<Interpreter>()
  for at, section in sections {
    invariant meaning.gives_interpreters(sections[..at], hours, languages.typed, interpreters)

    interpreters.push(read_interpreter(section, hours, edit languages))
  }

  // This comes last, so that a second "interpreter: yes" isn't reported as just a repeated name.
  name_table.refuse_repeats(sections)
  interpreters
}

// An interpreter with a teacher's name is taken to be that teacher, who can't do both jobs at once.
pub fn check_second_jobs(
  sections: [Section],
  interpreters: [Interpreter],
  teachers: [Teacher],
  rooms: [Room],
) {
  claim if succeeds { meaning.second_jobs_are_apart(rooms, teachers, interpreters) }

  for at, interpreter in interpreters {
    for teacher in teachers {
      if not spelling.is_same_name(teacher.name, interpreter.name) { continue }
      walk = rooms[Int(teacher.room)].walks.max() else panic("a room has a walk to itself")
      has_time = teacher.free.all(teaching => {
        interpreter.free.all(helping => {
          teaching.end + walk <= helping.start or helping.end + walk <= teaching.start
        })
      })

      if not has_time {
        gap = walk.with_noun("minute", "minutes")
        advice = "separate \"free\" times for each job, with {gap} between them to walk"
        fail sections[at].heading.mistake("{teacher.name} is also a teacher, so needs {advice}")
      }
    }
  }
}
