// Turns the office's file into an Evening, or says which line is wrong. README.md has the format.

import ./clock { Minutes, Span }
import ./evening {
  Evening, Family, FamilyId, Interpreter, LanguageId, Length, Request, Room, RoomId, Teacher,
  TeacherId,
}
import ./meaning
import ./outline { Field, Kind, Section }
import ./spelling
import ./text_file { Mistake }

const default_separation = 5

// Numbers the names of one kind of thing in the order they were added, ignoring their case.
type NameTable { noun: Text, typed: List<Text> = [], positions: Map<Text, Size> = Map() }
  claim every at, name in @typed { @positions.get(spelling.name_key(name)) == at }
  claim every key, at in @positions { at < @typed.size and spelling.name_key(@typed[at]) == key }

// `noun` is what a mistake calls one of these things.
fn NameTable.new(noun: Str) -> NameTable { NameTable { noun } }

fn NameTable.find_or_add(edit self, name: Str) -> Size {
  claim result < @typed.size and meaning.is_same_name(name, @typed[result])
  claim (old @typed).is_prefix_of(@typed)
  claim @typed == old @typed or (@typed == old @typed + [name] and result == old @typed.size)

  position = @positions.get_or_insert(spelling.name_key(name), @typed.size)
  if position == @typed.size { @typed.push(name) }
  position
}

fn NameTable.find(self, name: Str, field: Field) -> Size {
  claim if succeeds {
    result < @typed.size
      and every at, typed in @typed { (at == result) == meaning.is_same_name(name, typed) }
  }

  @positions.get(spelling.name_key(name))
    else fail field.mistake("there's no {@noun} called \"{name}\"")
}

// The position of each name in the field's list.
fn NameTable.find_all(self, field: Field) -> List<Size> {
  claim if succeeds {
    every at in result { at < @typed.size }
  }

  claim if succeeds {
    every at, typed in @typed { result.has(at) == meaning.has_name(field, typed) }
  }

  field.items().map(name => @find(name, field))
}

// The sections' names have to differ, or two people would get the same sheet.
fn refuse_repeats(sections: [Section]) {
  claim if succeeds {
    meaning.has_no_repeats(sections.map(section => section.heading.value))
  }

  var seen = Map<Text, Size>()
  for index, section in sections {
    invariant every at, done in sections[..index] {
      seen.get(spelling.name_key(done.heading.value)) == at
    }

    first = seen.get_or_insert(spelling.name_key(section.heading.value), index)
    if first != index {
      earlier = sections[first].heading
      person = "{section.kind.name} \"{earlier.value}\""
      fail section.heading.mistake("{person} is already on line {earlier.line}")
    }
  }
}

// Each name gets its section's position, so a repeated one is refused.
fn NameTable.of_headings(noun: Str, sections: [Section]) -> NameTable {
  claim if succeeds {
    result.typed == sections.map(section => section.heading.value)
  }

  refuse_repeats(sections)
  var names = NameTable.new(noun)
  for index, section in sections {
    invariant names.typed == sections[..index].map(done => done.heading.value)

    _ = names.find_or_add(section.heading.value)
  }

  names
}

fn read_minutes(field: Field) -> Minutes {
  if field.value.parse_digits(10) is some(number) and Minutes.of(number) is some(minutes) {
    return minutes
  }

  fail field.mistake("expected a number of minutes, up to {clock.minutes_per_day}")
}

fn read_length(field: Field) -> Length {
  Length.of(read_minutes(field)) else fail field.mistake("this has to be at least 1 minute")
}

fn read_span(text: Str, field: Field) -> Span {
  clock.parse_span(text)
    else fail field.mistake("expected times such as 17:00-18:30, but found \"{text}\"")
}

fn says_none(text: Str) -> Bool { text.equals_no_case_ascii("none") }

fn read_free(section: Section, hours: Span) -> List<Span> {
  claim if succeeds { meaning.gives_free_times(section, hours, result) }

  field = section.optional("free") else return [hours]
  if says_none(field.value) { return [] }

  items = field.items()
  var spans = List<Span>()
  for at, item in items {
    invariant every minute: Int {
      clock.includes(spans, minute)
        == (hours.start <= minute < hours.end and any done in items[..at] {
          clock.parse_span(done) is some(span) and span.start <= minute < span.end
        })
    }

    span = read_span(item, field)

    // This is most likely 5:00 typed for 17:00, which would otherwise lose the whole visit.
    if not span.overlaps(hours) {
      fail field.mistake("{span.text()} is outside the evening's hours, {hours.text()}")
    }

    // The same slip in just the start would make someone free before they can come.
    meant = span.start + clock.minutes_per_day / 2
    if span.start < hours.start < meant < min(span.end, hours.end) {
      advice = "write {clock.time_text(meant)} if that was meant, or the opening time"
      fail field.mistake("{span.text()} starts in the morning: {advice}")
    }

    spans.push(Span { start: max(span.start, hours.start), end: min(span.end, hours.end) })
  }

  clock.merge(spans)
}

// A name that goes in a list can't have a comma of its own.
fn read_name(field: Field) -> Text {
  if field.value.has(',') { fail field.mistake("this name can't have a comma in it") }
  field.value
}

fn read_teacher(
  section: Section,
  hours: Span,
  usual_length: Length,
  edit rooms: NameTable,
) -> Teacher {
  claim (old rooms.typed).is_prefix_of(rooms.typed)
  claim if succeeds {
    meaning.gives_teacher(section, hours, usual_length, rooms.typed, result)
  }

  section.allow_only(["room", "free", "minutes"])
  Teacher {
    name: read_name(section.heading),
    room: RoomId(rooms.find_or_add(read_name(section.required("room")))),
    meeting_length: if section.optional("minutes") is some(field) {
      read_length(field)
    } else {
      usual_length
    },
    free: read_free(section, hours),
  }
}

fn read_teachers(
  sections: [Section],
  hours: Span,
  usual_length: Length,
  edit rooms: NameTable,
) -> List<Teacher> {
  claim if succeeds {
    meaning.gives_teachers(sections, hours, usual_length, rooms.typed, result)
  }

  var teachers = List<Teacher>()
  for at, section in sections {
    invariant meaning.gives_teachers(sections[..at], hours, usual_length, rooms.typed, teachers)

    teachers.push(read_teacher(section, hours, usual_length, edit rooms))
  }

  teachers
}

fn language_ids(names: [Str], edit languages: NameTable) -> List<LanguageId> {
  claim (old languages.typed).is_prefix_of(languages.typed) and result.size == names.size
  claim every at, id in result { meaning.is_named(languages.typed, Int(id), names[at]) }

  var ids = List<LanguageId>()
  for index, name in names {
    invariant (old languages.typed).is_prefix_of(languages.typed) and ids.size == index

    ids.push(LanguageId(languages.find_or_add(name)))
  }

  ids
}

// An "interpreter" line that's typed under a family begins a section, though it wasn't meant to.
const answers = ["yes", "no", "none", "needed"]
const how_to_ask = `a family asks for an interpreter with a "language" line`

fn read_interpreter(section: Section, hours: Span, edit languages: NameTable) -> Interpreter {
  claim (old languages.typed).is_prefix_of(languages.typed)
  claim if succeeds {
    meaning.gives_interpreter(section, hours, languages.typed, result)
  }

  heading = section.heading
  if answers.any(answer => heading.value.equals_no_case_ascii(answer)) {
    fail heading.mistake("\"{heading.value}\" isn't an interpreter's name: {how_to_ask}")
  }

  speaks = section.optional("speaks")
    else fail heading.mistake("this interpreter needs a line for \"speaks\", but {how_to_ask}")
  section.allow_only(["speaks", "free"])
  spoken = speaks.items()
  if spoken.any(name => says_none(name)) {
    fail speaks.mistake(`"none" isn't a language that an interpreter can speak`)
  }

  Interpreter {
    name: read_name(heading),
    languages: language_ids(spoken, edit languages),
    free: read_free(section, hours),
  }
}

fn read_interpreters(
  sections: [Section],
  hours: Span,
  edit languages: NameTable,
) -> List<Interpreter> {
  claim if succeeds {
    meaning.gives_interpreters(sections, hours, languages.typed, result)
  }

  claim if succeeds {
    meaning.has_no_repeats(result.map(interpreter => interpreter.name))
  }

  var interpreters = List<Interpreter>()
  for at, section in sections {
    invariant meaning.gives_interpreters(sections[..at], hours, languages.typed, interpreters)

    interpreters.push(read_interpreter(section, hours, edit languages))
  }

  // This comes last, so that a second "interpreter: yes" isn't reported as just a repeated name.
  refuse_repeats(sections)
  interpreters
}

// Returns the child's name, if this is a line such as "Linh sees: Ms Okafor".
fn child_named_by(field: Field) -> Str? {
  (child, some(verb)) = field.key.cut_last(' ') else return none
  if verb.equals_no_case_ascii("sees") { child } else { none }
}

const family_keys: List<Str> = ["free", "language", "apart from"]

fn read_family(section: Section, hours: Span, edit languages: NameTable) -> Family {
  claim (old languages.typed).is_prefix_of(languages.typed)
  claim if succeeds {
    meaning.gives_family(section, hours, languages.typed, result)
  }

  for field in section.fields {
    if child_named_by(field) is none and not field.has_key_in(family_keys) {
      // A request's key varies with the child, so the message gives its form.
      fail field.unexpected(family_keys + ["CHILD sees"])
    }
  }

  language = section.optional("language").map(field => read_name(field))
  Family {
    name: read_name(section.heading),
    language: if language is some(name) and not says_none(name) {
      LanguageId(languages.find_or_add(name))
    } else {
      none
    },
    free: read_free(section, hours),
  }
}

fn read_requests(section: Section, family: FamilyId, teachers: NameTable) -> List<Request> {
  claim if succeeds { meaning.has_each_once(result) }
  claim if succeeds { meaning.has_one_child_each(result) }
  claim if succeeds {
    every request: Request {
      result.has(request)
        == (request.family == family
          and any field in section.fields { meaning.asks_for(field, teachers.typed, request) })
    }
  }

  var requests = List<Request>(), asked = Set<(Text, TeacherId)>()
  for field in section.fields {
    invariant every request in requests {
      asked.has((spelling.name_key(request.child), request.teacher))
    }

    child = child_named_by(field) else continue
    if child.has(',') {
      fail field.mistake("a child's name can't have a comma in it: write one line for each child")
    }

    names = field.items()
    spec earlier = requests
    for at, name in names {
      invariant every request: Request {
        requests.has(request)
          == (earlier.has(request)
            or (request.family == family and request.child == child and any done in names[..at] {
              meaning.is_named(teachers.typed, Int(request.teacher), done)
            }))
      }

      teacher = TeacherId(teachers.find(name, field))
      if not asked.add((spelling.name_key(child), teacher)) {
        fail field.mistake("{child} already has a request for {name}")
      }

      requests.push(Request { family, child, teacher })
    }
  }

  // If a "family:" line were followed by nothing, its requests were probably left out by mistake.
  if requests.is_empty() {
    fail section.heading.mistake("this family needs a line such as \"Linh sees: Ms Okafor\"")
  }

  requests
}

fn read_separate(
  section: Section,
  family: FamilyId,
  families: NameTable,
) -> List<(FamilyId, FamilyId)> {
  claim if succeeds {
    every pair: (FamilyId, FamilyId) {
      result.has(pair)
        == (pair.0 == family
          and families.typed.get(Int(pair.1)) is some(name)
          and meaning.lists(section, "apart from", name))
    }
  }

  field = section.optional("apart from") else return []
  others = families.find_all(field).map(at => FamilyId(at))
  if others.has(family) { fail field.mistake("a family can't be apart from itself") }
  others.map(other => (family, other))
}

data Households {
  families: List<Family>,
  requests: List<Request>,
  separate: List<(FamilyId, FamilyId)>,
}

fn read_households(
  sections: [Section],
  hours: Span,
  teachers: NameTable,
  edit languages: NameTable,
) -> Households {
  claim (old languages.typed).is_prefix_of(languages.typed)
  claim if succeeds {
    meaning.gives_families(sections, hours, languages.typed, result.families)
  }

  claim if succeeds {
    meaning.gives_requests(sections, teachers.typed, result.requests)
  }

  claim if succeeds { meaning.gives_pairs(sections, result.separate) }
  claim if succeeds {
    meaning.has_no_repeats(result.families.map(family => family.name))
  }

  names = NameTable.of_headings("family", sections)
  var families = List<Family>(), requests = List<Request>()
  var separate = List<(FamilyId, FamilyId)>()
  for index, section in sections {
    invariant meaning.gives_families(sections[..index], hours, languages.typed, families)
    invariant meaning.has_each_once(requests) and meaning.has_one_child_each(requests)
    invariant every request: Request {
      requests.has(request)
        == (Int(request.family) < index and meaning.is_asked(sections, teachers.typed, request))
    }

    invariant every pair: (FamilyId, FamilyId) {
      separate.has(pair)
        == (Int(pair.0) < index and meaning.asks_to_be_apart(sections, pair.0, pair.1))
    }

    families.push(read_family(section, hours, edit languages))
    requests.append(read_requests(section, FamilyId(index), teachers))
    separate.append(read_separate(section, FamilyId(index), names))
  }

  Households { families, requests, separate }
}

// The walks that the file gives, by the rooms' positions, with the lower first.
type Walks = Map<(Size, Size), Minutes>

spec fn is_between(pair: (Size, Size), these: [Size], those: [Size]) -> Bool {
  pair.0 < pair.1
    and ((these.has(pair.0) and those.has(pair.1)) or (these.has(pair.1) and those.has(pair.0)))
}

spec fn is_updated(
  before: Walks,
  after: Walks,
  pair: (Size, Size),
  minutes: Minutes,
  is_named: Bool,
) -> Bool {
  if is_named {
    after.get(pair) == minutes and (before.get(pair) else minutes) == minutes
  } else {
    after.get(pair) == before.get(pair)
  }
}

// Each "walk" section gives the time, both ways, between its "from" rooms and its "to" rooms.
fn read_walk(section: Section, names: NameTable, edit given: Walks) {
  claim if succeeds {
    every b, other in names.typed {
      every a, one in names.typed[..b] {
        if meaning.joins(section, one, other) {
          given.get((a, b)) is some(minutes)
            and meaning.is_minutes(section.heading, minutes)
            and ((old given).get((a, b)) else minutes) == minutes
        } else {
          given.get((a, b)) == (old given).get((a, b))
        }
      }
    }
  }

  section.allow_only(["from", "to"])
  minutes = read_minutes(section.heading)
  from = section.required("from")
  to = section.required("to")
  origins = names.find_all(from)
  destinations = names.find_all(to)
  for i, a in origins {
    invariant every pair: (Size, Size) {
      is_updated(old given, given, pair, minutes, is_between(pair, origins[..i], destinations))
    }

    for j, b in destinations {
      invariant every pair: (Size, Size) {
        is_updated(
          old given,
          given,
          pair,
          minutes,
          is_between(pair, origins[..i], destinations) or is_between(pair, [a], destinations[..j]),
        )
      }

      if a != b and given.get_or_insert((min(a, b), max(a, b)), minutes) != minutes {
        walk = "the walk from {names.typed[a]} to {names.typed[b]}"
        fail section.heading.mistake("{walk} was already given a different time")
      }
    }
  }
}

fn read_rooms(names: NameTable, usual_walk: Minutes, sections: [Section]) -> List<Room> {
  claim if succeeds { result.map(room => room.name) == names.typed }
  claim if succeeds { meaning.gives_walks(sections, usual_walk, result) }

  var given: Walks = Map()
  for at, section in sections {
    invariant every b, other in names.typed {
      every a, one in names.typed[..b] {
        meaning.gives_walk(
          sections[..at],
          usual_walk,
          one,
          other,
          given.get((a, b)) else usual_walk,
        ) and given.has((a, b)) == any done in sections[..at] { meaning.joins(done, one, other) }
      }
    }

    read_walk(section, names, edit given)
  }

  count = names.typed.size
  List.filled_by(count, a => Room {
    name: names.typed[a],
    walks: List.filled_by(count, b => {
      if a == b { 0 } else { given.get((min(a, b), max(a, b))) else usual_walk }
    }),
  })
}

// An interpreter with a teacher's name is taken to be that teacher, who can't do both jobs at once.
fn check_second_jobs(
  sections: [Section],
  interpreters: [Interpreter],
  teachers: [Teacher],
  rooms: [Room],
) {
  claim if succeeds { meaning.second_jobs_are_apart(rooms, teachers, interpreters) }

  for at, interpreter in interpreters {
    for teacher in teachers {
      if not spelling.is_same_name(teacher.name, interpreter.name) { continue }
      walk = rooms[Int(teacher.room)].walks.max() else panic("a room has a walk to itself")
      has_time = teacher.free.all(teaching => {
        interpreter.free.all(helping => {
          teaching.end + walk <= helping.start or helping.end + walk <= teaching.start
        })
      })

      if not has_time {
        gap = walk.with_noun("minute", "minutes")
        advice = "separate \"free\" times for each job, with {gap} between them to walk"
        fail sections[at].heading.mistake("{teacher.name} is also a teacher, so needs {advice}")
      }
    }
  }
}

fn of_kind(sections: [Section], kind: Kind) -> List<Section> {
  claim result == meaning.of_kind(sections, kind)

  sections.filter(section => section.kind == kind)
}

fn only_evening(sections: [Section]) -> Section {
  claim if succeeds { meaning.of_kind(sections, :evening) == [result] }

  found = of_kind(sections, :evening)
  if found.get(1) is some(second) {
    fail second.heading.mistake("a file can have only one evening")
  }

  found.first() else fail Mistake { line: 1, message: "the file has no \"evening:\" section" }
}

fn read_sections(sections: [Section]) -> Evening {
  claim if succeeds { meaning.gives_evening(sections, result) }
  claim if succeeds { meaning.offers_nobody_twice(result) }

  settings = only_evening(sections)
  settings.allow_only(["hours", "minutes", "walking", "step", "separation", "arrive early"])
  hours_field = settings.required("hours")
  hours = read_span(hours_field.value, hours_field)
  usual_length = read_length(settings.required("minutes"))
  usual_walk = read_minutes(settings.required("walking"))
  step = settings.optional("step").map(field => read_length(field)) else 1
  separation =
    settings.optional("separation").map(field => read_minutes(field)) else default_separation
  arrive_early = settings.optional("arrive early").map(field => read_minutes(field))

  teacher_sections = of_kind(sections, :teacher)
  teacher_names = NameTable.of_headings("teacher", teacher_sections)
  var room_names = NameTable.new("teacher's room"), languages = NameTable.new("language")
  teachers = read_teachers(teacher_sections, hours, usual_length, edit room_names)
  rooms = read_rooms(room_names, usual_walk, of_kind(sections, :walk))
  interpreters = read_interpreters(of_kind(sections, :interpreter), hours, edit languages)
  check_second_jobs(of_kind(sections, :interpreter), interpreters, teachers, rooms)
  spec spoken = languages.typed
  Households { families, requests, separate } =
    read_households(of_kind(sections, :family), hours, teacher_names, edit languages)
  proof more_languages(
    meaning.of_kind(sections, :interpreter),
    hours,
    spoken,
    languages.typed,
    interpreters,
  )
  proof has_no_repeats(room_names)
  proof has_no_repeats(languages)
  prove teachers.map(teacher => teacher.name) == teacher_names.typed
  prove meaning.gives_minutes(settings, "step", 1, step)
  prove meaning.gives_minutes(settings, "separation", 5, separation)
  prove meaning.line(settings, "minutes")?.value.parse_digits(10) is some(n) and n == usual_length
  prove meaning.line(settings, "walking")?.value.parse_digits(10) is some(m) and m == usual_walk

  Evening {
    title: settings.heading.value,
    hours,
    step,
    separation,
    arrive_early,
    rooms,
    languages: languages.typed,
    teachers,
    interpreters,
    families,
    requests,
    separate,
  }
}

pub fn read_evening(file: [u8]) -> Evening {
  claim if succeeds {
    outline.parse(file) returns sections and meaning.gives_evening(sections, result)
  }

  claim if succeeds { meaning.offers_nobody_twice(result) }

  read_sections(outline.parse(file))
}

proof fn has_no_repeats(names: NameTable) { claim meaning.has_no_repeats(names.typed) }

// A family can add a language that nobody speaks, which leaves the interpreters' as they were.
proof fn more_languages(
  sections: [Section],
  hours: Span,
  before: [Text],
  after: [Text],
  interpreters: [Interpreter],
) {
  require before.is_prefix_of(after)
  require meaning.gives_interpreters(sections, hours, before, interpreters)

  claim meaning.gives_interpreters(sections, hours, after, interpreters)
}
