import random
import unicode
import ./evening { Family, FamilyId, LanguageId, Request, Room, RoomId, Teacher, TeacherId }
import ./samples

// The first five lines of each file below.
const settings = "evening: Spring\nhours: 17:00-19:00\nminutes: 10\nwalking: 3\n\n"

const three_teachers = """
  teacher: Ms Okafor
    room: A1
  teacher: Mr Bell
    room: Gym
    minutes: 15
    free: 18:00-20:00, 17:00-17:20, 17:20-17:30
  teacher: Dr Sato
    room: A2
    free: none

  """

fn span(text: Str) -> Span { clock.parse_span(text) else panic("not a span") }

test "reads teachers, with their free times joined and cut to the evening" {
  read = read_evening(settings + three_teachers)
  expect (read.title, read.hours, read.step, read.separation)
    == ("Spring", span("17:00-19:00"), 1, 5)
  expect read.teachers == [
    Teacher { name: "Ms Okafor", room: RoomId(0), meeting_length: 10, free: [read.hours] },
    Teacher {
      name: "Mr Bell",
      room: RoomId(1),
      meeting_length: 15,
      free: [span("17:00-17:30"), span("18:00-19:00")],
    },
    Teacher { name: "Dr Sato", room: RoomId(2), meeting_length: 10, free: [] },
  ]
}

test "reads the optional settings" {
  read = read_evening(settings + "step: 5\nseparation: 0")
  expect (read.step, read.separation) == (5, 0)
}

test "reads how early to arrive, where 0 isn't the same as no line" {
  minutes = each(0, 15, 1440)
  expect read_evening(settings + "Arrive Early: {minutes}").arrive_early == minutes
  expect read_evening(settings).arrive_early is none
}

test "a walk holds both ways, and other rooms are the usual walk apart" {
  read = read_evening(settings + "walk: 1\nfrom: A1, A2\nto: a2, a1\n" + three_teachers)
  expect read.rooms == [
    Room { name: "A1", walks: [0, 3, 1] },
    Room { name: "Gym", walks: [3, 0, 3] },
    Room { name: "A2", walks: [1, 3, 0] },
  ]

  one_way = read_evening(settings + "walk: 7\nfrom: Gym\nto: A1\n" + three_teachers)
  expect one_way.rooms.map(room => room.walks) == [[0, 7, 3], [7, 0, 3], [3, 3, 0]]
}

test "reads families, their requests and their needs" {
  people = """
    family: Haddad
      language: arabic
      apart from: DIAZ
      Nour sees: ms okafor, Mr Bell
      Sami Jr sees: Ms Okafor
    family: Diaz
      free: 18:00-18:30
      Ana sees: Dr Sato
    interpreter: Amal
      speaks: French, Arabic
    """
  read = read_evening(settings + three_teachers + people)
  expect read.languages == ["French", "Arabic"]
  expect read.interpreters
    == [Interpreter { name: "Amal", languages: [LanguageId(0), LanguageId(1)], free: [read.hours] }]
  expect read.families == [
    Family { name: "Haddad", language: LanguageId(1), free: [read.hours] },
    Family { name: "Diaz", language: none, free: [span("18:00-18:30")] },
  ]
  expect read.requests == [
    Request { family: FamilyId(0), child: "Nour", teacher: TeacherId(0) },
    Request { family: FamilyId(0), child: "Nour", teacher: TeacherId(1) },
    Request { family: FamilyId(0), child: "Sami Jr", teacher: TeacherId(0) },
    Request { family: FamilyId(1), child: "Ana", teacher: TeacherId(2) },
  ]
  expect read.separate == [(FamilyId(0), FamilyId(1))]
}

// The lines go between the settings and the teachers, so the first of them is line 6.
fn mistake_in(lines: Str) -> Text {
  _ = read_evening("{settings}{lines}\n{three_teachers}") catch e { return "{e.line}: {e.message}" }
  "accepted"
}

test "mistakes in the settings, rooms and staff" {
  expect read_evening("") fails Mistake { line: 1, message: `the file has no "evening:" section` }
  expect mistake_in("evening: Again") == "6: a file can have only one evening"
  expect mistake_in("step: 0") == "6: this has to be at least 1 minute"
  expect mistake_in("separation: {each("-1", "1441", "ten", "99999999999999999999")}")
    == "6: expected a number of minutes, up to 1440"
  expect mistake_in("teacher: MR BELL\nroom: A1") == `10: teacher "MR BELL" is already on line 6`
  expect mistake_in("teacher: Cole, J\nroom: A1") == "6: this name can't have a comma in it"
  expect mistake_in("interpreter: Amal, Rosa\nspeaks: Urdu")
    == "6: this name can't have a comma in it"
  expect mistake_in("teacher: Cole") == `6: this teacher needs a line for "room"`
  expect mistake_in("walk: 2\nfrom: A1\nto: A9") == `8: there's no teacher's room called "A9"`
  expect mistake_in("walk: 2\nfrom: A1\nto: A2\nwalk: 4\nfrom: A2\nto: A1")
    == "9: the walk from A2 to A1 was already given a different time"
}

test "mistakes in how early to arrive" {
  expect mistake_in("arrive early: {each("-1", "1441", "15 min", "7.5", "none")}")
    == "6: expected a number of minutes, up to 1440"
  expect mistake_in("arrive early: 15\narrive early: 15")
    == `7: "arrive early" was already given on line 6`
  expect mistake_in("arrive: 15")
    == `6: expected one of hours, minutes, walking, step, separation, arrive early, but found "arrive"`
}

test "mistakes in a family" {
  diaz = "family: Diaz\nAna sees: Mr Bell\n"
  expect mistake_in(diaz) == "accepted"
  expect mistake_in(diaz + diaz) == `8: family "Diaz" is already on line 6`
  expect mistake_in("family: Diaz") == `6: this family needs a line such as "Linh sees: Ms Okafor"`
  expect mistake_in(diaz + "Leo sees: Mr Bel") == `8: there's no teacher called "Mr Bel"`
  expect mistake_in(diaz + "ana sees: Mr Bell") == "8: ana already has a request for Mr Bell"
  expect mistake_in(diaz + "apart from: Dias") == `8: there's no family called "Dias"`
  expect mistake_in(diaz + "apart from: Diaz") == "8: a family can't be apart from itself"
  expect mistake_in(diaz + "apart: Cole")
    == `8: expected one of free, language, apart from, CHILD sees, but found "apart"`
  expect mistake_in(diaz + "free: 5-6") == `8: expected times such as 17:00-18:30, but found "5-6"`
  expect mistake_in(diaz + "free: 5:00-6:00")
    == "8: 05:00-06:00 is outside the evening's hours, 17:00-19:00"
}

test "no line makes the reader panic" (line: Text) { _ = mistake_in(line) }

test "a line after a carriage return or a word processor's line break isn't lost" {
  line_break = each("\r", "\u{B}", "\u{2028}")
  people = "family: Jo\nEl sees: Mr Bell\n# twins{line_break}Al sees: Mr Bell\n"
    + "family: Sam{line_break}apart from: Jo\nEl sees: Ms Okafor"
  read = read_evening(settings + three_teachers + people)
  expect read.separate == [(FamilyId(1), FamilyId(0))]
  expect read.requests.map(request => request.child) == ["El", "Al", "El"]
}

// All that Unicode counts as the end of a line.
const line_breaks = ["\n", "\r\n", "\r", "\u{B}", "\u{C}", "\u{85}", "\u{2028}", "\u{2029}"]

test "a file gives the same evening however each of its lines ends" (seed: u32) {
  file = samples.random_file(seed)
  var rng = random.new(seed), retyped = ""
  for line in file.lines().flat_map(line => ["# A comment", line]) {
    retyped += line + line_breaks[rng.below(line_breaks.size)]
  }

  expect read_evening(retyped) == read_evening(file)
}

test "an invisible character doesn't make a second room, language or teacher" {
  unseen = each("\u{200B}", "\u{AD}", "\u{FEFF}")
  people = "teacher: Cox\nroom: Gym{unseen}\nwalk: 8\nfrom: Gym\nto: A1\n"
    + "interpreter: Amal\nspeaks: Arabic\nfamily: Haddad\nlanguage: Arabic{unseen}\nNour sees: Cox"
  read = read_evening(settings + three_teachers + people)
  expect read.walk(read.teachers[0].room, read.teachers[3].room) == 8
  expect read.families[0].language == read.interpreters[0].languages[0]
  expect mistake_in("teacher: Mr Bell{unseen}\nroom: A1")
    == `10: teacher "Mr Bell" is already on line 6`
}

const invisible_ranges =
  unicode.property_ranges("Default_Ignorable_Code_Point") else panic("Unicode has this property")

// A range is drawn first, since one of unassigned codes would otherwise crowd out the rest.
fn random_invisible(edit rng: random.Rng) -> Char {
  at = 2 * rng.below(invisible_ranges.size / 2)
  code = rng.between(invisible_ranges[at], invisible_ranges[at + 1])
  Char.of(u32(code)) else panic("the ranges hold only characters")
}

// What the search is given, without the names.
fn unnamed(take evening: Evening) -> Evening {
  evening.title = ""
  for edit room in evening.rooms { room.name = "" }
  for edit language in evening.languages { language = "" }
  for edit teacher in evening.teachers { teacher.name = "" }
  for edit interpreter in evening.interpreters { interpreter.name = "" }
  for edit family in evening.families { family.name = "" }
  for edit request in evening.requests { request.child = "" }
  evening
}

test "invisible characters change nothing about an evening, wherever they are" (seed: u32) {
  file = samples.random_file(seed).replace("R", "Ř").replace("T", "Ť").replace("Arabic", "عربي")
  var rng = random.new(seed), pasted = ""
  for character in file.chars {
    while rng.chance(0.2) { pasted.push_char(random_invisible(edit rng)) }
    pasted.push_char(character)
  }

  expect unnamed(read_evening(pasted)) == unnamed(read_evening(file))
}

test "how its apostrophes are typed changes nothing about an evening" (seed: u32) {
  file = samples.file_with_apostrophes(seed)
  pasted = samples.with_any_apostrophes(file, seed)
  expect unnamed(read_evening(pasted)) == unnamed(read_evening(file))
}

test "another apostrophe never makes a second person or request" {
  (one, other) = ("O{each("'", "‘", "’")}Neil", "O{each("'", "‘", "’")}Neil")
  lines = each(
    "teacher: {one}\nroom: A1\nteacher: {other}\nroom: A1",
    "interpreter: {one}\nspeaks: Urdu\ninterpreter: {other}\nspeaks: Urdu",
    "family: {one}\nAna sees: Mr Bell\nfamily: {other}\nAna sees: Mr Bell",
    "family: Jo\n{one} sees: Mr Bell\n{other} sees: Mr Bell",
  )
  expect mistake_in(lines).starts_with("8: ") and mistake_in(lines).contains("already")
}

test "a teacher who also interprets can't be offered for both jobs at once" {
  both = "interpreter: mr bell\nspeaks: Urdu"
  refusal = "6: Mr Bell is also a teacher, so needs separate \"free\" times for each job, "
    + "with 3 minutes between them to walk"
  expect mistake_in(both) == refusal

  // He teaches until 17:30, and again from 18:00.
  expect mistake_in("{both}\nfree: {each("17:32-17:57", "17:33-17:58")}") == refusal
  expect mistake_in("{both}\nfree: 17:33-17:57") == "accepted"
}

// Each takes three lines.
const free_people = [
  "teacher: Cox\nroom: A1\nminutes: 5",
  "interpreter: Amal\nspeaks: Urdu\n",
  "family: Jo\nAna sees: Bell\n",
]

// The free times are on line 10.
fn file_with(hours: Str, person: Str, free: Str) -> Text {
  "evening: Spring\nhours: {hours}\nminutes: 10\nwalking: 3\nteacher: Bell\nroom: A1\n"
    + "{person}\nfree: {free}"
}

test "a start that's typed on the 12-hour clock never makes anyone free for longer" (seed: u32) {
  noon = 12 * 60
  var rng = random.new(seed)
  opens = rng.between(noon, 22 * 60)
  hours = Span { start: opens, end: opens + rng.between(1, 120) }
  start = rng.between(max(opens - 30, noon), hours.end - 1)
  meant = Span { start, end: rng.between(max(start, opens) + 1, 24 * 60) }
  slip = Span { ..meant, start: start - noon }
  person = free_people[rng.below(3)]
  earlier = if rng.chance(0.5) { Span { ..hours, end: opens + 1 }.text() + ", " } else { "" }
  read = read_evening(file_with(hours.text(), person, earlier + slip.text())) catch e {
    expect start > opens and e.line == 10 and e.message.contains(clock.time_text(start))
    return
  }

  expect read == read_evening(file_with(hours.text(), person, earlier + meant.text()))
}

fn is_accepted(hours: Str, free: Str) -> Bool {
  _ = read_evening(file_with(hours, free_people[2], free)) catch _ { return false }
  true
}

test is_accepted {
  "17:00-19:00", "9:00-18:30"  => true
  "17:00-19:00", "00:00-24:00" => true
  "17:00-19:00", "5:00-18:30"  => true
  "17:00-19:00", "5:01-18:30"  => false
  "17:00-19:00", "6:29-18:30"  => false
  "17:00-19:00", "6:30-18:30"  => true
  "17:00-19:00", "6:59-20:00"  => false
  "17:00-19:00", "7:00-20:00"  => true
  "5:30-19:00", "5:30-18:30"   => true
  "5:30-19:00", "5:29-18:30"   => false
}

test "wherever families ask with an \"interpreter\" line, the first is told how to ask" (
  seed: u32,
) {
  var rng = random.new(seed), lines = samples.random_file(seed).lines().map(line => "{line}")
  answer = each("yes", "No", "NONE", "nEEded", "Arabic")
  has_speaks = answer != "Arabic" and rng.chance(0.5)
  asking = "interpreter: {answer}" + if has_speaks { "\nspeaks: Arabic" } else { "" }
  families = lines.find_where(line => line.starts_with("family")) else panic("it has a family")
  at = rng.between(families + 1, lines.size)
  if rng.chance(0.5) { lines.insert(rng.between(at, lines.size), asking) }
  lines.insert(at, asking)
  _ = read_evening(lines.join("\n")) catch e {
    expect e.line == at + 1 and e.message.contains(`asks for an interpreter with a "language" line`)
    return
  }

  panic("accepted {asking}")
}

test "only an interpreter's whole name is taken for an answer" {
  expect mistake_in("interpreter: {each("Noor", "Yes Minh", "not needed")}\nspeaks: Urdu")
    == "accepted"
  expect mistake_in("teacher: No\nroom: A1\nfamily: Yes\nAna sees: No") == "accepted"
}
