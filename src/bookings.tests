import ./changes
import ./planner
import ./reader
import ./samples

fn read(list: [u8]) -> List<Line> {
  read_list(list, samples.small_evening("family: Jo\nAna sees: A, B"))
}

fn mistake_in(list: [u8]) -> Text {
  _ = read(list) catch e { return "{e.line}: {e.message}" }
  "accepted"
}

test "a list reads back as it was printed" (seed: u32) {
  schedule = planner.plan(samples.random_evening(seed), rounds: 0)
  expect read_list(list_text(schedule), schedule.evening) == lines_of(schedule)
}

test "so does one whose names look like other parts of the list" {
  name = each("unmet", "bookings", "#4", "17.00-17.10", "حداد", "می\u{200C}ر", "A，B")
  file = "evening: {name}: 1, 2\nhours: 23:50-24:00\nminutes: 10\nwalking: 0\n"
    + "teacher: T {name}\nroom: {name}\ninterpreter: {name}\nspeaks: Urdu\n"
    + "family: {name}\nlanguage: Urdu\nA {name} sees: T {name}\nBo sees: T {name}"
  schedule = planner.plan(reader.read_evening(file))
  expect read_list(list_text(schedule), schedule.evening) == lines_of(schedule)
}

test "a list can be typed as untidily as the evening's file" {
  typed = [
    "\u{FEFF}# Sent on Monday",
    " BOOKINGS :sample",
    "",
    "\t9:00 – 9:10,JO ,  a\u{200B}na, b, Room\u{A0}#4,Amal  Karim",
    "Unmet, Kim, Bo, A",
  ]
  meeting = Meeting {
    time: Span { start: 540, end: 550 },
    room: "Room #4",
    interpreter: "Amal Karim",
  }

  expect read(typed.join(each("\n", "\r\n", "\r", "\u{C}", "\u{2028}"))) == [
    Line {
      names: Names { family: "JO", child: "ana", teacher: "b" },
      request: RequestId(1),
      meeting,
    },
    Line {
      names: Names { family: "Kim", child: "Bo", teacher: "A" },
      request: none,
      meeting: none,
    },
  ]
}

test "a list with other apostrophes keeps every meeting, and has no changes" (seed: u32) {
  evening = reader.read_evening(samples.file_with_apostrophes(seed))
  first = planner.plan(evening, rounds: 0)
  sent = read_list(samples.with_any_apostrophes(list_text(first), seed), evening)
  again = planner.plan(evening, 0, sent)
  expect again.kept.size == first.appointments.size and changes.since(sent, again) == []
}

test "a list begins with this evening's title" {
  missing = `the list has to begin with "bookings: Sample"`
  expect mistake_in(each("", "# Nothing\n\n", "bookings:", "evening: Sample")) == "1: {missing}"
  expect mistake_in("\n{each("unmet, Jo, Ana, A", "17:00-17:10, Jo, Ana, A, A")}") == "2: {missing}"
  expect mistake_in("bookings: Autumn")
    == `1: this list is for "Autumn", but the evening is "Sample"`
  expect read("bookings: Sample") == []
}

test "a line of any other form is a mistake" {
  line = each(
    "unmet, Jo, Ana",
    "unmet, Jo, Ana, A, A",
    "unmet, Jo, , A",
    "17:00-17:10, Jo, Ana, A",
    "17:00-17:10, Jo, Ana, A, A,",
    "17:00-17:10, Jo, Ana, A, A, Amal, Rosa",
    "17:10-17:00, Jo, Ana, A, A",
    "17:00, Jo, Ana, A, A",
    "bookings: Sample",
  )
  expect mistake_in("bookings: Sample\n\n{line}") == "3: expected {line_forms}"
  expect mistake_in("bookings: Sample\n17:00-17:10, Jo, Ana, A, A # moved")
    .starts_with("2: a comment")
  expect mistake_in(concat(["bookings: Sample\nunmet, Mu", [0xF1], "oz, Ana, A"]))
    == "2: the file has to be saved as UTF-8"
}

test "two lines for one request are a mistake, even if it has been withdrawn" {
  family = each("Jo", "Kim")
  expect mistake_in("bookings: Sample\n17:00-17:10, {family}, Ana, A, A\nunmet, {family}, ANA, a")
    == "3: this request is already on line 2"
}

test "no line makes the list's reader panic" (line: Text) {
  _ = mistake_in("bookings: Sample\n{line}")
}

test "a comment in a list is never taken for a section's heading" {
  expect mistake_in("bookings: Sample\n# family: Jo\nunmet, Jo, Ana, A") == "accepted"
}
