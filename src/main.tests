// These tests run the real main on a simulated machine.
import server/scenarios { CommandResult, run_command, write_file }

// An evening's file. `sections` begins on line 5, or on line 6 with `arrive_early`.
fn spring(sections: Str, hours: Str = "17:00-19:00", arrive_early: Int? = none) -> Text {
  arriving = arrive_early.map(minutes => "arrive early: {minutes}\n") else ""
  "evening: Spring\nhours: {hours}\nminutes: 10\nwalking: 3\n{arriving}{sections}"
}

fn with_tool(scene: fn()) { scenarios.run(main, autostart: false, scene) }

// Inside `with_tool`, runs the command on an evening, with these lines as the list that's kept.
fn run_keeping(sent: [Str], options: Str, evening: Str) -> CommandResult {
  write_file("sent.txt", sent.join("\n"))
  run_command("- --keep sent.txt {options}", input: evening)
}

// Each of these runs the command once, and calls `with_tool` itself.

fn expect_printed(options: Str, evening: Str, printed: Str) {
  with_tool(() => {
    expect run_command("- {options}", input: evening) == CommandResult { stdout: printed }
  })
}

fn expect_printed_keeping(sent: [Str], options: Str, evening: Str, printed: Str) {
  with_tool(() => {
    expect run_keeping(sent, options, evening) == CommandResult { stdout: printed }
  })
}

fn expect_refusal(evening: Str, message: Str) {
  with_tool(() => {
    expect run_command("-", input: evening)
      == CommandResult { exit_code: 1, stderr: "-: {message}\n" }
  })
}

fn expect_changes(sent: [Str], evening: Str, rows: [Str]) {
  options = "--only changes{each("", " --rounds 0")}"
  expect_printed_keeping(sent, options, evening, "Spring\nChanges\n=======\n{rows.join("\n")}\n")
}

const one_family =
  spring("teacher: Bell\nroom: A1\nfamily: Diaz\nAna sees: Bell", hours: "17:00-17:10")

const summary = "Spring\nSummary\n=======\nRequests booked: 1 of 1\nFamilies coming: 1 of 1\n"
const unmet = "Spring\nRequests that need another day\n==============================\nNone.\n"

const slip = """
  Spring
  Family slip: Diaz
  =================
  Time         Room  Teacher  Child
  17:00-17:10  A1    Bell     Ana

  """

const door_list = """
  Spring
  Door list: Bell, A1
  ===================
  Time         Child  Family
  17:00-17:10  Ana    Diaz

  """

// The machine has that evening in a file called "in".
fn with_one_family(scene: fn()) {
  with_tool(() => {
    write_file("in", one_family)
    scene()
  })
}

fn expect_wrong_usage(command: Str, message: Str) {
  result = run_command(command, input: one_family)
  expect (result.exit_code, result.stdout) == (2, "") and result.stderr.contains(message)
}

test "prints every sheet, or one kind" with scenarios {
  with_one_family(() => {
    all = [summary, unmet, slip, door_list]
    expect run_command("in") == CommandResult { stdout: all.join("\n") }
    expect run_command("in --pages") == CommandResult { stdout: all.join("\u{C}") }
    expect run_command("in --only doors") == CommandResult { stdout: door_list }
    expect run_command("in --only interpreters") == CommandResult {}
    expect run_command("- --only slips", input: one_family) == CommandResult { stdout: slip }
  })
}

test "each failure has its exit code, and prints no sheets" with scenarios {
  with_one_family(() => {
    write_file("typo", one_family + "\nLeo sees: Mr Bel")
    expect run_command("typo") == CommandResult {
      exit_code: 1,
      stderr: "typo: line 9: there's no teacher called \"Mr Bel\"\n",
    }

    expect run_command("absent")
      == CommandResult { exit_code: 2, stderr: "absent: no such file or folder\n" }
    expect run_command("in --only menus").exit_code == 2
    expect run_command("").exit_code == 2
  })
}

test "separate households get a meeting each, though one alone could have three" with scenarios {
  sections = """
    teacher: Ms Okafor
      room: A1
    family: Jo
      apart from: Sam
      Ana sees: Ms Okafor
      Leo sees: Ms Okafor
      Mia sees: Ms Okafor
    family: Sam
      Ana sees: Ms Okafor
    """
  options = "--only summary{each("", " --rounds 0", " --rounds 1")}"
  expect_printed(
    options,
    spring(sections, hours: "17:00-17:30"),
    "Spring\nSummary\n=======\nRequests booked: 2 of 4\nFamilies coming: 2 of 2\n",
  )
}

test "a family gives up two meetings to free the interpreter for another's one" with scenarios {
  file = """
    evening: Spring
      hours: 17:00-17:30
      minutes: 10
      walking: 0
    teacher: Ms Okafor
      room: A1
      free: 17:00-17:10
    teacher: Mr Bell
      room: A2
      free: 17:10-17:20
    teacher: Mrs Ito
      room: A3
      free: 17:20-17:30
    teacher: Dr Sato
      room: Lab
      minutes: 20
      free: 17:10-17:30
    interpreter: Amal
      speaks: Arabic, French
    family: Haddad
      language: Arabic
      Nour sees: Ms Okafor, Mr Bell, Mrs Ito
    family: Diallo
      language: French
      Awa sees: Dr Sato
    """
  given_up = """
    Spring
    Requests that need another day
    ==============================
    Family  Child  Teacher  Interpreter for  Why
    Haddad  Nour   Mr Bell  Arabic           the interpreters are booked or away whenever both can meet
    Haddad  Nour   Mrs Ito  Arabic           the interpreters are booked or away whenever both can meet

    """
  options = "--only unmet{each("", " --rounds 0")}"
  expect_printed(options, file, given_up)
}

test "5:30 typed for 17:30 is refused" with scenarios {
  sections = """
    teacher: Ms Okafor
      room: A1
    family: Jo
      free: 5:30-18:30
      Ana sees: Ms Okafor
    """
  expect_refusal(
    spring(sections),
    "line 8: 05:30-18:30 starts in the morning: write 17:30 if that was meant, or the opening time",
  )
}

test "a comment after a room's name doesn't make a new room" with scenarios {
  sections = """
    teacher: Ms Okafor
      room: A1
    teacher: Mr Bell
      room: Gym # moved
    teacher: Coach Reid
      room: Gym
    walk: 8
      from: Gym
      to: A1
    family: Jo
      Ana sees: Ms Okafor, Mr Bell
    """
  expect_refusal(
    spring(sections),
    `line 8: a comment needs its own line, and any other "#" a digit after it`,
  )
}

test "room numbers, comment lines and times from the morning are accepted" with scenarios {
  file = """
    evening: Spring
      hours: 17:00-19:00
      minutes: 10
      walking: 3
      # moved # twice
    teacher: Ms Okafor
      room: Room #4
      free: 9:00-17:10
    teacher: Mr Bell
      room: Room #5
      free: 00:00-24:00
    family: Jo
      free: 5:00-17:23
      Ana sees: Ms Okafor, Mr Bell
    """
  printed = """
    Spring
    Family slip: Jo
    ===============
    Time         Room     Teacher    Child  Then
    17:00-17:10  Room #4  Ms Okafor  Ana    3 min walk
    17:13-17:23  Room #5  Mr Bell    Ana

    """
  expect_printed("--only slips", file, printed)
}

test "a family whose language is none is booked without an interpreter" with scenarios {
  sections = """
    teacher: Ms Okafor
      room: A1
    family: Jo
      language: None
      free: 17:30-17:40
      Ana sees: Ms Okafor
    """
  printed = """
    Spring
    Family slip: Jo
    ===============
    Time         Room  Teacher    Child
    17:30-17:40  A1    Ms Okafor  Ana

    """
  expect_printed("--only slips", spring(sections), printed)
}

test "an interpreter can't speak none" with scenarios {
  sections = """
    teacher: Ms Okafor
      room: A1
    interpreter: Amal
      speaks: {each("Arabic, none", "NONE")}
    family: Jo
      Ana sees: Ms Okafor
    """
  expect_refusal(spring(sections), `line 8: "none" isn't a language that an interpreter can speak`)
}

test "two children on one line are refused" with scenarios {
  sections = """
    teacher: Ms Okafor
      room: A1
    family: Jo
      {each("Ana, Leo", "Ana,Leo", "Ana,")} sees: Ms Okafor
    """
  expect_refusal(
    spring(sections),
    "line 8: a child's name can't have a comma in it: write one line for each child",
  )
}

test "the list of bookings has a line for each request, in the file's order" with scenarios {
  sections = """
    teacher: Ms Okafor
      room: A1
      free: 17:00-17:20
    teacher: Mr Bell
      room: A2
      free: 17:20-17:30
    interpreter: Amal
      speaks: Arabic
    family: Jo
      free: 17:10-17:20
      Ana sees: Mr Bell
      Ana sees: Ms Okafor
    family: Haddad
      free: 17:00-17:10
      language: Arabic
      Nour sees: Ms Okafor
    """
  list = """
    bookings: Spring
    unmet, Jo, Ana, Mr Bell
    17:10-17:20, Jo, Ana, Ms Okafor, A1
    17:00-17:10, Haddad, Nour, Ms Okafor, A1, Amal

    """
  expect_printed("--only bookings", spring(sections, hours: "17:00-17:30"), list)
}

test "a meeting between a separate household's kept ones is booked afresh" with scenarios {
  sections = """
    teacher: Ms Okafor
      room: A1
    teacher: Mr Bell
      room: A2
    teacher: Mrs Ito
      room: A3
    family: Sam
      apart from: Jo
      Ana sees: Mr Bell
    family: Jo
      Ana sees: Ms Okafor
      Ana sees: Mrs Ito
    """
  sent = [
    "bookings: Spring",
    "17:00-17:10, Jo, Ana, Ms Okafor, A1",
    "17:20-17:30, Jo, Ana, Mrs Ito, A3",
    "17:10-17:20, Sam, Ana, Mr Bell, A2",
  ]
  list = """
    bookings: Spring
    17:35-17:45, Sam, Ana, Mr Bell, A2
    17:00-17:10, Jo, Ana, Ms Okafor, A1
    17:20-17:30, Jo, Ana, Mrs Ito, A3

    """
  options = "--only bookings{each("", " --rounds 0")}"
  expect_printed_keeping(sent, options, spring(sections, hours: "17:00-17:45"), list)
}

test "a mistake in the list names it and its line, and prints no sheets" with scenarios {
  evening = spring("teacher: Ms Okafor\nroom: A1\nfamily: Jo\nAna sees: Ms Okafor")
  twice = ["bookings: Spring", "17:00-17:10, Jo, Ana, Ms Okafor, A1", "unmet, jo, Ana, Ms Okafor"]
  with_tool(() => {
    expect run_keeping([], "", evening) == CommandResult {
      exit_code: 1,
      stderr: "sent.txt: line 1: the list has to begin with \"bookings: Spring\"\n",
    }

    expect run_keeping(twice, "", evening) == CommandResult {
      exit_code: 1,
      stderr: "sent.txt: line 3: this request is already on line 2\n",
    }
  })
}

test "the list has to be readable, and only one input can be standard input" with scenarios {
  list = "bookings: Spring\n17:00-17:10, Diaz, Ana, Bell, A1\n"
  with_one_family(() => {
    expect run_command("in --keep - --only bookings", input: list) == CommandResult { stdout: list }
    expect_wrong_usage("in --keep absent", "absent: no such file or folder")
    expect_wrong_usage("- --keep -", "can't both be standard input")
  })
}

test "Changes follows the unmet list, and needs a list to compare with" with scenarios {
  sent = ["bookings: Spring", "17:00-17:10, Diaz, Ana, Bell, A1"]
  no_changes = "Spring\nChanges\n=======\nNone.\n"
  with_one_family(() => {
    expect run_keeping(sent, "", one_family)
      == CommandResult { stdout: [summary, unmet, no_changes, slip, door_list].join("\n") }
    expect_wrong_usage("in --only changes", "--only changes needs --keep")
  })
}

test "kept meetings don't move for a wait or a newcomer, and their case is no change"
    with scenarios {
  sections = """
    teacher: Ms Okafor
      room: A1
      free: 17:00-17:20
    teacher: Mr Bell
      room: A2
    family: Lee
      Min sees: Ms Okafor
    family: Jo
      Ana sees: Ms Okafor
      Ana sees: Mr Bell
      Leo sees: Ms Okafor
    """
  sent = [
    "# sent on Monday",
    "bookings: spring",
    "",
    "17:00-17:10, JO, leo, ms okafor, a1",
    "  17:10-17:20,Jo,Ana,Ms Okafor,A1",
    "18:47-18:57, Jo, Ana, Mr Bell, A2",
  ]
  expect_changes(sent, spring(sections), [
    "Family  Child  Teacher    Was  Now",
    "Lee     Min    Ms Okafor  -    unmet",
  ])
}

test "an interpreter who has left is replaced by the first who isn't promised" with scenarios {
  sections = """
    teacher: Ms Okafor
      room: A1
    teacher: Mr Bell
      room: A2
    interpreter: Rosa
      speaks: Arabic
    interpreter: Samir
      speaks: Arabic
    interpreter: Dina
      speaks: Arabic
    family: Haddad
      language: Arabic
      Nour sees: Ms Okafor
    family: Saleh
      language: Arabic
      Omar sees: Mr Bell
    """
  sent = [
    "bookings: Spring",
    "17:30-17:40, Haddad, Nour, Ms Okafor, A1, Amal",
    "17:30-17:40, Saleh, Omar, Mr Bell, A2, Rosa",
  ]
  expect_changes(sent, spring(sections), [
    "Family  Child  Teacher    Was                       Now",
    "Haddad  Nour   Ms Okafor  17:30-17:40 A1 with Amal  17:30-17:40 A1 with Samir",
  ])
}

test "when a teacher changes room, only a meeting that's now too far away moves" with scenarios {
  sections = """
    teacher: Ms Okafor
      room: A1
    walk: 8
      from: Gym
      to: A1
    teacher: Mr Bell
      room: Gym
    family: Jo
      Ana sees: Mr Bell
      Ana sees: Ms Okafor
    family: Kim
      Bo sees: Mr Bell
    """
  sent = [
    "bookings: Spring",
    "17:00-17:10, Jo, Ana, Mr Bell, A2",
    "17:13-17:23, Jo, Ana, Ms Okafor, A1",
    "17:10-17:20, Kim, Bo, Mr Bell, A2",
  ]
  expect_changes(sent, spring(sections, hours: "17:00-17:41"), [
    "Family  Child  Teacher  Was             Now",
    "Jo      Ana    Mr Bell  17:00-17:10 A2  17:31-17:41 Gym",
    "Kim     Bo     Mr Bell  17:10-17:20 A2  17:10-17:20 Gym",
  ])
}

test "rows follow the file, and then withdrawn lines follow the list and its spelling"
    with scenarios {
  sections = """
    teacher: Ms Okafor
      room: A1
    family: Jo
      free: 17:00-17:10
      Ana sees: Ms Okafor
    family: Kim
      free: none
      Bo sees: Ms Okafor
    """
  sent = [
    "bookings: Spring",
    "unmet, ZED, al, ms okafor",
    "17:10-17:20, KIM, bo, ms okafor, a1",
    "9:00 - 9:10, jo, Ana, Gone, B2, Amal",
    "unmet, JO, ANA, MS OKAFOR",
  ]
  expect_changes(sent, spring(sections), [
    "Family  Child  Teacher    Was                       Now",
    "Jo      Ana    Ms Okafor  unmet                     17:00-17:10 A1",
    "Kim     Bo     Ms Okafor  17:10-17:20 a1            unmet",
    "ZED     al     ms okafor  unmet                     -",
    "jo      Ana    Gone       09:00-09:10 B2 with Amal  -",
  ])
}

test "after a cancellation, --changed prints only the sheets that need it" with scenarios {
  sections = """
    teacher: Ms Okafor
      room: A1
    teacher: Mr Bell
      room: A2
    interpreter: Amal
      speaks: Arabic
    family: Jo
      Ana sees: Ms Okafor
      Leo sees: Ms Okafor
    family: Novak
      Petra sees: Ms Okafor
    family: Haddad
      language: Arabic
      Nour sees: Mr Bell
    family: Lee
      Min sees: Ms Okafor
    """
  sent = [
    "bookings: Spring",
    "17:00-17:10, Jo, Ana, Ms Okafor, A1",
    "unmet, Jo, Leo, Ms Okafor",
    "17:10-17:20, Kim, Bo, Ms Okafor, A1",
    "17:20-17:30, Novak, Petra, Ms Okafor, A1",
    "17:07-17:17, Haddad, Nour, Mr Bell, A2, Amal",
  ]
  printed = """
    Spring
    Summary
    =======
    Requests booked: 4 of 5
    Families coming: 4 of 4

    Spring
    Requests that need another day
    ==============================
    Family  Child  Teacher    Interpreter for  Why
    Jo      Leo    Ms Okafor                   the teacher is booked whenever the family can come

    Spring
    Changes
    =======
    Family  Child  Teacher    Was             Now
    Lee     Min    Ms Okafor  -               17:10-17:20 A1
    Kim     Bo     Ms Okafor  17:10-17:20 A1  -

    Spring
    Family slip: Lee
    ================
    Time         Room  Teacher    Child
    17:10-17:20  A1    Ms Okafor  Min

    Spring
    Door list: Ms Okafor, A1
    ========================
    Time         Child  Family
    17:00-17:10  Ana    Jo
    17:10-17:20  Min    Lee
    17:20-17:30  Petra  Novak

    """
  evening = spring(sections, hours: "17:00-17:30")
  with_tool(() => {
    expect run_keeping(sent, "--changed --rounds 0", evening) == CommandResult { stdout: printed }
    expect run_keeping(sent, "--changed --only bookings", evening)
      == run_keeping(sent, "--only bookings", evening)
  })
}

test "--changed needs a list too" with scenarios {
  with_one_family(() => expect_wrong_usage("in --changed", "--changed needs --keep"))
}

test "--changed reaches whoever is named in Was or Now, but not a namesake" with scenarios {
  sections = """
    teacher: Ms Okafor
      room: A1
    teacher: Mr Bell
      room: A2
    teacher: Rosa
      room: A3
      free: 18:00-19:00
    interpreter: Rosa
      speaks: Arabic
      free: 17:00-17:30
    interpreter: Amal
      speaks: French
    interpreter: Dina
      speaks: Arabic
    interpreter: Jo
      speaks: Arabic
    family: Jo
      language: Arabic
      Ana sees: Ms Okafor
    family: Ms Okafor
      Bo sees: Mr Bell
    family: Kim
      Cy sees: Mr Bell
    """
  sent = [
    "bookings: Spring",
    "17:00-17:10, Jo, Ana, Ms Okafor, A1, AMAL",
    "17:00-17:10, Ms Okafor, Bo, Mr Bell, A2",
    "17:10-17:20, Kim, Cy, Mr Bell, A2",
    "17:30-17:40, KIM, Cy, Gone, A4, dina",
  ]
  with_tool(() => {
    printed = run_keeping(sent, "--changed --pages", spring(sections)).stdout
    expect printed.split('\u{C}').map(sheet => sheet.lines()[1])[3..] == [
      "Family slip: Jo",
      "Family slip: Kim",
      "Door list: Ms Okafor, A1",
      "Door list: Rosa, A3",
      "Interpreter schedule: Rosa",
      "Interpreter schedule: Amal",
      "Interpreter schedule: Dina",
    ]
  })
}

test "a slip says when to arrive for the family's first meeting" with scenarios {
  sections = """
    teacher: Ms Okafor
      room: A1
      free: 18:20-18:30
    teacher: Mr Bell
      room: A2
      free: 18:05-18:15
    family: Novak
      Petra sees: Ms Okafor
      Jan sees: Mr Bell
    """
  printed = """
    Spring
    Family slip: Novak
    ==================
    Please arrive at 17:50.
    Time         Room  Teacher    Child  Then
    18:05-18:15  A2    Mr Bell    Jan    3 min walk
    18:20-18:30  A1    Ms Okafor  Petra

    """
  expect_printed("--only slips", spring(sections, arrive_early: 15), printed)
}

test "nobody is asked to come before the evening opens or they're free" with scenarios {
  sections = """
    teacher: Ms Okafor
      room: A1
      free: 17:00-17:10
    teacher: Mr Bell
      room: A2
      free: 17:05-17:15
    teacher: Mrs Ito
      room: A3
      free: 17:30-17:40
    teacher: Dr Sato
      room: Lab
      free: 17:40-17:50
    family: Novak
      Petra sees: Ms Okafor
    family: Nguyen
      free: 16:30-18:00
      Minh sees: Mr Bell
    family: Diallo
      free: 17:30-19:00
      Awa sees: Mrs Ito
    family: Morales
      free: 17:30-19:00
      Ana sees: Dr Sato
    """
  printed = """
    Spring
    Family slip: Novak
    ==================
    Please arrive at 17:00.
    Time         Room  Teacher    Child
    17:00-17:10  A1    Ms Okafor  Petra

    Spring
    Family slip: Nguyen
    ===================
    Please arrive at 17:00.
    Time         Room  Teacher  Child
    17:05-17:15  A2    Mr Bell  Minh

    Spring
    Family slip: Diallo
    ===================
    Please arrive at 17:30.
    Time         Room  Teacher  Child
    17:30-17:40  A3    Mrs Ito  Awa

    Spring
    Family slip: Morales
    ====================
    Please arrive at 17:30.
    Time         Room  Teacher  Child
    17:40-17:50  Lab   Dr Sato  Ana

    """
  expect_printed("--only slips", spring(sections, arrive_early: 15), printed)
}

test "a break in free time holds an arrival back, but a join doesn't" with scenarios {
  sections = """
    teacher: Ms Okafor
      room: A1
      free: 17:30-17:40
    teacher: Mr Bell
      room: A2
      free: 17:30-17:40
    teacher: Mrs Ito
      room: A3
      free: 17:30-17:40
    family: Novak
      free: 17:00-17:20, 17:25-18:00
      Petra sees: Ms Okafor
    family: Nguyen
      free: 17:25-18:00, 17:00-17:25
      Minh sees: Mr Bell
    family: Diallo
      free: 17:18-17:28, 17:25-18:00
      Awa sees: Mrs Ito
    """
  printed = """
    Spring
    Family slip: Novak
    ==================
    Please arrive at 17:25.
    Time         Room  Teacher    Child
    17:30-17:40  A1    Ms Okafor  Petra

    Spring
    Family slip: Nguyen
    ===================
    Please arrive at 17:15.
    Time         Room  Teacher  Child
    17:30-17:40  A2    Mr Bell  Minh

    Spring
    Family slip: Diallo
    ===================
    Please arrive at 17:18.
    Time         Room  Teacher  Child
    17:30-17:40  A3    Mrs Ito  Awa

    """
  expect_printed("--only slips", spring(sections, arrive_early: 15), printed)
}

test "arriving 0 minutes early gives the first meeting's start" with scenarios {
  sections = """
    teacher: Ms Okafor
      room: A1
      free: 17:30-17:40
    family: Novak
      Petra sees: Ms Okafor
    """
  printed = """
    Spring
    Family slip: Novak
    ==================
    Please arrive at 17:30.
    Time         Room  Teacher    Child
    17:30-17:40  A1    Ms Okafor  Petra

    """
  expect_printed("--only slips", spring(sections, arrive_early: 0), printed)
}

test "arriving a whole day early gives the opening time" with scenarios {
  sections = """
    teacher: Ms Okafor
      room: A1
      free: 09:30-09:40
    family: Novak
      Petra sees: Ms Okafor
    """
  printed = """
    Spring
    Family slip: Novak
    ==================
    Please arrive at 08:15.
    Time         Room  Teacher    Child
    09:30-09:40  A1    Ms Okafor  Petra

    """
  expect_printed(
    "--only slips",
    spring(sections, hours: "08:15-10:00", arrive_early: 1440),
    printed,
  )
}

test "only a slip with a meeting has an arrival, which isn't part of the wait" with scenarios {
  sections = """
    teacher: Ms Okafor
      room: A1
      free: 17:30-17:40
    teacher: Mr Bell
      room: A2
      free: 17:45-17:55
    teacher: Dr Sato
      room: Lab
      free: 18:30-18:40
    interpreter: Amal
      speaks: Arabic
      free: 17:30-18:00
    family: Haddad
      free: 17:00-18:00
      language: Arabic
      Nour sees: Ms Okafor
      Nour sees: Mr Bell
      Sami sees: Dr Sato
    family: Novak
      free: 18:00-19:00
      Petra sees: Ms Okafor
    """
  printed = """
    Spring
    Summary
    =======
    Requests booked: 2 of 4
    Families coming: 1 of 2
    Average wait, with walking: 5.0 min
    Longest wait, with walking: 5 min (Haddad)

    Spring
    Requests that need another day
    ==============================
    Family  Child  Teacher    Interpreter for  Why
    Haddad  Sami   Dr Sato    Arabic           the teacher and the family have no time in common
    Novak   Petra  Ms Okafor                   the teacher and the family have no time in common

    Spring
    Family slip: Haddad
    ===================
    Please arrive at 17:20.
    Time         Room  Teacher    Child  Interpreter  Then
    17:30-17:40  A1    Ms Okafor  Nour   Amal         3 min walk
    17:45-17:55  A2    Mr Bell    Nour   Amal
    Needs another day: Dr Sato, for Sami

    Spring
    Family slip: Novak
    ==================
    No meetings are booked.
    Needs another day: Ms Okafor, for Petra

    Spring
    Door list: Ms Okafor, A1
    ========================
    Time         Child  Family  Interpreter
    17:30-17:40  Nour   Haddad  Amal

    Spring
    Door list: Mr Bell, A2
    ======================
    Time         Child  Family  Interpreter
    17:45-17:55  Nour   Haddad  Amal

    Spring
    Door list: Dr Sato, Lab
    =======================
    No meetings are booked.

    Spring
    Interpreter schedule: Amal
    ==========================
    Time         Room  Teacher    Family  Child  Language  Then
    17:30-17:40  A1    Ms Okafor  Haddad  Nour   Arabic    3 min walk
    17:45-17:55  A2    Mr Bell    Haddad  Nour   Arabic

    """
  expect_printed("", spring(sections, arrive_early: 10), printed)
}

test "with --keep, the arrival follows the first meeting as it now stands" with scenarios {
  sections = """
    teacher: Ms Okafor
      room: A1
      free: 17:00-19:00
    teacher: Mr Bell
      room: A2
      free: 17:00-19:00
    family: Novak
      Jan sees: Mr Bell
    family: Nguyen
      Linh sees: Ms Okafor
    """
  sent = [
    "bookings: Spring",
    "17:30-17:40, Novak, Petra, Ms Okafor, A1",
    "17:43-17:53, Novak, Jan, Mr Bell, A2",
    "18:00-18:10, Nguyen, Linh, Ms Okafor, A1",
  ]
  printed = """
    Spring
    Summary
    =======
    Requests booked: 2 of 2
    Families coming: 2 of 2

    Spring
    Requests that need another day
    ==============================
    None.

    Spring
    Changes
    =======
    Family  Child  Teacher    Was             Now
    Novak   Petra  Ms Okafor  17:30-17:40 A1  -

    Spring
    Family slip: Novak
    ==================
    Please arrive at 17:28.
    Time         Room  Teacher  Child
    17:43-17:53  A2    Mr Bell  Jan

    Spring
    Door list: Ms Okafor, A1
    ========================
    Time         Child  Family
    18:00-18:10  Linh   Nguyen

    """
  expect_printed_keeping(sent, "--changed", spring(sections, arrive_early: 15), printed)
}

test "a second arrive early line is refused" with scenarios {
  file = """
    evening: Spring
      hours: 17:00-19:00
      minutes: 10
      walking: 3
      arrive early: 15
      arrive early: 10
    teacher: Ms Okafor
      room: A1
      free: 17:30-17:40
    family: Novak
      Petra sees: Ms Okafor
    """
  expect_refusal(file, `line 6: "arrive early" was already given on line 5`)
}

test "a late request holds back a separate household's arrival, so both get a new slip"
    with scenarios {
  sections = """
    teacher: Ms Okafor
      room: A1
    family: Jo
      free: 17:45-17:55
      Ana sees: Ms Okafor
    family: Sam
      apart from: Jo
      Ana sees: Ms Okafor
    """
  evening = spring(sections, arrive_early: 15)
  sent = ["bookings: Spring", "18:00-18:10, Sam, Ana, Ms Okafor, A1"]
  with_tool(() => {
    slips = run_keeping(sent, "--only slips", evening).stdout
    expect slips.lines().filter(line => line.starts_with("Please"))
      == ["Please arrive at 17:45.", "Please arrive at 18:00."]

    reprints = run_keeping(sent, "--changed", evening).stdout
    expect reprints.lines().filter(line => line.starts_with("Family slip"))
      == ["Family slip: Jo", "Family slip: Sam"]
  })
}

test "a held-back arrival gets its slip printed, but no row and no other sheet" with scenarios {
  sections = """
    teacher: Ms Okafor
      room: A1
    teacher: Mr Bell
      room: A2
      free: 17:45-17:55
    family: Jo
      Ana sees: Ms Okafor, Mr Bell
    family: Sam
      apart from: Jo
      Ana sees: Ms Okafor
    """
  sent = [
    "bookings: Spring",
    "17:30-17:40, Jo, Ana, Ms Okafor, A1",
    "18:00-18:10, Sam, Ana, Ms Okafor, A1",
  ]
  printed = """
    Spring
    Summary
    =======
    Requests booked: 3 of 3
    Families coming: 2 of 2
    Average wait, with walking: 2.5 min
    Longest wait, with walking: 5 min (Jo)

    Spring
    Requests that need another day
    ==============================
    None.

    Spring
    Changes
    =======
    Family  Child  Teacher  Was  Now
    Jo      Ana    Mr Bell  -    17:45-17:55 A2

    Spring
    Family slip: Jo
    ===============
    Please arrive at 17:15.
    Time         Room  Teacher    Child  Then
    17:30-17:40  A1    Ms Okafor  Ana    3 min walk
    17:45-17:55  A2    Mr Bell    Ana

    Spring
    Family slip: Sam
    ================
    Please arrive at 18:00.
    Time         Room  Teacher    Child
    18:00-18:10  A1    Ms Okafor  Ana

    Spring
    Door list: Mr Bell, A2
    ======================
    Time         Child  Family
    17:45-17:55  Ana    Jo

    """
  expect_printed_keeping(sent, "--changed", spring(sections, arrive_early: 15), printed)
}

// Kim has left just in time for Lee, and Pat just as Max becomes free, so only Sam is held back.
test "a meeting that's moved by hand gets a new slip for the household that it holds back"
    with scenarios {
  sections = """
    teacher: Ms Okafor
      room: A1
    teacher: Mr Bell
      room: A2
    family: Jo
      apart from: Sam
      Ana sees: Ms Okafor
    family: Sam
      Ana sees: Ms Okafor
    family: Kim
      Bo sees: Mr Bell
    family: Lee
      apart from: Kim
      Bo sees: Mr Bell
    family: Pat
      Cy sees: Mr Bell
    family: Max
      apart from: Pat
      free: 18:00-19:00
      Cy sees: Mr Bell
    """
  sent = [
    "bookings: Spring",
    "# Jo was moved by hand from 17:00",
    "17:01-17:11, Jo, Ana, Ms Okafor, A1",
    "17:30-17:40, Sam, Ana, Ms Okafor, A1",
    "17:00-17:10, Kim, Bo, Mr Bell, A2",
    "17:30-17:40, Lee, Bo, Mr Bell, A2",
    "17:45-17:55, Pat, Cy, Mr Bell, A2",
    "18:05-18:15, Max, Cy, Mr Bell, A2",
  ]
  printed = """
    Spring
    Summary
    =======
    Requests booked: 6 of 6
    Families coming: 6 of 6

    Spring
    Requests that need another day
    ==============================
    None.

    Spring
    Changes
    =======
    None.

    Spring
    Family slip: Sam
    ================
    Please arrive at 17:16.
    Time         Room  Teacher    Child
    17:30-17:40  A1    Ms Okafor  Ana

    """
  expect_printed_keeping(sent, "--changed", spring(sections, arrive_early: 15), printed)
}

test "commenting out just a family's heading doesn't give its child to the family above"
    with scenarios {
  sections = """
    teacher: Ms Okafor
      room: A1
    teacher: Mr Bell
      room: A2
    family: Jo
      Ana sees: Ms Okafor
    # family: Sam

      # cancelled on Monday
      Bo sees: Mr Bell
    """
  expect_refusal(
    spring(sections),
    "line 11: this heading is commented out, but line 14 isn't: comment out the whole section",
  )
}

test "whole sections and other lines can be commented out" with scenarios {
  sections = """
    teacher: Ms Okafor
      room: A1
    teacher: Mr Bell
      room: A2
    # family: Sam
    #   Bo sees: Mr Bell

    family: Jo
      # note: the family rang on Monday
      # free: 17:00-17:10
      free: 17:30-17:40
      Ana sees: Ms Okafor
    ## Family: Lee
    ##   Min sees: Mr Bell
    """
  expect_printed(
    "--only bookings",
    spring(sections),
    "bookings: Spring\n17:30-17:40, Jo, Ana, Ms Okafor, A1\n",
  )
}

const how_to_ask = `a family asks for an interpreter with a "language" line`

test "a family's \"interpreter: yes\" doesn't make an interpreter called yes" with scenarios {
  sections = """
    teacher: Ms Okafor
      room: A1
    teacher: Mr Bell
      room: A2
    family: Jo
      language: Spanish
      Ana sees: Ms Okafor
    family: Sam
      Bo sees: Mr Bell
      interpreter: yes
      {each("speaks: Spanish", "")}
    """
  expect_refusal(spring(sections), "line 14: \"yes\" isn't an interpreter's name: {how_to_ask}")
}

test "a family that names its language as its interpreter is told how to ask" with scenarios {
  sections = """
    teacher: Ms Okafor
      room: A1
    teacher: Mr Bell
      room: A2
    family: Sam
      Bo sees: Mr Bell
      interpreter: Spanish
    """
  expect_refusal(
    spring(sections),
    "line 11: this interpreter needs a line for \"speaks\", but {how_to_ask}",
  )
}

test "a pasted apostrophe doesn't make two people of a teacher who also interprets" with scenarios {
  sections = """
    teacher: Ms O'Neil
      room: A1
    teacher: Mr Bell
      room: A2
    interpreter: Ms O’Neil
      speaks: Spanish
    family: Jo
      Ana sees: Ms O'Neil
    family: Sam
      language: Spanish
      Bo sees: Mr Bell
    """
  refusal = "line 9: Ms O'Neil is also a teacher, so needs separate \"free\" times for each job, "
    + "with 3 minutes between them to walk"
  expect_refusal(spring(sections, hours: "17:00-17:10"), refusal)
}

test "a list matches whatever its apostrophes, and the file's spellings are printed"
    with scenarios {
  file = """
    evening: St Mary's
    hours: 17:00-19:00
    minutes: 10
    walking: 3
    teacher: Ms O'Neil
      room: Head's office
    family: D’Souza
      Ana sees: Ms O’Neil
    """
  sent = ["bookings: St Mary’s", "18:21-18:31, D'Souza, Ana, Ms O‘Neil, Head’s office"]
  list = "bookings: St Mary's\n18:21-18:31, D’Souza, Ana, Ms O'Neil, Head's office\n"
  expect_printed_keeping(sent, "--only bookings", file, list)
}
