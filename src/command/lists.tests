// Saving the list of bookings, keeping its meetings, and the rows of Changes.

import server/scenarios { CommandResult }
import ../main { expect_printed, expect_printed_keeping, run_keeping, spring, with_tool }

with scenarios

fn expect_changes(sent: [Str], evening: Str, rows: [Str]) {
  options = "--only changes{each("", " --rounds 0")}"
  expect_printed_keeping(sent, options, evening, "Spring\nChanges\n=======\n{rows.join("\n")}\n")
}

test "the list of bookings has a line for each request, in the file's order" {
  sections = """
    teacher: Ms Okafor
      room: A1
      free: 17:00-17:20
    teacher: Mr Bell
      room: A2
      free: 17:20-17:30
    interpreter: Amal
      speaks: Arabic
    family: Jo
      free: 17:10-17:20
      Ana sees: Mr Bell
      Ana sees: Ms Okafor
    family: Haddad
      free: 17:00-17:10
      language: Arabic
      Nour sees: Ms Okafor
    """
  list = """
    bookings: Spring
    unmet, Jo, Ana, Mr Bell
    17:10-17:20, Jo, Ana, Ms Okafor, A1
    17:00-17:10, Haddad, Nour, Ms Okafor, A1, Amal

    """
  expect_printed("--only bookings", spring(sections, hours: "17:00-17:30"), list)
}

test "a mistake in the list names it and its line, and prints no sheets" {
  evening = spring("teacher: Ms Okafor\nroom: A1\nfamily: Jo\nAna sees: Ms Okafor")
  twice = ["bookings: Spring", "17:00-17:10, Jo, Ana, Ms Okafor, A1", "unmet, jo, Ana, Ms Okafor"]
  with_tool(() => {
    expect run_keeping([], "", evening) == CommandResult {
      exit_code: 1,
      stderr: "sent.txt: line 1: the list has to begin with \"bookings: Spring\"\n",
    }

    expect run_keeping(twice, "", evening) == CommandResult {
      exit_code: 1,
      stderr: "sent.txt: line 3: this request is already on line 2\n",
    }
  })
}

test "a list matches whatever its apostrophes, and the file's spellings are printed" {
  file = """
    evening: St Mary's
    hours: 17:00-19:00
    minutes: 10
    walking: 3
    teacher: Ms O'Neil
      room: Head's office
    family: D’Souza
      Ana sees: Ms O’Neil
    """
  sent = ["bookings: St Mary’s", "18:21-18:31, D'Souza, Ana, Ms O‘Neil, Head’s office"]
  list = "bookings: St Mary's\n18:21-18:31, D’Souza, Ana, Ms O'Neil, Head's office\n"
  expect_printed_keeping(sent, "--only bookings", file, list)
}

test "a meeting between a separate household's kept ones is booked afresh" {
  sections = """
    teacher: Ms Okafor
      room: A1
    teacher: Mr Bell
      room: A2
    teacher: Mrs Ito
      room: A3
    family: Sam
      apart from: Jo
      Ana sees: Mr Bell
    family: Jo
      Ana sees: Ms Okafor
      Ana sees: Mrs Ito
    """
  sent = [
    "bookings: Spring",
    "17:00-17:10, Jo, Ana, Ms Okafor, A1",
    "17:20-17:30, Jo, Ana, Mrs Ito, A3",
    "17:10-17:20, Sam, Ana, Mr Bell, A2",
  ]
  list = """
    bookings: Spring
    17:35-17:45, Sam, Ana, Mr Bell, A2
    17:00-17:10, Jo, Ana, Ms Okafor, A1
    17:20-17:30, Jo, Ana, Mrs Ito, A3

    """
  options = "--only bookings{each("", " --rounds 0")}"
  expect_printed_keeping(sent, options, spring(sections, hours: "17:00-17:45"), list)
}

test "requests that are unmet beside a kept meeting each have their reason" {
  sections = """
    teacher: Ms Okafor
      room: A1
    teacher: Mr Bell
      room: A2
    interpreter: Amal
      speaks: French
      free: 18:00-19:00
    family: Khan
      language: Urdu
      Zara sees: Mr Bell
    family: Diallo
      language: French
      free: 17:00-17:30
      Awa sees: Mr Bell
    family: Jo
      free: 17:00-17:22
      Ana sees: Ms Okafor, Mr Bell
    family: Sam
      apart from: Jo
      free: 17:00-17:24
      Ana sees: Mr Bell
    """
  sent = ["bookings: Spring", "17:00-17:10, Jo, Ana, Ms Okafor, A1"]
  printed = """
    Spring
    Requests that need another day
    ==============================
    Family  Child  Teacher  Interpreter for  Why
    Khan    Zara   Mr Bell  Urdu             no interpreter speaks the language
    Diallo  Awa    Mr Bell  French           no interpreter is there when both can meet
    Jo      Ana    Mr Bell                   the teacher's gaps clash with the family's other meetings
    Sam     Ana    Mr Bell                   the only gaps would break a request to attend separately

    """
  expect_printed_keeping(sent, "--only unmet", spring(sections), printed)
}

test "kept meetings don't move for a wait or a newcomer, and their case is no change" {
  sections = """
    teacher: Ms Okafor
      room: A1
      free: 17:00-17:20
    teacher: Mr Bell
      room: A2
    family: Lee
      Min sees: Ms Okafor
    family: Jo
      Ana sees: Ms Okafor
      Ana sees: Mr Bell
      Leo sees: Ms Okafor
    """
  sent = [
    "# sent on Monday",
    "bookings: spring",
    "",
    "17:00-17:10, JO, leo, ms okafor, a1",
    "  17:10-17:20,Jo,Ana,Ms Okafor,A1",
    "18:47-18:57, Jo, Ana, Mr Bell, A2",
  ]
  expect_changes(sent, spring(sections), [
    "Family  Child  Teacher    Was  Now",
    "Lee     Min    Ms Okafor  -    unmet",
  ])
}

test "an interpreter who has left is replaced by the first who isn't promised" {
  sections = """
    teacher: Ms Okafor
      room: A1
    teacher: Mr Bell
      room: A2
    interpreter: Rosa
      speaks: Arabic
    interpreter: Samir
      speaks: Arabic
    interpreter: Dina
      speaks: Arabic
    family: Haddad
      language: Arabic
      Nour sees: Ms Okafor
    family: Saleh
      language: Arabic
      Omar sees: Mr Bell
    """
  sent = [
    "bookings: Spring",
    "17:30-17:40, Haddad, Nour, Ms Okafor, A1, Amal",
    "17:30-17:40, Saleh, Omar, Mr Bell, A2, Rosa",
  ]
  expect_changes(sent, spring(sections), [
    "Family  Child  Teacher    Was                       Now",
    "Haddad  Nour   Ms Okafor  17:30-17:40 A1 with Amal  17:30-17:40 A1 with Samir",
  ])
}

test "when a teacher changes room, only a meeting that's now too far away moves" {
  sections = """
    teacher: Ms Okafor
      room: A1
    walk: 8
      from: Gym
      to: A1
    teacher: Mr Bell
      room: Gym
    family: Jo
      Ana sees: Mr Bell
      Ana sees: Ms Okafor
    family: Kim
      Bo sees: Mr Bell
    """
  sent = [
    "bookings: Spring",
    "17:00-17:10, Jo, Ana, Mr Bell, A2",
    "17:13-17:23, Jo, Ana, Ms Okafor, A1",
    "17:10-17:20, Kim, Bo, Mr Bell, A2",
  ]
  expect_changes(sent, spring(sections, hours: "17:00-17:41"), [
    "Family  Child  Teacher  Was             Now",
    "Jo      Ana    Mr Bell  17:00-17:10 A2  17:31-17:41 Gym",
    "Kim     Bo     Mr Bell  17:10-17:20 A2  17:10-17:20 Gym",
  ])
}

test "rows follow the file, and then withdrawn lines follow the list and its spelling" {
  sections = """
    teacher: Ms Okafor
      room: A1
    family: Jo
      free: 17:00-17:10
      Ana sees: Ms Okafor
    family: Kim
      free: none
      Bo sees: Ms Okafor
    """
  sent = [
    "bookings: Spring",
    "unmet, ZED, al, ms okafor",
    "17:10-17:20, KIM, bo, ms okafor, a1",
    "9:00 - 9:10, jo, Ana, Gone, B2, Amal",
    "unmet, JO, ANA, MS OKAFOR",
  ]
  expect_changes(sent, spring(sections), [
    "Family  Child  Teacher    Was                       Now",
    "Jo      Ana    Ms Okafor  unmet                     17:00-17:10 A1",
    "Kim     Bo     Ms Okafor  17:10-17:20 a1            unmet",
    "ZED     al     ms okafor  unmet                     -",
    "jo      Ana    Gone       09:00-09:10 B2 with Amal  -",
  ])
}
