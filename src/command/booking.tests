// A first run: who gets a meeting, and when.

import server/scenarios
import ../main { expect_printed, spring }

with scenarios

test "separate households get a meeting each, though one alone could have three" {
  sections = """
    teacher: Ms Okafor
      room: A1
    family: Jo
      apart from: Sam
      Ana sees: Ms Okafor
      Leo sees: Ms Okafor
      Mia sees: Ms Okafor
    family: Sam
      Ana sees: Ms Okafor
    """
  options = "--only summary{each("", " --rounds 0", " --rounds 1")}"
  expect_printed(
    options,
    spring(sections, hours: "17:00-17:30"),
    "Spring\nSummary\n=======\nRequests booked: 2 of 4\nFamilies coming: 2 of 2\n",
  )
}

test "a family gives up two meetings to free the interpreter for another's one" {
  file = """
    evening: Spring
      hours: 17:00-17:30
      minutes: 10
      walking: 0
    teacher: Ms Okafor
      room: A1
      free: 17:00-17:10
    teacher: Mr Bell
      room: A2
      free: 17:10-17:20
    teacher: Mrs Ito
      room: A3
      free: 17:20-17:30
    teacher: Dr Sato
      room: Lab
      minutes: 20
      free: 17:10-17:30
    interpreter: Amal
      speaks: Arabic, French
    family: Haddad
      language: Arabic
      Nour sees: Ms Okafor, Mr Bell, Mrs Ito
    family: Diallo
      language: French
      Awa sees: Dr Sato
    """
  given_up = """
    Spring
    Requests that need another day
    ==============================
    Family  Child  Teacher  Interpreter for  Why
    Haddad  Nour   Mr Bell  Arabic           the interpreters are booked or away whenever both can meet
    Haddad  Nour   Mrs Ito  Arabic           the interpreters are booked or away whenever both can meet

    """
  options = "--only unmet{each("", " --rounds 0")}"
  expect_printed(options, file, given_up)
}

test "a family whose language is none is booked without an interpreter" {
  sections = """
    teacher: Ms Okafor
      room: A1
    family: Jo
      language: None
      free: 17:30-17:40
      Ana sees: Ms Okafor
    """
  printed = """
    Spring
    Family slip: Jo
    ===============
    Time         Room  Teacher    Child
    17:30-17:40  A1    Ms Okafor  Ana

    """
  expect_printed("--only slips", spring(sections), printed)
}

test "steps are counted from the opening time" {
  file = """
    evening: Spring
      hours: 17:03-18:00
      minutes: 10
      walking: 3
      step: 10
    teacher: Ms Okafor
      room: A1
      free: 17:05-17:25
    teacher: Mr Bell
      room: A2
      free: 17:20-17:45
    family: Jo
      Ana sees: Mr Bell, Ms Okafor
    """
  printed = """
    Spring
    Family slip: Jo
    ===============
    Time         Room  Teacher    Child  Then
    17:13-17:23  A1    Ms Okafor  Ana    3 min walk
    17:33-17:43  A2    Mr Bell    Ana

    """
  expect_printed("--only slips", file, printed)
}
