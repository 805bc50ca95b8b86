// Which sheets --changed prints.

import server/scenarios { CommandResult }
import ../main { expect_printed_keeping, run_keeping, spring, with_tool }

with scenarios

test "after a cancellation, --changed prints only the sheets that need it" {
  sections = """
    teacher: Ms Okafor
      room: A1
    teacher: Mr Bell
      room: A2
    interpreter: Amal
      speaks: Arabic
    family: Jo
      Ana sees: Ms Okafor
      Leo sees: Ms Okafor
    family: Novak
      Petra sees: Ms Okafor
    family: Haddad
      language: Arabic
      Nour sees: Mr Bell
    family: Lee
      Min sees: Ms Okafor
    """
  sent = [
    "bookings: Spring",
    "17:00-17:10, Jo, Ana, Ms Okafor, A1",
    "unmet, Jo, Leo, Ms Okafor",
    "17:10-17:20, Kim, Bo, Ms Okafor, A1",
    "17:20-17:30, Novak, Petra, Ms Okafor, A1",
    "17:07-17:17, Haddad, Nour, Mr Bell, A2, Amal",
  ]
  printed = """
    Spring
    Summary
    =======
    Requests booked: 4 of 5
    Families coming: 4 of 4

    Spring
    Requests that need another day
    ==============================
    Family  Child  Teacher    Interpreter for  Why
    Jo      Leo    Ms Okafor                   the teacher is booked whenever the family can come

    Spring
    Changes
    =======
    Family  Child  Teacher    Was             Now
    Lee     Min    Ms Okafor  -               17:10-17:20 A1
    Kim     Bo     Ms Okafor  17:10-17:20 A1  -

    Spring
    Family slip: Lee
    ================
    Time         Room  Teacher    Child
    17:10-17:20  A1    Ms Okafor  Min

    Spring
    Door list: Ms Okafor, A1
    ========================
    Time         Child  Family
    17:00-17:10  Ana    Jo
    17:10-17:20  Min    Lee
    17:20-17:30  Petra  Novak

    """
  evening = spring(sections, hours: "17:00-17:30")
  with_tool(() => {
    expect run_keeping(sent, "--changed --rounds 0", evening) == CommandResult { stdout: printed }
    expect run_keeping(sent, "--changed --only bookings", evening)
      == run_keeping(sent, "--only bookings", evening)
  })
}

test "--changed reaches whoever is named in Was or Now, but not a namesake" {
  sections = """
    teacher: Ms Okafor
      room: A1
    teacher: Mr Bell
      room: A2
    teacher: Rosa
      room: A3
      free: 18:00-19:00
    interpreter: Rosa
      speaks: Arabic
      free: 17:00-17:30
    interpreter: Amal
      speaks: French
    interpreter: Dina
      speaks: Arabic
    interpreter: Jo
      speaks: Arabic
    family: Jo
      language: Arabic
      Ana sees: Ms Okafor
    family: Ms Okafor
      Bo sees: Mr Bell
    family: Kim
      Cy sees: Mr Bell
    """
  sent = [
    "bookings: Spring",
    "17:00-17:10, Jo, Ana, Ms Okafor, A1, AMAL",
    "17:00-17:10, Ms Okafor, Bo, Mr Bell, A2",
    "17:10-17:20, Kim, Cy, Mr Bell, A2",
    "17:30-17:40, KIM, Cy, Gone, A4, dina",
  ]
  with_tool(() => {
    printed = run_keeping(sent, "--changed --pages", spring(sections)).stdout
    expect printed.split('\u{C}').map(sheet => sheet.lines()[1])[3..] == [
      "Family slip: Jo",
      "Family slip: Kim",
      "Door list: Ms Okafor, A1",
      "Door list: Rosa, A3",
      "Interpreter schedule: Rosa",
      "Interpreter schedule: Amal",
      "Interpreter schedule: Dina",
    ]
  })
}

test "a teacher with a new meeting gets her interpreter schedule again too" {
  sections = """
    teacher: Ms Okafor
      room: A1
    teacher: Ms Vega
      room: A3
      free: 18:00-19:00
    interpreter: Amal
      speaks: Arabic
    interpreter: Ms Vega
      speaks: Spanish
      free: 17:00-17:57
    family: Morales
      language: Spanish
      Leo sees: Ms Okafor
    family: Lee
      free: 18:00-18:10
      Min sees: Ms Vega
    """
  sent = ["bookings: Spring", "17:00-17:10, Morales, Leo, Ms Okafor, A1, Ms Vega"]
  printed = """
    Spring
    Interpreter schedule: Ms Vega
    =============================
    Time         Room  Teacher    Family   Child  Language
    17:00-17:10  A1    Ms Okafor  Morales  Leo    Spanish

    """
  expect_printed_keeping(sent, "--changed --only interpreters", spring(sections), printed)
}

test "with --keep, the arrival follows the first meeting as it now stands" {
  sections = """
    teacher: Ms Okafor
      room: A1
      free: 17:00-19:00
    teacher: Mr Bell
      room: A2
      free: 17:00-19:00
    family: Novak
      Jan sees: Mr Bell
    family: Nguyen
      Linh sees: Ms Okafor
    """
  sent = [
    "bookings: Spring",
    "17:30-17:40, Novak, Petra, Ms Okafor, A1",
    "17:43-17:53, Novak, Jan, Mr Bell, A2",
    "18:00-18:10, Nguyen, Linh, Ms Okafor, A1",
  ]
  printed = """
    Spring
    Summary
    =======
    Requests booked: 2 of 2
    Families coming: 2 of 2

    Spring
    Requests that need another day
    ==============================
    None.

    Spring
    Changes
    =======
    Family  Child  Teacher    Was             Now
    Novak   Petra  Ms Okafor  17:30-17:40 A1  -

    Spring
    Family slip: Novak
    ==================
    Please arrive at 17:28.
    Time         Room  Teacher  Child
    17:43-17:53  A2    Mr Bell  Jan

    Spring
    Door list: Ms Okafor, A1
    ========================
    Time         Child  Family
    18:00-18:10  Linh   Nguyen

    """
  expect_printed_keeping(sent, "--changed", spring(sections, arrive_early: 15), printed)
}

test "a late request holds back a separate household's arrival, so both get a new slip" {
  sections = """
    teacher: Ms Okafor
      room: A1
    family: Jo
      free: 17:45-17:55
      Ana sees: Ms Okafor
    family: Sam
      apart from: Jo
      Ana sees: Ms Okafor
    """
  evening = spring(sections, arrive_early: 15)
  sent = ["bookings: Spring", "18:00-18:10, Sam, Ana, Ms Okafor, A1"]
  with_tool(() => {
    slips = run_keeping(sent, "--only slips", evening).stdout
    expect slips.lines().filter(line => line.starts_with("Please"))
      == ["Please arrive at 17:45.", "Please arrive at 18:00."]

    reprints = run_keeping(sent, "--changed", evening).stdout
    expect reprints.lines().filter(line => line.starts_with("Family slip"))
      == ["Family slip: Jo", "Family slip: Sam"]
  })
}

test "a held-back arrival gets its slip printed, but no row and no other sheet" {
  sections = """
    teacher: Ms Okafor
      room: A1
    teacher: Mr Bell
      room: A2
      free: 17:45-17:55
    family: Jo
      Ana sees: Ms Okafor, Mr Bell
    family: Sam
      apart from: Jo
      Ana sees: Ms Okafor
    """
  sent = [
    "bookings: Spring",
    "17:30-17:40, Jo, Ana, Ms Okafor, A1",
    "18:00-18:10, Sam, Ana, Ms Okafor, A1",
  ]
  printed = """
    Spring
    Summary
    =======
    Requests booked: 3 of 3
    Families coming: 2 of 2
    Average wait, with walking: 2.5 min
    Longest wait, with walking: 5 min (Jo)

    Spring
    Requests that need another day
    ==============================
    None.

    Spring
    Changes
    =======
    Family  Child  Teacher  Was  Now
    Jo      Ana    Mr Bell  -    17:45-17:55 A2

    Spring
    Family slip: Jo
    ===============
    Please arrive at 17:15.
    Time         Room  Teacher    Child  Then
    17:30-17:40  A1    Ms Okafor  Ana    3 min walk
    17:45-17:55  A2    Mr Bell    Ana

    Spring
    Family slip: Sam
    ================
    Please arrive at 18:00.
    Time         Room  Teacher    Child
    18:00-18:10  A1    Ms Okafor  Ana

    Spring
    Door list: Mr Bell, A2
    ======================
    Time         Child  Family
    17:45-17:55  Ana    Jo

    """
  expect_printed_keeping(sent, "--changed", spring(sections, arrive_early: 15), printed)
}

// Kim has left just in time for Lee, and Pat just as Max becomes free, so only Sam is held back.
test "a meeting that's moved by hand gets a new slip for the household that it holds back" {
  sections = """
    teacher: Ms Okafor
      room: A1
    teacher: Mr Bell
      room: A2
    family: Jo
      apart from: Sam
      Ana sees: Ms Okafor
    family: Sam
      Ana sees: Ms Okafor
    family: Kim
      Bo sees: Mr Bell
    family: Lee
      apart from: Kim
      Bo sees: Mr Bell
    family: Pat
      Cy sees: Mr Bell
    family: Max
      apart from: Pat
      free: 18:00-19:00
      Cy sees: Mr Bell
    """
  sent = [
    "bookings: Spring",
    "# Jo was moved by hand from 17:00",
    "17:01-17:11, Jo, Ana, Ms Okafor, A1",
    "17:30-17:40, Sam, Ana, Ms Okafor, A1",
    "17:00-17:10, Kim, Bo, Mr Bell, A2",
    "17:30-17:40, Lee, Bo, Mr Bell, A2",
    "17:45-17:55, Pat, Cy, Mr Bell, A2",
    "18:05-18:15, Max, Cy, Mr Bell, A2",
  ]
  printed = """
    Spring
    Summary
    =======
    Requests booked: 6 of 6
    Families coming: 6 of 6

    Spring
    Requests that need another day
    ==============================
    None.

    Spring
    Changes
    =======
    None.

    Spring
    Family slip: Sam
    ================
    Please arrive at 17:16.
    Time         Room  Teacher    Child
    17:30-17:40  A1    Ms Okafor  Ana

    """
  expect_printed_keeping(sent, "--changed", spring(sections, arrive_early: 15), printed)
}
