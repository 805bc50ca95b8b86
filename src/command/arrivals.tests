// The arrival time on a slip. reprinting.tests has those that change after slips have gone home.

import server/scenarios
import ../main { expect_printed, spring }

with scenarios

test "a slip says when to arrive for the family's first meeting" {
  sections = """
    teacher: Ms Okafor
      room: A1
      free: 18:20-18:30
    teacher: Mr Bell
      room: A2
      free: 18:05-18:15
    family: Novak
      Petra sees: Ms Okafor
      Jan sees: Mr Bell
    """
  printed = """
    Spring
    Family slip: Novak
    ==================
    Please arrive at 17:50.
    Time         Room  Teacher    Child  Then
    18:05-18:15  A2    Mr Bell    Jan    3 min walk
    18:20-18:30  A1    Ms Okafor  Petra

    """
  expect_printed("--only slips", spring(sections, arrive_early: 15), printed)
}

test "nobody is asked to come before the evening opens or they're free" {
  sections = """
    teacher: Ms Okafor
      room: A1
      free: 17:00-17:10
    teacher: Mr Bell
      room: A2
      free: 17:05-17:15
    teacher: Mrs Ito
      room: A3
      free: 17:30-17:40
    teacher: Dr Sato
      room: Lab
      free: 17:40-17:50
    family: Novak
      Petra sees: Ms Okafor
    family: Nguyen
      free: 16:30-18:00
      Minh sees: Mr Bell
    family: Diallo
      free: 17:30-19:00
      Awa sees: Mrs Ito
    family: Morales
      free: 17:30-19:00
      Ana sees: Dr Sato
    """
  printed = """
    Spring
    Family slip: Novak
    ==================
    Please arrive at 17:00.
    Time         Room  Teacher    Child
    17:00-17:10  A1    Ms Okafor  Petra

    Spring
    Family slip: Nguyen
    ===================
    Please arrive at 17:00.
    Time         Room  Teacher  Child
    17:05-17:15  A2    Mr Bell  Minh

    Spring
    Family slip: Diallo
    ===================
    Please arrive at 17:30.
    Time         Room  Teacher  Child
    17:30-17:40  A3    Mrs Ito  Awa

    Spring
    Family slip: Morales
    ====================
    Please arrive at 17:30.
    Time         Room  Teacher  Child
    17:40-17:50  Lab   Dr Sato  Ana

    """
  expect_printed("--only slips", spring(sections, arrive_early: 15), printed)
}

test "a break in free time makes an arrival later, but a join doesn't" {
  sections = """
    teacher: Ms Okafor
      room: A1
      free: 17:30-17:40
    teacher: Mr Bell
      room: A2
      free: 17:30-17:40
    teacher: Mrs Ito
      room: A3
      free: 17:30-17:40
    family: Novak
      free: 17:00-17:20, 17:25-18:00
      Petra sees: Ms Okafor
    family: Nguyen
      free: 17:25-18:00, 17:00-17:25
      Minh sees: Mr Bell
    family: Diallo
      free: 17:18-17:28, 17:25-18:00
      Awa sees: Mrs Ito
    """
  printed = """
    Spring
    Family slip: Novak
    ==================
    Please arrive at 17:25.
    Time         Room  Teacher    Child
    17:30-17:40  A1    Ms Okafor  Petra

    Spring
    Family slip: Nguyen
    ===================
    Please arrive at 17:15.
    Time         Room  Teacher  Child
    17:30-17:40  A2    Mr Bell  Minh

    Spring
    Family slip: Diallo
    ===================
    Please arrive at 17:18.
    Time         Room  Teacher  Child
    17:30-17:40  A3    Mrs Ito  Awa

    """
  expect_printed("--only slips", spring(sections, arrive_early: 15), printed)
}

test "an arrival is held back until the separation has passed" {
  file = """
    evening: Spring
      hours: 17:00-17:40
      minutes: 10
      walking: 3
      separation: 20
      arrive early: 15
    teacher: Ms Okafor
      room: A1
    family: Jo
      free: 17:00-17:10
      apart from: Sam
      Ana sees: Ms Okafor
    family: Sam
      Ana sees: Ms Okafor
    """
  jo = """
    Spring
    Family slip: Jo
    ===============
    Please arrive at 17:00.
    Time         Room  Teacher    Child
    17:00-17:10  A1    Ms Okafor  Ana

    """
  sam = """
    Spring
    Family slip: Sam
    ================
    Please arrive at 17:30.
    Time         Room  Teacher    Child
    17:30-17:40  A1    Ms Okafor  Ana

    """
  expect_printed("--only slips --pages", file, "{jo}\u{C}{sam}")
}

test "arriving 0 minutes early gives the first meeting's start" {
  sections = """
    teacher: Ms Okafor
      room: A1
      free: 17:30-17:40
    family: Novak
      Petra sees: Ms Okafor
    """
  printed = """
    Spring
    Family slip: Novak
    ==================
    Please arrive at 17:30.
    Time         Room  Teacher    Child
    17:30-17:40  A1    Ms Okafor  Petra

    """
  expect_printed("--only slips", spring(sections, arrive_early: 0), printed)
}

test "arriving a whole day early gives the opening time" {
  sections = """
    teacher: Ms Okafor
      room: A1
      free: 09:30-09:40
    family: Novak
      Petra sees: Ms Okafor
    """
  printed = """
    Spring
    Family slip: Novak
    ==================
    Please arrive at 08:15.
    Time         Room  Teacher    Child
    09:30-09:40  A1    Ms Okafor  Petra

    """
  expect_printed(
    "--only slips",
    spring(sections, hours: "08:15-10:00", arrive_early: 1440),
    printed,
  )
}

test "only a slip with a meeting has an arrival, which isn't part of the wait" {
  sections = """
    teacher: Ms Okafor
      room: A1
      free: 17:30-17:40
    teacher: Mr Bell
      room: A2
      free: 17:45-17:55
    teacher: Dr Sato
      room: Lab
      free: 18:30-18:40
    interpreter: Amal
      speaks: Arabic
      free: 17:30-18:00
    family: Haddad
      free: 17:00-18:00
      language: Arabic
      Nour sees: Ms Okafor
      Nour sees: Mr Bell
      Sami sees: Dr Sato
    family: Novak
      free: 18:00-19:00
      Petra sees: Ms Okafor
    """
  printed = """
    Spring
    Summary
    =======
    Requests booked: 2 of 4
    Families coming: 1 of 2
    Average wait, with walking: 5.0 min
    Longest wait, with walking: 5 min (Haddad)

    Spring
    Requests that need another day
    ==============================
    Family  Child  Teacher    Interpreter for  Why
    Haddad  Sami   Dr Sato    Arabic           the teacher and the family have no time in common
    Novak   Petra  Ms Okafor                   the teacher and the family have no time in common

    Spring
    Family slip: Haddad
    ===================
    Please arrive at 17:20.
    Time         Room  Teacher    Child  Interpreter  Then
    17:30-17:40  A1    Ms Okafor  Nour   Amal         3 min walk
    17:45-17:55  A2    Mr Bell    Nour   Amal
    Needs another day: Dr Sato, for Sami

    Spring
    Family slip: Novak
    ==================
    No meetings are booked.
    Needs another day: Ms Okafor, for Petra

    Spring
    Door list: Ms Okafor, A1
    ========================
    Time         Child  Family  Interpreter
    17:30-17:40  Nour   Haddad  Amal

    Spring
    Door list: Mr Bell, A2
    ======================
    Time         Child  Family  Interpreter
    17:45-17:55  Nour   Haddad  Amal

    Spring
    Door list: Dr Sato, Lab
    =======================
    No meetings are booked.

    Spring
    Interpreter schedule: Amal
    ==========================
    Time         Room  Teacher    Family  Child  Language  Then
    17:30-17:40  A1    Ms Okafor  Haddad  Nour   Arabic    3 min walk
    17:45-17:55  A2    Mr Bell    Haddad  Nour   Arabic

    """
  expect_printed("", spring(sections, arrive_early: 10), printed)
}
