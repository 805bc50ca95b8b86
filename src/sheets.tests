import ./planner
import ./samples

fn sample() -> Schedule {
  people = """
    interpreter: Amal
      speaks: Arabic
    interpreter: Rosa
      speaks: Spanish
    family: Haddad
      language: Arabic
      Nour sees: A, B, C
    family: Müller
      Jörg sees: A
    """
  planner.plan(samples.small_evening(people, free: [("C", "none")]), rounds: 0)
}

test "a slip has the family's meetings, its walks and what's left for another day" {
  expect family_slips(sample()) == [
    """
      Sample
      Family slip: Haddad
      ===================
      Time         Room  Teacher  Child  Interpreter  Then
      17:00-17:10  A     A        Nour   Amal         2 min walk
      17:12-17:22  B     B        Nour   Amal
      Needs another day: C, for Nour

      """,
    """
      Sample
      Family slip: Müller
      ===================
      Time         Room  Teacher  Child
      17:10-17:20  A     A        Jörg

      """,
  ]
}

test "a door list has the teacher's meetings in order" {
  lists = door_lists(sample())
  expect lists[0] == """
    Sample
    Door list: A, A
    ===============
    Time         Child  Family  Interpreter
    17:00-17:10  Nour   Haddad  Amal
    17:10-17:20  Jörg   Müller

    """
  expect lists[2] == "Sample\nDoor list: C, C\n===============\nNo meetings are booked.\n"
}

test "an interpreter's schedule says where to go and what to speak" {
  schedules = interpreter_schedules(sample())
  expect schedules[0] == """
    Sample
    Interpreter schedule: Amal
    ==========================
    Time         Room  Teacher  Family  Child  Language  Then
    17:00-17:10  A     A        Haddad  Nour   Arabic    2 min walk
    17:12-17:22  B     B        Haddad  Nour   Arabic

    """
  expect schedules[1].ends_with("No meetings are booked.\n")
}

test "the office gets the unmet requests, each with its reason" {
  expect unmet_list(sample()) == """
    Sample
    Requests that need another day
    ==============================
    Family  Child  Teacher  Interpreter for  Why
    Haddad  Nour   C        Arabic           the teacher and the family have no time in common

    """
}

test "the summary counts the bookings and the waits" {
  expect summary(sample()) == """
    Sample
    Summary
    =======
    Requests booked: 3 of 4
    Families coming: 2 of 2
    Average wait, with walking: 1.0 min
    Longest wait, with walking: 2 min (Haddad)

    """
}
