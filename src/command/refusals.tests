// Mistakes in the evening's file. Those that involve a comment are in comments.tests.

import server/scenarios
import ../main { expect_refusal, spring }

with scenarios

test "a second arrive early line is refused" {
  file = """
    evening: Spring
      hours: 17:00-19:00
      minutes: 10
      walking: 3
      arrive early: 15
      arrive early: 10
    teacher: Ms Okafor
      room: A1
      free: 17:30-17:40
    family: Novak
      Petra sees: Ms Okafor
    """
  expect_refusal(file, `line 6: "arrive early" was already given on line 5`)
}

test "a walk can't be given another time for the way back" {
  sections = """
    teacher: Ms Okafor
      room: A1
    teacher: Mr Bell
      room: A2
    walk: 2
      from: A1
      to: A2
    walk: 4
      from: A2
      to: A1
    family: Jo
      Ana sees: Ms Okafor
    """
  expect_refusal(
    spring(sections),
    `line 12: the walk from A2 to A1 was already given a different time`,
  )
}

test "5:30 typed for 17:30 is refused" {
  sections = """
    teacher: Ms Okafor
      room: A1
    family: Jo
      free: 5:30-18:30
      Ana sees: Ms Okafor
    """
  expect_refusal(
    spring(sections),
    "line 8: 05:30-18:30 starts in the morning: write 17:30 if that was meant, or the opening time",
  )
}

test "a family's misspelled line is refused, with all that it could have been" {
  sections = """
    teacher: Ms Okafor
      room: A1
    family: Jo
      apart form: Sam
      Ana sees: Ms Okafor
    family: Sam
      Ana sees: Ms Okafor
    """
  expect_refusal(
    spring(sections),
    `line 8: expected one of free, language, apart from, CHILD sees, but found "apart form"`,
  )
}

test "two children on one line are refused" {
  sections = """
    teacher: Ms Okafor
      room: A1
    family: Jo
      {each("Ana, Leo", "Ana,Leo", "Ana,")} sees: Ms Okafor
    """
  expect_refusal(
    spring(sections),
    "line 8: a child's name can't have a comma in it: write one line for each child",
  )
}

test "an interpreter can't speak none" {
  sections = """
    teacher: Ms Okafor
      room: A1
    interpreter: Amal
      speaks: {each("Arabic, none", "NONE")}
    family: Jo
      Ana sees: Ms Okafor
    """
  expect_refusal(spring(sections), `line 8: "none" isn't a language that an interpreter can speak`)
}

test "two interpreters can't share a name, in any case" {
  sections = """
    teacher: Ms Okafor
      room: A1
    interpreter: Amal
      speaks: Arabic
    interpreter: AMAL
      speaks: French
    family: Jo
      Ana sees: Ms Okafor
    """
  expect_refusal(spring(sections), `line 9: interpreter "Amal" is already on line 7`)
}

test "a pasted apostrophe doesn't make two people of a teacher who also interprets" {
  sections = """
    teacher: Ms O'Neil
      room: A1
    teacher: Mr Bell
      room: A2
    interpreter: Ms O’Neil
      speaks: Spanish
    family: Jo
      Ana sees: Ms O'Neil
    family: Sam
      language: Spanish
      Bo sees: Mr Bell
    """
  refusal = "line 9: Ms O'Neil is also a teacher, so needs separate \"free\" times for each job, "
    + "with 3 minutes between them to walk"
  expect_refusal(spring(sections, hours: "17:00-17:10"), refusal)
}

const how_to_ask = `a family asks for an interpreter with a "language" line`

test "a family's \"interpreter: yes\" doesn't make an interpreter called yes" {
  sections = """
    teacher: Ms Okafor
      room: A1
    teacher: Mr Bell
      room: A2
    family: Jo
      language: Spanish
      Ana sees: Ms Okafor
    family: Sam
      Bo sees: Mr Bell
      interpreter: yes
      {each("speaks: Spanish", "")}
    """
  expect_refusal(spring(sections), "line 14: \"yes\" isn't an interpreter's name: {how_to_ask}")
}

test "a family that names its language as its interpreter is told how to ask" {
  sections = """
    teacher: Ms Okafor
      room: A1
    teacher: Mr Bell
      room: A2
    family: Sam
      Bo sees: Mr Bell
      interpreter: Spanish
    """
  expect_refusal(
    spring(sections),
    "line 11: this interpreter needs a line for \"speaks\", but {how_to_ask}",
  )
}
