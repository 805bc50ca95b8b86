// The command line: which sheets each option prints, and the exit codes.

import server/scenarios { CommandResult, run_command, write_file }
import ../main { run_keeping, spring, with_tool }

with scenarios

const one_family =
  spring("teacher: Bell\nroom: A1\nfamily: Diaz\nAna sees: Bell", hours: "17:00-17:10")

const summary = "Spring\nSummary\n=======\nRequests booked: 1 of 1\nFamilies coming: 1 of 1\n"
const unmet = "Spring\nRequests that need another day\n==============================\nNone.\n"

const slip = """
  Spring
  Family slip: Diaz
  =================
  Time         Room  Teacher  Child
  17:00-17:10  A1    Bell     Ana

  """

const door_list = """
  Spring
  Door list: Bell, A1
  ===================
  Time         Child  Family
  17:00-17:10  Ana    Diaz

  """

// The machine has that evening in a file called "in".
fn with_one_family(scene: fn()) {
  with_tool(() => {
    write_file("in", one_family)
    scene()
  })
}

fn expect_wrong_usage(command: Str, message: Str) {
  result = run_command(command, input: one_family)
  expect (result.exit_code, result.stdout) == (2, "") and result.stderr.contains(message)
}

test "prints every sheet, or one kind" {
  with_one_family(() => {
    all = [summary, unmet, slip, door_list]
    expect run_command("in") == CommandResult { stdout: all.join("\n") }
    expect run_command("in --pages") == CommandResult { stdout: all.join("\u{C}") }
    expect run_command("in --only doors") == CommandResult { stdout: door_list }
    expect run_command("in --only interpreters") == CommandResult {}
    expect run_command("- --only slips", input: one_family) == CommandResult { stdout: slip }
  })
}

test "each failure has its exit code, and prints no sheets" {
  with_one_family(() => {
    write_file("typo", one_family + "\nLeo sees: Mr Bel")
    expect run_command("typo") == CommandResult {
      exit_code: 1,
      stderr: "typo: line 9: there's no teacher called \"Mr Bel\"\n",
    }

    expect run_command("absent")
      == CommandResult { exit_code: 2, stderr: "absent: no such file or folder\n" }
    expect run_command("in --only menus").exit_code == 2
    expect run_command("").exit_code == 2
  })
}

test "a repeated option takes its last value" {
  sections = """
    teacher: Ms Okafor
      room: A1
    family: Jo
      Ana sees: Ms Okafor
    """
  list = "bookings: Spring\r\n# family: Jo\r\n18:21-18:31, Jo, Ana, Ms Okafor, A1\r\n"
  printed = """
    Spring
    Door list: Ms Okafor, A1
    ========================
    Time         Child  Family
    18:21-18:31  Ana    Jo

    """
  with_tool(() => {
    write_file("spring.txt", spring(sections))
    expect run_command("spring.txt --keep - --only slips --only doors", input: list)
      == CommandResult { stdout: printed }
  })
}

test "the list has to be readable, and only one input can be standard input" {
  list = "bookings: Spring\n17:00-17:10, Diaz, Ana, Bell, A1\n"
  with_one_family(() => {
    expect run_command("in --keep - --only bookings", input: list) == CommandResult { stdout: list }
    expect_wrong_usage("in --keep absent", "absent: no such file or folder")
    expect_wrong_usage("- --keep -", "can't both be standard input")
  })
}

test "Changes follows the unmet list, and needs a list to compare with" {
  sent = ["bookings: Spring", "17:00-17:10, Diaz, Ana, Bell, A1"]
  no_changes = "Spring\nChanges\n=======\nNone.\n"
  with_one_family(() => {
    expect run_keeping(sent, "", one_family)
      == CommandResult { stdout: [summary, unmet, no_changes, slip, door_list].join("\n") }
    expect_wrong_usage("in --only changes", "--only changes needs --keep")
  })
}

test "--changed needs a list too" {
  with_one_family(() => expect_wrong_usage("in --changed", "--changed needs --keep"))
}
