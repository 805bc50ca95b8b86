// These tests run the real main on a simulated machine.
import server/scenarios { CommandResult, run_command }

const one_family = """
  evening: Spring
    hours: 17:00-17:10
    minutes: 10
    walking: 2
  teacher: Bell
    room: A1
  family: Diaz
    Ana sees: Bell
  """

const summary = "Spring\nSummary\n=======\nRequests booked: 1 of 1\nFamilies coming: 1 of 1\n"
const unmet = "Spring\nRequests that need another day\n==============================\nNone.\n"

const slip = """
  Spring
  Family slip: Diaz
  =================
  Time         Room  Teacher  Child
  17:00-17:10  A1    Bell     Ana

  """

const door_list = """
  Spring
  Door list: Bell, A1
  ===================
  Time         Child  Family
  17:00-17:10  Ana    Diaz

  """

fn with_tool(scene: fn()) {
  files: [(Str, [u8])] = [("in", one_family), ("typo", one_family + "\nLeo sees: Mr Bel")]
  scenarios.run(main, autostart: false, files: files, scene)
}

test "prints every sheet, or one kind" with scenarios {
  with_tool(() => {
    all = [summary, unmet, slip, door_list]
    expect run_command("in") == CommandResult { stdout: all.join("\n") }
    expect run_command("in --pages") == CommandResult { stdout: all.join("\u{C}") }
    expect run_command("in --only doors") == CommandResult { stdout: door_list }
    expect run_command("in --only interpreters") == CommandResult {}
    expect run_command("- --only slips", input: one_family) == CommandResult { stdout: slip }
  })
}

test "each failure has its exit code, and prints no sheets" with scenarios {
  with_tool(() => {
    expect run_command("typo") == CommandResult {
      exit_code: 1,
      stderr: "typo: line 9: there's no teacher called \"Mr Bel\"\n",
    }

    expect run_command("absent")
      == CommandResult { exit_code: 2, stderr: "absent: no such file or folder\n" }
    expect run_command("in --only menus").exit_code == 2
    expect run_command("").exit_code == 2
  })
}
