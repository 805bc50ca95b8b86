// Helpers that run the real main on a simulated machine. The tests are in command/, by topic.

import server/scenarios { CommandResult, run_command, write_file }

// An evening's file. `sections` begins on line 5, or on line 6 with `arrive_early`.
pub fn spring(sections: Str, hours: Str = "17:00-19:00", arrive_early: Int? = none) -> Text {
  arriving = arrive_early.map(minutes => "arrive early: {minutes}\n") else ""
  "evening: Spring\nhours: {hours}\nminutes: 10\nwalking: 3\n{arriving}{sections}"
}

pub fn with_tool(scene: fn()) { scenarios.run(main, autostart: false, scene) }

// Inside `with_tool`, runs the command on an evening, with these lines as the list that's kept.
pub fn run_keeping(sent: [Str], options: Str, evening: Str) -> CommandResult {
  write_file("sent.txt", sent.join("\n"))
  run_command("- --keep sent.txt {options}", input: evening)
}

// Each of these runs the command once, and calls `with_tool` itself.

pub fn expect_printed(options: Str, evening: Str, printed: Str) {
  with_tool(() => {
    expect run_command("- {options}", input: evening) == CommandResult { stdout: printed }
  })
}

pub fn expect_printed_keeping(sent: [Str], options: Str, evening: Str, printed: Str) {
  with_tool(() => {
    expect run_keeping(sent, options, evening) == CommandResult { stdout: printed }
  })
}

pub fn expect_refusal(evening: Str, message: Str) {
  with_tool(() => {
    expect run_command("-", input: evening)
      == CommandResult { exit_code: 1, stderr: "-: {message}\n" }
  })
}
