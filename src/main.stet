import cli
import io
import system
import ./bookings { Line }
import ./changes { Change }
import ./planner
import ./reader
import ./reprints { Owners }
import ./schedule { Schedule }
import ./sheets
import ./text_file { Mistake }

// Books a parent evening's meetings, and prints its sheets.
data Options {
  file: cli.FileOrDash,                   // the evening's details, or - for standard input
  keep: cli.FileOrDash?,                  // a saved list of bookings, whose meetings are kept
  changed: Bool,                          // with --keep, print only the sheets to hand out again
  only: Part?,                            // print just one kind of sheet, or the list to save
  pages: Bool,                            // start each sheet on a new page
  rounds: Size = planner.default_rounds,  // how long to look for improvements
}

Options is cli.Cli { file as "FILE", keep as "--keep LIST", only as "--only" }

type Part = summary | unmet | changes | slips | doors | interpreters | bookings

const mistake_in_file: u8 = 1
const unreadable_file: u8 = 2
const lost_output: u8 = 3

fn is_printed(part: Part, options: Options) -> Bool {
  if options.only is some(only) { return part == only }
  match part {
    :summary | :unmet | :slips | :doors | :interpreters => true
    :changes => options.keep is not none
    :bookings => false
  }
}

fn sheets_of(schedule: Schedule, rows: [Change], owners: Owners, part: Part) -> List<Text> {
  match part {
    :summary => [sheets.summary(schedule)]
    :unmet => [sheets.unmet_list(schedule)]
    :changes => [sheets.change_list(schedule.evening, rows)]
    :slips => sheets.family_slips(schedule, owners)
    :doors => sheets.door_lists(schedule, owners)
    :interpreters => sheets.interpreter_schedules(schedule, owners)
    :bookings => [bookings.list_text(schedule)]
  }
}

fn printout(schedule: Schedule, sent: [Line], options: Options) -> Text {
  form_feed = "\u{C}"
  rows = if options.keep is none { [] } else { changes.since(sent, schedule) }
  owners = if options.changed { reprints.choose(rows, schedule) } else { Owners.everyone }

  Part.all
    .filter(part => is_printed(part, options))
    .flat_map(part => sheets_of(schedule, rows, owners, part))
    .join(if options.pages { form_feed } else { "\n" })
}

fn usage_problem(options: Options) -> LogLine? {
  match options.keep {
    none if options.changed => "--changed needs --keep"
    none if options.only == :changes => "--only changes needs --keep"
    some(list) if list.file() is none and options.file.file() is none =>
      "FILE and --keep can't both be standard input"
    else => none
  }
}

fn read_file(file: cli.FileOrDash) -> List<u8> {
  var input = io.reader_or_stdin(file.path())
  input.read_all()
}

fn report_unreadable(file: cli.FileOrDash, error: io.Error) -> u8 {
  io.report(unreadable_file, "{file}: {error.reason}")
}

fn report_mistake(file: cli.FileOrDash, mistake: Mistake) -> u8 {
  message = system.unquoted_line(mistake.message)
  io.report(mistake_in_file, "{file}: line {mistake.line}: {message}")
}

fn main() -> u8 {
  options = cli.read<Options>("parent-evening") catch e { return cli.report(e) }
  if usage_problem(options) is some(problem) {
    return cli.report(cli.invalid("parent-evening", problem))
  }

  file = read_file(options.file) catch e { return report_unreadable(options.file, e) }
  evening = reader.read_evening(file) catch e { return report_mistake(options.file, e) }
  var sent = List<Line>()
  if options.keep is some(name) {
    list = read_file(name) catch e { return report_unreadable(name, e) }
    sent = bookings.read_list(list, evening) catch e { return report_mistake(name, e) }
  }

  text = printout(planner.plan(evening, options.rounds, sent), sent, options)
  io.write_stdout(text) catch e {
    return io.report(lost_output, "the output is incomplete: {e}")
  }

  0
}
