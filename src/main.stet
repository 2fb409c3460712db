// balance FILE [--absent NAMES] [--effort N] [--from FILE [--enough N]] [--save FILE] [--relief]
//
// Reads a line from its file, divides the work, and prints the station cards.
import cli
import io
import ./attendance
import ./balance
import ./enough { Enough }
import ./line { Line }
import ./line_file
import ./old_plan { OldPlan }
import ./plan { Plan }
import ./plan_file
import ./problem
import ./report
import ./revise
import ./sheet { Mistake }

// Divides a product's assembly tasks among the workers present, and prints station cards.
data Options {
  file: cli.FileOrDash,  // the line's tasks, equipment and workers
  absent: List<Text>,    // who is away today, with commas between the names
  effort: Effort = 1,    // search N times as long for a faster plan
  from: cli.File?,       // start from this plan, change little, and list what changes
  enough: Enough?,       // with --from, N units an hour will do if that takes fewer changes
  save: cli.File?,       // also write the plan to this file
  relief: Bool,          // give each free worker a station to relieve, if they can do its tasks
} where enough is none or from is not none, "--enough needs --from"

Options is cli.Cli {
  file as "FILE",
  absent as "-a --absent NAMES",
  from as "--from FILE",
  enough as "--enough N",
  save as "--save FILE"
}

type Effort = Int where 1 <= it <= 1_000_000

// The text is the message for the user.
type Failure = no_plan(Text) | bad_input(Text) | output_lost(Text) | reader_gone

// Reads standard input if there's no path.
fn load<T: Owned>(name: Str, path: Path?, parse: fn(Str) -> T fails Mistake) -> T {
  bytes = io.reader_or_stdin(path).read_all() catch e { fail Failure.bad_input("{e}") }
  text = bytes.utf8() else fail Failure.bad_input("{name}: the file has to be saved as UTF-8")
  parse(text) catch mistake {
    place = mistake.line_number.map(number => ":{number}") else ""
    fail Failure.bad_input("{name}{place}: {mistake.message}")
  }
}

fn todays_line(options: Options) -> Line {
  var line = load(options.file.text(), options.file.path(), text => line_file.read_line(text))
  attendance.mark_absent(edit line.workers, options.absent) catch e {
    fail Failure.bad_input(match e {
      :unknown(name) => "--absent: there's no worker called \"{name}\""
      :ambiguous(name, matches) => "--absent: \"{name}\" could be {matches.join(" or ")}"
    })
  }

  line
}

fn usual_plan(options: Options, line: Line) -> OldPlan? {
  file = try options.from
  load(file.text(), file.path(), text => plan_file.read_plan(text, line))
}

// Fails if that can't be told. Only a plain file is read, since a pipe or a device may never end.
fn may_replace(path: Path) -> Bool {
  stat = io.stat(path) else return true
  if stat.kind is :folder { fail io.error(path, :is_folder) }
  if stat.kind is not :file { fail io.error(path, :not_file) }
  plan_file.is_replaceable(io.read(path))
}

fn not_a_plan(file: cli.File) -> Text { "{file.text()} is neither empty nor headed [plan]" }

// Any other trouble with the file is left until the save, so that there are still cards.
fn refuse_wrong_target(file: cli.File) {
  is_allowed = may_replace(file.path()) catch _ { return }
  if not is_allowed { fail Failure.bad_input("--save: {not_a_plan(file)}") }
}

// The file is looked at again, since the search may have taken minutes.
fn save(file: cli.File, plan: Plan) {
  claim before io.save(path, _) { last may_replace(path) returned true }
  claim never uses files except [files.read, io.save]

  path = file.path()
  {
    if not may_replace(path) {
      fail Failure.output_lost("the plan wasn't saved: {not_a_plan(file)}")
    }

    io.save(path, plan_file.text_of(plan))
  } catch io.Error(e) {
    fail Failure.output_lost("the plan wasn't saved: {e.text()}")
  }
}

// Returns the plan and its cards.
fn make_plan(line: Line, usual: OldPlan?, options: Options) -> (Plan, Text) {
  effort = options.effort * balance.usual_effort
  if usual is some(start) {
    revised = revise.revise(line, start, effort, options.enough)
    return (revised.balanced.plan, report.revision(revised, options.relief))
  }

  balanced = balance.balance(line, effort)
  (balanced.plan, report.report(balanced, options.relief))
}

fn print_plan(line: Line, usual: OldPlan?, options: Options) {
  (today, cards) = make_plan(line, usual, options) catch e {
    fail Failure.no_plan(match e {
      problem.Obstacle(obstacle) => report.obstacle(line, obstacle)
      balance.NoPlan(reason) => report.no_plan(reason)
    })
  }

  // Other ways to print would end the program at a closed pipe, before it has given its warnings.
  var is_reader_gone = false
  io.write_stdout(cards) catch e {
    if e.reason is not :closed {
      unsaved = if options.save is none { "" } else { ", so the plan wasn't saved" }
      fail Failure.output_lost("the output is incomplete{unsaved}: {e.text()}")
    }

    is_reader_gone = true
  }

  if options.save is some(file) { save(file, today) }
  if is_reader_gone { fail Failure.reader_gone }
}

fn warn(line: Line) uses Stderr {
  for warning in report.warnings(line) { io.print_error("balance: warning: {warning}") }
}

// Returns the exit code.
fn complain(failure: Failure) -> u8 {
  (exit_code, message) = match failure {
    :no_plan(text) => (u8(1), text)
    :bad_input(text) => (u8(2), text)
    :output_lost(text) => (u8(3), text)
    :reader_gone => return 141  // Commands end quietly with this after `| head`.
  }

  io.print_error("balance: {message}")
  exit_code
}

fn main() -> u8 {
  // However the planning ends, that line's warnings follow it, and they come at no other time.
  claim after print_plan(planned, _, _) returned _ { warn(planned) called }
  claim after print_plan(planned, _, _) failed { warn(planned) called }
  claim before warn(warned) { print_plan(line: warned) called }

  // No file is written but by `save`.
  claim never uses files except [files.read, save]

  options = cli.read<Options>("balance") catch e { return cli.report(e) }
  line = todays_line(options) catch failure { return complain(failure) }
  usual = usual_plan(options, line) catch failure { return complain(failure) }
  if options.save is some(file) {
    refuse_wrong_target(file) catch failure { return complain(failure) }
  }

  var exit_code: u8 = 0
  print_plan(line, usual, options) catch failure { exit_code = complain(failure) }

  // These come last, so that the cards don't push them off the screen.
  warn(line)
  exit_code
}
