// The command: reads a valley file, and prints or saves what's made from it.
import cli
import io
import system
import ./chronicle
import ./picture
import ./report
import ./ridges { MinStones }
import ./valley { Year }
import ./valley_file { Scenario }

// Animates a valley glacier, the layers inside it and the stones that it carries.
data Options {
  file: cli.FileOrDash,  // the valley and its history, or - for standard input
  out: cli.File?,  // save to this file, in place of printing
  still: Bool,  // draw only the last year, with no animation
  report: Bool,  // tell the story in text, in place of a picture
  from: Year?,  // show only the years from this one on
  year: Year?,  // stop the history at this year
  ridge_stones: MinStones = ridges.usual_min_stones,  // the fewest stones that make a ridge
} where not (still and report), "choose only one of --still and --report"

Options is cli.Cli { file as "VALLEY", out as "-o --out" }

type Failure = bad_input(Text) | write_failed(Text)

fn read_scenario(file: cli.FileOrDash) -> Scenario {
  bytes = io.reader_or_stdin(file.path()).read_all() catch e { fail Failure.bad_input("{e}") }
  text = bytes.utf8() else fail Failure.bad_input("{file.text()}: this isn't UTF-8 text")
  valley_file.parse(text) catch mistake {
    line = if mistake.line is some(number) { ":{number}" } else { "" }
    fail Failure.bad_input("{file.text()}{line}: {mistake.message}")
  }
}

// Standard input can be a file too, but only says so until it's read.
fn stat_of_input(file: cli.FileOrDash) -> io.Stat? {
  if file.path() is some(path) {
    return io.stat(path) catch e { fail Failure.bad_input("{e}") }
  }

  if Stdin.stat_file() is :ok(stat) { stat } else { none }
}

fn would_overwrite_input(options: Options) -> Bool {
  out = options.out else return false
  input = stat_of_input(options.file) else return false
  output = io.stat(out.path()) catch e { fail Failure.write_failed("{e}") }
  output is some(stat) and stat.is_same_file(input)
}

fn run(options: Options) {
  if would_overwrite_input(options) { fail Failure.bad_input("--out is the valley file itself") }

  scenario = read_scenario(options.file)
  (first_year, last_year) = (scenario.valley.first_year(), scenario.valley.last_year())
  year = options.year else last_year
  if year < first_year or year > last_year {
    fail Failure.bad_input("--year must be in the history, from {first_year} to {last_year}")
  }

  if options.from is some(from) and not (first_year <= from <= year) {
    fail Failure.bad_input("--from must be from {first_year} to the last year shown, {year}")
  }

  record = chronicle.record(scenario, year, options.ridge_stones, options.from)
  output = if options.report { report.report(record) } else { picture.draw(record, options.still) }
  io.save_or_print(options.out?.path(), add => add(output)) catch e {
    fail Failure.write_failed("{e}")
  }
}

fn report_error(exit_code: u8, message: Str) -> u8 {
  io.report(exit_code, "glacier: {system.unquoted_line(message)}")
}

fn main() -> u8 {
  options = cli.read<Options>("glacier") catch e { return cli.report(e) }
  run(options) catch failure {
    return match failure {
      :bad_input(message) => report_error(2, message)
      :write_failed(message) => report_error(3, message)
    }
  }

  0
}
