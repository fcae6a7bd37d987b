// Reads the command line, the file of parcels and any answers, and prints a plan.
import cli
import io
import system
import time
import ./answers { Answers }
import ./csv_file { BadFile }
import ./exchange { Rate, Terms, Tolerance }
import ./land { Land }
import ./parcel_file
import ./plan { Plan }
import ./proposal { Unkept }
import ./report
import ./round_sums { Unit }
import ./search { CircleSize }
import ./sheet

// Proposes exchanges of rented fields that give each tenant larger blocks of about the same worth.
//
// FILE is a CSV file with the columns parcel, tenant, hectares, soil, borders, road, lease_end,
// fixed and farmyard, or - for standard input.
data Options {
  file: cli.FileOrDash,
  tolerance: Tolerance,      // how far the value of each tenant's land may rise or fall
  rate: Rate,                // the yearly rent for a hectare, for each point of its soil rating
  from: time.Date?,          // the first day for an exchange, which is otherwise today
  until: time.Date?,         // the last day for an exchange
  circle: CircleSize = 4,    // the most tenants in one exchange
  round: Unit?,              // round the rent adjustments to multiples of this
  sheet: Bool,               // print the plan as CSV, to fill in the tenants' answers
  answers: cli.FileOrDash?,  // plan around the answers in such a sheet
}

Options is cli.Cli {
  file as "FILE"
  tolerance as "--tolerance PERCENT"
  rate as "--rate AMOUNT"
  from as "--from DATE"
  until as "--until DATE"
  round as "--round AMOUNT"
  answers as "--answers FILE"
}

const program = "lease-swaps"

// What can go wrong once the options have been accepted.
type Failure =
  | unreadable(io.Error)
  | parcels_not_utf8
  | bad_parcels(BadFile)
  | bad_answers(BadFile)
  | unkept(Unkept)
  | output_lost(io.Error)

pub fn main() -> u8 {
  options = cli.read<Options>(program) catch e { return cli.report(e) }
  first_day = options.from else time.date(Clock.now())
  check_options(options, first_day) catch e { return cli.report(e) }
  print_plan(make_plan(options, first_day), options) catch e { return report_failure(e) }
  0
}

fn check_options(options: Options, first_day: time.Date) {
  if times_given("--answers") > 1 {
    fail cli.invalid(program, "--answers can be given only once, so put the answers in one sheet")
  }

  if options.until is some(last_day) and last_day < first_day {
    fail cli.invalid(program, "--until is before the first day, {first_day}")
  }

  if options.file.path() is none and options.answers is some(file) and file.path() is none {
    fail cli.invalid(program, "FILE and --answers can't both be standard input")
  }
}

// cli keeps just the last value of a repeated option. A List would have them all, but the help
// would then say that it can be repeated. cli never takes an argument that looks like an option as
// a value.
fn times_given(option: Str) -> Int {
  args = Env.args()
  end = args.find_where(arg => arg == "--") else args.size
  args[..end].count(arg => arg.cut('=').0 == option)
}

fn make_plan(options: Options, first_day: time.Date) -> Plan {
  land = read_parcels(options.file)
  answered = if options.answers is some(file) { read_answers(file, land) } else { Answers {} }
  terms = Terms {
    tolerance: options.tolerance,
    rate: options.rate,
    first_day,
    last_day: options.until,
    refusals: answered.refusals,
  }

  proposal.propose(land, terms, options.circle, answered.agreements) catch e {
    fail Failure.unkept(e)
  }
}

fn read_parcels(file: cli.FileOrDash) -> Land {
  text = read_input(file).into_text() else fail Failure.parcels_not_utf8
  parcel_file.parse(text) catch e { fail Failure.bad_parcels(e) }
}

fn read_answers(file: cli.FileOrDash, land: Land) -> Answers {
  bytes = read_input(file)
  answers.parse(bytes, land) catch e { fail Failure.bad_answers(e) }
}

fn read_input(file: cli.FileOrDash) -> List<u8> {
  io.reader_or_stdin(file.path()).read_all() catch e { fail Failure.unreadable(e) }
}

fn print_plan(plan: Plan, options: Options) {
  output = if options.sheet { sheet.write(plan) } else { report.write(plan, options.round) }
  io.with_stdout(add => add(output)) catch e { fail Failure.output_lost(e) }
}

// Returns the exit code.
fn report_failure(failure: Failure) -> u8 {
  match failure {
    :unreadable(error) => report_error(2, "{error}")
    :parcels_not_utf8 => report_error(1, "the file isn't UTF-8 text")
    :bad_parcels(mistake) => report_error(1, "line {mistake.line}: {mistake.message}")
    :bad_answers(mistake) => report_error(1, "answers line {mistake.line}: {mistake.message}")
    :unkept(unkept) => {
      for (name, reason) in unkept.reasons {
        _ = report_error(1, "agreed exchange {name} can't be kept: {reason}")
      }

      1
    }
    :output_lost(error) => report_error(3, "the output is incomplete: {error}")
  }
}

fn report_error(exit_code: u8, message: Str) -> u8 {
  io.report(exit_code, "lease-swaps: {system.unquoted_line(message)}")
}
