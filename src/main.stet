// Reads the command line, the file of parcels and any answers, and prints a plan.
import cli
import io
import system
import time
import ./answers { Answers }
import ./csv_file { BadFile }
import ./exchange { Rate, Terms, Tolerance }
import ./land { Land }
import ./parcel_file
import ./proposal
import ./report
import ./round_sums { Unit }
import ./search { CircleSize }
import ./sheet

// Proposes exchanges of rented fields that give each tenant larger blocks of about the same worth.
//
// FILE is a CSV file with the columns parcel, tenant, hectares, soil, borders, road, lease_end,
// fixed and farmyard, or - for standard input.
data Options {
  file: cli.FileOrDash,
  tolerance: Tolerance,      // how far the value of each tenant's land may rise or fall
  rate: Rate,                // the yearly rent for a hectare, for each point of its soil rating
  from: time.Date?,          // the first day for an exchange, which is otherwise today
  until: time.Date?,         // the last day for an exchange
  circle: CircleSize = 4,    // the most tenants in one exchange
  round: Unit?,              // round the rent adjustments to multiples of this
  sheet: Bool,               // print the plan as CSV, to fill in the tenants' answers
  answers: cli.FileOrDash?,  // plan around the answers in such a sheet
}

Options is cli.Cli {
  file as "FILE"
  tolerance as "--tolerance PERCENT"
  rate as "--rate AMOUNT"
  from as "--from DATE"
  until as "--until DATE"
  round as "--round AMOUNT"
  answers as "--answers FILE"
}

const program = "lease-swaps"

pub fn main() -> u8 {
  options = cli.read<Options>(program) catch e { return cli.report(e) }
  if times_given("--answers") > 1 {
    return cli.report(
      cli.invalid(program, "--answers can be given only once, so put the answers in one sheet")
    )
  }

  first_day = options.from else time.date(Clock.now())
  var terms = Terms {
    tolerance: options.tolerance,
    rate: options.rate,
    first_day,
    last_day: options.until,
  }

  if not terms.allows_date(first_day) {
    return cli.report(cli.invalid(program, "--until is before the first day, {first_day}"))
  }

  if options.file.path() is none and options.answers is some(file) and file.path() is none {
    return cli.report(cli.invalid(program, "FILE and --answers can't both be standard input"))
  }

  bytes = read_input(options.file) catch e { return report_error(2, "{e}") }
  text = bytes.utf8() else return report_error(1, "the file isn't UTF-8 text")
  land = parcel_file.parse(text) catch e { return report_error(1, "line {e.line}: {e.message}") }
  answered = read_answers(options.answers, land) catch e {
    return match e {
      io.Error(reason) => report_error(2, "{reason}")
      BadFile(mistake) => report_error(1, "answers line {mistake.line}: {mistake.message}")
    }
  }

  terms.refusals = answered.refusals
  plan = proposal.propose(land, terms, options.circle, answered.agreements) catch e {
    for (name, reason) in e.reasons {
      _ = report_error(1, "agreed exchange {name} can't be kept: {reason}")
    }

    return 1
  }

  output = if options.sheet { sheet.write(plan) } else { report.write(plan, options.round) }
  io.with_stdout(add => add(output)) catch e {
    return report_error(3, "the output is incomplete: {e}")
  }

  0
}

// cli keeps just the last value of a repeated option. A List would have them all, but the help
// would then say that it can be repeated. cli never takes an argument that looks like an option as
// a value.
fn times_given(option: Str) -> Int {
  args = Env.args()
  end = args.find_where(arg => arg == "--") else args.size
  args[..end].count(arg => arg.cut('=').0 == option)
}

fn read_input(file: cli.FileOrDash) -> List<u8> { io.reader_or_stdin(file.path()).read_all() }

fn read_answers(file: cli.FileOrDash?, land: Land) -> Answers {
  answers.parse(read_input(file else return Answers {}), land)
}

fn report_error(exit_code: u8, message: Str) -> u8 {
  io.report(exit_code, "lease-swaps: {system.unquoted_line(message)}")
}
