// Planning around agreed exchanges, and their order within a day.
import random
import server/scenarios { CommandResult, run_command }
import /src/exchange { Terms }
import /src/helpers { Job, day, file_of, random_job, sheet_headings }
import ./tool { case_file, options_of, run_with_answers, usual_options, village, with_tool }

fn run_answered_case(name: Str, options: Str) -> CommandResult {
  rows = case_file("{name}.answers.csv").trim_prefix(sheet_headings)
  run_with_answers(case_file("{name}.csv"), rows, options)
}

test "new exchanges are planned around the agreed ones" with scenarios {
  (name, options) = each(
    ("agreed-before-the-period", "--from 2029-06-01 --circle 2"),
    ("would-spoil-an-agreed-one", "--from 2027-01-07"),
    ("follows-an-agreed-one", "--from 2027-01-07"),
    ("would-split-an-agreed-block", "--from 2027-01-07"),
  )

  expected = CommandResult { stdout: case_file("{name}.txt") }
  with_tool(() => expect run_answered_case(name, "--tolerance 5 --rate 7.25 {options}") == expected)
}

test "no new exchange leaves a tenant more blocks than they agreed to" with scenarios {
  name = each("would-worsen-an-agreed-circle", "would-worsen-an-agreed-swap")
  expected = CommandResult { stdout: case_file("{name}.answers.csv") }
  with_tool(() => expect run_answered_case(name, "{usual_options} --sheet") == expected)
}

test "a new exchange comes before an agreed one if the tolerance allows both" with scenarios {
  options = "--rate 7.25 --from 2027-01-07 --until 2030-10-01 --sheet"
  new_rows = "1,2027-10-01,b1,Brandt,Albers,\n1,2027-10-01,a1,Albers,Brandt,\n"
  agreed_rows = "2,2033-10-01,c1,Conrad,Albers,agreed\n2,2033-10-01,a2,Albers,Conrad,agreed\n"
  with_tool(() => {
    expect run_answered_case("would-spoil-an-agreed-one", "--tolerance 6 {options}")
      == CommandResult { stdout: sheet_headings + new_rows + agreed_rows }
    expect run_answered_case("would-spoil-an-agreed-one", "--tolerance 5 {options}")
      == CommandResult { stdout: sheet_headings + agreed_rows.replace("2,2033", "1,2033") }
  })
}

test "a circle that works only ahead of an agreed exchange is found" with scenarios {
  rows = """
    1,2027-10-01,b3,Brandt,Conrad,
    1,2027-10-01,a1,Albers,Brandt,
    1,2027-10-01,c1,Conrad,Albers,
    2,2030-10-01,b1,Brandt,Dreyer,agreed
    2,2030-10-01,d2,Dreyer,Brandt,agreed
    ,,b3,Brandt,Albers,refused

    """
  with_tool(() => {
    result = run_answered_case("circle-ahead-of-an-agreed-swap", "{usual_options} --sheet")
    expect result == CommandResult { stdout: sheet_headings + rows }
  })
}

test "an agreed exchange that relied on a refused one gets no plan" with scenarios {
  // By itself it adds 0.4 ha to Brandt's 7.8 ha.
  expected = CommandResult {
    exit_code: 1,
    stderr: "lease-swaps: agreed exchange 2 can't be kept: "
      + "the value of Brandt's land would be outside the tolerance\n",
  }

  with_tool(() => expect run_answered_case("relies-on-a-refused-one", usual_options) == expected)
}

test "each agreed exchange that can't be kept has one line, in date order" with scenarios {
  rows = """
    "two\nlines",2029-10-01,b3,Albers,Conrad,agreed
    "two\nlines",2029-10-01,b2,Conrad,Albers,agreed
    early bird,2028-10-01,a2,Conrad,Albers,agreed
    ,,b2,,Albers,refused
    """
  stderr = `lease-swaps: agreed exchange early bird can't be kept: `
    + "parcel a2 is farmed by Brandt, not by Conrad\n"
    + `lease-swaps: agreed exchange two\x0alines can't be kept: `
    + "parcel b2 is refused for Albers\n"
  with_tool(() => {
    result = run_with_answers(village.utf8_lossy(), rows, "{usual_options} {each("", "--sheet")}")
    expect result == CommandResult { exit_code: 1, stderr }
  })
}

test "a day's agreed exchanges go by their numbers, and then come other names" with scenarios {
  mixed = """
    10,2035-10-01,b2,Brandt,Conrad,agreed
    9,2035-10-01,a3,Brandt,Conrad,agreed
    10,2035-10-01,c1,Conrad,Brandt,agreed
    9,2035-10-01,c2,Conrad,Brandt,agreed
    """
  named = """
    1b,2035-10-01,b2,Brandt,Conrad,agreed
    1b,2035-10-01,c1,Conrad,Brandt,agreed
    7,2035-10-01,a3,Brandt,Conrad,agreed
    7,2035-10-01,c2,Conrad,Brandt,agreed
    """
  in_order = """
    1,2035-10-01,a3,Brandt,Conrad,agreed
    1,2035-10-01,c2,Conrad,Brandt,agreed
    2,2035-10-01,b2,Brandt,Conrad,agreed
    2,2035-10-01,c1,Conrad,Brandt,agreed

    """
  with_tool(() => {
    result = run_with_answers(
      case_file("two-on-one-day.csv"),
      each(mixed, named),
      "{usual_options} --sheet",
    )
    expect result == CommandResult { stdout: sheet_headings + in_order }
  })
}

test "no order is tried but that of the numbers" with scenarios {
  rows = """
    2,2035-10-01,a3,Brandt,Conrad,agreed
    2,2035-10-01,c2,Conrad,Brandt,agreed
    1,2035-10-01,b2,Brandt,Conrad,agreed
    1,2035-10-01,c1,Conrad,Brandt,agreed
    """
  with_tool(() => {
    result = run_with_answers(case_file("two-on-one-day.csv"), rows, usual_options)
    expect result is CommandResult { exit_code: 1, stdout: "", .. }
    expect result.stderr.starts_with("lease-swaps: agreed exchange 1 can't be kept: ")
  })
}

test "an agreed sheet is kept in its order, however its rows are shuffled" (seed: u64)
    with scenarios {
  // All the leases have ended by then, so the exchanges share a day.
  job = Job {
    land: random_job(seed).land,
    terms: Terms { ..helpers.terms(30), first_day: day("2040-01-01") },
  }

  (parcels, options) = (file_of(job.land), "{options_of(job)} --sheet")
  with_tool(() => {
    first = run_command("- {options}", input: parcels).stdout
    var rng = random.new(seed), rows = first.lines()[1..].map(row => "{row}agreed\n")
    rng.shuffle(edit rows)
    by_number = rows.sorted_by(row => row.cut(',').0.to_int() else panic("exchanges are numbered"))
    second = run_with_answers(parcels, rows.join(""), options).stdout
    expect second.starts_with(sheet_headings + by_number.join(""))
  })
}
