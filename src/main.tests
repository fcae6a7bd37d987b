// The command line and the exit codes. The tests in command/ try what the command prints.
import server/scenarios { CommandResult, run_command }
import ./command/tool {
  run_with_answers, usual_options, village, village_plan, village_with, with_tool,
}
import ./helpers { headings, sheet_headings }

fn expect_one_sheet_wanted(result: CommandResult) {
  expect result is CommandResult { exit_code: 2, stdout: "", .. }
  expect result.stderr.starts_with(
    "lease-swaps: --answers can be given only once, so put the answers in one sheet"
  )
}

test "each option narrows the plan" with scenarios {
  with_tool(() => {
    expect village_with("{usual_options} --circle 2").contains("a swap")
    expect not village_with("{usual_options} --circle 2").contains("a circle")
    expect village_with("{usual_options} --until 2027-09-30")
      .starts_with("0 exchanges for 3 tenants, from 2027-01-07 until 2027-09-30\n")

    // Only a2 and a3 are worth exactly the same.
    exact = village_with("--tolerance 0 --rate 7 --from 2027-01-07")
    expect exact.starts_with("1 exchange") and exact.contains("a2      Brandt  Conrad")
    expect village_with("--tolerance 5 --rate 7 --from 2040-01-01")
      .contains("1: a swap on 2040-01-01")
  })
}

test "the first day is today unless it's given" with scenarios {
  with_tool(
    () => expect village_with("--tolerance 5 --rate 7").contains("from {time.date(Clock.now())}\n")
  )
}

test "any other option may be repeated, and its last value counts" with scenarios {
  first = "--tolerance 0 --rate 1 --from 2040-01-01 --until 2020-01-01 --circle 2 --round 1"
  last = "{usual_options} --until 2028-12-31 --circle 3 --round 5 {each("", "--sheet --sheet")}"
  with_tool(
    () => expect run_command("village.csv {first} {last}")
      == CommandResult { stdout: village_with(last) }
  )
}

test "--round takes only 0.01 to 1000, with at most two decimals" with scenarios {
  amount = each("0", "0.015", "0.001", "-5", "1000.01", "five", "")
  with_tool(() => {
    result = run_command("village.csv {usual_options} {each("", "--sheet")} --round {amount}")
    expect result is CommandResult { exit_code: 2, stdout: "", .. }
    expect result.stderr.contains("--round")
  })
}

test "a second sheet of answers gets no plan" with scenarios {
  with_tool(() => {
    scenarios.write_file("conrad.csv", sheet_headings + ",,c2,Albers,Conrad,refused\n")
    scenarios.write_file("brandt.csv", sheet_headings + ",,c1,Albers,Brandt,refused\n")
    result = run_command("village.csv {usual_options} --answers conrad.csv --answers brandt.csv")
    expect_one_sheet_wanted(result)
  })
}

test "--answers can't be repeated in any form, even before a file is read" with scenarios {
  forms = ["--answers a.csv", "--answers=b.csv", "--answers -"]
  (first, second, third) = (each(forms), each(forms), each("", "--answers a.csv"))
  with_tool(
    () => expect_one_sheet_wanted(run_command("{first} x.csv {second} {usual_options} {third}"))
  )
}

test "a file's name isn't taken for a second --answers" with scenarios {
  with_tool(() => {
    scenarios.write_file("--answers", village)
    result = run_command("{usual_options} --answers - -- --answers", input: sheet_headings)
    expect result == CommandResult { stdout: village_plan.utf8_lossy() }
  })
}

test "a mistake in the file exits with 1, and one in the command with 2" with scenarios {
  with_tool(() => {
    expect run_command("- {usual_options}", input: headings + "a,Ann,1,1,x,,,yes,")
      == CommandResult {
        exit_code: 1,
        stderr: "lease-swaps: line 2: borders names \"x\", which has no row\n",
      }

    scenarios.write_file("latin1.csv", [u8(0xe9)])
    expect run_command("latin1.csv {usual_options}")
      == CommandResult { exit_code: 1, stderr: "lease-swaps: the file isn't UTF-8 text\n" }
    expect run_command("x {usual_options}")
      == CommandResult { exit_code: 2, stderr: "lease-swaps: \"x\": no such file or folder\n" }
    for options in [
      "--rate 7",
      "--tolerance 5",
      "--tolerance 100.01 --rate 7",
      "--tolerance 5 --rate 7.001",
      "{usual_options} --circle 1",
      "{usual_options} --until 2027-01-06",
    ] {
      expect run_command("village.csv {options}") is CommandResult { exit_code: 2, stdout: "", .. }
    }
  })
}

test "a mistake in the answers exits with 1, and answers that can't be read with 2" with scenarios {
  with_tool(() => {
    expect run_with_answers(village.utf8_lossy(), ",,x,,Albers,refused", usual_options)
      == CommandResult {
        exit_code: 1,
        stderr: "lease-swaps: answers line 2: parcel must be in the file of parcels, but is \"x\"\n",
      }

    expect run_command("village.csv {usual_options} --answers x")
      == CommandResult { exit_code: 2, stderr: "lease-swaps: \"x\": no such file or folder\n" }
    expect run_command("- {usual_options} --answers -", input: village.utf8_lossy())
      is CommandResult { exit_code: 2, stdout: "", .. }
  })
}
