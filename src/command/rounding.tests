// Rent adjustments with --round.
import server/scenarios { CommandResult, run_command }
import ./tool {
  case_file, usual_options, village, village_answers, village_plan, village_with, with_tool,
}

// At a rate of 6.80, its circle has +26.52 for Brandt, -15.64 for Conrad and -10.88 for Albers.
fn uneven_village() -> Text { village.utf8_lossy().replace("3.9,56", "3.9,57") }

test "rents are rounded in each exchange, and the summary adds those up" with scenarios {
  (name, input, options) = each(
    ("round-to-5", village.utf8_lossy(), "--rate 7.25 --round 5"),
    ("round-to-nothing", village.utf8_lossy(), "--rate 7.25 --round 25"),
    ("round-a-half", case_file("round-a-half.csv"), "--rate 5 --round 5"),
    ("round-a-circle", uneven_village(), "--rate 6.8 --round 1"),
  )

  expected = CommandResult { stdout: case_file("{name}.txt") }
  with_tool(
    () => expect run_command("- --tolerance 5 --from 2027-01-07 {options}", input: input)
      == expected
  )
}

test "a circle whose nearest multiples don't sum to zero is balanced" with scenarios {
  // The nearest multiples of 20 are +20.00, -20.00 and -20.00, and Albers's is furthest off.
  circle = """
      Brandt  2 -> 1       +20.00
      Conrad  3 -> 1       -20.00
      Albers  2 -> 2         0.00
    """
  summary = """
      Albers  2 -> 1  13.8000 -> 16.6000  2.0 -> 1.3  -0.47%       -20.00
      Brandt  2 -> 1   7.6000 -> 11.5000  1.3 -> 0.9  +0.69%       +20.00
      Conrad  3 -> 1   7.3000 -> 14.8000  1.4 -> 0.9  +0.08%         0.00
      Total   7 -> 3                                                 0.00
    """
  with_tool(() => {
    options = "--tolerance 5 --rate 6.8 --from 2027-01-07 --round 20"
    output = run_command("- {options}", input: uneven_village()).stdout
    expect output.contains(circle) and output.contains(summary)
  })
}

test "of two equal adjustments, that of the first tenant in the file is moved" with scenarios {
  // Albers and Brandt both have +12.00 before rounding.
  options = "--tolerance 5 --rate 6 --from 2027-01-07 --round 5"
  expected = CommandResult { stdout: case_file("round-a-tie.txt") }
  with_tool(
    () => expect run_command("- {options}", input: case_file("round-a-tie.csv")) == expected
  )
}

test "an agreed exchange is rounded too" with scenarios {
  options = "{usual_options} --answers - --round 0.5"
  expected = CommandResult { stdout: case_file("round-an-agreed-one.txt") }
  with_tool(() => expect run_command("village.csv {options}", input: village_answers) == expected)
}

test "rounding doesn't change the sheet, and rounding to cents only adds a line" with scenarios {
  line = "less.\nRent adjustments are in multiples of 0.01.\n"
  with_tool(() => {
    expect run_command("village.csv {usual_options} --round 1000 --sheet")
      == CommandResult { stdout: village_with("{usual_options} --sheet") }
    expect village_with("{usual_options} --round 0.01")
      == village_plan.utf8_lossy().replace("less.\n", line)
  })
}
