// Names that are spelled in more than one way.
import server/scenarios { CommandResult, run_command }
import /src/helpers { headings }
import ./tool { case_file, usual_options, village, with_tool }

test "two families with names that are too alike get no plan" with scenarios {
  input = case_file("two-families.csv").replace("Weiss-Nord", "Weiss")
  expected = CommandResult {
    exit_code: 1,
    stderr: "lease-swaps: line 4: tenant \"Weiss\" is too like \"Weiß\" on line 2: "
      + "spell them alike if they are one tenant, and otherwise tell them apart\n",
  }

  with_tool(() => expect run_command("- {usual_options}", input: input) == expected)
}

test "names that are too alike are shown as they're spelled" with scenarios {
  (first, second, third, earlier) = each(
    ("Işık", "işık", "IŞIK", `"Işık" on line 2`),
    ("von Arnim", "Brandt", "von\u{a0}Arnim", `"von Arnim" on line 2`),
    ("Brandt", "Arnim", "Ar\u{200b}nim", `"Arnim" on line 3`),
  )
  rows = """
    p1,{first},2,50,p2,yes,,,yes
    p2,{second},3,50,p3,yes,2027-09-30,,
    p3,{third},4,50,,yes,2027-09-30,,
    """
  with_tool(() => {
    result = run_command("- {usual_options}", input: headings + rows)
    expect result is CommandResult { exit_code: 1, stdout: "", .. }
    expect result.stderr.contains("line 4: tenant \"{third}\" is too like {earlier}:")
  })
}

test "names that are the same or far enough apart get their plan" with scenarios {
  name = each("two-families", "one-tenant-spelled-three-ways")
  expected = CommandResult { stdout: case_file("{name}.txt") }
  with_tool(
    () => expect run_command("- {usual_options}", input: case_file("{name}.csv")) == expected
  )
}

test "a parcel's name has to match in its capitals too" with scenarios {
  input = village.utf8_lossy().replace("b3;c2", "b3;C2")
  expected = CommandResult {
    exit_code: 1,
    stderr: "lease-swaps: line 7: borders names \"C2\", which has no row\n",
  }

  with_tool(() => expect run_command("- {usual_options}", input: input) == expected)
}
