// Plans that are made before there are any answers.
import server/scenarios { CommandResult, run_command }
import /src/helpers { file_of, headings, random_job, sheet_headings }
import /src/proposal
import /src/report
import ./tool {
  case_file, options_of, usual_options, village, village_plan, village_with, with_tool,
}

test "the example's whole report" with scenarios {
  with_tool(() => {
    expected = CommandResult { stdout: village_plan.utf8_lossy() }
    expect run_command("village.csv {usual_options}") == expected
    expect run_command("- {usual_options}", input: village.utf8_lossy()) == expected
  })
}

// The tests against the model start from a job, so this carries them over to the command.
test "a random job's file and options give that job's report" (seed: u64) with scenarios {
  job = random_job(seed)
  options = options_of(job)
  expected = CommandResult {
    stdout: report.write(proposal.propose(job.land, job.terms, job.max_size)),
  }

  with_tool(() => expect run_command("- {options}", input: file_of(job.land)) == expected)
}

test "a file with no parcels has an empty plan" with scenarios {
  with_tool(
    () => expect run_command("- {usual_options}", input: headings).stdout.starts_with("0 exchanges")
  )
}

test "two small fields go for one large one, once the later lease has ended" with scenarios {
  parcels = """
    ya,Albers,10,50,b1,yes,,,yes
    b1,Brandt,4,50,c1,yes,2027-09-30,,
    c1,Conrad,5,50,yb,yes,,,yes
    yb,Brandt,10,50,a1;a2,yes,,,yes
    a1,Albers,1.5,50,,yes,2028-09-30,,
    a2,Albers,2.5,50,,yes,2029-09-30,,
    """
  rows = """
    1,2029-10-01,a1,Albers,Brandt,
    1,2029-10-01,a2,Albers,Brandt,
    1,2029-10-01,b1,Brandt,Albers,

    """
  options = "--tolerance 0 --rate 7.25 --from 2027-01-07 --sheet"
  expected = CommandResult { stdout: sheet_headings + rows }
  with_tool(() => expect run_command("- {options}", input: headings + parcels) == expected)
}

test "--circle 5 allows a circle of five" with scenarios {
  parcels = """
    ya,Albers,10,50,b1,yes,,,yes
    yb,Brandt,10,50,c1,yes,,,yes
    yc,Conrad,10,50,d1,yes,,,yes
    yd,Dreyer,10,50,e1,yes,,,yes
    ye,Ehlers,10,50,a1,yes,,,yes
    a1,Albers,2,50,,no,2027-09-30,,
    b1,Brandt,2,50,,no,2028-09-30,,
    c1,Conrad,2,50,,no,2029-09-30,,
    d1,Dreyer,2,50,,no,2027-09-30,,
    e1,Ehlers,2,50,,no,2028-09-30,,
    """
  rows = """
    1,2029-10-01,b1,Brandt,Albers,
    1,2029-10-01,c1,Conrad,Brandt,
    1,2029-10-01,d1,Dreyer,Conrad,
    1,2029-10-01,e1,Ehlers,Dreyer,
    1,2029-10-01,a1,Albers,Ehlers,

    """
  options = "{usual_options} --circle 5 --sheet"
  expected = CommandResult { stdout: sheet_headings + rows }
  with_tool(() => expect run_command("- {options}", input: headings + parcels) == expected)
}

test "an exchange whose leases have ended comes on the first day" with scenarios {
  expected = village_plan.utf8_lossy()
    .replace("2027-01-07", "2029-01-01")
    .replace("2028-10-01", "2029-01-01")
  with_tool(() => expect village_with("--tolerance 5 --rate 7.25 --from 2029-01-01") == expected)
}

test "an exchange may come on the last day, but not if a lease ends only then" with scenarios {
  input = case_file("on-the-last-day.csv")
  expected = CommandResult { stdout: case_file("on-the-last-day.txt") }
  with_tool(
    () => expect run_command("- {usual_options} --until 2028-10-01", input: input) == expected
  )
}

test "an exchange is held back only when it must be" with scenarios {
  name = each(
    "need-not-wait",
    "waits-for-a-nearer-day",
    "waits-for-access",
    "waits-for-tolerance",
    "waits-to-keep-anothers-blocks",
    "waits-to-leave-another-a-saving",
  )

  expected = CommandResult { stdout: case_file("{name}.txt") }
  with_tool(
    () => expect run_command("- {usual_options}", input: case_file("{name}.csv")) == expected
  )
}

test "a tenant who is kept out by a field without access is told so" with scenarios {
  rows = "a,Ann,1,0,b,no,2027-09-30,,\nb,Bo,1,50,,yes,2027-09-30,,\n"
  with_tool(() => {
    output = run_command("- {usual_options}", input: headings + rows).stdout
    expect output.contains("1.0000 ha  a - no access\n") and output.contains("? -> ?")
    expect output.contains("No exchange was found")
    expect output.ends_with(
      "Ann takes no part, as no exchange was found that ends the lack of access to a.\n"
    )
  })
}

test "a fixed field without access keeps its tenant out of a swap elsewhere" with scenarios {
  input = case_file("kept-out-by-a-fixed-field.csv")
  expected = CommandResult { stdout: case_file("kept-out-by-a-fixed-field.txt") }
  with_tool(() => expect run_command("- {usual_options}", input: input) == expected)
}

test "a swap that ends a lack of access is found, however many other fields are near"
    with scenarios {
  // Cy can't take part, but has 70 fields that border both Ann's home and Bo's.
  crowd = List.filled_by(70, at => "c{at},Cy,1,50,ann;bo,yes,2027-09-30,,\n").join("")
  rows = """
    island,Cy,1,50,,no,,yes,
    ann,Ann,1,50,b,yes,,yes,
    bo,Bo,1,50,a,yes,,yes,
    a,Ann,1,50,,no,2027-09-30,,
    b,Bo,1,50,,no,2027-09-30,,
    """
  with_tool(() => {
    output = run_command("- {usual_options}", input: headings + crowd + rows).stdout
    expect output.starts_with("1 exchange") and not output.contains("Ann takes no part")
  })
}

test "a large farm that saves no block isn't moved further, even by a hair" with scenarios {
  // Ann's average is just over one border, so she's further away with less land at one border.
  (hectares, start) = each(("0.9999", "0 exchanges"), ("1", "1 exchange"), ("1.0001", "1 exchange"))
  rows = """
    yard,Ann,10000,50,near;stray;wood,yes,,,yes
    far,Ann,10000.0001,50,wood,yes,,yes,
    near,Ann,1,50,home,yes,2027-09-30,,
    stray,Bo,{hectares},50,,yes,2027-09-30,,
    home,Bo,1,50,,yes,,,yes
    wood,Cy,1,50,,yes,,yes,
    """
  with_tool(
    () => expect run_command("- {usual_options}", input: headings + rows).stdout.starts_with(start)
  )
}

test "a distance that's halfway between two tenths is rounded up" with scenarios {
  input = case_file("halfway-distances.csv")
  expected = CommandResult { stdout: case_file("halfway-distances.txt") }
  with_tool(() => expect run_command("- {usual_options}", input: input) == expected)
}

test "the largest numbers fit" with scenarios {
  rows = [("a", "Ann", "b"), ("b", "Bo", "c"), ("c", "Ann", "d"), ("d", "Bo", "")].map(
    ((
      name,
      tenant,
      next,
    )) => "{name},{tenant},2500000,{if tenant == "Ann" { 1000 } else { 600 }},{next},yes,9999-12-30,,\n"
  )
  with_tool(() => {
    result = run_command("- --tolerance 100 --rate 100000", input: headings + rows.join(""))
    expect result.stdout.contains("a swap on 9999-12-31")
      and result.stdout.contains("+100000000000000.00")
  })
}
