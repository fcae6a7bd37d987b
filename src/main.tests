// These tests run the real main on a simulated machine.
import random
import server/scenarios { CommandResult, run_command }
import ./command/tool {
  case_file, options_of, run_with_answers, usual_options, village, village_answers, village_plan,
  village_with, with_tool,
}
import ./exchange { Transfer }
import ./helpers {
  Job, day, file_of, headings, job_with_refusals, random_agreements, random_job, sheet_headings,
}
import ./model

test "the example's whole report" with scenarios {
  with_tool(() => {
    expected = CommandResult { stdout: village_plan.utf8_lossy() }
    expect run_command("village.csv {usual_options}") == expected
    expect run_command("- {usual_options}", input: village.utf8_lossy()) == expected
  })
}

test "an exchange whose leases have ended comes on the first day" with scenarios {
  expected = village_plan.utf8_lossy()
    .replace("2027-01-07", "2029-01-01")
    .replace("2028-10-01", "2029-01-01")
  with_tool(() => expect village_with("--tolerance 5 --rate 7.25 --from 2029-01-01") == expected)
}

test "an exchange is held back only when it must be" with scenarios {
  name = each(
    "need-not-wait",
    "waits-for-a-nearer-day",
    "waits-for-access",
    "waits-for-tolerance",
    "waits-to-keep-anothers-blocks",
    "waits-to-leave-another-a-saving",
  )

  expected = CommandResult { stdout: case_file("{name}.txt") }
  with_tool(
    () => expect run_command("- {usual_options}", input: case_file("{name}.csv")) == expected
  )
}

test "two families with names that are too alike get no plan" with scenarios {
  input = case_file("two-families.csv").replace("Weiss-Nord", "Weiss")
  expected = CommandResult {
    exit_code: 1,
    stderr: "lease-swaps: line 4: tenant \"Weiss\" is too like \"Weiß\" on line 2: "
      + "spell them alike if they are one tenant, and otherwise tell them apart\n",
  }

  with_tool(() => expect run_command("- {usual_options}", input: input) == expected)
}

test "names that are too alike are shown as they're spelled" with scenarios {
  (first, second, third, earlier) = each(
    ("Işık", "işık", "IŞIK", `"Işık" on line 2`),
    ("von Arnim", "Brandt", "von\u{a0}Arnim", `"von Arnim" on line 2`),
    ("Brandt", "Arnim", "Ar\u{200b}nim", `"Arnim" on line 3`),
  )
  rows = """
    p1,{first},2,50,p2,yes,,,yes
    p2,{second},3,50,p3,yes,2027-09-30,,
    p3,{third},4,50,,yes,2027-09-30,,
    """
  with_tool(() => {
    result = run_command("- {usual_options}", input: headings + rows)
    expect result is CommandResult { exit_code: 1, stdout: "", .. }
    expect result.stderr.contains("line 4: tenant \"{third}\" is too like {earlier}:")
  })
}

test "names that are the same or far enough apart get their plan" with scenarios {
  name = each("two-families", "one-tenant-spelled-three-ways")
  expected = CommandResult { stdout: case_file("{name}.txt") }
  with_tool(
    () => expect run_command("- {usual_options}", input: case_file("{name}.csv")) == expected
  )
}

test "a distance that's halfway between two tenths is rounded up" with scenarios {
  input = case_file("halfway-distances.csv")
  expected = CommandResult { stdout: case_file("halfway-distances.txt") }
  with_tool(() => expect run_command("- {usual_options}", input: input) == expected)
}

test "each option narrows the plan" with scenarios {
  with_tool(() => {
    expect village_with("{usual_options} --circle 2").contains("a swap")
    expect not village_with("{usual_options} --circle 2").contains("a circle")
    expect village_with("{usual_options} --until 2027-09-30")
      .starts_with("0 exchanges for 3 tenants, from 2027-01-07 until 2027-09-30\n")

    // Only a2 and a3 are worth exactly the same.
    exact = village_with("--tolerance 0 --rate 7 --from 2027-01-07")
    expect exact.starts_with("1 exchange") and exact.contains("a2      Brandt  Conrad")
    expect village_with("--tolerance 5 --rate 7 --from 2040-01-01")
      .contains("1: a swap on 2040-01-01")
  })
}

// The tests against the model start from a job, so this carries them over to the command.
test "a random job's file and options give that job's report" (seed: u64) with scenarios {
  job = random_job(seed)
  options = options_of(job)
  expected = CommandResult {
    stdout: report.write(proposal.propose(job.land, job.terms, job.max_size)),
  }

  with_tool(() => expect run_command("- {options}", input: file_of(job.land)) == expected)
}

test "the first day is today unless it's given" with scenarios {
  with_tool(
    () => expect village_with("--tolerance 5 --rate 7").contains("from {time.date(Clock.now())}\n")
  )
}

test "a tenant who is kept out by a field without access is told so" with scenarios {
  rows = "a,Ann,1,0,b,no,2027-09-30,,\nb,Bo,1,50,,yes,2027-09-30,,\n"
  with_tool(() => {
    output = run_command("- {usual_options}", input: headings + rows).stdout
    expect output.contains("1.0000 ha  a - no access\n") and output.contains("? -> ?")
    expect output.contains("No exchange was found")
    expect output.ends_with(
      "Ann takes no part, as no exchange was found that ends the lack of access to a.\n"
    )
  })
}

test "a swap that ends a lack of access is found, however many other fields are near"
    with scenarios {
  // Cy can't take part, but has 70 fields that border both Ann's home and Bo's.
  crowd = List.filled_by(70, at => "c{at},Cy,1,50,ann;bo,yes,2027-09-30,,\n").join("")
  rows = """
    island,Cy,1,50,,no,,yes,
    ann,Ann,1,50,b,yes,,yes,
    bo,Bo,1,50,a,yes,,yes,
    a,Ann,1,50,,no,2027-09-30,,
    b,Bo,1,50,,no,2027-09-30,,
    """
  with_tool(() => {
    output = run_command("- {usual_options}", input: headings + crowd + rows).stdout
    expect output.starts_with("1 exchange") and not output.contains("Ann takes no part")
  })
}

test "a file with no parcels has an empty plan" with scenarios {
  with_tool(
    () => expect run_command("- {usual_options}", input: headings).stdout.starts_with("0 exchanges")
  )
}

test "the largest numbers fit" with scenarios {
  rows = [("a", "Ann", "b"), ("b", "Bo", "c"), ("c", "Ann", "d"), ("d", "Bo", "")].map(
    ((
      name,
      tenant,
      next,
    )) => "{name},{tenant},2500000,{if tenant == "Ann" { 1000 } else { 600 }},{next},yes,9999-12-30,,\n"
  )
  with_tool(() => {
    result = run_command("- --tolerance 100 --rate 100000", input: headings + rows.join(""))
    expect result.stdout.contains("a swap on 9999-12-31")
      and result.stdout.contains("+100000000000000.00")
  })
}

test "a large farm that saves no block isn't moved further, even by a hair" with scenarios {
  // Ann's average is just over one border, so she's further away with less land at one border.
  (hectares, start) = each(("0.9999", "0 exchanges"), ("1", "1 exchange"), ("1.0001", "1 exchange"))
  rows = """
    yard,Ann,10000,50,near;stray;wood,yes,,,yes
    far,Ann,10000.0001,50,wood,yes,,yes,
    near,Ann,1,50,home,yes,2027-09-30,,
    stray,Bo,{hectares},50,,yes,2027-09-30,,
    home,Bo,1,50,,yes,,,yes
    wood,Cy,1,50,,yes,,yes,
    """
  with_tool(
    () => expect run_command("- {usual_options}", input: headings + rows).stdout.starts_with(start)
  )
}

test "a mistake in the file exits with 1, and one in the command with 2" with scenarios {
  with_tool(() => {
    expect run_command("- {usual_options}", input: headings + "a,Ann,1,1,x,,,yes,")
      == CommandResult {
        exit_code: 1,
        stderr: "lease-swaps: line 2: borders names \"x\", which has no row\n",
      }

    scenarios.write_file("latin1.csv", [u8(0xe9)])
    expect run_command("latin1.csv {usual_options}")
      == CommandResult { exit_code: 1, stderr: "lease-swaps: the file isn't UTF-8 text\n" }
    expect run_command("x {usual_options}")
      == CommandResult { exit_code: 2, stderr: "lease-swaps: \"x\": no such file or folder\n" }
    for options in [
      "--rate 7",
      "--tolerance 5",
      "--tolerance 100.01 --rate 7",
      "--tolerance 5 --rate 7.001",
      "{usual_options} --circle 1",
      "{usual_options} --until 2027-01-06",
    ] {
      expect run_command("village.csv {options}") is CommandResult { exit_code: 2, stdout: "", .. }
    }
  })
}

test "the sheet has a row for each parcel that moves, quoted only where needed" with scenarios {
  input = village.utf8_lossy().replace("Brandt", `"Brandt, H."`)
  rows = """
    1,2028-10-01,c2,Albers,Conrad,
    1,2028-10-01,a2,"Brandt, H.",Albers,
    1,2028-10-01,a3,Conrad,"Brandt, H.",
    2,2029-10-01,b3,Albers,Conrad,
    2,2029-10-01,b2,Conrad,Albers,

    """
  with_tool(() => {
    expect run_command("- {usual_options} --sheet", input: input)
      == CommandResult { stdout: sheet_headings + rows }
    expect village_with("{usual_options} --until 2027-09-30 --sheet") == sheet_headings
  })
}

test "a refused parcel goes to another tenant, and the refusal stays on the sheet" with scenarios {
  parcels = """
    ya,Albers,10,50,b1;c1,yes,,,yes
    yb,Brandt,10,50,a1,yes,,,yes
    yc,Conrad,10,50,a1,yes,,,yes
    a1,Albers,3,50,b1;c1,yes,2027-09-30,,
    b1,Brandt,3,50,,yes,2028-09-30,,
    c1,Conrad,3.2,50,,yes,2029-09-30,,
    """
  rows = "1,2029-10-01,c1,Conrad,Albers,\n1,2029-10-01,a1,Albers,Conrad,refused\n"
  expected = sheet_headings
    + "1,2028-10-01,b1,Brandt,Albers,\n1,2028-10-01,a1,Albers,Brandt,\n"
    + ",,a1,Albers,Conrad,refused\n"
  with_tool(() => {
    result = run_with_answers(headings + parcels, rows, "{usual_options} --circle 2 --sheet")
    expect result == CommandResult { stdout: expected }
  })
}

test "a sheet with no answers changes nothing" with scenarios {
  with_tool(() => {
    result = run_command(
      "village.csv {usual_options} --answers -",
      input: village_with("{usual_options} --sheet"),
    )
    expect result == CommandResult { stdout: village_plan.utf8_lossy() }
  })
}

test "a mistake in the answers exits with 1, and answers that can't be read with 2" with scenarios {
  with_tool(() => {
    expect run_with_answers(village.utf8_lossy(), ",,x,,Albers,refused", usual_options)
      == CommandResult {
        exit_code: 1,
        stderr: "lease-swaps: answers line 2: parcel must be in the file of parcels, but is \"x\"\n",
      }

    expect run_command("village.csv {usual_options} --answers x")
      == CommandResult { exit_code: 2, stderr: "lease-swaps: \"x\": no such file or folder\n" }
    expect run_command("- {usual_options} --answers -", input: village.utf8_lossy())
      is CommandResult { exit_code: 2, stdout: "", .. }
  })
}

test "a refusal that's the wrong way round gets no plan" with scenarios {
  rows = ",,b3,Albers,Conrad,refused\n,,c2,Conrad,ALBERS,refused\n"
  stderr =
    "lease-swaps: answers line 3: parcel c2 can't be refused for Albers, who already farms it\n"
  with_tool(() => {
    result = run_with_answers(village.utf8_lossy(), rows, "{usual_options} {each("", "--sheet")}")
    expect result == CommandResult { exit_code: 1, stderr }
  })
}

fn expect_one_sheet_wanted(result: CommandResult) {
  expect result is CommandResult { exit_code: 2, stdout: "", .. }
  expect result.stderr.starts_with(
    "lease-swaps: --answers can be given only once, so put the answers in one sheet"
  )
}

test "a second sheet of answers gets no plan" with scenarios {
  with_tool(() => {
    scenarios.write_file("conrad.csv", sheet_headings + ",,c2,Albers,Conrad,refused\n")
    scenarios.write_file("brandt.csv", sheet_headings + ",,c1,Albers,Brandt,refused\n")
    result = run_command("village.csv {usual_options} --answers conrad.csv --answers brandt.csv")
    expect_one_sheet_wanted(result)
  })
}

test "--answers can't be repeated in any form, even before a file is read" with scenarios {
  forms = ["--answers a.csv", "--answers=b.csv", "--answers -"]
  (first, second, third) = (each(forms), each(forms), each("", "--answers a.csv"))
  with_tool(
    () => expect_one_sheet_wanted(run_command("{first} x.csv {second} {usual_options} {third}"))
  )
}

test "a file's name isn't taken for a second --answers" with scenarios {
  with_tool(() => {
    scenarios.write_file("--answers", village)
    result = run_command("{usual_options} --answers - -- --answers", input: sheet_headings)
    expect result == CommandResult { stdout: village_plan.utf8_lossy() }
  })
}

test "any other option may be repeated, and its last value counts" with scenarios {
  first = "--tolerance 0 --rate 1 --from 2040-01-01 --until 2020-01-01 --circle 2 --round 1"
  last = "{usual_options} --until 2028-12-31 --circle 3 --round 5 {each("", "--sheet --sheet")}"
  with_tool(
    () => expect run_command("village.csv {first} {last}")
      == CommandResult { stdout: village_with(last) }
  )
}

fn run_answered_case(name: Str, options: Str) -> CommandResult {
  rows = case_file("{name}.answers.csv").trim_prefix(sheet_headings)
  run_with_answers(case_file("{name}.csv"), rows, options)
}

test "new exchanges are planned around the agreed ones" with scenarios {
  (name, options) = each(
    ("agreed-before-the-period", "--from 2029-06-01 --circle 2"),
    ("would-spoil-an-agreed-one", "--from 2027-01-07"),
    ("follows-an-agreed-one", "--from 2027-01-07"),
    ("would-split-an-agreed-block", "--from 2027-01-07"),
  )

  expected = CommandResult { stdout: case_file("{name}.txt") }
  with_tool(() => expect run_answered_case(name, "--tolerance 5 --rate 7.25 {options}") == expected)
}

test "no new exchange leaves a tenant more blocks than they agreed to" with scenarios {
  name = each("would-worsen-an-agreed-circle", "would-worsen-an-agreed-swap")
  expected = CommandResult { stdout: case_file("{name}.answers.csv") }
  with_tool(() => expect run_answered_case(name, "{usual_options} --sheet") == expected)
}

test "a new exchange comes before an agreed one if the tolerance allows both" with scenarios {
  options = "--rate 7.25 --from 2027-01-07 --until 2030-10-01 --sheet"
  new_rows = "1,2027-10-01,b1,Brandt,Albers,\n1,2027-10-01,a1,Albers,Brandt,\n"
  agreed_rows = "2,2033-10-01,c1,Conrad,Albers,agreed\n2,2033-10-01,a2,Albers,Conrad,agreed\n"
  with_tool(() => {
    expect run_answered_case("would-spoil-an-agreed-one", "--tolerance 6 {options}")
      == CommandResult { stdout: sheet_headings + new_rows + agreed_rows }
    expect run_answered_case("would-spoil-an-agreed-one", "--tolerance 5 {options}")
      == CommandResult { stdout: sheet_headings + agreed_rows.replace("2,2033", "1,2033") }
  })
}

test "an agreed exchange that relied on a refused one gets no plan" with scenarios {
  // By itself it adds 0.4 ha to Brandt's 7.8 ha.
  expected = CommandResult {
    exit_code: 1,
    stderr: "lease-swaps: agreed exchange 2 can't be kept: "
      + "the value of Brandt's land would be outside the tolerance\n",
  }

  with_tool(() => expect run_answered_case("relies-on-a-refused-one", usual_options) == expected)
}

test "each agreed exchange that can't be kept has one line, in date order" with scenarios {
  rows = """
    "two\nlines",2029-10-01,b3,Albers,Conrad,agreed
    "two\nlines",2029-10-01,b2,Conrad,Albers,agreed
    early bird,2028-10-01,a2,Conrad,Albers,agreed
    ,,b2,,Albers,refused
    """
  stderr = `lease-swaps: agreed exchange early bird can't be kept: `
    + "parcel a2 is farmed by Brandt, not by Conrad\n"
    + `lease-swaps: agreed exchange two\x0alines can't be kept: `
    + "parcel b2 is refused for Albers\n"
  with_tool(() => {
    result = run_with_answers(village.utf8_lossy(), rows, "{usual_options} {each("", "--sheet")}")
    expect result == CommandResult { exit_code: 1, stderr }
  })
}

test "a day's agreed exchanges go by their numbers, and then come other names" with scenarios {
  mixed = """
    10,2035-10-01,b2,Brandt,Conrad,agreed
    9,2035-10-01,a3,Brandt,Conrad,agreed
    10,2035-10-01,c1,Conrad,Brandt,agreed
    9,2035-10-01,c2,Conrad,Brandt,agreed
    """
  named = """
    1b,2035-10-01,b2,Brandt,Conrad,agreed
    1b,2035-10-01,c1,Conrad,Brandt,agreed
    7,2035-10-01,a3,Brandt,Conrad,agreed
    7,2035-10-01,c2,Conrad,Brandt,agreed
    """
  in_order = """
    1,2035-10-01,a3,Brandt,Conrad,agreed
    1,2035-10-01,c2,Conrad,Brandt,agreed
    2,2035-10-01,b2,Brandt,Conrad,agreed
    2,2035-10-01,c1,Conrad,Brandt,agreed

    """
  with_tool(() => {
    result = run_with_answers(
      case_file("two-on-one-day.csv"),
      each(mixed, named),
      "{usual_options} --sheet",
    )
    expect result == CommandResult { stdout: sheet_headings + in_order }
  })
}

test "no order is tried but that of the numbers" with scenarios {
  rows = """
    2,2035-10-01,a3,Brandt,Conrad,agreed
    2,2035-10-01,c2,Conrad,Brandt,agreed
    1,2035-10-01,b2,Brandt,Conrad,agreed
    1,2035-10-01,c1,Conrad,Brandt,agreed
    """
  with_tool(() => {
    result = run_with_answers(case_file("two-on-one-day.csv"), rows, usual_options)
    expect result is CommandResult { exit_code: 1, stdout: "", .. }
    expect result.stderr.starts_with("lease-swaps: agreed exchange 1 can't be kept: ")
  })
}

test "an exchange that's only partly agreed gets no plan" with scenarios {
  rows = """
    1,2028-10-01,c2,Albers,Conrad,
    1,2028-10-01,a2,Brandt,Albers,
    1,2028-10-01,a3,Conrad,Brandt,
    2,2029-10-01,b3,Albers,Conrad,agreed
    2,2029-10-01,b2,Conrad,Albers,
    """
  stderr = "lease-swaps: answers line 6: exchange 2 is agreed on line 5, but not here\n"
  with_tool(
    () => expect run_with_answers(village.utf8_lossy(), rows, usual_options)
      == CommandResult { exit_code: 1, stderr }
  )
}

fn rows_of(land: Land, name_and_date: Str, moves: [Transfer], answer: Str) -> Text {
  var rows = ""
  for move in moves {
    tenants = "{land.tenants[move.from]},{land.tenants[move.to]}"
    rows.add("{name_and_date},{land.parcels[move.parcel].name},{tenants},{answer}\n")
  }

  rows
}

test "a random round's answers give its plan, and so does the sheet of that plan" (seed: u64)
    with scenarios {
  var job = job_with_refusals(seed)
  first_holders = job.land.first_holders()
  job.terms.refusals.retain(each => each.to != first_holders[each.parcel])
  (land, options) = (job.land, options_of(job))
  (kept, _) = model.sort_out(land, job.terms, random_agreements(job, seed))
  plan = proposal.propose(land, job.terms, job.max_size, kept)
  refused = job.terms.refusals.map(each => Transfer {
    parcel: each.parcel,
    from: land.parcels[each.parcel].tenant,
    to: each.to,
  })

  refused_rows = rows_of(land, ",", refused, "refused")
  agreed_rows = kept.map(each => rows_of(land, "{each.name},{each.date}", each.transfers, "agreed"))
  var rows = ""
  for at, step in plan.steps {
    answer = if step.exchange.is_agreed { "agreed" } else { "" }
    rows.add(rows_of(land, "{at + 1},{step.exchange.date}", step.exchange.transfers, answer))
  }

  with_tool(() => {
    answers = refused_rows + agreed_rows.join("") + refused_rows
    expect run_with_answers(file_of(land), answers, "{options} --sheet")
      == CommandResult { stdout: sheet_headings + rows + refused_rows }
    expect run_with_answers(file_of(land), rows + refused_rows, options)
      == CommandResult { stdout: report.write(plan) }
  })
}

test "an agreed sheet is kept in its order, however its rows are shuffled" (seed: u64)
    with scenarios {
  // All the leases have ended by then, so the exchanges share a day.
  job = Job {
    land: random_job(seed).land,
    terms: Terms { ..helpers.terms(30), first_day: day("2040-01-01") },
  }

  (parcels, options) = (file_of(job.land), "{options_of(job)} --sheet")
  with_tool(() => {
    first = run_command("- {options}", input: parcels).stdout
    var rng = random.new(seed), rows = first.lines()[1..].map(row => "{row}agreed\n")
    rng.shuffle(edit rows)
    by_number = rows.sorted_by(row => row.cut(',').0.to_int() else panic("exchanges are numbered"))
    second = run_with_answers(parcels, rows.join(""), options).stdout
    expect second.starts_with(sheet_headings + by_number.join(""))
  })
}

test "the round that README.md shows" with scenarios {
  next = """
    1,2028-10-01,c2,Albers,Conrad,agreed
    1,2028-10-01,a2,Brandt,Albers,agreed
    1,2028-10-01,a3,Conrad,Brandt,agreed
    2,2030-10-01,c1,Albers,Conrad,
    2,2030-10-01,b2,Conrad,Albers,
    ,,b3,Albers,Conrad,refused

    """
  with_tool(() => {
    result = run_command("village.csv {usual_options} --answers - --sheet", input: village_answers)
    expect result == CommandResult { stdout: sheet_headings + next }
  })
}

test "rents are rounded in each exchange, and the summary adds those up" with scenarios {
  (name, input, options) = each(
    ("round-to-5", village.utf8_lossy(), "--rate 7.25 --round 5"),
    ("round-to-nothing", village.utf8_lossy(), "--rate 7.25 --round 25"),
    ("round-a-half", case_file("round-a-half.csv"), "--rate 5 --round 5"),
    ("round-a-circle", uneven_village(), "--rate 6.8 --round 1"),
  )

  expected = CommandResult { stdout: case_file("{name}.txt") }
  with_tool(
    () => expect run_command("- --tolerance 5 --from 2027-01-07 {options}", input: input)
      == expected
  )
}

// At a rate of 6.80, its circle has +26.52 for Brandt, -15.64 for Conrad and -10.88 for Albers.
fn uneven_village() -> Text { village.utf8_lossy().replace("3.9,56", "3.9,57") }

test "a circle whose nearest multiples don't sum to zero is balanced" with scenarios {
  // The nearest multiples of 20 are +20.00, -20.00 and -20.00, and Albers's is furthest off.
  circle = """
      Brandt  2 -> 1       +20.00
      Conrad  3 -> 1       -20.00
      Albers  2 -> 2         0.00
    """
  summary = """
      Albers  2 -> 1  13.8000 -> 16.6000  2.0 -> 1.3  -0.47%       -20.00
      Brandt  2 -> 1   7.6000 -> 11.5000  1.3 -> 0.9  +0.69%       +20.00
      Conrad  3 -> 1   7.3000 -> 14.8000  1.4 -> 0.9  +0.08%         0.00
      Total   7 -> 3                                                 0.00
    """
  with_tool(() => {
    options = "--tolerance 5 --rate 6.8 --from 2027-01-07 --round 20"
    output = run_command("- {options}", input: uneven_village()).stdout
    expect output.contains(circle) and output.contains(summary)
  })
}

test "an agreed exchange is rounded too" with scenarios {
  options = "{usual_options} --answers - --round 0.5"
  expected = CommandResult { stdout: case_file("round-an-agreed-one.txt") }
  with_tool(() => expect run_command("village.csv {options}", input: village_answers) == expected)
}

test "rounding doesn't change the sheet, and rounding to cents only adds a line" with scenarios {
  line = "less.\nRent adjustments are in multiples of 0.01.\n"
  with_tool(() => {
    expect run_command("village.csv {usual_options} --round 1000 --sheet")
      == CommandResult { stdout: village_with("{usual_options} --sheet") }
    expect village_with("{usual_options} --round 0.01")
      == village_plan.utf8_lossy().replace("less.\n", line)
  })
}

test "--round takes only 0.01 to 1000, with at most two decimals" with scenarios {
  amount = each("0", "0.015", "0.001", "-5", "1000.01", "five", "")
  with_tool(() => {
    result = run_command("village.csv {usual_options} {each("", "--sheet")} --round {amount}")
    expect result is CommandResult { exit_code: 2, stdout: "", .. }
    expect result.stderr.contains("--round")
  })
}
