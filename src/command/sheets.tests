// Printing the sheet, and reading it back with answers.
import server/scenarios { CommandResult, run_command }
import /src/exchange { Transfer }
import /src/helpers { file_of, headings, job_with_refusals, random_agreements, sheet_headings }
import /src/land { Land }
import /src/model
import /src/proposal
import /src/report
import ./tool {
  options_of, run_with_answers, usual_options, village, village_answers, village_plan, village_with,
  with_tool,
}

// The village's sheet after the answers in examples/answers.csv.
const second_rows = """
  1,2028-10-01,c2,Albers,Conrad,agreed
  1,2028-10-01,a2,Brandt,Albers,agreed
  1,2028-10-01,a3,Conrad,Brandt,agreed
  2,2030-10-01,c1,Albers,Conrad,
  2,2030-10-01,b2,Conrad,Albers,
  ,,b3,Albers,Conrad,refused

  """

fn rows_of(land: Land, name_and_date: Str, moves: [Transfer], answer: Str) -> Text {
  var rows = ""
  for move in moves {
    tenants = "{land.tenants[move.from]},{land.tenants[move.to]}"
    rows.add("{name_and_date},{land.parcels[move.parcel].name},{tenants},{answer}\n")
  }

  rows
}

test "the round that README.md shows" with scenarios {
  with_tool(() => {
    result = run_command("village.csv {usual_options} --answers - --sheet", input: village_answers)
    expect result == CommandResult { stdout: sheet_headings + second_rows }
  })
}

test "the same answers may be typed loosely, with notes and in any order" with scenarios {
  answers = """
    Answer,Note,Parcel,From,To,Date,Exchange
    AGREED,,c2,albers,CONRAD,2028-10-01,north
    ,,,,,,
    Refused,"wet, stony",b3,,Conrad,,
    agreed,, a2 ,Brandt,Albers,2028-10-01,north
    Agreed,by phone,a3,Conrad,Brandt,2028-10-01,north
    """
  with_tool(() => {
    result = run_command("village.csv {usual_options} --sheet --answers -", input: answers)
    expect result == CommandResult { stdout: sheet_headings + second_rows }
  })
}

test "the sheet has a row for each parcel that moves, quoted only where needed" with scenarios {
  input = village.utf8_lossy().replace("Brandt", `"Brandt, H."`)
  rows = """
    1,2028-10-01,c2,Albers,Conrad,
    1,2028-10-01,a2,"Brandt, H.",Albers,
    1,2028-10-01,a3,Conrad,"Brandt, H.",
    2,2029-10-01,b3,Albers,Conrad,
    2,2029-10-01,b2,Conrad,Albers,

    """
  with_tool(() => {
    expect run_command("- {usual_options} --sheet", input: input)
      == CommandResult { stdout: sheet_headings + rows }
    expect village_with("{usual_options} --until 2027-09-30 --sheet") == sheet_headings
  })
}

test "a sheet with no answers changes nothing" with scenarios {
  with_tool(() => {
    result = run_command(
      "village.csv {usual_options} --answers -",
      input: village_with("{usual_options} --sheet"),
    )
    expect result == CommandResult { stdout: village_plan.utf8_lossy() }
  })
}

test "a refused parcel goes to another tenant, and the refusal stays on the sheet" with scenarios {
  parcels = """
    ya,Albers,10,50,b1;c1,yes,,,yes
    yb,Brandt,10,50,a1,yes,,,yes
    yc,Conrad,10,50,a1,yes,,,yes
    a1,Albers,3,50,b1;c1,yes,2027-09-30,,
    b1,Brandt,3,50,,yes,2028-09-30,,
    c1,Conrad,3.2,50,,yes,2029-09-30,,
    """
  rows = "1,2029-10-01,c1,Conrad,Albers,\n1,2029-10-01,a1,Albers,Conrad,refused\n"
  expected = sheet_headings
    + "1,2028-10-01,b1,Brandt,Albers,\n1,2028-10-01,a1,Albers,Brandt,\n"
    + ",,a1,Albers,Conrad,refused\n"
  with_tool(() => {
    result = run_with_answers(headings + parcels, rows, "{usual_options} --circle 2 --sheet")
    expect result == CommandResult { stdout: expected }
  })
}

test "a refusal that's the wrong way round gets no plan" with scenarios {
  rows = ",,b3,Albers,Conrad,refused\n,,c2,Conrad,ALBERS,refused\n"
  stderr =
    "lease-swaps: answers line 3: parcel c2 can't be refused for Albers, who already farms it\n"
  with_tool(() => {
    result = run_with_answers(village.utf8_lossy(), rows, "{usual_options} {each("", "--sheet")}")
    expect result == CommandResult { exit_code: 1, stderr }
  })
}

test "an exchange that's only partly agreed gets no plan" with scenarios {
  rows = """
    1,2028-10-01,c2,Albers,Conrad,
    1,2028-10-01,a2,Brandt,Albers,
    1,2028-10-01,a3,Conrad,Brandt,
    2,2029-10-01,b3,Albers,Conrad,agreed
    2,2029-10-01,b2,Conrad,Albers,
    """
  stderr = "lease-swaps: answers line 6: exchange 2 is agreed on line 5, but not here\n"
  with_tool(
    () => expect run_with_answers(village.utf8_lossy(), rows, usual_options)
      == CommandResult { exit_code: 1, stderr }
  )
}

test "a random round's answers give its plan, and so does the sheet of that plan" (seed: u64)
    with scenarios {
  var job = job_with_refusals(seed)
  first_holders = job.land.first_holders()
  job.terms.refusals.retain(each => each.to != first_holders[each.parcel])
  (land, options) = (job.land, options_of(job))
  (kept, _) = model.sort_out(land, job.terms, random_agreements(job, seed))
  plan = proposal.propose(land, job.terms, job.max_size, kept)
  refused = job.terms.refusals.map(each => Transfer {
    parcel: each.parcel,
    from: land.parcels[each.parcel].tenant,
    to: each.to,
  })

  refused_rows = rows_of(land, ",", refused, "refused")
  agreed_rows = kept.map(each => rows_of(land, "{each.name},{each.date}", each.transfers, "agreed"))
  var rows = ""
  for at, step in plan.steps {
    answer = if step.exchange.is_agreed { "agreed" } else { "" }
    rows.add(rows_of(land, "{at + 1},{step.exchange.date}", step.exchange.transfers, answer))
  }

  with_tool(() => {
    answers = refused_rows + agreed_rows.join("") + refused_rows
    expect run_with_answers(file_of(land), answers, "{options} --sheet")
      == CommandResult { stdout: sheet_headings + rows + refused_rows }
    expect run_with_answers(file_of(land), rows + refused_rows, options)
      == CommandResult { stdout: report.write(plan) }
  })
}
