import ./helpers {
  Job, day, job_with_refusals, random_agreements, random_job, sketch, sketch_with, swap_of, terms,
}
import ./model

fn agree(name: Str, swap: Exchange) -> Agreement {
  Agreement { name, date: swap.date, transfers: swap.transfers }
}

fn exchanges_of(plan: Plan) -> List<Exchange> { plan.steps.map(step => step.exchange) }

test "an agreed exchange keeps its date, outside the period and however long it waits" {
  land = sketch("ABAB")
  agreement = agree("1", swap_of(land, 2, 1, each("2027-10-01", "2029-06-01", "9999-12-31")))
  period = Terms { ..terms(5), first_day: day("2029-01-01"), last_day: day("2029-12-31") }
  expect exchanges_of(propose(land, period, 4, [agreement])) == [agreement.exchange()]
}

test "agreements are checked in date order, and one that fails is left out of the rest" {
  land = sketch("ABAB")
  agreements = [
    agree("again", swap_of(land, 1, 2, "2030-01-01")),
    agree("kept", swap_of(land, 1, 2, "2029-01-01")),
    agree("same day", swap_of(land, 2, 1, "2029-01-01")),
    agree("too soon", swap_of(land, 1, 2, "2027-09-30")),
  ]

  expect propose(land, terms(5), 4, agreements) fails Unkept {
    reasons: [
      ("too soon", "parcel p1 is leased to the end of 2027-09-30"),
      ("same day", "parcel p2 would move twice"),
      ("again", "parcel p1 would move twice"),
    ],
  }
}

test "a new exchange can't take away the only block that an agreed one saves" {
  // A's two ends can be joined by parcel 1 or by parcel 7, in return for a corner of a third block.
  land = sketch_with("ABAEAA/ACAEAE", (id, edit parcel) => {
    if not [1, 5, 7, 10].has(id) { parcel.tenure = :fixed }
  })

  agreement = agree("1", swap_of(land, 7, 10, "2030-01-01"))
  period = Terms { ..terms(5), last_day: day("2029-12-31") }
  expect model.keeps_every_rule(land, period, [swap_of(land, 1, 5)])
  expect exchanges_of(propose(land, period, 4, [agreement])) == [agreement.exchange()]
}

fn any_job(seed: u64) -> Job {
  if seed % 3 == 0 { job_with_refusals(seed) } else { random_job(seed) }
}

test "just the agreements that the model can't keep are named, in its order" (seed: u64) {
  job = any_job(seed)
  agreements = random_agreements(job, seed)
  (_, failed) = model.sort_out(job.land, job.terms, agreements)
  var named = List<Text>()
  _ = propose(job.land, job.terms, job.max_size, agreements) catch unkept {
    named = unkept.reasons.map(reason => reason.0)
  }

  expect named == failed.map(agreement => agreement.name)
}

// A random job, the agreements that can be kept in it, and the plan around them.
fn random_round(seed: u64) -> (Job, List<Agreement>, List<Exchange>) {
  job = any_job(seed)
  (kept, _) = model.sort_out(job.land, job.terms, random_agreements(job, seed))
  (job, kept, exchanges_of(propose(job.land, job.terms, job.max_size, kept)))
}

test "by the model, the plan has the agreed exchanges as they are, and keeps every rule" (
  seed: u64,
) {
  (job, kept, exchanges) = random_round(seed)
  expect exchanges.filter(each => each.is_agreed).map(each => (each.date, each.transfers))
    == kept.map(each => (each.date, each.transfers))
  expect model.keeps_every_rule(job.land, job.terms, exchanges)
  expect exchanges.all(each => each.is_agreed or each.participants().size <= job.max_size)
}

test "by the model, no new exchange could come sooner by itself" (seed: u64) {
  (job, _, exchanges) = random_round(seed)
  var days = Set.of([job.terms.first_day])
  days.extend(job.land.parcels.filter_map(parcel => parcel.free_from()))
  days.extend(exchanges.map(each => each.date))
  for at, dated in exchanges {
    sooner = days.keys().filter(other => other < dated.date and not dated.is_agreed)
    expect sooner.filter(other => model.can_move(job.land, job.terms, exchanges, at, other)) == []
  }
}
