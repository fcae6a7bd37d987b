import random
import ./helpers {
  Job, day, exchanges_of, job_with_refusals, random_agreements, random_job, random_land, sketch,
  sketch_with, swap_of, terms,
}
import ./exchange { Refusal }
import ./model
import ./model_checks { expect_fair, expect_fair_and_finished, expect_no_needless_wait }

fn agree(name: Str, swap: Exchange) -> Agreement {
  Agreement { name, date: swap.date, transfers: swap.transfers }
}

test "an agreed exchange keeps its date, outside the period and however long it waits" {
  land = sketch("ABAB")
  agreement = agree("1", swap_of(land, 2, 1, each("2027-10-01", "2029-06-01", "9999-12-31")))
  period = Terms { ..terms(5), first_day: day("2029-01-01"), last_day: day("2029-12-31") }
  expect exchanges_of(propose(land, period, 4, [agreement])) == [agreement.exchange()]
}

test "agreements are checked in date order, and one that fails is left out of the rest" {
  land = sketch("ABAB")
  agreements = [
    agree("again", swap_of(land, 1, 2, "2030-01-01")),
    agree("kept", swap_of(land, 1, 2, "2029-01-01")),
    agree("same day", swap_of(land, 2, 1, "2029-01-01")),
    agree("too soon", swap_of(land, 1, 2, "2027-09-30")),
  ]

  expect propose(land, terms(5), 4, agreements) fails Unkept {
    reasons: [
      ("too soon", "parcel p1 is leased to the end of 2027-09-30"),
      ("same day", "parcel p2 would move twice"),
      ("again", "parcel p1 would move twice"),
    ],
  }
}

// Every other parcel is fixed.
fn with_leases(picture: Str, leased: [Int]) -> Land {
  sketch_with(picture, (id, edit parcel) => if not leased.has(id) { parcel.tenure = :fixed })
}

test "a new exchange is left out if it would add to a tenant's agreed blocks" {
  // A would have two blocks in place of one, though B would save a block by it.
  land = with_leases("BADEDAECBEC", [1, 2, 5, 8, 10])
  open = Terms { ..terms(5), refusals: Set.of([Refusal { parcel: 10, to: 1 }]) }
  agreement = agree("1", swap_of(land, 2, 5, "2027-10-02"))
  expect model.keeps_every_rule(land, open, [swap_of(land, 1, 8), swap_of(land, 2, 5)])
  expect exchanges_of(propose(land, open, 4, [agreement])) == [agreement.exchange()]
}

test "a swap or a circle that works only ahead of an agreed exchange needs a day before it" {
  // Once B has given up parcel 1, taking parcel 0 for a stray field would save nobody a block.
  land = with_leases("ABDEBDEBC", [0, 1, 5, 7, 8])
  needs_circle = each(false, true)
  refusals = Set.of([Refusal { parcel: 7, to: if needs_circle { 0 } else { 2 } }])
  open = Terms { ..terms(5), refusals }
  in_time = agree("1", swap_of(land, 1, 5, "2027-10-02"))
  [new, agreed] =
    exchanges_of(propose(land, open, 4, [in_time])) else panic("expected two exchanges")
  expect new.date == day("2027-10-01") and agreed == in_time.exchange()
  expect new.parcels().sorted() == if needs_circle { [0, 7, 8] } else { [0, 7] }

  same_day = Agreement { ..in_time, date: day("2027-10-01") }
  expect exchanges_of(propose(land, open, 4, [same_day])) == [same_day.exchange()]
}

test "a new exchange can't take away the only block that an agreed one saves" {
  // A's two ends can be joined by parcel 1 or by parcel 7, in return for a corner of a third block.
  land = with_leases("ABAEAA/ACAEAE", [1, 5, 7, 10])
  agreement = agree("1", swap_of(land, 7, 10, "2030-01-01"))
  period = Terms { ..terms(5), last_day: day("2029-12-31") }
  expect model.keeps_every_rule(land, period, [swap_of(land, 1, 5)])
  expect exchanges_of(propose(land, period, 4, [agreement])) == [agreement.exchange()]
}

fn any_job(seed: u64) -> Job {
  if seed % 3 == 0 { job_with_refusals(seed) } else { random_job(seed) }
}

fn names_unkept(job: Job, agreements: [Agreement]) -> List<Text> {
  _ = propose(job.land, job.terms, job.max_size, agreements) catch unkept {
    return unkept.reasons.map(reason => reason.0)
  }

  []
}

test "just the agreements that the model can't keep are named, in its order" (seed: u64) {
  job = any_job(seed)
  agreements = random_agreements(job, seed)
  (_, failed) = model.sort_out(job.land, job.terms, agreements)
  expect names_unkept(job, agreements) == failed.map(agreement => agreement.name)
}

// Mostly a number, which may have zeros in front or be too long for any integer type.
fn random_name(edit rng: random.Rng) -> Text {
  starts: List<Text> = ["", "", "", "", "0", "000", "9".repeat(40), "+", "-", "1.", "1 ", "b", "٣"]
  "{starts[rng.below(starts.size)]}{rng.below(12)}{if rng.chance(0.1) { "b" } else { "" }}"
}

test "whatever their names, agreements are checked and planned in the model's order" (seed: u64) {
  job = any_job(seed)
  var rng = random.new(seed), agreements = random_agreements(job, seed)
  for edit agreement in agreements {
    agreement.name = random_name(edit rng)
    agreement.date = day(if rng.chance(0.8) { "2035-01-02" } else { "2035-01-01" })
  }

  (kept, failed) = model.sort_out(job.land, job.terms, agreements)
  expect names_unkept(job, agreements) == failed.map(agreement => agreement.name)
  plan =
    propose(job.land, job.terms, job.max_size, kept.sorted_by(each => agreements.find(each) else 0))
  expect exchanges_of(plan).filter(each => each.is_agreed) == kept.map(each => each.exchange())
}

// A random job, the agreements that can be kept in it, and the plan around them.
fn random_round(seed: u64) -> (Job, List<Agreement>, List<Exchange>) {
  job = any_job(seed)
  (kept, _) = model.sort_out(job.land, job.terms, random_agreements(job, seed))
  (job, kept, exchanges_of(propose(job.land, job.terms, job.max_size, kept)))
}

test "by the model, the plan has the agreed exchanges as they are, and keeps every rule" (
  seed: u64,
) {
  (job, kept, exchanges) = random_round(seed)
  expect exchanges.filter(each => each.is_agreed).map(each => (each.date, each.transfers))
    == kept.map(each => (each.date, each.transfers))
  expect_fair(job, exchanges)
}

// A first plan, and the next round's if the tenants agree to all of it.
fn agreed_in_full(job: Job) -> (Plan, Plan) {
  first = propose(job.land, job.terms, job.max_size)
  agreements = exchanges_of(first).map(each => agree("x", each))
  (first, propose(job.land, job.terms, job.max_size, agreements))
}

test "nobody ends with more blocks than in a plan that was agreed in full" (seed: u64) {
  job = each(any_job(seed), Job { land: random_land(seed), terms: terms(30) })
  (first, second) = agreed_in_full(job)
  expect_fair(job, exchanges_of(second))
  for tenant, count in second.after.block_counts {
    expect count <= first.after.block_counts[tenant]
  }
}

test "by the model, no new exchange could come sooner by itself" (seed: u64) {
  (job, _, exchanges) = random_round(seed)
  expect_no_needless_wait(job, exchanges)
}

// A small limit on the choices does to a small map what the usual one does to a large map.
fn check_round(seed: u64) {
  (job, kept, usual) = random_round(seed)
  agreed = kept.map(agreement => agreement.exchange())
  narrow = search.find_exchanges(job.land, job.terms, job.max_size, agreed, max_choices: 1)
  expect_fair_and_finished(job, usual)
  expect_fair_and_finished(job, (agreed + narrow).sorted_by(each => each.date))
}

test "by the model, no swap is left for the last day, or for an agreed exchange's eve" (seed: u64) {
  check_round(seed)
}

test "by the model, no swap is left around a plan that was agreed in full" (seed: u64) {
  job = Job { land: random_land(seed), terms: terms(30) }
  expect_fair_and_finished(job, exchanges_of(agreed_in_full(job).1))
}

// The first of these rounds has a swap that's crowded out, and the second has a swap of a block
// that's whole only until it's added to. Few others do.
test "no swap is left in two rare rounds" { check_round(each(49, 2109)) }

test "the random rounds lead to each case that they're meant to try" {
  var seen = Set<Text>()
  for seed in 0..300 {
    (job, kept, exchanges) = random_round(u64(seed))
    if kept.any(each => each.date < job.terms.first_day) { seen.add("agreed before the period") }
    if kept.any(each => each.date > (job.terms.last_day else each.date)) {
      seen.add("agreed after the period")
    }

    for at, new in exchanges {
      if new.is_agreed { continue }
      (before, after) = (exchanges[..at], exchanges[at + 1..])
      waits = new.date > max(job.terms.first_day, exchange.leases_allow(job.land, new.parcels()))
      if waits and before.last() is some(last) and last.is_agreed {
        seen.add("waits for an agreed one")
      }

      last = Exchange { ..new, date: day("9999-12-31") }
      if after.size > 0
          and after.all(each => each.is_agreed)
          and not model.keeps_every_rule(
            job.land,
            Terms { ..job.terms, last_day: none },
            before + after + [last],
          ) {
        seen.add("has to come first")
      }
    }
  }

  expect seen.keys().sorted() == [
    "agreed after the period",
    "agreed before the period",
    "has to come first",
    "waits for an agreed one",
  ]
}
