import ./helpers {
  Job, day, exchanges_of, job_with_refusals, random_job, random_land, sketch, sketch_with, terms,
}
import ./land { ParcelId }
import ./model
import ./model_checks { expect_fair, expect_no_needless_wait }
import ./proposal { propose }

// Dates these swaps, which were found in this order. The lease of parcel `late` runs to 2030.
fn dates(picture: Str, late: Int, swaps: [(ParcelId, ParcelId)]) -> List<Text> {
  land = sketch_with(picture, (id, edit parcel) => if id == late {
    parcel.tenure = :leased(day("2030-12-31"))
  })

  var schedule = Schedule(land, terms(5), [])
  for (a, b) in swaps {
    schedule.add(Circle { offers: [Offer.of(land, [a]), Offer.of(land, [b])] }, schedule.last_day)
  }

  schedule.settle()
  schedule.new_exchanges().map(each => "{each.transfers[0].parcel} on {each.date}")
}

// Each step is fair on its date, and has the block counts of that moment.
fn check_steps(job: Job) {
  plan = propose(job.land, job.terms, job.max_size)
  exchanges = exchanges_of(plan)
  expect_fair(job, exchanges)
  for at, step in plan.steps {
    was = model.holders_after(job.land, exchanges[..at])
    now = model.holders_after(job.land, exchanges[..at + 1])
    for change in step.changes {
      expect change.blocks_before == model.standing(job.land, was, change.tenant).blocks
      expect change.blocks_after == model.standing(job.land, now, change.tenant).blocks
    }
  }

  expect plan.after.holders == model.holders_after(job.land, exchanges)
}

fn check_waits(job: Job) {
  expect_no_needless_wait(job, exchanges_of(propose(job.land, job.terms, job.max_size)))
}

test "an exchange comes on the day after its last lease ends" {
  expect dates("ABAB", each(1, 2), [(1, 2)]) == ["2 on 2031-01-01"]
}

test "a lease that has already ended doesn't put an exchange in the past" {
  plan = propose(sketch("ABAB"), Terms { ..terms(5), first_day: day("2029-03-01") }, 4)
  expect plan.steps.map(step => step.exchange.date) == [day("2029-03-01")]
}

test "an exchange doesn't wait for one that it doesn't need" {
  expect dates("ABABCABAB", 1, [(1, 2), (6, 7)]) == ["7 on 2027-10-01", "2 on 2031-01-01"]
}

test "an exchange waits for the one that brings its way to the road" {
  // Parcel 2 has no road, so A can take it only after parcel 1.
  expect dates("ABcCDABDAC", 1, [(1, 5), (2, 8)]) == ["5 on 2031-01-01", "8 on 2031-01-01"]
}

type Percent = Int where 0 <= it <= 30

test "by the model, every exchange is fair on its date" (seed: u64, percent: Percent) {
  check_steps(Job { land: random_land(seed), terms: terms(exchange.Percent(percent)) })
}

test "by the model, no exchange could come sooner by itself" (seed: u64, percent: Percent) {
  check_waits(Job { land: random_land(seed), terms: terms(exchange.Percent(percent)) })
}

test "by the model, both hold on rough maps, in any period and with any circles" (seed: u64) {
  check_steps(random_job(seed))
  check_waits(random_job(seed))
}

test "by the model, both hold when some moves are refused" (seed: u64) {
  check_steps(job_with_refusals(seed))
  check_waits(job_with_refusals(seed))
}

test "the random jobs lead to each kind of exchange that they're meant to try" {
  var seen = Set<Text>()
  for seed in 0..400 {
    job = random_job(u64(seed))
    for step in propose(job.land, job.terms, job.max_size).steps {
      date = step.exchange.date
      soonest = max(job.terms.first_day, exchange.leases_allow(job.land, step.exchange.parcels()))
      seen.add("among {step.changes.size}")
      if date == job.terms.last_day { seen.add("on the last day") }
      if date == job.terms.first_day and date.year > 2027 { seen.add("on a late first day") }
      if date > soonest and job.terms.last_day is not none { seen.add("waits in a period") }
      for change in step.changes {
        has_yard =
          job.land.parcels.any(each => each.tenant == change.tenant and each.tenure is :farmyard)
        if has_yard
            and change.blocks_after == change.blocks_before
            and model.standing(job.land, job.land.first_holders(), change.tenant).has_unlinked {
          seen.add("weighs unlinked land")
        }
      }
    }
  }

  expect seen.keys().sorted() == [
    "among 2",
    "among 3",
    "among 4",
    "among 5",
    "among 6",
    "on a late first day",
    "on the last day",
    "waits in a period",
    "weighs unlinked land",
  ]
}

// Random maps seldom have these. In `leases`, a digit is the year in the 2030s when the parcel's
// lease ends, and Y is a farmyard.
test "one exchange's move changes what the others can do" {
  (picture, leases) = each(
    // Each move clears the way for another that was tried before it.
    ("CBACA/AACBB/BACAC", "Y406Y/21732/Y0488"),
    // An exchange that's been passed saves other blocks than it did, so that a second one can't
    // pass it here, and can in the next map.
    ("CACC/BABC/CABA", "Y529/98Y1/2Y57"),
    ("ABBC/BCBB/AACA", "Y340/YY81/0729"),
  )

  marks = leases.replace("/", "")
  land = sketch_with(picture, (id, edit parcel) => {
    parcel.tenure = if marks[id] == 'Y' {
      :farmyard
    } else {
      :leased(day("203{Char(marks[id])}-09-30"))
    }
  })

  check_steps(Job { land, terms: terms(5) })
  check_waits(Job { land, terms: terms(5) })
}
