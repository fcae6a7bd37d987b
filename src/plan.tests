import random
import ./helpers { day, job_with_refusals, random_job, sketch, sketch_with, swap_of, terms }
import ./land { Tenure }
import ./model

fn try_swap(land: Land, a: ParcelId, b: ParcelId, date: Str = "2027-10-01") -> Breach? {
  var plan = Plan(land, terms(5))
  plan.add(swap_of(land, a, b, date)) catch breach { return breach }
  none
}

test "a fair swap is carried out" {
  var plan = Plan(sketch("ABAB"), terms(0))
  plan.add(swap_of(plan.land, 1, 2))
  expect plan.after.holders == [0, 0, 1, 1] and plan.before.holders == [0, 1, 0, 1]
  expect plan.steps[0].changes == [
    Change { tenant: 1, blocks_before: 2, blocks_after: 1 },
    Change { tenant: 0, blocks_before: 2, blocks_after: 1 },
  ]
}

test "one tenant's gain doesn't make up for splitting another's block" {
  expect try_swap(sketch("AAACA/CBCCB"), 1, 9) == :more_blocks(0)
}

test "an exchange has to save somebody a block, but not everybody" {
  expect try_swap(sketch("ABC"), 0, 1) == :saves_no_block
  expect try_swap(sketch("ABA"), 0, 1) is none
}

test "only a participant who saves a block may be moved further from the farmyard" {
  (picture, gives, takes, breach) = each(
    ("ACBAB", 3, 4, some(Breach.further_from_farmyard(0))),
    ("ACBAB", 3, 2, none),
    ("ACACBA", 2, 4, none),
  )

  land = sketch_with(picture, (id, edit parcel) => if id == 0 { parcel.tenure = :farmyard })
  expect try_swap(land, gives, takes) == breach
}

test "a field can't be cut off from the road, or be received without access" {
  expect try_swap(sketch("aABCA"), 1, 3) == :no_access(0, 0)
  expect try_swap(sketch("AbCB"), 0, 1) == :no_access(0, 1)
}

test "a field that already lacks access keeps its tenant out, unless the swap mends that" {
  expect try_swap(sketch("ABABCa"), 1, 2) == :no_access(0, 5)
  expect try_swap(sketch("ABaB"), 1, 2) is none
  expect try_swap(sketch("ABABc"), 1, 2) is none
}

test "losses that are each inside the tolerance can't add up past it" {
  land =
    sketch_with("ABABBBAACACCC", (id, edit parcel) => if id == 1 or id == 8 { parcel.soil = 43 })
  var plan = Plan(land, terms(5))
  expect try_swap(land, 8, 9) is none
  plan.add(swap_of(land, 1, 2))
  expect plan.add(swap_of(land, 8, 9)) fails :value_outside_tolerance(0)
}

test "a fixed parcel or a farmyard never moves" {
  tenure = each(Tenure.fixed, Tenure.farmyard)
  land = sketch_with("ABAB", (id, edit parcel) => if id == 2 { parcel.tenure = tenure })
  expect try_swap(land, 1, 2, "9999-12-31") == :parcel_not_free(2)
}

test "the last day of a lease still belongs to its tenant" {
  expect try_swap(sketch("ABAB"), 1, 2, "2027-09-30") == :parcel_not_free(1)
}

test "a refused parcel may still go to anyone else" {
  refusals = Set.of([Refusal { parcel: 0, to: 1 }])
  var plan = Plan(sketch("ABC/CBA"), Terms { ..terms(5), refusals })
  expect plan.add(swap_of(plan.land, 1, 0)) fails :refused(Transfer { parcel: 0, from: 0, to: 1 })
  plan.add(swap_of(plan.land, 0, 2))
  expect plan.after.holders[0] == 2
}

test "a parcel moves only once" {
  var plan = Plan(sketch("ABC/BAC"), terms(5))
  twice = swap_of(plan.land, 0, 1).transfers + swap_of(plan.land, 0, 2).transfers
  expect plan.add(Exchange { date: day("2028-01-01"), transfers: twice }) fails :moves_twice(0)
  plan.add(swap_of(plan.land, 0, 1))
  expect plan.add(swap_of(plan.land, 0, 2)) fails :moves_twice(0)
}

test "nobody only gives or only takes, however wide the tolerance" {
  var plan = Plan(sketch("AABAACC"), terms(100))
  gift = Transfer { parcel: 2, from: 1, to: 0 }
  alone = Exchange { date: day("2028-01-01"), transfers: [gift] }
  chain = Exchange { ..alone, transfers: [gift, Transfer { parcel: 5, from: 2, to: 1 }] }
  expect plan.add(alone) fails :one_sided(1)
  expect plan.add(chain) fails :one_sided(2)
}

test "an unknown parcel, or a wrong or unknown tenant, is refused" {
  var plan = Plan(sketch("ABAB"), terms(5))
  unknown_taker = Transfer { parcel: 2, from: 0, to: 5 }
  same_taker = Transfer { parcel: 2, from: 0, to: 0 }
  other_giver = Transfer { parcel: 2, from: 2, to: 1 }
  (transfer, breach) = each(
    (Transfer { parcel: 4, from: 0, to: 1 }, Breach.parcel_not_free(4)),
    (unknown_taker, Breach.wrong_taker(unknown_taker)),
    (same_taker, Breach.wrong_taker(same_taker)),
    (other_giver, Breach.wrong_giver(other_giver)),
  )

  plan.add(Exchange { date: day("2028-01-01"), transfers: [transfer] }) catch found {
    expect found == breach
  }

  expect plan.steps == []
}

test "exchanges are in date order, and inside the agreed period" {
  period = Terms { ..terms(5), first_day: day("2028-01-01"), last_day: day("2028-12-31") }
  var plan = Plan(sketch("ABCD/BACD"), period)
  expect plan.add(swap_of(plan.land, 0, 1, each("2027-12-31", "2029-01-01"))) fails :out_of_order
  plan.add(swap_of(plan.land, 0, 1, "2028-12-31"))
  expect plan.add(swap_of(plan.land, 2, 3, "2028-12-30")) fails :out_of_order
}

test "an agreed exchange can't follow a new one of its day" {
  var plan = Plan(sketch("ABABCDCD"), terms(5))
  plan.add(swap_of(plan.land, 1, 2))
  second = Exchange { ..swap_of(plan.land, 5, 6), is_agreed: true }
  expect plan.add(second) fails :out_of_order
  plan.add(Exchange { ..second, date: day("2027-10-02") })
}

test "an agreed exchange is refused if a new one has added to the blocks that it leaves" {
  var plan = Plan(sketch("BADEDAECBEC"), terms(5))
  plan.add(swap_of(plan.land, 1, 8))
  second = swap_of(plan.land, 2, 5, "2027-10-02")
  expect plan.add(Exchange { ..second, is_agreed: true }) fails :more_blocks_than_agreed(0)
  plan.add(second)
}

// The claims say that a plan follows rules.stet. This says that the model reads the rules alike.
test "a plan accepts just the swaps that the model does, one after another" (seed: u64) {
  job = each(random_job(seed), job_with_refusals(seed))
  var rng = random.new(seed), plan = Plan(job.land, job.terms), today = job.terms.first_day
  for _ in 0..60 {
    was = copy plan.after.holders
    (a, b) = (rng.below(was.size), rng.below(was.size))
    date = today.plus_days(rng.choice([-1, 0, 0, 1, 365, 730, 1096]) else 0) else return
    var now = copy was
    now.swap(a, b)
    are_free = [a, b].all(
      id => was[id] == job.land.parcels[id].tenant and model.may_move(job.land, job.terms, id, date)
    )
    is_right = date >= today
      and are_free
      and model.blocks_saved(job.land, job.terms, was, now) is some(saved)
      and saved > 0

    plan.add(swap_of(job.land, a, b, "{date}")) catch _ {}
    expect plan.after.holders == if is_right { now } else { was }
    if is_right { today = date }
  }
}
