import ./helpers {
  Job, day, job_with_refusals, random_job, random_land, sketch, sketch_with, terms,
}
import ./model
import ./model_checks { expect_fair_and_finished }

fn outcome(land: Land, max_size: CircleSize = 4) -> Text {
  model.holders_after(land, find_exchanges(land, terms(0), max_size))
    .map(holder => land.tenants[holder])
    .join("")
}

// Each parcel that's listed is a farmyard.
fn with_yards(picture: Str, yards: [Int]) -> Land {
  sketch_with(picture, (id, edit parcel) => if yards.has(id) { parcel.tenure = :farmyard })
}

fn check_search(job: Job, max_choices: Int = usual_choices) {
  found = find_exchanges(job.land, job.terms, job.max_size, max_choices: max_choices)
  expect_fair_and_finished(job, found)
}

test "two neighbors swap their stray fields" {
  expect outcome(with_yards("ABAB", [0, 3])) == "AABB"
}

test "land that's already in blocks is left alone" {
  expect find_exchanges(sketch(each("", "A", "AAB", "AABB/CCDD")), terms(100), 4) == []
}

test "a circle of three does what no swap can" {
  land = with_yards("ABDBCDCA", [0, 2, 3, 5, 6])
  expect outcome(land, 3) == "AADBBDCC"
  expect outcome(land, 2) != "AADBBDCC"
}

test "a circle of four needs a limit of four" {
  // Each stray field lies beside the farmyard before its tenant's, and has no road of its own.
  land =
    sketch_with("AbEBcECdEDa", (id, edit parcel) => if id % 3 != 1 { parcel.tenure = :farmyard })
  expect outcome(land, 4) == "AAEBBECCEDD"
  expect find_exchanges(land, terms(0), 3) == []
}

test "two small fields go for one large one" {
  land = sketch_with("ABCBACBA", (id, edit parcel) => match id {
    1 => parcel.area = 2
    4 | 7 => {}
    else => parcel.tenure = :fixed
  })

  expect outcome(land) == "AACBBCBB"
}

test "of two fields that would join a block, the one by the farmyard is chosen" {
  land = sketch_with("BABCABCBA", (id, edit parcel) => match id {
    4 => parcel.tenure = :farmyard
    0 | 5 | 8 => {}
    else => parcel.tenure = :fixed
  })

  expect outcome(land) == "BABCAACBB"
}

test "a field by the farmyard is chosen over one that would bridge two far blocks" {
  land = sketch_with("ABCCCCCCCCABACBA", (id, edit parcel) => match id {
    0 => parcel.tenure = :farmyard
    1 | 11 | 15 => {}
    else => parcel.tenure = :fixed
  })

  expect outcome(land) == "AACCCCCCCCABACBB"
}

type Percent = Int where 0 <= it <= 30

test "by the model, each circle is fair, and no fair swap is left" (seed: u64, percent: Percent) {
  check_search(Job { land: random_land(seed), terms: terms(exchange.Percent(percent)) })
}

test "by the model, that holds on rough maps, in any period and with any circles" (seed: u64) {
  check_search(random_job(seed))
}

test "by the model, it holds when some moves are refused" (seed: u64) {
  check_search(job_with_refusals(seed))
}

type FewChoices = Int where 1 <= it <= 2

// A small limit does to a small map what the usual one does to a large map.
test "by the model, it holds however few lots a tenant weighs up" (seed: u64, limit: FewChoices) {
  check_search(random_job(seed), limit)
}
