import ./helpers {
  Job, day, job_with_refusals, random_job, random_land, sketch, sketch_with, terms,
}
import ./land { ParcelId }
import ./model

fn holders_after(land: Land, exchanges: [Exchange]) -> List<TenantId> {
  var holders = land.first_holders()
  for each in exchanges {
    for transfer in each.transfers { holders[transfer.parcel] = transfer.to }
  }

  holders
}

fn outcome(land: Land, max_size: CircleSize = 4) -> Text {
  holders_after(land, find_exchanges(land, terms(0), max_size))
    .map(holder => land.tenants[holder])
    .join("")
}

// Each parcel that's listed is a farmyard.
fn with_yards(picture: Str, yards: [Int]) -> Land {
  sketch_with(picture, (id, edit parcel) => if yards.has(id) { parcel.tenure = :farmyard })
}

test "two neighbors swap their stray fields" {
  expect outcome(with_yards("ABAB", [0, 3])) == "AABB"
}

test "land that's already in blocks is left alone" {
  expect find_exchanges(sketch(each("", "A", "AAB", "AABB/CCDD")), terms(100), 4) == []
}

test "a circle of three does what no swap can" {
  land = with_yards("ABDBCDCA", [0, 2, 3, 5, 6])
  expect outcome(land, 3) == "AADBBDCC"
  expect outcome(land, 2) != "AADBBDCC"
}

test "a circle of four needs a limit of four" {
  // Each stray field lies beside the farmyard before its tenant's, and has no road of its own.
  land =
    sketch_with("AbEBcECdEDa", (id, edit parcel) => if id % 3 != 1 { parcel.tenure = :farmyard })
  expect outcome(land, 4) == "AAEBBECCEDD"
  expect find_exchanges(land, terms(0), 3) == []
}

test "two small fields go for one large one" {
  land = sketch_with("ABCBACBA", (id, edit parcel) => match id {
    1 => parcel.area = 2
    4 | 7 => {}
    else => parcel.tenure = :fixed
  })

  expect outcome(land) == "AACBBCBB"
}

test "of two fields that would join a block, the one by the farmyard is chosen" {
  land = sketch_with("BABCABCBA", (id, edit parcel) => match id {
    4 => parcel.tenure = :farmyard
    0 | 5 | 8 => {}
    else => parcel.tenure = :fixed
  })

  expect outcome(land) == "BABCAACBB"
}

test "a field by the farmyard is chosen over one that would bridge two far blocks" {
  land = sketch_with("ABCCCCCCCCABACBA", (id, edit parcel) => match id {
    0 => parcel.tenure = :farmyard
    1 | 11 | 15 => {}
    else => parcel.tenure = :fixed
  })

  expect outcome(land) == "AACCCCCCCCABACBB"
}

type Percent = Int where 0 <= it <= 30

test "by the model, each circle is fair, and no fair swap is left" (seed: u64, percent: Percent) {
  expect_fair_and_finished(Job { land: random_land(seed), terms: terms(exchange.Percent(percent)) })
}

test "by the model, that holds on rough maps, in any period and with any circles" (seed: u64) {
  expect_fair_and_finished(random_job(seed))
}

test "by the model, it holds when some moves are refused" (seed: u64) {
  expect_fair_and_finished(job_with_refusals(seed))
}

type FewChoices = Int where 1 <= it <= 2

// A small limit does to a small map what the usual one does to a large map.
test "by the model, it holds however few lots a tenant weighs up" (seed: u64, limit: FewChoices) {
  expect_fair_and_finished(random_job(seed), limit)
}

fn expect_fair_and_finished(job: Job, max_choices: Int = usual_choices) {
  (land, terms) = (job.land, job.terms)
  found = find_exchanges(land, terms, job.max_size, max_choices: max_choices)
  for at in 0..found.size {
    (was, now) = (holders_after(land, found[..at]), holders_after(land, found[..at + 1]))
    expect model.blocks_saved(land, terms, was, now) is some(saved) and saved > 0
  }

  last = holders_after(land, found)
  last_day = terms.last_day else day("9999-12-31")
  unmoved = List
    .filled_by(last.size, id => ParcelId(id))
    .filter(id => last[id] == land.parcels[id].tenant and model.may_move(land, terms, id, last_day))
  for at, a in unmoved {
    for b in unmoved[..at] {
      var swapped = copy last
      swapped.swap(a, b)
      expect model.blocks_saved(land, terms, last, swapped) is none | some(0)
    }
  }
}
