// Small maps for tests.
import random
import time
import ./exchange { Exchange, Money, Percent, Refusal, Terms, Tolerance, Transfer }
import ./land { Hectares, Land, Parcel, ParcelId, Rating, TenantId }
import ./plan { Plan }
import ./proposal { Agreement }

pub fn day(text: Str) -> time.Date { time.Date.parse(text) else panic("a test's date is valid") }

// A hectare of soil 50 on a road, whose lease ends with September 2027.
pub fn plain_parcel(id: ParcelId, tenant: TenantId) -> Parcel {
  Parcel {
    name: "p{id}",
    tenant,
    area: 1,
    soil: 50,
    has_road: true,
    tenure: :leased(day("2027-09-30")),
  }
}

// Lays the parcels out in rows of `width`, among the tenants A to E.
pub fn grid(take parcels: List<Parcel>, width: Int) -> Land {
  var borders = List<(ParcelId, ParcelId)>()
  for id in 0..parcels.size {
    if id % width > 0 { borders.push((id - 1, id)) }
    if id >= width { borders.push((id, id - width)) }
  }

  Land(["A", "B", "C", "D", "E"], parcels, borders)
}

// Reads a picture such as "AB/ba", which has a letter for each parcel's tenant and a slash between
// rows. A parcel in lower case has no road. `adjust` can change each one further.
pub fn sketch_with(picture: Str, adjust: fn(Int, edit Parcel)) -> Land {
  var parcels = List<Parcel>()
  for id, letter in picture.replace("/", "").bytes {
    var parcel = plain_parcel(id, Int(letter.lower_ascii() - 'a'))
    parcel.has_road = letter < 'a'
    adjust(id, edit parcel)
    parcels.push(parcel)
  }

  grid(parcels, picture.find_or_end('/'))
}

pub fn sketch(picture: Str) -> Land {
  sketch_with(picture, (_, edit _parcel) => {})
}

pub fn terms(tolerance: Tolerance) -> Terms {
  Terms { tolerance, rate: 7, first_day: day("2027-01-07") }
}

// The parcels' first tenants trade them.
pub fn swap_of(land: Land, a: ParcelId, b: ParcelId, date: Str = "2027-10-01") -> Exchange {
  (first, second) = (land.parcels[a].tenant, land.parcels[b].tenant)
  Exchange {
    date: day(date),
    transfers: [
      Transfer { parcel: a, from: first, to: second },
      Transfer { parcel: b, from: second, to: first },
    ],
  }
}

pub fn exchanges_of(plan: Plan) -> List<Exchange> { plan.steps.map(step => step.exchange) }

// A map of 6 to 30 parcels among 2 to 5 tenants, with some of every complication.
pub fn random_land(seed: u64) -> Land {
  var rng = random.new(seed), parcels = List<Parcel>()
  (width, tenants) = (3 + rng.below(4), 2 + rng.below(4))
  (area_choices, road_odds) = (1 + rng.below(3), 3 + rng.below(20))
  for id in 0..width * (2 + rng.below(4)) {
    var parcel = plain_parcel(id, rng.below(tenants))
    parcel.area = Hectares(1 + rng.below(area_choices))
    parcel.soil = Rating.units(4800 + rng.below(400))
    parcel.has_road = rng.below(road_odds) > 0
    parcel.tenure = match rng.below(12) {
      0 => :fixed
      1 | 2 => :farmyard
      else => :leased(day("{2026 + rng.below(5)}-09-30"))
    }

    parcels.push(parcel)
  }

  grid(parcels, width)
}

// A random map that's less tidy. It may be in several pieces, some borders are missing and others
// cut across the grid, and its figures and dates are uneven. It has up to 8 tenants, who are
// numbered as in a file.
fn rough_land(seed: u64) -> Land {
  tidy = random_land(seed)
  var rng = random.new(~seed), parcels = copy tidy.parcels, tenants = List<Text>()
  (is_uneven, is_crowded) = (rng.chance(0.5), rng.chance(0.3))
  for edit parcel in parcels {
    name = "Farm{if is_crowded { rng.below(8) } else { parcel.tenant }}"
    parcel.tenant = tenants.find(name) else tenants.size
    tenants.push_unique(name)
    if is_uneven {
      parcel.area = Hectares.units(parcel.area.units + rng.below(500))
    }

    if rng.below(30) == 0 { parcel.soil = 0 }
    if parcel.tenure is :leased(last_day) {
      parcel.tenure =
        :leased(if rng.below(30) == 0 { day("9999-12-31") } else { near(last_day, edit rng) })
    }
  }

  // No border crosses the cut.
  cut = if rng.below(3) == 0 { 0 } else { rng.below(parcels.size) }
  var borders = List<(ParcelId, ParcelId)>()
  for id in 0..parcels.size {
    for other in 0..id {
      odds = if tidy.neighbors[id].has(other) { 0.9 } else { 0.01 }
      if not other < cut <= id and rng.chance(odds) { borders.push((id, other)) }
    }
  }

  Land(tenants, parcels, borders)
}

// Long circles hardly ever arise by chance. Here each of 3 to 7 tenants has one or two stray
// fields, mostly without a road, beside the next tenant's farmyard.
fn ring_land(seed: u64) -> Land {
  var rng = random.new(seed), parcels = List<Parcel>(), borders = List<(ParcelId, ParcelId)>()
  size = rng.between(3, 7)
  for id in 0..size * rng.between(2, 3) {
    var parcel = Parcel { ..plain_parcel(id, id % size), tenure: :farmyard }
    if id >= size {
      parcel.has_road = rng.chance(0.3)
      parcel.tenure = :leased(day("{2026 + rng.below(3)}-09-30"))
      borders.push((id, (id + 1) % size))
    }

    parcels.push(parcel)
  }

  Land(List.filled_by(size, tenant => "Farm{tenant}"), parcels, borders)
}

// The same day, or one on either side of it.
fn near(date: time.Date, edit rng: random.Rng) -> time.Date {
  date.plus_days(rng.between(-1, 1)) else panic("a test's date is far from the calendar's ends")
}

// All that an agent gives the program.
pub data Job { land: Land, terms: Terms, max_size: Int = 4 }

// A rough map or a ring, with a period that often starts or ends within a day of a lease.
pub fn random_job(seed: u64) -> Job {
  var rng = random.new(seed +% 1), terms = terms(5)
  if rng.below(2) == 0 {
    terms.first_day = near(day("{2026 + rng.below(4)}-10-01"), edit rng)
  }

  if rng.below(2) == 0 {
    terms.last_day = max(terms.first_day, near(day("{2027 + rng.below(4)}-10-01"), edit rng))
  }

  terms.tolerance = Percent.units(if rng.below(10) == 0 { 10_000 } else { rng.below(3000) })
  terms.rate = Money.units(rng.below(2000))
  land = if rng.chance(0.15) { ring_land(seed) } else { rough_land(seed) }
  Job { land, terms, max_size: rng.between(2, 6) }
}

// The same, with up to a third of all the possible moves refused.
pub fn job_with_refusals(seed: u64) -> Job {
  var rng = random.new(seed +% 2), job = random_job(seed)
  (parcels, tenants) = (job.land.parcels.size, job.land.tenants.size)
  for _ in 0..rng.below(1 + parcels * tenants / 3) {
    job.terms.refusals.add(Refusal { parcel: rng.below(parcels), to: rng.below(tenants) })
  }

  job
}

// What tenants might agree to, in no order: some of a plan that ignores the job's period and
// refusals, often put off or lumped together, and some swaps and moves of their own devising.
pub fn random_agreements(job: Job, seed: u64) -> List<Agreement> {
  var rng = random.new(seed +% 3), drafts = List<Exchange>()
  (land, count) = (job.land, job.land.parcels.size)
  for step in proposal.propose(land, terms(job.terms.tolerance), 6).steps {
    if rng.chance(0.5) { continue }
    var draft = copy step.exchange
    if rng.chance(0.2) and drafts.pop() is some(last) { draft.transfers += last.transfers }
    drafts.push(draft)
  }

  for _ in 0..rng.below(30) {
    var draft = swap_of(land, rng.below(count), rng.below(count), "{2027 + rng.below(6)}-10-01")
    if rng.chance(0.05) { draft.transfers[0].from = rng.below(land.tenants.size) }
    if rng.chance(0.05) { draft.transfers[0].to = rng.below(land.tenants.size) }
    drafts.push(draft)
  }

  rng.shuffle(edit drafts)
  List.filled_by(drafts.size, at => {
    delay = rng.choice([0, 0, 1, 365, 1096]) else panic("there are choices")
    date =
      drafts[at].date.plus_days(delay) else panic("a test's date is far from the calendar's ends")
    Agreement { name: "no. {at}", date, transfers: drafts[at].transfers }
  })
}

pub const headings = "parcel,tenant,hectares,soil,borders,road,lease_end,fixed,farmyard\n"
pub const sheet_headings = "exchange,date,parcel,from,to,answer\n"

// Lists each border on its later row.
pub fn file_of(land: Land) -> Text {
  var text: Text = headings
  for id, parcel in land.parcels {
    borders = land.neighbors[id].filter(other => other < id).map(other => land.parcels[other].name)
    road = if parcel.has_road { "yes" } else { "no" }
    tenure = match parcel.tenure {
      :leased(last_day) => "{last_day},no,"
      :fixed => "2020-01-01,yes,no"
      :farmyard => ",,yes"
    }

    text.add("{parcel.name},{land.tenants[parcel.tenant]},{parcel.area},{parcel.soil},")
    text.add("{borders.join(";")},{road},{tenure}\n")
  }

  text
}
