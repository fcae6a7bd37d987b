import random
import time
import ./exchange { Money }
import ./helpers { Job, grid, plain_parcel, random_agreements, random_job, sketch_with, terms }
import ./land { Parcel, TenantId }
import ./model
import ./proposal

// Writes units of the last decimal place, so that 1234 with two places is 12.34.
fn figure(units: Int, places: Int) -> Text {
  scale = Int(10).pow(places)
  "{units / scale}.{(units % scale).zero_pad(places)}"
}

fn with_sign(hundredths: Int) -> Text {
  (if hundredths > 0 { "+" } else if hundredths < 0 { "-" } else { "" })
    + figure(hundredths.abs(), 2)
}

// A half is rounded away from zero.
fn nearest(amount: Int, divisor: Int) -> Int {
  amount.sign() * ((2 * amount.abs() + divisor) / (2 * divisor))
}

fn points(millionths: Int) -> Text { figure(nearest(millionths, 10_000), 2) }
fn area_of(land: Land, ids: [Int]) -> Int { ids.sum(id => land.parcels[id].area.units) }

fn value_of(land: Land, id: Int) -> Int {
  land.parcels[id].area.units * land.parcels[id].soil.units
}

// In cents.
fn rent_of(job: Job, holders: [TenantId], tenant: Int) -> Int {
  model.blocks(job.land, holders, tenant)
    .flat_map(block => block)
    .sum(id => nearest(value_of(job.land, id) * job.terms.rate.units, 1_000_000))
}

// In cents, by tenant.
fn rent_changes(job: Job, was: [TenantId], now: [TenantId]) -> List<Int> {
  List.filled_by(
    job.land.tenants.size,
    tenant => rent_of(job, now, tenant) - rent_of(job, was, tenant),
  )
}

fn has_road(land: Land, block: [Int]) -> Bool { block.any(id => land.parcels[id].has_road) }

// Blocks of the same area stay in the order of the file.
fn largest_first(land: Land, holders: [TenantId], tenant: Int) -> List<List<Int>> {
  model.blocks(land, holders, tenant).sorted_by(block => (-area_of(land, block), block[0]))
}

fn holding_lines(land: Land, holders: [TenantId]) -> List<Text> {
  var lines = List<Text>()
  for tenant, name in land.tenants {
    farm = model.standing(land, holders, tenant)
    count = if farm.blocks == 1 { "1 block" } else { "{farm.blocks} blocks" }
    lines.push("{name}: {count}, {figure(farm.area, 4)} ha, {points(farm.value)} points")
    for block in largest_first(land, holders, tenant) {
      names = block.map(
        id => land.parcels[id].name + match land.parcels[id].tenure {
          :leased(_) => ""
          :fixed => " (fixed)"
          :farmyard => " (farmyard)"
        }
      )

      remark = if has_road(land, block) { "" } else { " - no access" }
      lines.push("{figure(area_of(land, block), 4)} ha {names.join(", ")}{remark}")
    }
  }

  lines
}

// Carries the exchange out on `holders`, and adds the rents that it prints to `paid`.
fn exchange_lines(
  job: Job,
  unit: Unit?,
  number: Int,
  step: Step,
  edit holders: List<TenantId>,
  edit paid: List<Int>,
) -> List<Text> {
  (land, date, transfers) = (job.land, step.exchange.date, step.exchange.transfers)
  givers = Set.of(transfers.map(transfer => transfer.from)).keys()
  kind = if givers.size == 2 { "a swap" } else { "a circle of {givers.size}" }
  var lines: List<Text> = ["EXCHANGE {number}: {kind} on {date}"]
  eve = time.Date.from_day_number(date.day_number() - 1)
  if step.exchange.is_agreed {
    lines[0].add(" (agreed)")
  } else if transfers.all(transfer => model.may_move(land, job.terms, transfer.parcel, eve)) {
    lines.push("Its leases end sooner, but it has to follow an earlier exchange of this day.")
  }

  was = copy holders
  lines.push("Parcel From To Hectares Points Lease ends")
  for transfer in transfers {
    (id, parcel) = (transfer.parcel, land.parcels[transfer.parcel])
    :leased(lease_end) = parcel.tenure else panic("a fixed parcel moved")
    holders[id] = transfer.to
    size = "{figure(parcel.area.units, 4)} {points(value_of(land, id))}"
    lines.push(
      "{parcel.name} {land.tenants[was[id]]} {land.tenants[holders[id]]} {size} {lease_end}"
    )
  }

  lines += ["", "Tenant Blocks Rent a year"]
  changes = model.best_rounding(rent_changes(job, was, holders), unit?.units else 1)
  for tenant in givers {
    paid[tenant] += changes[tenant]
    (before, after) =
      (model.blocks(land, was, tenant).size, model.blocks(land, holders, tenant).size)
    lines.push("{land.tenants[tenant]} {before} -> {after} {with_sign(changes[tenant])}")
  }

  lines
}

fn distance_of(farm: model.Standing) -> Text {
  if farm.has_unlinked { "?" } else { figure(nearest(10 * farm.travel, farm.area), 1) }
}

fn summary_lines(job: Job, first: [TenantId], last: [TenantId], paid: [Int]) -> List<Text> {
  land = job.land
  var lines: List<Text> = ["Tenant Blocks Largest block, ha Distance Value Rent a year"]
  var blocks_before = 0, blocks_after = 0, remarks = List<Text>()
  for tenant, name in land.tenants {
    (was, now) = (model.standing(land, first, tenant), model.standing(land, last, tenant))
    largest = [first, last].map(
      holders => figure(area_of(land, largest_first(land, holders, tenant)[0]), 4)
    )
    change = if was.value == 0 { 0 } else { nearest((now.value - was.value) * 10_000, was.value) }
    cells = [
      "{was.blocks} -> {now.blocks}",
      largest.join(" -> "),
      "{distance_of(was)} -> {distance_of(now)}",
      "{with_sign(change)}%",
      with_sign(paid[tenant]),
    ]

    lines.push("{name} {cells.join(" ")}")
    blocks_before += was.blocks
    blocks_after += now.blocks
    if now.is_landlocked {
      names = largest_first(land, last, tenant)
        .filter(block => not has_road(land, block))
        .flat_map(block => block.map(id => land.parcels[id].name))
      remarks.push(
        "{name} takes no part, as no exchange was found that ends the lack of access to {names.join(", ")}."
      )
    }
  }

  lines.push("Total {blocks_before} -> {blocks_after} 0.00")
  lines.push("Distance is the number of borders from the farmyard to the average hectare.")
  lines + remarks
}

// Takes nothing from the plan but its dates and transfers, and ignores how columns are padded.
test "every figure in the report is the model's" (seed: u64) {
  job = random_job(seed)
  (kept, _) = model.sort_out(job.land, job.terms, random_agreements(job, seed))
  plan = proposal.propose(job.land, job.terms, job.max_size, each([], kept))
  first = job.land.parcels.map(parcel => parcel.tenant)
  var rng = random.new(seed), holders = copy first, paid = List.filled(job.land.tenants.size, 0)
  unit: Unit? = each(none, Unit.of(Money.units(rng.between(1, Int(10).pow(rng.between(1, 5))))))
  var expected = List<Text>()
  if unit is some(amount) {
    expected.push("Rent adjustments are in multiples of {figure(amount.units, 2)}.")
  }

  expected += ["", "HOLDINGS BEFORE"] + holding_lines(job.land, first) + [""]
  if plan.steps.is_empty() {
    expected += ["No exchange was found that joins fields and keeps the rules.", ""]
  }

  for at, step in plan.steps {
    expected += exchange_lines(job, unit, at + 1, step, edit holders, edit paid) + [""]
  }

  expected += ["HOLDINGS AFTER"] + holding_lines(job.land, holders) + [""]
  expected += ["SUMMARY"] + summary_lines(job, first, holders, paid)
  if unit is none { expect paid == rent_changes(job, first, holders) }

  lines = write(plan, unit).lines().map(line => line.words().list().join(" "))
  expect lines[3..] == expected

  until = if job.terms.last_day is some(last_day) { " until {last_day}" } else { "" }
  expect lines[0].starts_with("{plan.steps.size} exchange")
    and lines[0].contains("for {job.land.tenants.size} tenant")
  expect lines[0].ends_with(", from {job.terms.first_day}{until}")
  expect lines[1].contains(" within {figure(job.terms.tolerance.units, 2)}% ")
  expect lines[2].contains(" for {figure(job.terms.rate.units, 2)} a year")
}

// A's farm is a tiny farmyard and two fields, `borders` away and one further, along a strip of B's.
// Its average is halfway from `tenth` to the next, until a square metre moves in or out.
fn expect_rounding(borders: Int, tenth: Int, twentieth_of_area: Int) {
  for (moved_out, rounded_up) in [(-1, 0), (0, 1), (1, 1)] {
    var parcels = List.filled_by(borders + 2, id => Parcel { ..plain_parcel(id, 1), area: 0.0001 })
    far = twentieth_of_area * (2 * tenth + 1) + borders + moved_out
    near = 20 * twentieth_of_area - far - 1
    parcels[0] = Parcel { ..parcels[0], tenant: 0, tenure: :farmyard }
    for (id, area) in [(borders, near), (borders + 1, far)] {
      parcels[id] = Parcel { ..plain_parcel(id, 0), area: Hectares.units(area) }
    }

    distance = figure(10 * borders + tenth + rounded_up, 1)
    lines = write(Plan(grid(parcels, parcels.size), terms(5))).lines()
    row = lines.first_where(line => line.starts_with("  A ")) else panic("the summary lists A")
    expect row.contains(" {distance} -> {distance} ")
  }
}

test "a half goes up and anything less goes down, on a farm of any size" (seed: u64) {
  var rng = random.new(seed)
  size = rng.between(100, 499) * Int(10).pow(rng.below(8))
  expect_rounding(rng.between(1, 90), rng.below(10), size)
}

// Here one square metre makes less difference than a float can hold.
test "the largest farm's distance is exact, however far out it lies" {
  expect_rounding(20_000, each(0..10), 4_999_999_000)
}

test percent_change {
  200, 200.01     => 0.01
  200, 199.99     => -0.01
  200, 199.990001 => 0
  200, 0          => -100
  0, 0            => 0
}
