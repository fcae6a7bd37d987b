// Writes a plan out for the agent and the tenants to read.
import unicode
import ./distances { Tenths }
import ./exchange { Percent, Transfer }
import ./holdings { Holdings }
import ./land { Hectares, Land, ParcelId, Points }
import ./plan { Plan, Step }
import ./rents
import ./round_sums { Unit }

type Hundredths = Decimal(2)

// One tenant's land at one time, with the largest block first.
data Holding { blocks: List<Block>, value: Points, distance: Tenths? }
data Block { parcels: List<ParcelId>, area: Hectares, has_access: Bool }

// With a unit, the rent adjustments are rounded to its multiples.
pub fn write(plan: Plan, unit: Unit? = none) -> Text {
  before = by_tenant(plan, plan.before)
  after = by_tenant(plan, plan.after)
  var sections: List<Text> = [
    heading(plan, unit),
    "HOLDINGS BEFORE\n" + holdings(plan.land, before),
  ]
  if plan.steps.is_empty() {
    sections.push("No exchange was found that joins fields and keeps the rules.\n")
  }

  for at, step in plan.steps { sections.push(exchange_section(plan, at + 1, step, unit)) }
  sections.push("HOLDINGS AFTER\n" + holdings(plan.land, after))
  sections.push("SUMMARY\n" + summary(plan, before, after, unit))
  sections.join("\n") + warnings(plan.land, after)
}

fn by_tenant(plan: Plan, state: Holdings) -> List<Holding> {
  land = plan.land
  var owned = List.filled(land.tenants.size, List<ParcelId>())
  for id, holder in state.holders { owned[holder].push(id) }
  List.filled_by(owned.size, tenant => {
    blocks = owned[tenant].group_by(id => state.heads[id]).values().map(parcels => Block {
      area: parcels.sum(id => Hectares(land.parcels[id].area)),
      has_access: state.has_access[parcels[0]],
      parcels,
    })

    Holding {
      blocks: blocks.sorted_by(block => -block.area.units),
      value: state.values[tenant],
      distance: plan.distances[tenant].average(land, owned[tenant]),
    }
  })
}

fn heading(plan: Plan, unit: Unit?) -> Text {
  terms = plan.terms
  exchanges = plan.steps.size.with_noun("exchange", "exchanges")
  tenants = plan.land.tenants.size.with_noun("tenant", "tenants")
  until = if terms.last_day is some(last_day) { " until {last_day}" } else { "" }
  rounding = unit.map(amount => "Rent adjustments are in multiples of {amount}.\n") else ""
  """
    {exchanges} for {tenants}, from {terms.first_day}{until}
    Land value is in points: hectares times soil rating. It stays within {terms.tolerance}% for each tenant.
    A point rents for {terms.rate} a year. A tenant with + pays that much more, and one with - less.
    {rounding}
    """
}

fn holdings(land: Land, all: [Holding]) -> Text {
  var text = ""
  for tenant, holding in all {
    area = holding.blocks.sum(block => block.area)
    blocks = holding.blocks.size.with_noun("block", "blocks")
    text.add("{land.tenants[tenant]}: {blocks}, {area} ha, {rounded(holding.value)} points\n")
    for block in holding.blocks {
      names = block.parcels.map(id => label(land, id)).join(", ")
      remark = if block.has_access { "" } else { " - no access" }
      text.add("  {block.area.text().pad_start(9)} ha  {names}{remark}\n")
    }
  }

  text
}

fn label(land: Land, id: ParcelId) -> Text {
  parcel = land.parcels[id]
  match parcel.tenure {
    :leased(_) => parcel.name
    :fixed => "{parcel.name} (fixed)"
    :farmyard => "{parcel.name} (farmyard)"
  }
}

fn exchange_section(plan: Plan, number: Int, step: Step, unit: Unit?) -> Text {
  transfers = step.exchange.transfers
  kind = if step.changes.size == 2 { "a swap" } else { "a circle of {step.changes.size}" }
  remark = if step.exchange.is_agreed { " (agreed)" } else { "" }
  var text = "EXCHANGE {number}: {kind} on {step.exchange.date}{remark}\n"
  soonest = max(plan.terms.first_day, exchange.leases_allow(plan.land, step.exchange.parcels()))
  if step.exchange.date > soonest and not step.exchange.is_agreed {
    text.add("Its leases end sooner, but it has to follow an earlier exchange of this day.\n")
  }

  text + transfer_table(plan.land, transfers) + change_table(plan, step, unit)
}

fn transfer_table(land: Land, transfers: [Transfer]) -> Text {
  var rows: List<List<Text>> = [["Parcel", "From", "To", "Hectares", "Points", "Lease ends"]]
  for transfer in transfers {
    parcel = land.parcels[transfer.parcel]
    :leased(last_day) = parcel.tenure else panic("a plan moves only leased parcels")
    rows.push([
      parcel.name,
      land.tenants[transfer.from],
      land.tenants[transfer.to],
      "{parcel.area}",
      "{rounded(parcel.value())}",
      "{last_day}",
    ])
  }

  indented_table(rows, name_columns: 3)
}

fn change_table(plan: Plan, step: Step, unit: Unit?) -> Text {
  amounts = rents.of_step(plan, step, unit)
  var rows: List<List<Text>> = [["Tenant", "Blocks", "Rent a year"]]
  for change in step.changes {
    blocks = "{change.blocks_before} -> {change.blocks_after}"
    rows.push([plan.land.tenants[change.tenant], blocks, signed(amounts[change.tenant])])
  }

  "\n" + indented_table(rows, name_columns: 1)
}

fn summary(plan: Plan, before: [Holding], after: [Holding], unit: Unit?) -> Text {
  amounts = rents.totals(plan, unit)
  var rows: List<List<Text>> = [
    ["Tenant", "Blocks", "Largest block, ha", "Distance", "Value", "Rent a year"],
  ]
  for tenant, name in plan.land.tenants {
    (was, now) = (before[tenant], after[tenant])
    rows.push([
      name,
      "{was.blocks.size} -> {now.blocks.size}",
      "{was.largest()} -> {now.largest()}",
      "{was.distance_text()} -> {now.distance_text()}",
      "{signed(percent_change(was.value, now.value))}%",
      signed(amounts[tenant]),
    ])
  }

  blocks = "{plan.before.block_counts.sum()} -> {plan.after.block_counts.sum()}"
  rows.push(["Total", blocks, "", "", "", signed(amounts.sum())])
  indented_table(rows, name_columns: 1)
    + "Distance is the number of borders from the farmyard to the average hectare.\n"
}

fn Holding.largest(self) -> Hectares { @blocks.first()?.area else 0 }
fn Holding.distance_text(self) -> Text { @distance.map(steps => steps.text()) else "?" }

fn warnings(land: Land, after: [Holding]) -> Text {
  var text = ""
  for tenant, holding in after {
    cut_off = holding.blocks.filter(block => not block.has_access).flat_map(block => block.parcels)
    if cut_off.is_empty() { continue }
    names = cut_off.map(id => land.parcels[id].name).join(", ")
    text.add(
      "{land.tenants[tenant]} takes no part, as no exchange was found that ends the lack of access to {names}.\n"
    )
  }

  text
}

fn percent_change(was: Points, now: Points) -> Percent {
  // It's the nearest hundredth of a percent.
  claim if was > 0 {
    2 * (result.units * was.units - (now.units - was.units) * 10_000).abs() <= was.units
  }

  if now == was { return 0 }
  hundredths = (now - was).units.mul_div(10_000, was.units, :half_up)
  Percent.units(hundredths else panic("a value changes by no more than the tolerance"))
}

fn rounded(value: Points) -> Hundredths {
  claim if value >= 0 { -5000 < result.units * 10_000 - value.units <= 5000 }

  Hundredths.from_decimal(value, :half_up) else panic("dropping places can't overflow")
}

fn signed<T: Decimal>(amount: T) -> Text {
  if amount.units > 0 { "+{amount}" } else { "{amount}" }
}

// The first columns hold names, and the rest hold figures.
fn indented_table(rows: [List<Text>], name_columns: Int) -> Text {
  alignments =
    List.filled_by(rows[0].size, at => if at < name_columns { unicode.Align.left } else { :right })
  unicode.format_table(rows, alignments).lines().map(line => "  {line}\n").join("")
}
