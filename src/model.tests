// A slow and plain reading of the rules, which shares no logic with the program.
import time
import ./exchange { Exchange, Terms }
import ./land { Land, TenantId }
import ./proposal { Agreement }

pub data Standing {
  blocks: Int,
  is_landlocked: Bool,
  value: Int,
  area: Int,
  travel: Int,
  has_unlinked: Bool,
}

// Lowers each number to a neighbor's plus `cost`, wherever `may_cross` allows, until none changes.
fn settle(
  land: Land,
  take numbers: List<Int>,
  cost: Int,
  may_cross: fn(Int, Int) -> Bool,
) -> List<Int> {
  loop {
    was = copy numbers
    for a, others in land.neighbors {
      for b in others {
        if may_cross(a, b) { numbers[a] = min(numbers[a], numbers[b] + cost) }
      }
    }

    if numbers == was { return numbers }
  }
}

// The tenant of each parcel after these exchanges.
pub fn holders_after(land: Land, exchanges: [Exchange]) -> List<TenantId> {
  var holders = land.parcels.map(parcel => parcel.tenant)
  for move in exchanges.flat_map(each => each.transfers) { holders[move.parcel] = move.to }
  holders
}

// The parcels of each of the tenant's blocks.
pub fn blocks(land: Land, holders: [TenantId], tenant: Int) -> List<List<Int>> {
  ids = List.filled_by(holders.size, id => id)
  labels = settle(land, ids, 0, (a, b) => holders[a] == holders[b])
  ids.filter(id => holders[id] == tenant).group_by(id => labels[id]).values()
}

const unlinked = 9999

// The borders to cross from each parcel to the tenant's nearest farmyard, or `unlinked`.
fn borders_to_yard(land: Land, tenant: Int) -> List<Int> {
  yards = land.parcels.map(parcel => if parcel.tenant == tenant and parcel.tenure is :farmyard {
    0
  } else {
    unlinked
  })

  settle(land, yards, 1, (_, _) => true)
}

pub fn standing(land: Land, holders: [TenantId], tenant: Int) -> Standing {
  ids = List.filled_by(holders.size, id => id)
  own = ids.filter(id => holders[id] == tenant)
  labels = settle(land, ids, 0, (a, b) => holders[a] == holders[b])
  steps = borders_to_yard(land, tenant)
  furthest = steps.filter(count => count != unlinked).max() else 0
  Standing {
    blocks: Set.of(own.map(id => labels[id])).size,
    is_landlocked: own.any(
      id => not own.any(gate => labels[gate] == labels[id] and land.parcels[gate].has_road)
    ),
    value: own.sum(id => land.parcels[id].area.units * land.parcels[id].soil.units),
    area: own.sum(id => land.parcels[id].area.units),
    travel: own.sum(id => land.parcels[id].area.units * min(steps[id], furthest + 1)),
    has_unlinked: own.any(id => steps[id] == unlinked),
  }
}

// How many blocks the change saves, or none if a participant has grounds to refuse it.
pub fn blocks_saved(land: Land, terms: Terms, was: [TenantId], now: [TenantId]) -> Int? {
  if terms.refusals.any(each => was[each.parcel] != each.to and now[each.parcel] == each.to) {
    return none
  }

  var saved = 0
  for tenant in 0..land.tenants.size {
    if was.map(holder => holder == tenant) == now.map(holder => holder == tenant) { continue }
    first = standing(land, land.parcels.map(parcel => parcel.tenant), tenant)
    (before, after) = (standing(land, was, tenant), standing(land, now, tenant))
    is_further = after.travel * before.area > before.travel * after.area
    if after.blocks > before.blocks or after.is_landlocked { return none }
    if (after.value - first.value).abs() * 10_000 > first.value * terms.tolerance.units {
      return none
    }

    if after.blocks == before.blocks and is_further { return none }
    saved += before.blocks - after.blocks
  }

  saved
}

// Whether the parcel's lease and the agreed period let it change hands on this day.
pub fn may_move(land: Land, terms: Terms, id: Size, day: time.Date) -> Bool {
  :leased(lease_end) = land.parcels[id].tenure else return false
  lease_end < day and terms.first_day <= day <= (terms.last_day else day)
}

// Whether each exchange, in this order, saves a block and gives nobody grounds to refuse it. An
// agreed one also has to leave its tenants no more blocks than the agreed ones alone would.
fn are_fair(land: Land, terms: Terms, exchanges: [Exchange]) -> Bool {
  var holders = land.parcels.map(parcel => parcel.tenant), as_agreed = copy holders
  for exchange in exchanges {
    was = copy holders
    for transfer in exchange.transfers { holders[transfer.parcel] = transfer.to }
    if blocks_saved(land, terms, was, holders) is none | some(0) { return false }
    if not exchange.is_agreed { continue }
    for transfer in exchange.transfers { as_agreed[transfer.parcel] = transfer.to }
    for tenant in Set.of(exchange.transfers.flat_map(move => [move.from, move.to])) {
      if blocks(land, holders, tenant).size > blocks(land, as_agreed, tenant).size { return false }
    }
  }

  true
}

// Whether the exchange at `at` could be moved alone to `day`, after that day's other exchanges.
pub fn can_move(land: Land, terms: Terms, exchanges: [Exchange], at: Size, day: time.Date) -> Bool {
  var others = copy exchanges
  moved = others.remove(at)
  is_free = moved.transfers.all(transfer => may_move(land, terms, transfer.parcel, day))
  order =
    others.filter(other => other.date <= day) + [moved] + others.filter(other => other.date > day)
  is_free and are_fair(land, terms, order)
}

// Whether a whole plan keeps the rules in this order. The period binds only new exchanges.
pub fn keeps_every_rule(land: Land, terms: Terms, exchanges: [Exchange]) -> Bool {
  moves = exchanges.flat_map(each => each.transfers)
  Set.of(moves.map(move => move.parcel)).size == moves.size
    and moves.all(move => move.from == land.parcels[move.parcel].tenant and move.to != move.from)
    and exchanges.map(each => (each.date, not each.is_agreed)).is_sorted()
    and exchanges.all(each => is_on_time(land, terms, each) and is_two_sided(each))
    and are_fair(land, terms, exchanges)
}

fn is_on_time(land: Land, terms: Terms, exchange: Exchange) -> Bool {
  period = if exchange.is_agreed {
    Terms { ..terms, first_day: exchange.date, last_day: none }
  } else {
    terms
  }

  exchange.transfers.all(move => may_move(land, period, move.parcel, exchange.date))
}

fn is_two_sided(exchange: Exchange) -> Bool {
  Set.of(exchange.transfers.map(move => move.from))
    == Set.of(exchange.transfers.map(move => move.to))
}

fn is_number(name: Str) -> Bool { name.bytes.all(byte => "0123456789".has(byte)) }

fn numbers_first(agreements: [Agreement]) -> List<Agreement> {
  width = agreements.map(each => each.name.size).max() else 0
  numbered = agreements.filter(each => is_number(each.name))
  numbered.sorted_by(each => each.name.pad_start(width, '0'))
    + agreements.filter(each => not is_number(each.name))
}

// The agreements that can be kept and those that can't, each in the order in which they're checked.
pub fn sort_out(
  land: Land,
  terms: Terms,
  agreements: [Agreement],
) -> (List<Agreement>, List<Agreement>) {
  var kept = List<Agreement>(), failed = List<Agreement>()
  for date in Set.of(agreements.map(each => each.date)).keys().sorted() {
    for next in numbers_first(agreements.filter(each => each.date == date)) {
      plan = (kept + [next]).map(each => Exchange {
        date: each.date,
        transfers: each.transfers,
        is_agreed: true,
      })

      if keeps_every_rule(land, terms, plan) { kept.push(next) } else { failed.push(next) }
    }
  }

  (kept, failed)
}

// Every way to round each amount up or down to a multiple.
fn roundings(cents: [Int], unit: Int) -> List<List<Int>> {
  var ways: List<List<Int>> = [[]]
  for amount in cents {
    choices = Set.of([amount.floor_div(unit) * unit, -(-amount).floor_div(unit) * unit]).keys()
    ways = ways.flat_map(way => choices.map(choice => way + [choice]))
  }

  ways
}

// Of those that sum to zero, the one that keeps the fewest from their nearest multiple, then the
// one that's least far off in all, and then the one that moves the earliest.
pub fn best_rounding(cents: [Int], unit: Int) -> List<Int> {
  best = roundings(cents, unit).filter(way => way.sum() == 0).min_by(way => {
    errors = List.filled_by(way.size, at => (way[at] - cents[at]).abs())
    moved = List
      .filled_by(way.size, at => at)
      .filter(
        at => 2 * errors[at] > unit or (2 * errors[at] == unit and way[at].abs() < cents[at].abs())
      )
    (moved.size, errors.sum(), moved)
  })

  best else panic("some rounding sums to zero")
}
