// A slow and plain reading of the rules, which shares no logic with the program.
import time
import ./exchange { Exchange }
import ./land { Land, TenantId }

pub data Standing { blocks: Int, is_landlocked: Bool, value: Int, area: Int, travel: Int }

// Lowers each number to a neighbor's plus `cost`, wherever `may_cross` allows, until none changes.
fn settle(
  land: Land,
  take numbers: List<Int>,
  cost: Int,
  may_cross: fn(Int, Int) -> Bool,
) -> List<Int> {
  loop {
    was = copy numbers
    for a, others in land.neighbors {
      for b in others {
        if may_cross(a, b) { numbers[a] = min(numbers[a], numbers[b] + cost) }
      }
    }

    if numbers == was { return numbers }
  }
}

// The map has to be all in one piece.
pub fn standing(land: Land, holders: [TenantId], tenant: Int) -> Standing {
  ids = List.filled_by(holders.size, id => id)
  own = ids.filter(id => holders[id] == tenant)
  labels = settle(land, ids, 0, (a, b) => holders[a] == holders[b])
  yards = land.parcels.map(parcel => if parcel.tenant == tenant and parcel.tenure is :farmyard {
    0
  } else {
    9999
  })

  steps = settle(land, yards, 1, (_, _) => true)
  Standing {
    blocks: Set.of(own.map(id => labels[id])).size,
    is_landlocked: own.any(
      id => not own.any(gate => labels[gate] == labels[id] and land.parcels[gate].has_road)
    ),
    value: own.sum(id => land.parcels[id].area.units * land.parcels[id].soil.units),
    area: own.sum(id => land.parcels[id].area.units),
    travel: own.sum(id => land.parcels[id].area.units * steps[id]),
  }
}

// How many blocks the change saves, or none if a participant has grounds to refuse it.
pub fn blocks_saved(land: Land, percent: Int, was: [TenantId], now: [TenantId]) -> Int? {
  var saved = 0
  for tenant in 0..land.tenants.size {
    if was.map(holder => holder == tenant) == now.map(holder => holder == tenant) { continue }
    first = standing(land, land.parcels.map(parcel => parcel.tenant), tenant)
    (before, after) = (standing(land, was, tenant), standing(land, now, tenant))
    is_further = after.travel * before.area > before.travel * after.area
    if after.blocks > before.blocks or after.is_landlocked { return none }
    if (after.value - first.value).abs() * 100 > first.value * percent { return none }
    if after.blocks == before.blocks and is_further { return none }
    saved += before.blocks - after.blocks
  }

  saved
}

// Whether each exchange, in this order, saves a block and gives nobody grounds to refuse it.
fn are_fair(land: Land, percent: Int, exchanges: [Exchange]) -> Bool {
  var holders = land.parcels.map(parcel => parcel.tenant)
  for exchange in exchanges {
    was = copy holders
    for transfer in exchange.transfers { holders[transfer.parcel] = transfer.to }
    if blocks_saved(land, percent, was, holders) is none | some(0) { return false }
  }

  true
}

// Whether the exchange at `at` could be moved alone to `day`, after that day's other exchanges.
pub fn can_move(land: Land, percent: Int, exchanges: [Exchange], at: Size, day: time.Date) -> Bool {
  var others = copy exchanges
  moved = others.remove(at)
  leases_are_over = moved.transfers.all(
    transfer => land.parcels[transfer.parcel].tenure is :leased(last_day) and last_day < day
  )

  order =
    others.filter(other => other.date <= day) + [moved] + others.filter(other => other.date > day)
  leases_are_over and are_fair(land, percent, order)
}
