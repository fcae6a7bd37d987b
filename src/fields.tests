import random
import ./blocks
import ./helpers { grid, plain_parcel, random_job }
import ./land { Parcel, TenantId }

// Tenant 0's tally, by the proved count of the whole map.
fn counted(land: Land, holders: [TenantId]) -> Tally {
  heads = blocks.find_heads(land, holders)
  has_access = blocks.find_access(land, holders, heads)
  own = Set.of(heads).keys().filter(head => holders[head] == 0)
  Tally { blocks: own.size, landlocked: own.count(head => not has_access[head]) }
}

// With about 60% of a grid, a tenant has winding blocks with loops and narrow necks.
fn wide_grid(edit rng: random.Rng) -> Land {
  road_odds = rng.choice([0.01, 0.1, 0.7]) else panic("there are choices")
  grid(
    List.filled_by(144, id => Parcel { ..plain_parcel(id, 0), has_road: rng.chance(road_odds) }),
    12,
  )
}

test "the tally is that of the whole map, trade after trade" (seed: u64, is_wide: Bool) {
  var rng = random.new(seed)
  land = if is_wide { wide_grid(edit rng) } else { random_job(seed).land }
  var fields = Fields(land), holders = List.filled(land.parcels.size, TenantId(1))
  var ids = List.filled_by(holders.size, id => ParcelId(id))
  for round in 0..30 {
    rng.shuffle(edit ids)
    count = if round == 0 { ids.size * rng.between(4, 8) / 10 } else { rng.below(4) }
    gives: List<ParcelId> = ids.filter(id => holders[id] == 0).first_items(rng.below(4))
    takes: List<ParcelId> = ids.filter(id => holders[id] != 0).first_items(count)
    for id in gives { holders[id] = 1 }
    for id in takes { holders[id] = 0 }

    was = copy fields
    expect fields.try_trade(land, gives, takes) == counted(land, holders) and fields == was
    fields.trade(land, gives, takes)
    expect fields.tally == counted(land, holders)
    expect ids.all(id => fields.has(id) == (holders[id] == 0))
  }
}
