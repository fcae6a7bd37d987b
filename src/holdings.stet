// Works out each tenant's blocks, access, land value and distance from who holds which parcel.
import ./blocks { block_count, has_access, marks_blocks }
import ./distances { Distances }
import ./land { Land, ParcelId, Points, TenantId, max_area, max_soil }
import ./rules { area_held, own_area, own_travel, own_value, travel, value_held }

// Who farms what, at one time.
pub data Holdings {
  holders: List<TenantId>,  // by parcel
  heads: List<ParcelId>,    // by parcel
  has_access: List<Bool>,   // by parcel
  block_counts: List<Int>,  // by tenant
  values: List<Points>,     // by tenant
}

// Each parcel has exactly one of the tenants, and everything else follows from that.
pub spec fn describes(land: Land, holdings: Holdings) -> Bool {
  marks_blocks(land, holdings.holders, holdings.heads)
    and (every holder in holdings.holders { holder < land.tenants.size })
    and holdings.has_access.size == land.parcels.size
    and (every id, flag in holdings.has_access { flag == has_access(land, holdings.holders, id) })
    and holdings.block_counts.size == land.tenants.size
    and holdings.values.size == land.tenants.size
    and every tenant in 0..land.tenants.size {
      holdings.block_counts[tenant] == block_count(land, holdings.holders, tenant)
        and holdings.values[tenant].units == value_held(land, holdings.holders, tenant)
        and holdings.values[tenant] >= 0
    }
}

pub fn Holdings.of(land: Land, take holders: List<TenantId>) -> Holdings {
  require holders.size == land.parcels.size, holders.all(holder => holder < land.tenants.size)
  claim result.holders == old holders and describes(land, result)

  heads = blocks.find_heads(land, holders)
  Holdings {
    has_access: blocks.find_access(land, holders, heads),
    block_counts: blocks.count_blocks(land, holders, heads),
    values: add_up_values(land, holders),
    holders,
    heads,
  }
}

fn add_up_values(land: Land, holders: [TenantId]) -> List<Points> {
  require holders.size == land.parcels.size
  claim result.size == land.tenants.size
  claim every tenant, value in result {
    value >= 0 and value.units == value_held(land, holders, tenant)
  }

  var values = List.filled(land.tenants.size, Points(0))
  for id, parcel in land.parcels {
    invariant every tenant, value in values {
      value >= 0
        and value.units == range_list(0, id).sum(each => own_value(land, holders, tenant, each))
    }

    invariant every value in values { value.units <= land.area_before(id) * max_soil.units }

    values[holders[id]] += parcel.value()
  }

  values
}

// The tenant's area in square metres, and the sum of each square metre's distance from the
// farmyard.
pub fn spread(land: Land, own: Distances, holders: [TenantId], tenant: TenantId) -> (i128, i128) {
  require holders.size == land.parcels.size, own.steps.size == holders.size
  claim result.0 == area_held(land, holders, tenant)
    and result.1 == travel(land, own, holders, tenant)
  claim 0 <= result.0 <= max_area.units and 0 <= result.1 <= max_area.units << 32

  var area: i128 = 0, weighted: i128 = 0
  for id, holder in holders {
    invariant weighted
      == range_list(0, id).sum(each => own_travel(land, own, holders, tenant, each))
    invariant 0 <= area <= land.area_before(id) and 0 <= weighted <= area << 32

    if holder != tenant { continue }
    area += land.parcels[id].area.units
    weighted += i128(land.parcels[id].area.units) * own.to(id)
  }

  (area, weighted)
}
