// How far each parcel is from a tenant's nearest farmyard, in borders to cross over anyone's land.
part proofs/distances

import ./blocks { Steps }
import ./land { Land, ParcelId, TenantId }

pub type Tenths = Decimal(1)

// A parcel that no chain of borders leads to is `beyond` away, which is further than any other.
pub type Distances { pub readonly steps: List<u32>, pub readonly beyond: u32 }

pub spec fn is_yard(land: Land, tenant: Int, id: Int) -> Bool {
  land.parcels.get(id) is some(parcel) and parcel.tenant == tenant and parcel.tenure is :farmyard
}

// Whether one of the tenant's farmyards is at most `count` borders from the parcel.
pub spec fn is_within(land: Land, tenant: Int, id: Int, count: Int) -> Bool {
  if count < 0 or not 0 <= id < land.neighbors.size { return false }
  is_yard(land, tenant, id)
    or any next in land.neighbors[id] { is_within(land, tenant, next, count - 1) }
}

pub spec fn is_exactly(land: Land, tenant: Int, id: Int, count: Int) -> Bool {
  is_within(land, tenant, id, count) and not is_within(land, tenant, id, count - 1)
}

// What it means for distances to be right. `beyond` is one more than the furthest linked parcel's.
pub spec fn measures(land: Land, tenant: Int, distances: Distances) -> Bool {
  opaque
  distances.steps.size == land.parcels.size
    and (distances.beyond == 0 or any count in distances.steps { count == distances.beyond - 1 })
    and every id, count in distances.steps {
      if count < distances.beyond {
        is_exactly(land, tenant, id, count)
      } else {
        count == distances.beyond
          and every steps: Steps { not is_within(land, tenant, id, steps.count) }
      }
    }
}

pub fn Distances.new(land: Land, tenant: TenantId) -> Distances {
  claim result.steps.size == land.parcels.size and measures(land, tenant, result)

  var found = List<u32?>.filled(land.parcels.size, none), ring = List<ParcelId>()
  for id, parcel in land.parcels {
    if parcel.tenant == tenant and parcel.tenure is :farmyard {
      found[id] = 0
      ring.push(id)
    }
  }

  var beyond: u32 = 0
  while not ring.is_empty() {
    // All that's within `beyond` borders is marked, and the ring is the outermost part of that.
    invariant has_rings(land, tenant, found, beyond) and lists_ring(found, beyond, ring)
    invariant beyond == 0 or any count in found { count == beyond - 1 }

    ring = next_ring(land, tenant, ring, beyond, edit found)
    beyond += 1
  }

  prove every id, count in found {
    if count is none {
      every steps: Steps { not is_within(land, tenant, id, steps.count) }
    }
  } by {
    prove every steps: Steps { not is_within(land, tenant, id, steps.count) } by {
      out_of_reach(land, tenant, found, beyond, id, steps.count)
    }
  }

  Distances { steps: found.map(steps => steps else beyond), beyond }
}

// Marks and returns the parcels that are one border further out than `ring`, which is `count` away.
fn next_ring(
  land: Land,
  tenant: TenantId,
  ring: [ParcelId],
  count: u32,
  edit found: List<u32?>,
) -> List<ParcelId> {
  proved require has_rings(land, tenant, found, count) and lists_ring(found, count, ring)
  claim has_rings(land, tenant, found, count + 1) and lists_ring(found, count + 1, result)
  claim every id, was in old found { was is none or found[id] == was }

  spec first = found
  var outer = List<ParcelId>()
  for done, id in ring {
    for at, next in land.neighbors[id] {
      invariant is_growing(land, tenant, first, found, count)
        and lists_ring(found, count + 1, outer)
      invariant every each in ring[..done] { is_surrounded(land, found, each) }
      invariant every each in land.neighbors[id][..at] { found[each] is not none }

      if found[next] is not none { continue }
      found[next] = count + 1
      outer.push(next)
    }
  }

  outer
}

pub fn Distances.to(self, id: ParcelId) -> Int { @steps[id] }

// The distance of the average hectare, or none if some of the parcels have no way to a farmyard.
pub fn Distances.average(self, land: Land, ids: [ParcelId]) -> Tenths? {
  claim (result is none) == (ids.is_empty() or any id in ids { @steps.get(id) == @beyond })

  // It's the nearest tenth to the exact average, and a half is rounded up.
  claim if result is some(rounded) {
    area = ids.sum(id => land.parcels[id].area.units)
    travel = ids.sum(id => land.parcels[id].area.units * @steps[id])
    -area < 2 * (rounded.units * area - 10 * travel) <= area
  }

  if ids.is_empty() or ids.any(id => @steps[id] == @beyond) { return none }
  weighted = ids.sum(id => land.parcels[id].area.units * @to(id))
  tenths = weighted.mul_div(10, ids.sum(id => land.parcels[id].area.units), :half_up)
  Tenths.units(tenths else panic("an average is no further than the furthest parcel"))
}
