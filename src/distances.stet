// How far each parcel is from a tenant's nearest farmyard, in borders to cross over anyone's land.
import ./land { Land, ParcelId, TenantId }

// A parcel that no chain of borders leads to is `beyond` away, which is further than any other.
pub type Distances { steps: List<u32>, beyond: u32 }

pub fn Distances.new(land: Land, tenant: TenantId) -> Distances {
  var found = List<u32?>.filled(land.parcels.size, none), ring = List<ParcelId>()
  for id, parcel in land.parcels {
    if parcel.tenant == tenant and parcel.tenure is :farmyard { ring.push(id) }
  }

  var beyond: u32 = 0
  for id in ring { found[id] = 0 }
  while not ring.is_empty() {
    beyond += 1
    for id in replace(edit ring, []) {
      for next in land.neighbors[id] {
        if found[next] is not none { continue }
        found[next] = beyond
        ring.push(next)
      }
    }
  }

  Distances { steps: found.map(steps => steps else beyond), beyond }
}

pub fn Distances.to(self, id: ParcelId) -> Int { @steps[id] }

// The distance of the average hectare, or none if some of the parcels have no way to a farmyard.
pub fn Distances.average(self, land: Land, ids: [ParcelId]) -> F64? {
  if ids.is_empty() or ids.any(id => @steps[id] == @beyond) { return none }
  weighted = ids.sum(id => land.parcels[id].area.units * @to(id))
  F64(weighted) / F64(ids.sum(id => land.parcels[id].area.units))
}
