part of distances

// `found` has the distance of each parcel that's at most `count` away, and of no other.
spec fn has_rings(land: Land, tenant: Int, found: [u32?], count: Int) -> Bool {
  found.size == land.parcels.size and every id, mark in found {
    if mark is some(steps) {
      steps <= count
        and is_exactly(land, tenant, id, steps)
        and (steps == count or is_surrounded(land, found, id))
    } else {
      not is_within(land, tenant, id, count)
    }
  }
}

spec fn is_surrounded(land: Land, found: [u32?], id: Int) -> Bool {
  0 <= id < land.neighbors.size
    and every next in land.neighbors[id] { next < found.size and found[next] is not none }
}

spec fn lists_ring(found: [u32?], count: Int, ring: [ParcelId]) -> Bool {
  (every id in ring {
    id < found.size and found[id] is some(steps) and steps == count
  })
    and every id, mark in found {
      if mark is some(steps) and steps == count { ring.has(id) }
    }
}

// Since `first`, only parcels of the ring after `count` have been marked.
spec fn is_growing(land: Land, tenant: Int, first: [u32?], found: [u32?], count: Int) -> Bool {
  found.size == first.size and every id, mark in found {
    mark == first[id]
      or (first[id] is none
        and mark is some(steps)
        and steps == count + 1
        and is_within(land, tenant, id, steps))
  }
}

// Once a ring is empty, no chain of borders leads to a parcel that's still unmarked.
proof fn out_of_reach(land: Land, tenant: Int, found: [u32?], beyond: Int, id: Int, count: Int) {
  require beyond >= 0 and has_rings(land, tenant, found, beyond) and lists_ring(found, beyond, [])
  require 0 <= id < found.size and found[id] is none
  claim not is_within(land, tenant, id, count)
  decreases max(count + 1, 0)

  if count >= 0 {
    prove every next in land.neighbors[id] { not is_within(land, tenant, next, count - 1) } by {
      out_of_reach(land, tenant, found, beyond, next, count - 1)
    }
  }
}
