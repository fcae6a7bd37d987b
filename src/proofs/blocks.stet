part of blocks

// Holds while blocks are being marked. `pending` has the parcels that have been seen, but whose
// neighbors may not have been.
spec fn is_underway(
  land: Land,
  holders: [TenantId],
  heads: [ParcelId],
  is_seen: [Bool],
  pending: [ParcelId],
) -> Bool {
  leads_to_heads(land, holders, heads)
    and is_seen.size == heads.size
    and every id in 0..heads.size {
      (if is_seen[id] { is_seen[heads[id]] } else { heads[id] == id })
        and if is_seen[id] and not pending.has(id) {
          every next in land.neighbors[id] {
            if holders[next] == holders[id] { is_seen[next] and heads[next] == heads[id] }
          }
        }
    }
}

proof fn joined_by(land: Land, holders: [TenantId], from: Int, to: Int, steps: Steps) {
  require steps.count >= 0 and can_walk(land, holders, from, to, steps.count)
  claim is_joined(land, holders, from, to)
}

proof fn one_step_further(
  land: Land,
  holders: [TenantId],
  from: ParcelId,
  next: ParcelId,
  to: Int,
) {
  require from < land.neighbors.size and land.neighbors[from].has(next)
  require holders.get(from) == holders.get(next) and is_joined(land, holders, next, to)
  claim is_joined(land, holders, from, to)

  prove every steps: Steps {
    if steps.count >= 0 and can_walk(land, holders, next, to, steps.count) {
      is_joined(land, holders, from, to)
    }
  } by {
    joined_by(land, holders, from, to, Steps { count: steps.count + 1 })
  }
}
