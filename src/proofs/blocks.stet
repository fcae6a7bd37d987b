part of blocks

// Holds while blocks are being marked. `pending` has the parcels that have been seen, but whose
// neighbors may not have been.
spec fn is_underway(
  land: Land,
  holders: [TenantId],
  heads: [ParcelId],
  is_seen: [Bool],
  pending: [ParcelId],
) -> Bool {
  leads_to_heads(land, holders, heads)
    and is_seen.size == heads.size
    and every id in 0..heads.size {
      (if is_seen[id] { is_seen[heads[id]] } else { heads[id] == id })
        and if is_seen[id] and not pending.has(id) {
          every next in land.neighbors[id] {
            if holders[next] == holders[id] { is_seen[next] and heads[next] == heads[id] }
          }
        }
    }
}

proof fn joined_by(land: Land, holders: [TenantId], from: Int, to: Int, steps: Steps) {
  require steps.count >= 0 and can_walk(land, holders, from, to, steps.count)
  claim is_joined(land, holders, from, to)
}

proof fn one_step_further(
  land: Land,
  holders: [TenantId],
  from: ParcelId,
  next: ParcelId,
  to: Int,
) {
  require from < land.neighbors.size and land.neighbors[from].has(next)
  require holders.get(from) == holders.get(next) and is_joined(land, holders, next, to)
  claim is_joined(land, holders, from, to)

  prove every steps: Steps {
    if steps.count >= 0 and can_walk(land, holders, next, to, steps.count) {
      is_joined(land, holders, from, to)
    }
  } by {
    joined_by(land, holders, from, to, Steps { count: steps.count + 1 })
  }
}

// A walk can be turned around, and another added to it.
proof fn walk_back(land: Land, holders: [TenantId], from: Int, to: Int, steps: Int, goal: Int) {
  require can_walk(land, holders, from, to, steps) and is_joined(land, holders, from, goal)
  claim is_joined(land, holders, to, goal)
  decreases max(steps, 0)

  if from != to {
    prove every next in land.neighbors[from] {
      if holders.get(next) == holders.get(from) and can_walk(land, holders, next, to, steps - 1) {
        is_joined(land, holders, to, goal)
      }
    } by {
      one_step_further(land, holders, next, ParcelId(from), goal)
      walk_back(land, holders, next, to, steps - 1, goal)
    }
  }
}

proof fn joined_through(land: Land, holders: [TenantId], middle: Int, from: Int, to: Int) {
  require is_joined(land, holders, middle, from) and is_joined(land, holders, middle, to)
  claim is_joined(land, holders, from, to)

  prove every steps: Steps {
    if steps.count >= 0 and can_walk(land, holders, middle, from, steps.count) {
      is_joined(land, holders, from, to)
    }
  } by {
    walk_back(land, holders, middle, from, steps.count, to)
  }
}

proof fn joined_both_ways(land: Land, holders: [TenantId], from: Int, to: Int) {
  require is_joined(land, holders, from, to)
  claim is_joined(land, holders, to, from)

  joined_through(land, holders, from, to, from)
}

proof fn walk_keeps_head(
  land: Land,
  holders: [TenantId],
  heads: [ParcelId],
  from: Int,
  to: Int,
  steps: Int,
) {
  require marks_blocks(land, holders, heads) and can_walk(land, holders, from, to, steps)
  claim heads.get(from) == heads.get(to)
  decreases max(steps, 0)

  if from != to {
    prove every next in land.neighbors[from] {
      if holders.get(next) == holders.get(from) and can_walk(land, holders, next, to, steps - 1) {
        heads.get(from) == heads.get(to)
      }
    } by {
      walk_keeps_head(land, holders, heads, next, to, steps - 1)
    }
  }
}

proof fn same_head_is_joined(land: Land, holders: [TenantId], heads: [ParcelId], a: Int, b: Int) {
  require marks_blocks(land, holders, heads), 0 <= a < heads.size, 0 <= b < heads.size
  claim (heads[a] == heads[b]) == is_joined(land, holders, a, b)

  if heads[a] == heads[b] {
    // The walk leads from one parcel to their head, and back out to the other.
    joined_both_ways(land, holders, a, heads[a])
    joined_both_ways(land, holders, b, heads[a])
    joined_through(land, holders, heads[a], a, b)
  } else {
    prove every steps: Steps {
      if can_walk(land, holders, a, b, steps.count) { heads[a] == heads[b] }
    } by {
      walk_keeps_head(land, holders, heads, a, b, steps.count)
    }
  }
}

proof fn head_starts_block(land: Land, holders: [TenantId], heads: [ParcelId], id: Int) {
  require marks_blocks(land, holders, heads), 0 <= id < heads.size
  claim (heads[id] == id) == starts_block(land, holders, id)

  prove every earlier in 0..id {
    (heads[id] == heads[earlier]) == is_joined(land, holders, id, earlier)
  } by {
    same_head_is_joined(land, holders, heads, id, earlier)
  }
}

proof fn gate_shares_head(land: Land, holders: [TenantId], heads: [ParcelId], id: Int) {
  require marks_blocks(land, holders, heads), 0 <= id < heads.size
  claim has_access(land, holders, id)
    == any gate in 0..heads.size { land.parcels[gate].has_road and heads[gate] == heads[id] }

  prove every gate in 0..heads.size {
    (heads[id] == heads[gate]) == is_joined(land, holders, id, gate)
  } by {
    same_head_is_joined(land, holders, heads, id, gate)
  }
}
