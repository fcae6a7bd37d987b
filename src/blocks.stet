// Works out which parcels form a block, and which can be reached from a road.
//
// `holders` has the tenant of each parcel. A block is named by its first parcel, its head, and
// `heads` has the head of each parcel's block.
part proofs/blocks

import ./land { Land, ParcelId, TenantId }

// Whether one can walk from `from` to `to` over one tenant's land, crossing at most `steps`
// borders.
pub spec fn can_walk(land: Land, holders: [TenantId], from: Int, to: Int, steps: Int) -> Bool {
  if from == to { return true }
  if steps <= 0 or not 0 <= from < land.neighbors.size { return false }
  any next in land.neighbors[from] {
    holders.get(next) == holders.get(from) and can_walk(land, holders, next, to, steps - 1)
  }
}

pub spec data Steps { count: Int }

pub spec fn is_joined(land: Land, holders: [TenantId], from: Int, to: Int) -> Bool {
  any steps: Steps {
    steps.count >= 0 and can_walk(land, holders, from, to, steps.count)
  }
}

// No two blocks are run together: one can walk from each parcel to its head.
pub spec fn leads_to_heads(land: Land, holders: [TenantId], heads: [ParcelId]) -> Bool {
  holders.size == land.parcels.size and heads.size == holders.size and every id in 0..heads.size {
    heads[id] <= id
      and heads[heads[id]] == heads[id]
      and holders[heads[id]] == holders[id]
      and is_joined(land, holders, id, heads[id])
  }
}

// What it means for `heads` to be right. Besides the above, no block is cut in two.
pub spec fn marks_blocks(land: Land, holders: [TenantId], heads: [ParcelId]) -> Bool {
  leads_to_heads(land, holders, heads) and every id in 0..heads.size {
    every next in land.neighbors[id] {
      if holders[next] == holders[id] { heads[next] == heads[id] }
    }
  }
}

pub fn find_heads(land: Land, holders: [TenantId]) -> List<ParcelId> {
  require holders.size == land.parcels.size
  claim marks_blocks(land, holders, result)

  var heads = List.filled_by(holders.size, id => ParcelId(id))
  var is_seen = List.filled(holders.size, false)
  for head in 0..holders.size {
    // Between floods, each block is either wholly marked or not yet seen.
    invariant is_underway(land, holders, heads, is_seen, [])

    if not is_seen[head] { flood(land, holders, head, edit heads, edit is_seen) }
  }

  heads
}

// Marks the whole block of a parcel that hasn't been seen yet.
fn flood(
  land: Land,
  holders: [TenantId],
  head: ParcelId,
  edit heads: List<ParcelId>,
  edit is_seen: List<Bool>,
) {
  proved require is_underway(land, holders, heads, is_seen, [])
  proved require head < heads.size and not is_seen[head]
  proved require every id in 0..head { is_seen[id] }
  claim is_underway(land, holders, heads, is_seen, []) and is_seen[head]
  claim every id in 0..heads.size {
    if (old is_seen)[id] { is_seen[id] }
  }

  var pending: List<ParcelId> = [head]
  is_seen[head] = true
  while pending.pop() is some(from) {
    decreases is_seen.count(flag => not flag) + pending.size
    invariant is_underway(land, holders, heads, is_seen, pending) and is_seen[head]
    invariant every id in 0..head { is_seen[id] }

    spec work_left = is_seen.count(flag => not flag) + pending.size
    for at, next in land.neighbors[from] {
      invariant is_seen.count(flag => not flag) + pending.size == work_left
      invariant is_underway(land, holders, heads, is_seen, pending + [from]) and is_seen[head]
      invariant every id in 0..head { is_seen[id] }
      invariant every id in pending + [from] {
        id < heads.size and is_seen[id] and heads[id] == head
      }

      invariant every id in land.neighbors[from][..at] {
        if holders[id] == holders[from] { is_seen[id] and heads[id] == head }
      }

      if is_seen[next] or holders[next] != holders[from] { continue }
      proof one_step_further(land, holders, next, from, head)
      is_seen[next] = true
      heads[next] = head
      pending.push(next)
    }
  }
}

// Each block is counted at its first parcel, from which no walk leads to an earlier one.
pub spec fn starts_block(land: Land, holders: [TenantId], id: Int) -> Bool {
  every earlier in 0..id { not is_joined(land, holders, id, earlier) }
}

pub spec fn block_count(land: Land, holders: [TenantId], tenant: Int) -> Int {
  opaque
  range_list(0, holders.size)
    .count(id => holders.get(id) == tenant and starts_block(land, holders, id))
}

// How many blocks each tenant has.
pub fn count_blocks(land: Land, holders: [TenantId], heads: [ParcelId]) -> List<Int> {
  require heads.size == holders.size, holders.all(holder => holder < land.tenants.size)
  proved require marks_blocks(land, holders, heads)
  claim result.size == land.tenants.size
  claim every tenant, count in result { count == block_count(land, holders, tenant) }

  var counts = List.filled(land.tenants.size, 0)
  for id, holder in holders {
    invariant counts.size == land.tenants.size and every tenant, count in counts {
      count == range_list(0, id)
        .count(each => holders.get(each) == tenant and starts_block(land, holders, each))
    }

    proof head_starts_block(land, holders, heads, id)
    if heads[id] == id { counts[holder] += 1 }
  }

  counts
}

// A parcel has access if one can walk from it to a parcel on a road.
pub spec fn has_access(land: Land, holders: [TenantId], id: Int) -> Bool {
  opaque
  any gate in 0..land.parcels.size {
    land.parcels[gate].has_road and is_joined(land, holders, id, gate)
  }
}

pub fn find_access(land: Land, holders: [TenantId], heads: [ParcelId]) -> List<Bool> {
  require heads.size == land.parcels.size, heads.all(head => head < heads.size)
  proved require marks_blocks(land, holders, heads)
  claim result.size == heads.size
  claim every id in 0..heads.size { result[id] == has_access(land, holders, id) } by {
    gate_shares_head(land, holders, heads, id)
  }

  var has_gate = List.filled(heads.size, false)
  for id, parcel in land.parcels {
    invariant has_gate.size == heads.size and every head in 0..heads.size {
      has_gate[head] == any gate in 0..id { land.parcels[gate].has_road and heads[gate] == head }
    }

    if parcel.has_road { has_gate[heads[id]] = true }
  }

  heads.map(head => has_gate[head])
}
