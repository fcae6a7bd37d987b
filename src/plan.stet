// A plan is a series of exchanges in date order, each of which has passed the rules. This module
// trusts nothing of the search that proposes them.
import time
import ./blocks { block_count, has_access, marks_blocks }
import ./exchange { Exchange, Terms, Transfer, is_tolerable }
import ./land { Land, Parcel, ParcelId, Points, TenantId }

pub type Breach =
  | out_of_order
  | wrong_tenant
  | parcel_not_free
  | more_blocks
  | no_access
  | value_outside_tolerance
  | saves_no_block

// Who farms what, at one time.
pub data Holdings {
  holders: List<TenantId>,  // by parcel
  heads: List<ParcelId>,    // by parcel
  has_access: List<Bool>,   // by parcel
  block_counts: List<Int>,  // by tenant
  values: List<Points>,     // by tenant
}

// An exchange, and the number of blocks that each participant has before and after it.
pub data Step { exchange: Exchange, changes: List<Change> }
pub data Change { tenant: TenantId, blocks_before: Int, blocks_after: Int }

pub type Plan {
  pub readonly land: Land,
  pub readonly terms: Terms,
  pub readonly before: Holdings,
  pub readonly after: Holdings,
  pub readonly steps: List<Step>,
}
  claim describes(@land, @before) and describes(@land, @after)
  claim every id, parcel in @land.parcels { @before.holders[id] == parcel.tenant }

  // A fixed parcel or a farmyard never moves.
  claim every id, parcel in @land.parcels {
    parcel.tenure is :leased(_) or @after.holders[id] == parcel.tenant
  }

  // However many exchanges there are, nobody ends with more blocks or strays from the tolerance.
  claim every tenant in 0..@land.tenants.size {
    @after.block_counts[tenant] <= @before.block_counts[tenant]
      and is_tolerable(@terms.tolerance, @before.values[tenant].units, @after.values[tenant].units)
  }

  // Exchanges are in date order, and none takes a parcel before its lease has ended.
  claim every at in 1..@steps.size { @steps[at - 1].exchange.date <= @steps[at].exchange.date }
  claim every step in @steps { respects_leases(@land, step.exchange) }

// In millionths of a point.
pub spec fn value_held(parcels: [Parcel], holders: [TenantId], tenant: Int, count: Int) -> Int {
  range_list(0, count).sum(id => {
    if holders.get(id) == tenant and parcels.get(id) is some(parcel) {
      parcel.area.units * parcel.soil.units
    } else {
      0
    }
  })
}

// Each parcel has exactly one of the tenants, and everything else follows from that.
pub spec fn describes(land: Land, holdings: Holdings) -> Bool {
  marks_blocks(land, holdings.holders, holdings.heads)
    and (every holder in holdings.holders { holder < land.tenants.size })
    and holdings.has_access.size == land.parcels.size
    and (every id, flag in holdings.has_access { flag == has_access(land, holdings.holders, id) })
    and holdings.block_counts.size == land.tenants.size
    and holdings.values.size == land.tenants.size
    and every tenant in 0..land.tenants.size {
      holdings.block_counts[tenant] == block_count(land, holdings.holders, tenant)
        and holdings.values[tenant].units
          == value_held(land.parcels, holdings.holders, tenant, land.parcels.size)
        and holdings.values[tenant] >= 0
    }
}

pub spec fn respects_leases(land: Land, exchange: Exchange) -> Bool {
  every transfer in exchange.transfers {
    land.parcels.get(transfer.parcel) is some(parcel)
      and parcel.tenure is :leased(last_day)
      and last_day < exchange.date
  }
}

fn Holdings.of(land: Land, take holders: List<TenantId>) -> Holdings {
  require holders.size == land.parcels.size, holders.all(holder => holder < land.tenants.size)
  claim result.holders == old holders and describes(land, result)

  heads = blocks.find_heads(land, holders)
  Holdings {
    has_access: blocks.find_access(land, holders, heads),
    block_counts: blocks.count_blocks(land, holders, heads),
    values: add_up_values(land, holders),
    holders,
    heads,
  }
}

fn add_up_values(land: Land, holders: [TenantId]) -> List<Points> {
  require holders.size == land.parcels.size
  claim result.size == land.tenants.size
  claim every tenant, value in result {
    value >= 0 and value.units == value_held(land.parcels, holders, tenant, land.parcels.size)
  }

  var values = List.filled(land.tenants.size, Points(0))
  for id, parcel in land.parcels {
    invariant every tenant, value in values {
      value >= 0 and value.units == value_held(land.parcels, holders, tenant, id)
    }

    values[holders[id]] += parcel.value()
  }

  values
}

pub fn Plan.new(take land: Land, terms: Terms) -> Plan {
  claim result.land == old land and result.terms == terms
  claim result.after == result.before and result.steps.is_empty()

  before = Holdings.of(land, land.first_holders())
  Plan { land, terms, after: before, before, steps: [] }
}

// Carries out the exchange after those that are in the plan, or fails with a rule that it breaks.
pub fn Plan.add(edit self, exchange: Exchange) {
  claim if fails { identical(self, old self) }
  claim identical(self, Plan { ..old self, after: @after, steps: @steps })
  claim if succeeds {
    @steps.map(step => step.exchange) == (old @steps).map(step => step.exchange) + [exchange]
  }

  claim if succeeds {
    carries_out(exchange.transfers, old @after.holders, @after.holders)
  }

  // It leaves nobody with more blocks, and no participant with a field without access.
  claim every tenant, count in @after.block_counts { count <= (old @after).block_counts[tenant] }
  claim if succeeds {
    every id, holder in @after.holders {
      has_access(@land, @after.holders, id) or every transfer in exchange.transfers {
        transfer.from != holder and transfer.to != holder
      }
    }
  }

  // It saves somebody a block.
  claim if succeeds {
    any tenant in 0..@land.tenants.size {
      @after.block_counts[tenant] < (old @after).block_counts[tenant]
    }
  }

  if not @is_next_date(exchange.date) { fail Breach.out_of_order }
  if not exchange.transfers.all(transfer => @is_free(transfer.parcel, exchange.date)) {
    fail Breach.parcel_not_free
  }

  after = Holdings.of(@land, hand_over(@land, @after.holders, exchange.transfers))
  for tenant in 0..@land.tenants.size {
    if after.block_counts[tenant] > @after.block_counts[tenant] { fail Breach.more_blocks }
    if not @terms.tolerates(@before.values[tenant], after.values[tenant]) {
      fail Breach.value_outside_tolerance
    }
  }

  for id, holder in after.holders {
    if not after.has_access[id] and exchange.involves(holder) { fail Breach.no_access }
  }

  if after.block_counts == @after.block_counts { fail Breach.saves_no_block }
  @steps.push(Step { exchange, changes: changes(exchange, @after, after) })
  @after = after
}

fn Plan.is_next_date(self, date: time.Date) -> Bool {
  if @steps.last() is some(step) and date < step.exchange.date { return false }
  @terms.allows_date(date)
}

fn Plan.is_free(self, id: ParcelId, date: time.Date) -> Bool {
  @land.parcels[id].tenure is :leased(last_day) and last_day < date
}

// Each transfer's parcel goes from the one tenant to the other, and no other parcel moves.
pub spec fn carries_out(transfers: [Transfer], was: [TenantId], now: [TenantId]) -> Bool {
  now.size == was.size
    and (every transfer in transfers {
      was.get(transfer.parcel) == transfer.from and now.get(transfer.parcel) == transfer.to
    })
    and every id in 0..was.size {
      now[id] == was[id] or any transfer in transfers { transfer.parcel == id }
    }
}

// Only a parcel's first tenant can give it away, since the end of a later lease isn't known.
fn hand_over(land: Land, holders: [TenantId], transfers: [Transfer]) -> List<TenantId> {
  claim if succeeds { carries_out(transfers, holders, result) }

  var next = copy holders
  for transfer in transfers {
    first_tenant = land.parcels[transfer.parcel].tenant
    if transfer.from != first_tenant
        or next[transfer.parcel] != first_tenant
        or transfer.to == first_tenant {
      fail Breach.wrong_tenant
    }

    next[transfer.parcel] = transfer.to
  }

  next
}

fn changes(exchange: Exchange, before: Holdings, after: Holdings) -> List<Change> {
  var tenants = List<TenantId>()
  for transfer in exchange.transfers { tenants.push_unique(transfer.from) }
  for transfer in exchange.transfers { tenants.push_unique(transfer.to) }
  tenants.map(tenant => Change {
    tenant,
    blocks_before: before.block_counts[tenant],
    blocks_after: after.block_counts[tenant],
  })
}
