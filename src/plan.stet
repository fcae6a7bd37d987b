// A plan is a series of exchanges in date order, each of which has passed the rules. This module
// trusts nothing of the search that proposes them.
import time
import ./blocks { block_count, has_access }
import ./breach { Breach }
import ./distances { Distances, measures }
import ./exchange { Exchange, Refusal, Terms, Transfer, is_tolerable }
import ./holdings { Holdings, describes, spread }
import ./land { Land, ParcelId, TenantId }
import ./rules {
  at_start, can_hand_over, gives_and_takes, is_fair, is_fair_outcome, is_in_period, is_unspoiled,
  keeps_near, moved, respects_leases, respects_refusals, takes_part,
}

// An exchange, and the number of blocks that each participant has before and after it.
pub data Step { exchange: Exchange, changes: List<Change> }
pub data Change { tenant: TenantId, blocks_before: Int, blocks_after: Int }

pub type Plan {
  pub readonly land: Land,
  pub readonly terms: Terms,
  pub readonly distances: List<Distances>,  // by tenant
  pub readonly before: Holdings,
  pub readonly after: Holdings,
  pub readonly as_agreed: List<TenantId>,  // by parcel, after the agreed steps alone
  pub readonly steps: List<Step>,
}
  claim @distances.size == @land.tenants.size and every tenant, own in @distances {
    own.steps.size == @land.parcels.size and measures(@land, tenant, own)
  }

  claim describes(@land, @before) and describes(@land, @after)
  claim @before.holders == at_start(@land)

  // A fixed parcel or a farmyard never moves.
  claim every id, parcel in @land.parcels {
    parcel.tenure is :leased(_) or @after.holders[id] == parcel.tenant
  }

  // However many exchanges there are, nobody ends with more blocks or strays from the tolerance.
  claim every tenant in 0..@land.tenants.size {
    @after.block_counts[tenant] <= @before.block_counts[tenant]
      and is_tolerable(@terms.tolerance, @before.values[tenant].units, @after.values[tenant].units)
  }

  // Exchanges are in order, none takes a parcel before its lease has ended, and the new ones are
  // inside the period.
  claim every at in 1..@steps.size { may_follow(@steps[at - 1].exchange, @steps[at].exchange) }
  claim every step in @steps { respects_leases(@land, step.exchange) }
  claim every step in @steps {
    step.exchange.is_agreed or is_in_period(@terms, step.exchange.date)
  }

  // No exchange gives a parcel to a tenant for whom it's refused, so nobody ends up with one.
  claim every step in @steps { respects_refusals(@terms, step.exchange) }
  claim every id, holder in @after.holders {
    holder == @before.holders[id] or not @terms.refusals.has(Refusal { parcel: id, to: holder })
  }

  // The last holdings are what the steps make of the first, and no parcel moves twice.
  claim @after.holders == holders_after(@land, @steps)
  claim carries_out(all_transfers(@steps), @before.holders, @after.holders)
  claim all_transfers(@steps).all_distinct(transfer => transfer.parcel)
  claim every transfer in all_transfers(@steps) { transfer.from != transfer.to }

  // Each step is fair after those before it, and has the block counts of that moment.
  claim every at, step in @steps {
    is_sound(@land, @terms, @distances, holders_after(@land, @steps[..at]), step)
  }

  claim @as_agreed == holders_as_agreed(@land, @steps)
  claim @as_agreed.size == @land.parcels.size
    and every holder in @as_agreed { holder < @land.tenants.size }

  // After an exchange that they agreed to, nobody has more blocks than the agreed exchanges alone
  // would have left them.
  claim every at, step in @steps {
    is_unspoiled(
      @land,
      holders_after(@land, @steps[..at]),
      holders_as_agreed(@land, @steps[..at]),
      step.exchange,
    )
  }

pub spec fn all_transfers(steps: [Step]) -> [Transfer] {
  steps.flat_map(step => step.exchange.transfers)
}

pub spec fn holders_after(land: Land, steps: [Step]) -> [TenantId] {
  last = steps.last() else return at_start(land)
  moved(holders_after(land, steps[..steps.size - 1]), last.exchange.transfers)
}

// The same, with the new exchanges left out.
pub spec fn holders_as_agreed(land: Land, steps: [Step]) -> [TenantId] {
  last = steps.last() else return at_start(land)
  was = holders_as_agreed(land, steps[..steps.size - 1])
  if last.exchange.is_agreed { moved(was, last.exchange.transfers) } else { was }
}

pub spec fn is_sound(
  land: Land,
  terms: Terms,
  distances: [Distances],
  was: [TenantId],
  step: Step,
) -> Bool {
  opaque
  now = moved(was, step.exchange.transfers)
  is_fair(land, terms, distances, was, step.exchange)
    and lists_participants(step.changes, step.exchange)
    and every change in step.changes {
      change.blocks_before == block_count(land, was, change.tenant)
        and change.blocks_after == block_count(land, now, change.tenant)
    }
}

// Each participant has one change, and nobody else has any.
pub spec fn lists_participants(listed: [Change], exchange: Exchange) -> Bool {
  listed.all_distinct(change => change.tenant)
    and (every change in listed { takes_part(exchange, change.tenant) })
    and every transfer in exchange.transfers {
      (any change in listed { change.tenant == transfer.from })
        and any change in listed { change.tenant == transfer.to }
    }
}

pub fn Plan.new(take land: Land, terms: Terms) -> Plan {
  claim result.land == old land and result.terms == terms
  claim result.after == result.before and result.steps.is_empty()

  before = Holdings.of(land, land.first_holders())
  distances = List.filled_by(land.tenants.size, tenant => Distances(land, tenant))
  Plan { land, terms, distances, after: before, as_agreed: before.holders, before, steps: [] }
}

// Carries out the exchange after those that are in the plan, or fails with a rule that it breaks.
pub fn Plan.add(edit self, exchange: Exchange) {
  claim never panics
  claim terminates

  // It accepts every fair exchange that comes in order and hasn't been spoiled, and no other.
  claim succeeds
    == (is_fair(@land, @terms, @distances, old @after.holders, exchange)
      and is_unspoiled(@land, old @after.holders, old @as_agreed, exchange)
      and comes_last(old @steps, exchange))
  claim if fails { identical(self, old self) }
  claim identical(self, Plan { ..old self, after: @after, as_agreed: @as_agreed, steps: @steps })
  claim if succeeds {
    @steps.map(step => step.exchange) == (old @steps).map(step => step.exchange) + [exchange]
  }

  claim if succeeds {
    carries_out(exchange.transfers, old @after.holders, @after.holders)
  }

  // It leaves nobody with more blocks, and no participant with a field without access.
  claim every tenant, count in @after.block_counts { count <= (old @after).block_counts[tenant] }
  claim if succeeds {
    every id, holder in @after.holders {
      has_access(@land, @after.holders, id) or every transfer in exchange.transfers {
        transfer.from != holder and transfer.to != holder
      }
    }
  }

  // Nobody who gives up a parcel is left without land.
  claim if succeeds {
    every transfer in exchange.transfers { @after.holders.has(transfer.from) }
  }

  // It saves somebody a block.
  claim if succeeds {
    any tenant in 0..@land.tenants.size {
      @after.block_counts[tenant] < (old @after).block_counts[tenant]
    }
  }

  if @steps.last() is some(step) and not may_follow(step.exchange, exchange) {
    fail Breach.out_of_order
  }

  after = @try_out(exchange)
  if exchange.is_agreed {
    as_agreed = with_transfers(@as_agreed, exchange.transfers)
    check_unspoiled(@land, exchange, after, as_agreed)
    @as_agreed = as_agreed
  }

  @steps.push(Step { exchange, changes: changes(exchange, @after, after) })
  @after = after
}

pub spec fn comes_last(steps: [Step], exchange: Exchange) -> Bool {
  if steps.last() is some(step) { may_follow(step.exchange, exchange) }
}

fn may_follow(first: Exchange, second: Exchange) -> Bool {
  // Exchanges are in date order, and within a day the agreed ones come first.
  claim result
    == (first.date <= second.date
      and not (first.date == second.date and second.is_agreed and not first.is_agreed))

  first.date < second.date
    or (first.date == second.date and (first.is_agreed or not second.is_agreed))
}

// The holdings that the exchange would leave.
fn Plan.try_out(self, exchange: Exchange) -> Holdings {
  claim succeeds == is_fair(@land, @terms, @distances, @after.holders, exchange)
  claim if succeeds {
    describes(@land, result)
      and result.holders == moved(@after.holders, exchange.transfers)
      and carries_out(exchange.transfers, @after.holders, result.holders)
  }

  if not exchange.is_agreed and not @terms.allows_date(exchange.date) { fail Breach.out_of_order }
  for transfer in exchange.transfers {
    if not @is_free(transfer.parcel, exchange.date) { fail Breach.parcel_not_free(transfer.parcel) }
    if @terms.refuses(transfer.parcel, transfer.to) { fail Breach.refused(transfer) }
  }

  after = Holdings.of(@land, hand_over(@land, @after.holders, exchange.transfers))
  check_sides(exchange)
  @check_outcome(exchange, after)
  @check_distances(exchange, after)
  after
}

fn Plan.check_outcome(self, exchange: Exchange, after: Holdings) {
  proved require describes(@land, after)
  claim succeeds == is_fair_outcome(@land, @terms, exchange, @after.holders, after.holders)

  for tenant in 0..@land.tenants.size {
    // The prover doesn't always find this by itself.
    invariant every done in 0..tenant {
      after.block_counts[done] <= @after.block_counts[done]
        and is_tolerable(@terms.tolerance, @before.values[done].units, after.values[done].units)
    }

    if after.block_counts[tenant] > @after.block_counts[tenant] { fail Breach.more_blocks(tenant) }
    if not @terms.tolerates(@before.values[tenant], after.values[tenant]) {
      fail Breach.value_outside_tolerance(tenant)
    }
  }

  for id, holder in after.holders {
    if not after.has_access[id] and exchange.involves(holder) { fail Breach.no_access(holder, id) }
  }

  if after.block_counts == @after.block_counts { fail Breach.saves_no_block }
}

fn Plan.check_distances(self, exchange: Exchange, after: Holdings) {
  proved require describes(@land, after)
  claim succeeds == keeps_near(@land, @distances, exchange, @after.holders, after.holders)

  for tenant, own in @distances {
    if after.block_counts[tenant] < @after.block_counts[tenant] or not exchange.involves(tenant) {
      continue
    }

    (area_before, travel_before) = spread(@land, own, @after.holders, tenant)
    (area_after, travel_after) = spread(@land, own, after.holders, tenant)
    if travel_after * area_before > travel_before * area_after {
      fail Breach.further_from_farmyard(tenant)
    }
  }
}

fn check_unspoiled(land: Land, exchange: Exchange, after: Holdings, as_agreed: [TenantId]) {
  proved require describes(land, after) and as_agreed.size == land.parcels.size
  proved require every holder in as_agreed { holder < land.tenants.size }
  claim succeeds == every tenant in 0..land.tenants.size {
    if takes_part(exchange, tenant) {
      block_count(land, after.holders, tenant) <= block_count(land, as_agreed, tenant)
    }
  }

  // Until there's a new exchange, the whole map needn't be counted again.
  if as_agreed == after.holders { return }
  for tenant, most in blocks.count_blocks(land, as_agreed, blocks.find_heads(land, as_agreed)) {
    if after.block_counts[tenant] > most and exchange.involves(tenant) {
      fail Breach.more_blocks_than_agreed(tenant)
    }
  }
}

fn check_sides(exchange: Exchange) {
  claim succeeds == gives_and_takes(exchange)

  for tenant in exchange.participants() {
    gives = exchange.transfers.any(transfer => transfer.from == tenant)
    takes = exchange.transfers.any(transfer => transfer.to == tenant)
    if not gives or not takes { fail Breach.one_sided(tenant) }
  }
}

fn Plan.is_free(self, id: ParcelId, date: time.Date) -> Bool {
  @land.parcels.get(id)?.tenure is :leased(last_day) and last_day < date
}

// Each transfer's parcel goes from the one tenant to the other, and no other parcel moves.
pub spec fn carries_out(transfers: [Transfer], was: [TenantId], now: [TenantId]) -> Bool {
  now.size == was.size
    and (every transfer in transfers {
      was.get(transfer.parcel) == transfer.from and now.get(transfer.parcel) == transfer.to
    })
    and every id in 0..was.size {
      now[id] == was[id] or any transfer in transfers { transfer.parcel == id }
    }
}

// Only a parcel's first tenant can give it away, since the end of a later lease isn't known.
fn hand_over(land: Land, holders: [TenantId], transfers: [Transfer]) -> List<TenantId> {
  proved require holders.size == land.parcels.size
  proved require every transfer in transfers { transfer.parcel < holders.size }
  claim succeeds == can_hand_over(land, holders, transfers)
  claim if succeeds {
    result == moved(holders, transfers) and carries_out(transfers, holders, result)
  }

  var next = copy holders
  for at, transfer in transfers {
    invariant next == moved(holders, transfers[..at])
      and carries_out(transfers[..at], holders, next)
    invariant can_hand_over(land, holders, transfers[..at])

    first_tenant = land.parcels[transfer.parcel].tenant
    if next[transfer.parcel] != first_tenant { fail Breach.moves_twice(transfer.parcel) }
    if transfer.from != first_tenant { fail Breach.wrong_giver(transfer) }
    if transfer.to == first_tenant or transfer.to >= land.tenants.size {
      fail Breach.wrong_taker(transfer)
    }

    next[transfer.parcel] = transfer.to
  }

  next
}

fn with_transfers(holders: [TenantId], transfers: [Transfer]) -> List<TenantId> {
  proved require every transfer in transfers { transfer.parcel < holders.size }
  claim result == moved(holders, transfers)
  claim every id, holder in result {
    holder == holders[id] or any transfer in transfers { transfer.to == holder }
  }

  var next = copy holders
  for transfer in transfers { next[transfer.parcel] = transfer.to }
  next
}

fn changes(exchange: Exchange, before: Holdings, after: Holdings) -> List<Change> {
  claim lists_participants(result, exchange)
  claim every change in result {
    before.block_counts.get(change.tenant) == change.blocks_before
      and after.block_counts.get(change.tenant) == change.blocks_after
  }

  exchange.participants().map(tenant => Change {
    tenant,
    blocks_before: before.block_counts[tenant],
    blocks_after: after.block_counts[tenant],
  })
}
