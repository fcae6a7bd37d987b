// What makes an exchange fair. Nothing here runs: these are the terms in which a plan's claims are
// stated. `was` and `now` have the tenant of each parcel, before an exchange and after it.
// `distances` is by tenant.
import time
import ./blocks { block_count, has_access }
import ./distances { Distances }
import ./exchange { Exchange, Refusal, Terms, Transfer, is_tolerable }
import ./land { Land, TenantId }

pub spec fn is_fair(
  land: Land,
  terms: Terms,
  distances: [Distances],
  was: [TenantId],
  exchange: Exchange,
) -> Bool {
  opaque
  (exchange.is_agreed or is_in_period(terms, exchange.date))
    and respects_leases(land, exchange)
    and respects_refusals(terms, exchange)
    and can_hand_over(land, was, exchange.transfers)
    and gives_and_takes(exchange)
    and is_fair_outcome(land, terms, exchange, was, moved(was, exchange.transfers))
    and keeps_near(land, distances, exchange, was, moved(was, exchange.transfers))
}

pub spec fn is_in_period(terms: Terms, date: time.Date) -> Bool {
  terms.first_day <= date and if terms.last_day is some(last_day) { date <= last_day }
}

pub spec fn respects_leases(land: Land, exchange: Exchange) -> Bool {
  every transfer in exchange.transfers {
    land.parcels.get(transfer.parcel) is some(parcel)
      and parcel.tenure is :leased(last_day)
      and last_day < exchange.date
  }
}

pub spec fn respects_refusals(terms: Terms, exchange: Exchange) -> Bool {
  every transfer in exchange.transfers {
    not terms.refusals.has(Refusal { parcel: transfer.parcel, to: transfer.to })
  }
}

// Each parcel is listed once, and goes from its first tenant, who still has it, to another.
pub spec fn can_hand_over(land: Land, was: [TenantId], transfers: [Transfer]) -> Bool {
  transfers.all_distinct(transfer => transfer.parcel) and every transfer in transfers {
    land.parcels.get(transfer.parcel) is some(parcel)
      and transfer.from == parcel.tenant
      and was.get(transfer.parcel) == transfer.from
      and transfer.to != transfer.from
      and transfer.to < land.tenants.size
  }
}

// Whoever gives a parcel also takes one, and the other way round.
pub spec fn gives_and_takes(exchange: Exchange) -> Bool {
  every transfer in exchange.transfers {
    (any other in exchange.transfers { other.to == transfer.from })
      and any other in exchange.transfers { other.from == transfer.to }
  }
}

// Nobody gets more blocks or strays from the tolerance, no participant is left with a field
// without access, and somebody saves a block.
pub spec fn is_fair_outcome(
  land: Land,
  terms: Terms,
  exchange: Exchange,
  was: [TenantId],
  now: [TenantId],
) -> Bool {
  (every tenant in 0..land.tenants.size {
    block_count(land, now, tenant) <= block_count(land, was, tenant)
      and is_tolerable(
        terms.tolerance,
        value_held(land, at_start(land), tenant),
        value_held(land, now, tenant),
      )
  })
    and (every id, holder in now {
      has_access(land, now, id) or not takes_part(exchange, holder)
    })
    and any tenant in 0..land.tenants.size {
      block_count(land, now, tenant) < block_count(land, was, tenant)
    }
}

// A participant who saves no block isn't moved further from the farmyard.
pub spec fn keeps_near(
  land: Land,
  distances: [Distances],
  exchange: Exchange,
  was: [TenantId],
  now: [TenantId],
) -> Bool {
  every tenant, own in distances {
    if takes_part(exchange, tenant)
        and block_count(land, now, tenant) >= block_count(land, was, tenant) {
      not is_further(land, own, tenant, was, now)
    }
  }
}

// An agreed exchange leaves its participants no more blocks than they would have with the agreed
// exchanges alone. `as_agreed` has the tenant of each parcel after just the earlier ones of those.
pub spec fn is_unspoiled(
  land: Land,
  was: [TenantId],
  as_agreed: [TenantId],
  exchange: Exchange,
) -> Bool {
  opaque
  every tenant in 0..land.tenants.size {
    if exchange.is_agreed and takes_part(exchange, tenant) {
      block_count(land, moved(was, exchange.transfers), tenant)
        <= block_count(land, moved(as_agreed, exchange.transfers), tenant)
    }
  }
}

// The average distance is travel divided by area, and this compares two without dividing.
pub spec fn is_further(
  land: Land,
  own: Distances,
  tenant: Int,
  was: [TenantId],
  now: [TenantId],
) -> Bool {
  travel(land, own, now, tenant) * area_held(land, was, tenant)
    > travel(land, own, was, tenant) * area_held(land, now, tenant)
}

pub spec fn takes_part(exchange: Exchange, tenant: Int) -> Bool {
  any transfer in exchange.transfers { transfer.from == tenant or transfer.to == tenant }
}

pub spec fn at_start(land: Land) -> [TenantId] { land.parcels.map(parcel => parcel.tenant) }

// The tenant of each parcel after these transfers.
pub spec fn moved(was: [TenantId], transfers: [Transfer]) -> [TenantId] {
  claim result.size == was.size

  last = transfers.last() else return was
  now = moved(was, transfers[..transfers.size - 1])
  if last.parcel < now.size { now.with_item_at(last.parcel, last.to) } else { now }
}

// In square metres, and 0 if the parcel isn't the tenant's.
pub spec fn own_area(land: Land, holders: [TenantId], tenant: Int, id: Int) -> Int {
  if holders.get(id) == tenant and land.parcels.get(id) is some(parcel) {
    parcel.area.units
  } else {
    0
  }
}

pub spec fn area_held(land: Land, holders: [TenantId], tenant: Int) -> Int {
  opaque
  range_list(0, land.parcels.size).sum(id => own_area(land, holders, tenant, id))
}

// The sum of each square metre's distance from the farmyard.
pub spec fn travel(land: Land, own: Distances, holders: [TenantId], tenant: Int) -> Int {
  opaque
  range_list(0, land.parcels.size).sum(id => own_travel(land, own, holders, tenant, id))
}

pub spec fn own_travel(
  land: Land,
  own: Distances,
  holders: [TenantId],
  tenant: Int,
  id: Int,
) -> Int {
  own_area(land, holders, tenant, id) * (own.steps.get(id) else 0)
}

// In millionths of a point.
pub spec fn value_held(land: Land, holders: [TenantId], tenant: Int) -> Int {
  opaque
  range_list(0, land.parcels.size).sum(id => own_value(land, holders, tenant, id))
}

pub spec fn own_value(land: Land, holders: [TenantId], tenant: Int, id: Int) -> Int {
  if holders.get(id) == tenant and land.parcels.get(id) is some(parcel) {
    parcel.area.units * parcel.soil.units
  } else {
    0
  }
}
