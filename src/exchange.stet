// An exchange of parcels, and the terms that the tenants have agreed on for all of them.
import time
import ./land { Land, ParcelId, Points, TenantId }

pub type Money = Decimal(2)
pub type Percent = Decimal(2)

// The yearly rent for one point of land value.
pub type Rate = Money where 0 <= it <= 100_000
pub type Tolerance = Percent where 0 <= it <= 100

// The parcel must never go to this tenant.
pub data Refusal { parcel: ParcelId, to: TenantId }

pub data Terms {
  tolerance: Tolerance,
  rate: Rate,
  first_day: time.Date,
  last_day: time.Date? = none,
  refusals: Set<Refusal> = Set(),
}

pub fn Terms.allows_date(self, date: time.Date) -> Bool {
  date >= @first_day and not (@last_day is some(last_day) and date > last_day)
}

pub fn Terms.refuses(self, parcel: ParcelId, to: TenantId) -> Bool {
  @refusals.has(Refusal { parcel, to })
}

pub data Transfer { parcel: ParcelId, from: TenantId, to: TenantId }

// All of an exchange's transfers happen together, on its date. One that the tenants haven't
// agreed to yet is called new.
pub data Exchange { date: time.Date, transfers: List<Transfer>, is_agreed: Bool = false }

pub fn Exchange.involves(self, tenant: TenantId) -> Bool {
  @transfers.any(transfer => transfer.from == tenant or transfer.to == tenant)
}

pub fn Exchange.parcels(self) -> List<ParcelId> { @transfers.map(transfer => transfer.parcel) }

// Those who give come first, in the order of the transfers.
pub fn Exchange.participants(self) -> List<TenantId> {
  claim result.all_distinct(tenant => tenant)
  claim every tenant in result { @involves(tenant) }
  claim every transfer in @transfers { result.has(transfer.from) and result.has(transfer.to) }

  var tenants = List<TenantId>()
  for transfer in @transfers {
    invariant tenants.all_distinct(tenant => tenant)
      and every tenant in tenants { @involves(tenant) }

    tenants.push_unique(transfer.from)
  }

  for transfer in @transfers {
    invariant every done in @transfers { tenants.has(done.from) }

    tenants.push_unique(transfer.to)
  }

  tenants
}

// The first day on which the lease of each of these parcels has ended.
pub fn leases_allow(land: Land, parcels: [ParcelId]) -> time.Date {
  days = parcels.map(
    id => land.parcels[id].free_from() else panic("only a parcel whose lease ends is transferred")
  )
  days.max() else panic("an exchange has transfers")
}

// Whether `now` is no more than the tolerance above or below `first`. The amounts are in millionths
// of a point, and the tolerance is in hundredths of a percent.
pub spec fn is_tolerable(tolerance: Tolerance, first: Int, now: Int) -> Bool {
  first * (10_000 - tolerance.units) <= now * 10_000 <= first * (10_000 + tolerance.units)
}

pub fn Terms.tolerates(self, first: Points, now: Points) -> Bool {
  claim result == is_tolerable(@tolerance, first.units, now.units)

  change = (i128(now.units) - i128(first.units)) * 10_000
  allowed = i128(first.units) * i128(@tolerance.units)
  -allowed <= change <= allowed
}

test "a value at either edge of the tolerance is inside it" {
  terms = Terms { tolerance: 2.5, rate: 1, first_day: time.Date.from_day_number(0) }
  expect terms.tolerates(200, 195) and terms.tolerates(200, 205) and terms.tolerates(0, 0)
  expect not terms.tolerates(200, 194.999999) and not terms.tolerates(200, 205.000001)
}
