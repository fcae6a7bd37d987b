// Works out the rent adjustments that balance the differences in land value.
import ./exchange { Money, Rate, Transfer }
import ./land { Land, Parcel }
import ./plan { Plan, Step }
import ./round_sums { Unit, is_round_for, nearest }

// Both sides of a transfer use the same rounded rent, so no cent is left over.
pub fn yearly_rent(parcel: Parcel, rate: Rate) -> Money {
  // It's the nearest cent to the value times the rate, and half a cent is rounded up.
  claim -500_000
    < result.units * 1_000_000 - parcel.area.units * parcel.soil.units * rate.units
    <= 500_000

  cents = parcel.value().units.mul_div(rate.units, 1_000_000, :half_up)
  Money.units(cents else panic("the limits on area, soil and rate keep a rent in range"))
}

// What a transfer adds to a tenant's rent, in cents.
spec fn rent_change(land: Land, transfer: Transfer, rate: Rate, tenant: Int) -> Int {
  parcel = land.parcels.get(transfer.parcel) else return 0
  cents = (parcel.area.units * parcel.soil.units * rate.units + 500_000) / 1_000_000
  (if transfer.to == tenant { cents } else { 0 })
    - (if transfer.from == tenant { cents } else { 0 })
}

// How much more each tenant pays a year after these transfers.
pub fn adjustments(land: Land, transfers: [Transfer], rate: Rate) -> List<Money> {
  claim result.size == land.tenants.size and result.sum(amount => amount.units) == 0
  claim every tenant, amount in result {
    amount.units == transfers.sum(each => rent_change(land, each, rate, tenant))
  }

  var amounts = List.filled(land.tenants.size, Money(0))
  for transfer in transfers {
    invariant amounts.size == land.tenants.size and amounts.sum(amount => amount.units) == 0

    rent = yearly_rent(land.parcels[transfer.parcel], rate)
    amounts[transfer.to] += rent
    amounts[transfer.from] -= rent
  }

  amounts
}

// Each tenant's adjustment for one exchange, in multiples of the unit if there is one.
pub fn of_step(plan: Plan, step: Step, unit: Unit?) -> List<Money> {
  spec exact = adjustments(plan.land, step.exchange.transfers, plan.terms.rate)
  claim result.size == plan.land.tenants.size and result.sum(amount => amount.units) == 0
  claim if unit is none { result == exact }
  claim if unit is some(size) {
    every tenant, amount in result { is_round_for(amount.units, exact[tenant].units, size) }
  }

  claim if unit is some(size) and exact.sum(amount => nearest(amount.units, size)) == 0 {
    every tenant, amount in result { amount.units == nearest(exact[tenant].units, size) }
  }

  amounts = adjustments(plan.land, step.exchange.transfers, plan.terms.rate)
  round_sums.balanced(amounts, unit else return amounts)
}

// Each tenant's adjustments for all the exchanges, added up after they're rounded.
pub fn totals(plan: Plan, unit: Unit?) -> List<Money> {
  claim result.size == plan.land.tenants.size and result.sum(amount => amount.units) == 0
  claim every tenant, total in result {
    total.units == plan.steps.sum(step => of_step(plan, step, unit)[tenant].units)
  }

  var sums = List.filled(plan.land.tenants.size, Money(0))
  for step in plan.steps {
    for tenant, amount in of_step(plan, step, unit) { sums[tenant] += amount }
  }

  sums
}
