// Rounds an exchange's rent adjustments to sums that people write into a lease.
import ./exchange { Money }

// The amount whose multiples count as round.
pub type Unit = Money where 0.01 <= it <= 1000

// Whether `cents` is a multiple of the unit, and less than one unit away from `exact`.
pub spec fn is_round_for(cents: Int, exact: Int, unit: Unit) -> Bool {
  cents % unit.units == 0 and (cents - exact).abs() < unit.units
}

// The nearest multiple, with a half going away from zero.
pub spec fn nearest(cents: Int, unit: Unit) -> Int {
  size = (2 * cents.abs() + unit.units) / (2 * unit.units) * unit.units
  if cents < 0 { -size } else { size }
}

// Each amount goes to its nearest multiple. Among three or more those may not sum to zero, and then
// the ones that were rounded furthest in the direction of the excess go the other way instead. In a
// tie, that's the first.
pub fn balanced(amounts: [Money], unit: Unit) -> List<Money> {
  require amounts.sum(amount => amount.units) == 0
  claim terminates

  // Nobody is a whole unit out, and no money is made or lost.
  claim result.size == amounts.size and result.sum(multiple => multiple.units) == 0
  claim every at, multiple in result { is_round_for(multiple.units, amounts[at].units, unit) }

  // Everyone gets their nearest multiple, if those sum to zero.
  claim if amounts.sum(amount => nearest(amount.units, unit)) == 0 {
    every at, multiple in result { multiple.units == nearest(amounts[at].units, unit) }
  }

  var multiples = amounts.map(amount => nearest_multiple(amount, unit))
  var excess = multiples.sum(multiple => multiple.units)
  while excess != 0 {
    invariant multiples.size == amounts.size and excess == multiples.sum(multiple => multiple.units)
    invariant excess % unit.units == 0
    invariant every at, multiple in multiples {
      is_round_for(multiple.units, amounts[at].units, unit)
    }

    invariant if amounts.sum(amount => nearest(amount.units, unit)) == 0 {
      excess == 0
        and every at, multiple in multiples { multiple.units == nearest(amounts[at].units, unit) }
    }

    decreases excess.abs()

    step = if excess > 0 { unit.units } else { -unit.units }
    errors = List.filled_by(amounts.size, at => multiples[at].units - amounts[at].units)
    furthest = errors.find_max_by(error => if excess > 0 { error } else { -error })
      else panic("an excess comes from some amount")
    proof some_is_larger(multiples, amounts)
    proof some_is_larger(amounts, multiples)
    prove if excess > 0 { errors[furthest] > 0 } else { errors[furthest] < 0 }
    multiples[furthest] -= Money.units(step)
    prove excess.abs() >= unit.units
    excess -= step
  }

  multiples
}

fn nearest_multiple(amount: Money, unit: Unit) -> Money {
  claim result.units == nearest(amount.units, unit)
    and is_round_for(result.units, amount.units, unit)

  count = amount.units.mul_div(1, unit.units, :half_up) else panic("dividing can't overflow")
  Money.units(count * unit.units)
}

proof fn some_is_larger(these: [Money], those: [Money]) {
  require these.size == those.size
  claim if these.sum(amount => amount.units) > those.sum(amount => amount.units) {
    any at in 0..these.size { these[at] > those[at] }
  }

  if these.size > 0 {
    some_is_larger(these[..these.size - 1], those[..those.size - 1])
  }
}
