// Rounds an exchange's rent adjustments to sums that people write into a lease.
import ./exchange { Money }

// The amount whose multiples count as round.
pub type Unit = Money where 0.01 <= it <= 1000

// Each amount goes to its nearest multiple. Among three or more those may not sum to zero, and then
// the ones that were rounded furthest in the direction of the excess go the other way instead. In a
// tie, that's the first.
pub fn balanced(amounts: [Money], unit: Unit) -> List<Money> {
  require amounts.sum(amount => amount.units) == 0

  var multiples = amounts.map(amount => nearest_multiple(amount, unit))
  var excess = multiples.sum(multiple => multiple.units)
  while excess != 0 {
    step = if excess > 0 { unit.units } else { -unit.units }
    errors = List.filled_by(amounts.size, at => multiples[at].units - amounts[at].units)
    furthest = errors.find_max_by(error => if excess > 0 { error } else { -error })
      else panic("an excess comes from some amount")
    multiples[furthest] -= Money.units(step)
    excess -= step
  }

  multiples
}

fn nearest_multiple(amount: Money, unit: Unit) -> Money {
  count = amount.units.mul_div(1, unit.units, :half_up) else panic("dividing can't overflow")
  Money.units(count * unit.units)
}
