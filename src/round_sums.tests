import random
import ./model

test nearest_multiple {
  -11.60, 5   => -10
  12.50, 5    => 15
  -12.50, 5   => -15
  12.49, 5    => 10
  -11.60, 25  => 0
  21.03, 0.01 => 21.03
  0.04, 0.03  => 0.03
  500, 1000   => 1000
}

test "nearest multiples that sum to zero are left alone" {
  expect balanced([26.52, -15.64, -10.88], 1) == [27, -16, -11]
  expect balanced([2.50, 2.50, -2.50, -2.50], 5) == [5, 5, -5, -5]
  expect balanced([], 5) == []
}

test "an excess is taken from whoever was rounded furthest that way" {
  expect balanced([11, 12, 0, -23], 5) == [10, 15, 0, -25]
  expect balanced([-11, -12, 0, 23], 5) == [-10, -15, 0, 25]
  expect balanced([3.10, 3, 3.20, 2.90, 2.80, -15], 5) == [5, 5, 5, 0, 0, -15]
}

test "in a tie the first is moved, but never one that was round already" {
  expect balanced([12, 12, -24], 5) == [15, 10, -25]
  expect balanced([0, -5, 2.50, 2.50], 5) == [0, -5, 0, 5]
}

test "the largest rents fit" {
  expect balanced([999_999_999_999_500, 500, -1_000_000_000_000_000], 1000)
    == [999_999_999_999_000, 1000, -1_000_000_000_000_000]
}

test "no rounding that sums to zero moves fewer from their nearest, or is nearer" (seed: u64) {
  var rng = random.new(seed)
  unit = rng.between(1, each(10, 100_000))
  var cents = List.filled_by(rng.below(8), _ => rng.between(-3 * unit, 3 * unit))
  cents.insert(rng.below(cents.size + 1), -cents.sum())

  rounded = balanced(cents.map(amount => Money.units(amount)), Money.units(unit))
  expect rounded.map(amount => amount.units) == model.best_rounding(cents, unit)
}
