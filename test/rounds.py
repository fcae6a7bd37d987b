#!/usr/bin/env python3
"""Checks that a round with agreed exchanges takes less than five times as long as the first plan.

Its arguments are the side of a square district and the number of tenants, or else 45 and 5.
"""
import random
import sys

from harness import Parcel, plan, random_ares_and_soil, run, square_district, unkept_numbers

SIDE, TENANTS = map(int, sys.argv[1:] or [45, 5])


def scattered_district():
    """Each tenant has hundreds of scattered fields, whose leases end in 120 different months.

    So their agreed exchanges fall on many days, and the search has the eve of each to try.
    """
    rng, has_yard = random.Random(1), set()

    def parcel_at(x, y):
        tenant = f"T{rng.randrange(TENANTS)}"
        is_yard = tenant not in has_yard and rng.random() < TENANTS / SIDE**2 * 3
        if is_yard:
            has_yard.add(tenant)
        lease_end = f"{rng.randint(2027, 2036)}-{rng.randint(1, 12):02}-28"
        return Parcel(tenant, *random_ares_and_soil(rng), lease_end, is_yard=is_yard)

    return square_district(SIDE, parcel_at)


def agree_to(numbers, rows):
    return [row + "agreed" for row in rows if int(row.split(",")[0]) in numbers]


district = scattered_district()
first = plan(district, "--sheet")
first_rows = first.stdout.splitlines()[1:]
everything = range(1, int(first_rows[-1].split(",")[0]) + 1)

# Some of a random choice rely on others that weren't chosen.
chosen = set(random.Random(1).sample(everything, len(everything) * 3 // 4))
chosen -= set(unkept_numbers(run(district, "--sheet", answers=agree_to(chosen, first_rows))))

too_slow = []
for name, numbers, options in [
    ("all agreed", everything, []),
    ("all agreed, many after the last day", everything, ["--until=2035-06-01"]),
    ("the earlier half agreed", everything[: len(everything) // 2], []),
    ("a random part agreed", chosen, []),
]:
    seconds = plan(district, "--sheet", *options, answers=agree_to(numbers, first_rows)).seconds
    print(f"{SIDE} {TENANTS}, {name}: {seconds:.1f} s, against {first.seconds:.1f} s")
    if seconds >= 5 * first.seconds:
        too_slow.append(name)

assert not too_slow, too_slow
