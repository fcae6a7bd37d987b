#!/usr/bin/env python3
"""Checks that a district takes no great time because a few of its farms are huge."""
import random

from harness import Parcel, plan, random_ares_and_soil, square_district

SIDE = 100
rng = random.Random(1)


def plan_for(tenant_at, road_at):
    """Each tenant's first parcel is their farmyard, and is on a road."""
    seen = set()

    def parcel_at(x, y):
        tenant = tenant_at(x, y)
        is_yard = tenant not in seen
        seen.add(tenant)
        ares, soil = random_ares_and_soil(rng)
        return Parcel(tenant, ares, soil, "2027-09-30", has_road=road_at(x, y) or is_yard, is_yard=is_yard)

    return plan(square_district(SIDE, parcel_at), timeout=120)


def smallholder(x, y):
    return "farm-{}-{}".format(*((n + rng.randint(-3, 3)) // 6 for n in (x, y)))


def halves(x, y):
    return "west" if x < SIDE // 2 else "east"


def estate(x, y):
    return "estate" if x < SIDE * 3 // 4 else smallholder(x, y)


def with_strays(x, y):
    return "west" if (x < SIDE // 2) != (rng.random() < 0.002) else "east"


def scattered(x, y):
    return f"farm-{rng.randrange(4)}"


def everywhere(x, y):
    return True


# The yardstick is a district of as many parcels in small farms, so the machine's speed doesn't count.
usual = plan_for(smallholder, everywhere).seconds
for name, tenant_at, road_at, has_exchanges in [
    ("two blocks", halves, everywhere, False),
    ("two blocks with roads only at the farmyards", halves, lambda x, y: False, False),
    ("two blocks with strays", with_strays, everywhere, True),
    ("an estate among small farms", estate, everywhere, True),
    ("an estate with one road among small farms", estate, lambda x, y: x >= SIDE * 3 // 4, True),
    ("four farms that lack of access keeps out", scattered, lambda x, y: rng.random() < 0.7, False),
]:
    result = plan_for(tenant_at, road_at)
    print(f"{name}: {result.seconds:.1f} s, against {usual:.1f} s")
    assert result.stdout.startswith("0 exchanges") != has_exchanges, name
    assert result.seconds < 5 * usual, name
