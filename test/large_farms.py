#!/usr/bin/env python3
"""Checks that a district takes no great time because some of its farms are large."""
import os
import random
import resource
import subprocess

SIDE = 100
rng = random.Random(1)


def cpu_time():
    usage = resource.getrusage(resource.RUSAGE_CHILDREN)
    return usage.ru_utime + usage.ru_stime


def run(tenant_at, road_at):
    """Returns the report and the seconds of work that it took."""
    rows, seen = ["parcel,tenant,hectares,soil,borders,road,lease_end,fixed,farmyard"], set()
    for y in range(SIDE):
        for x in range(SIDE):
            tenant = tenant_at(x, y)
            borders = ";".join(f"{a}/{b}" for a, b in [(x - 1, y), (x, y - 1)] if min(a, b) >= 0)
            size = f"{rng.randint(50, 600) / 100},{rng.randint(30, 80)}"
            road = "yes" if road_at(x, y) or tenant not in seen else "no"
            yard = "no" if tenant in seen else "yes"
            seen.add(tenant)
            rows.append(f"{x}/{y},{tenant},{size},{borders},{road},2027-09-30,no,{yard}")
    start = cpu_time()
    report = subprocess.run(
        [os.environ["PROGRAM"], "-", "--tolerance=5", "--rate=7", "--from=2027-01-07"],
        input="\n".join(rows), stdout=subprocess.PIPE, text=True, check=True, timeout=120,
    ).stdout
    return report, cpu_time() - start


def smallholder(x, y):
    return "farm-{}-{}".format(*((n + rng.randint(-3, 3)) // 6 for n in (x, y)))


def halves(x, y):
    return "west" if x < SIDE // 2 else "east"


def estate(x, y):
    return "estate" if x < SIDE * 3 // 4 else smallholder(x, y)


def with_strays(x, y):
    return "west" if (x < SIDE // 2) != (rng.random() < 0.002) else "east"


def scattered(x, y):
    return f"farm-{rng.randrange(4)}"


def everywhere(x, y):
    return True


# The yardstick is a district of as many parcels in small farms, so the machine's speed doesn't count.
_, usual = run(smallholder, everywhere)
for name, tenant_at, road_at, has_exchanges in [
    ("two blocks", halves, everywhere, False),
    ("two blocks with roads only at the farmyards", halves, lambda x, y: False, False),
    ("two blocks with strays", with_strays, everywhere, True),
    ("an estate among small farms", estate, everywhere, True),
    ("an estate with one road among small farms", estate, lambda x, y: x >= SIDE * 3 // 4, True),
    ("four farms that lack of access keeps out", scattered, lambda x, y: rng.random() < 0.7, False),
]:
    report, seconds = run(tenant_at, road_at)
    print(f"{name}: {seconds:.1f} s, against {usual:.1f} s")
    assert report.startswith("0 exchanges") != has_exchanges, name
    assert seconds < 5 * usual, name
