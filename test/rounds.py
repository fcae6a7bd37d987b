#!/usr/bin/env python3
"""Checks that a round with agreed exchanges takes at most five times as long as the first plan.

Its arguments are the side of a square district and the number of tenants, or else 45 and 5.
"""
import os
import random
import re
import resource
import subprocess
import sys

SIDE, TENANTS = map(int, sys.argv[1:] or [45, 5])


def district():
    """Scattered fields whose leases end in different months, as in the first of REVIEWS.md's reviews."""
    rng, has_yard = random.Random(1), set()
    rows = ["parcel,tenant,hectares,soil,borders,road,lease_end,fixed,farmyard"]
    for y in range(SIDE):
        for x in range(SIDE):
            tenant = rng.randrange(TENANTS)
            is_yard = tenant not in has_yard and rng.random() < TENANTS / SIDE**2 * 3
            if is_yard:
                has_yard.add(tenant)
            end = f"{rng.randint(2027, 2036)}-{rng.randint(1, 12):02}-28"
            borders = ";".join(f"{a}/{b}" for a, b in [(x - 1, y), (x, y - 1)] if min(a, b) >= 0)
            size = f"{rng.randint(50, 600) / 100},{rng.randint(30, 80)}"
            rows.append(f"{x}/{y},T{tenant},{size},{borders},yes,{end},,{'yes' * is_yard}")
    return "\n".join(rows)


def cpu_time():
    usage = resource.getrusage(resource.RUSAGE_CHILDREN)
    return usage.ru_utime + usage.ru_stime


def run(*options, answers=""):
    """Returns the result and the seconds of work that it took."""
    terms = ["--tolerance=5", "--rate=7.25", "--from=2027-01-07"]
    command = [os.environ["PROGRAM"], "parcels.csv", "--sheet", *terms, *options]
    start = cpu_time()
    result = subprocess.run(command, input=answers, capture_output=True, text=True, timeout=300)
    return result, cpu_time() - start


def agree_to(numbers, *options):
    agreed = [row + "agreed" for row in rows if int(row.split(",")[0]) in numbers]
    return run("--answers=-", *options, answers="\n".join([headings, *agreed]))


def is_quick(name, numbers, *options):
    result, seconds = agree_to(numbers, *options)
    assert result.returncode == 0, result.stderr
    print(f"{SIDE} {TENANTS}, {name}: {seconds:.1f} s, against {usual:.1f} s")
    return seconds < 5 * usual


with open("parcels.csv", "w") as file:
    file.write(district())

first, usual = run()
headings, *rows = first.stdout.splitlines()
everything = range(1, int(rows[-1].split(",")[0]) + 1)

# Some of a random choice rely on others that weren't chosen.
chosen = set(random.Random(1).sample(everything, len(everything) * 3 // 4))
refusal, _ = agree_to(chosen)
chosen -= set(map(int, re.findall(r"agreed exchange (\d+) can't be kept", refusal.stderr)))

assert all([
    is_quick("all agreed", everything),
    is_quick("all agreed, many after the last day", everything, "--until=2035-06-01"),
    is_quick("the earlier half agreed", everything[: len(everything) // 2]),
    is_quick("a random part agreed", chosen),
])
