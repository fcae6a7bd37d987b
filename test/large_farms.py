#!/usr/bin/env python3
"""Checks that a district takes no great time because some of its blocks are large."""
import os
import random
import subprocess

SIDE, SECONDS = 100, 60


def run(tenant_at):
    rng, seen = random.Random(1), set()
    rows = ["parcel,tenant,hectares,soil,borders,road,lease_end,fixed,farmyard"]
    for y in range(SIDE):
        for x in range(SIDE):
            tenant = tenant_at(x, y)
            borders = ";".join(f"{a}/{b}" for a, b in [(x - 1, y), (x, y - 1)] if min(a, b) >= 0)
            size = f"{rng.randint(50, 600) / 100},{rng.randint(30, 80)}"
            yard = "no" if tenant in seen else "yes"
            seen.add(tenant)
            rows.append(f"{x}/{y},{tenant},{size},{borders},yes,2027-09-30,no,{yard}")
    return subprocess.run(
        [os.environ["PROGRAM"], "-", "--tolerance=5", "--rate=7", "--from=2027-01-07"],
        input="\n".join(rows), stdout=subprocess.PIPE, text=True, check=True, timeout=SECONDS,
    ).stdout


assert run(lambda x, y: "west" if x < SIDE // 2 else "east").startswith("0 exchanges")
