#!/usr/bin/env python3
"""Runs the built program on a large map for two rounds, the first also with --round, and checks every rule from the printed reports."""
import random
import re
from collections import Counter, defaultdict, namedtuple
from fractions import Fraction
from functools import cache

import harness
from harness import FIRST_DAY, RATE_CENTS, TOLERANCE, Parcel, position

SIDE = 100
rng = random.Random(1)


def parcel_at(x, y):
    """Each tenant has a farmyard in a 6 by 6 square, and fields scattered around it."""
    is_yard, is_fixed = x % 6 == y % 6 == 2, rng.random() < 0.04
    home = [(n if is_yard else min(max(n + rng.randint(-6, 6), 0), SIDE - 1)) // 6 for n in (x, y)]
    ares, soil = harness.random_ares_and_soil(rng)
    lease_end, has_road = f"{rng.randint(2025, 2035)}-09-30", rng.random() < 0.98
    return Parcel(f"farm-{home[0]}-{home[1]}", ares, soil, lease_end, has_road, is_fixed, is_yard)


def neighbors_in(district):
    neighbors = defaultdict(set)
    for name in district:
        for other in harness.earlier_neighbors(name):
            neighbors[name].add(other)
            neighbors[other].add(name)
    return neighbors


district = harness.square_district(SIDE, parcel_at)
neighbors = neighbors_in(district)
roads = {name for name, parcel in district.items() if parcel.has_road}
immovable = {name for name, parcel in district.items() if parcel.is_yard or parcel.is_fixed}
value = {name: parcel.ares * parcel.soil for name, parcel in district.items()}
yard_of = {parcel.tenant: position(name) for name, parcel in district.items() if parcel.is_yard}
held = defaultdict(set)


def start_afresh():
    held.clear()
    for name, parcel in district.items():
        held[parcel.tenant].add(name)


def blocks_in(parcels):
    left, blocks = set(parcels), set()
    while left:
        block = [left.pop()]
        for name in block:
            block += neighbors[name] & left
            left -= neighbors[name]
        blocks.add(frozenset(block))
    return blocks


def blocks_of(tenant):
    return blocks_in(held[tenant])


def value_of(tenant):
    return sum(value[name] for name in held[tenant])


def cents(amount):
    return int(amount.replace(".", ""))


Standing = namedtuple("Standing", "blocks distance is_allowed")

# `held` has each participant's parcels just before the exchange. If it's agreed, `most_blocks` has how many
# blocks the agreed exchanges alone would leave each of them.
Exchange = namedtuple("Exchange", "date soonest moves held most_blocks", defaults=[{}])


@cache
def standing(tenant, parcels):
    blocks, (yard_x, yard_y), travel = blocks_in(parcels), yard_of[tenant], 0
    for name in parcels:
        x, y = position(name)
        travel += district[name].ares * (abs(x - yard_x) + abs(y - yard_y))
    change = sum(value[name] for name in parcels) - first_value[tenant]
    is_allowed = all(block & roads for block in blocks) and abs(change) * 100 <= first_value[tenant] * TOLERANCE
    return Standing(len(blocks), Fraction(travel, sum(district[name].ares for name in parcels)), is_allowed)


def carried_out(exchange, holdings):
    return {
        tenant: parcels ^ {name for name, giver, taker in exchange.moves if tenant in (giver, taker)}
        for tenant, parcels in holdings.items()
    }


def is_fair(exchange, holdings):
    after = {tenant: standing(tenant, parcels) for tenant, parcels in carried_out(exchange, holdings).items()}
    if any(after[tenant].blocks > most for tenant, most in exchange.most_blocks.items()):
        return False
    pairs = [(standing(tenant, holdings[tenant]), now) for tenant, now in after.items()]
    return any(now.blocks < was.blocks for was, now in pairs) and all(
        now.is_allowed and (now.blocks, now.distance) <= (was.blocks, was.distance) for was, now in pairs
    )


def can_go_before(exchange, passed):
    """`passed` has the exchanges of its tenants that would now come after it, in order."""
    holdings = {
        tenant: next(other.held[tenant] for other in passed + [exchange] if tenant in other.held)
        for tenant in exchange.held
    }
    return is_fair(exchange, holdings) and all(is_fair(other, carried_out(exchange, other.held)) for other in passed)


def hectares(parcels):
    return f"{sum(district[name].ares for name in parcels) / 100:.4f}"


def points(parcels):
    return f"{sum(value[name] for name in parcels) / 100:.2f}"


def check_holdings(report, title):
    printed = defaultdict(set)
    for line in report.split(title + "\n")[1].split("\n\n")[0].splitlines():
        if line.startswith(" "):
            block = frozenset(re.findall(r"\d+/\d+", line))
            printed[tenant].add(block)
            assert line.split()[0] == hectares(block), line
            assert line.endswith(" - no access") == (not block & roads), line
        else:
            tenant = line.split(":")[0]
            assert int(line.split()[1]) == len(blocks_of(tenant)), line
            assert line.endswith(f", {hectares(held[tenant])} ha, {points(held[tenant])} points"), line
    assert printed == {tenant: blocks_of(tenant) for tenant in held}, title


def check_summary(tenant, parcels, blocks, largest, distance):
    farm = standing(tenant, frozenset(parcels))
    assert int(blocks) == farm.blocks, tenant
    assert largest == max(map(hectares, blocks_in(parcels)), key=Fraction), tenant
    assert -Fraction(1, 20) < Fraction(distance) - farm.distance <= Fraction(1, 20), tenant


def check_rents(printed, exact, unit):
    """Only as many miss their nearest multiple as it takes to sum to zero."""
    missed, excess = 0, 0
    for tenant, rent in exact.items():
        assert printed[tenant] % unit == 0 and abs(printed[tenant] - rent) < unit, printed
        nearest = (-1 if rent < 0 else 1) * ((2 * abs(rent) + unit) // (2 * unit))
        missed += printed[tenant] != nearest * unit
        excess += nearest
    assert missed == abs(excess), printed


def audit(result, agreed, refused, unit=1):
    """Returns the date and the moves of each exchange. Rents are in multiples of `unit` cents."""
    report = result.stdout
    start_afresh()
    check_holdings(report, "HOLDINGS BEFORE")
    today, total_rent, exchanges, moved, kept = FIRST_DAY, Counter(), [], set(), []
    as_agreed = dict(first_held)
    for section in report.split("HOLDINGS AFTER")[0].split("EXCHANGE ")[1:]:
        date = re.search(r" on (\S+)", section)[1]
        assert date >= today, section
        today, rent = date, Counter()
        moves = re.findall(r"^  (\d+/\d+) +(\S+) +(\S+)", section, re.M)
        blocks_before = {tenant: len(blocks_of(tenant)) for move in moves for tenant in move[1:]}
        soonest = max(FIRST_DAY, max(district[move[0]].lease_end for move in moves).replace("09-30", "10-01"))
        exchange = Exchange(date, soonest, moves, {tenant: frozenset(held[tenant]) for tenant in blocks_before})
        if " (agreed)\n" in section:
            kept.append((date, moves))
            soonest = date
            as_agreed.update(carried_out(exchange, {tenant: as_agreed[tenant] for tenant in blocks_before}))
            most_blocks = {tenant: len(blocks_in(as_agreed[tenant])) for tenant in blocks_before}
            exchange = exchange._replace(soonest=soonest, most_blocks=most_blocks)
        assert is_fair(exchange, exchange.held), section
        assert ("it has to follow an earlier exchange of this day" in section) == (date > soonest), section
        earlier = [other for other in exchanges if other.held.keys() & exchange.held.keys()]
        for day in {soonest} | {other.date for other in earlier}:
            if soonest <= day < date:
                passed = [other for other in earlier if other.date > day]
                assert not can_go_before(exchange, passed), f"{section}could come on {day}"
        exchanges.append(exchange)

        for name, giver, taker in moves:
            assert name not in immovable and name not in moved and district[name].lease_end < date, section
            assert (name, taker) not in refused, section
            row = [name, giver, taker, hectares([name]), points([name]), district[name].lease_end]
            assert row in map(str.split, section.splitlines()), section
            held[giver].remove(name)
            held[taker].add(name)
            moved.add(name)
            parcel_rent = (value[name] * RATE_CENTS + 50) // 100
            rent[taker] += parcel_rent
            rent[giver] -= parcel_rent

        changes = re.findall(r"^  (farm\S+) +(\d+) -> (\d+) +(\S+)$", section, re.M)
        assert {change[0] for change in changes} == set(blocks_before), section
        assert sum(cents(change[3]) for change in changes) == 0, section
        check_rents({change[0]: cents(change[3]) for change in changes}, rent, unit)
        for tenant, before, after, amount in changes:
            blocks = blocks_of(tenant)
            assert len(blocks) == int(after) <= int(before) == blocks_before[tenant], section
            assert all(block & roads for block in blocks), section
            assert abs(value_of(tenant) - first_value[tenant]) * 100 <= first_value[tenant] * TOLERANCE, section
            total_rent[tenant] += cents(amount)

    assert kept == agreed
    check_holdings(report, "HOLDINGS AFTER")
    summary = re.findall(r"^  (farm\S+) .*% +(\S+)$", report.split("SUMMARY")[1], re.M)
    assert {tenant: cents(amount) for tenant, amount in summary} == {tenant: total_rent[tenant] for tenant in held}
    for row in re.findall(r"^  farm.*", report.split("SUMMARY")[1], re.M):
        tenant, *pairs, percent, _ = row.replace("->", "").split()
        check_summary(tenant, first_held[tenant], *pairs[0::2])
        check_summary(tenant, held[tenant], *pairs[1::2])
        change = Fraction(value_of(tenant) - first_value[tenant], first_value[tenant]) * 100
        assert abs(Fraction(percent.rstrip("%")) - change) <= Fraction(1, 200), row

    # A search that proposed little would keep every rule too.
    last_blocks = sum(len(blocks_of(tenant)) for tenant in held)
    print(f"{first_blocks} blocks became {last_blocks}")
    assert last_blocks * 2 < first_blocks
    return [(exchange.date, exchange.moves) for exchange in exchanges]


def sheet(numbers, refused):
    """Agrees to these exchanges of the first round, in no order."""
    numbers = rng.sample(numbers, len(numbers))
    lines = [f"{n},{plan[n][0]},{','.join(move)},agreed" for n in numbers for move in plan[n][1]]
    lines += [f",,{name},,{taker},refused" for name, taker in sorted(refused)]
    return lines


start_afresh()
first_value = {tenant: value_of(tenant) for tenant in held}
first_held = {tenant: frozenset(held[tenant]) for tenant in held}
first_blocks = sum(len(blocks_of(tenant)) for tenant in held)
plan = audit(harness.plan(district), [], set())
assert audit(harness.plan(district, "--round=5"), [], set(), unit=500) == plan

# The tenants agree to half of the plan, and refuse a move in each of the other exchanges.
chosen = sorted(rng.sample(range(len(plan)), len(plan) // 2))
refused = {(moves[0][0], moves[0][2]) for n, (_, moves) in enumerate(plan) if n not in chosen}

# Many of those that they agreed to relied on one that's now refused.
start_afresh()
possible, impossible = [], []
for n in chosen:
    exchange = Exchange(None, None, plan[n][1], {giver: frozenset(held[giver]) for _, giver, _ in plan[n][1]})
    if is_fair(exchange, exchange.held):
        held.update(carried_out(exchange, exchange.held))
        possible.append(n)
    else:
        impossible.append(n)

result = harness.run(district, answers=sheet(chosen, refused))
assert (result.exit_code, result.stdout) == (1, "") and harness.unkept_numbers(result) == impossible
audit(harness.plan(district, answers=sheet(possible, refused)), [plan[n] for n in possible], refused)
