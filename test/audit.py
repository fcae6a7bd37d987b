#!/usr/bin/env python3
"""Checks every rule from the printed reports of a large district, with arithmetic of its own.

It audits a first plan, the same with --round, and a second round. Throughout, `held` is a dict with a
frozenset of parcels for each tenant.
"""
import random
from collections import Counter, defaultdict, namedtuple
from fractions import Fraction
from functools import cache

import harness
import printed_report
from harness import FIRST_DAY, RATE_CENTS, TOLERANCE, Parcel, position

SIDE = 100
rng = random.Random(1)


def parcel_at(x, y):
    """Each tenant has a farmyard in a 6 by 6 square, and fields scattered around it."""
    is_yard, is_fixed = x % 6 == y % 6 == 2, rng.random() < 0.04
    home = [(n if is_yard else min(max(n + rng.randint(-6, 6), 0), SIDE - 1)) // 6 for n in (x, y)]
    ares, soil = harness.random_ares_and_soil(rng)
    lease_end, has_road = f"{rng.randint(2025, 2035)}-09-30", rng.random() < 0.98
    return Parcel(f"farm-{home[0]}-{home[1]}", ares, soil, lease_end, has_road, is_fixed, is_yard)


def neighbors_in(district):
    neighbors = defaultdict(set)
    for name in district:
        for other in harness.earlier_neighbors(name):
            neighbors[name].add(other)
            neighbors[other].add(name)
    return neighbors


def holdings_in(district):
    held = defaultdict(set)
    for name, parcel in district.items():
        held[parcel.tenant].add(name)
    return {tenant: frozenset(parcels) for tenant, parcels in held.items()}


district = harness.square_district(SIDE, parcel_at)
neighbors = neighbors_in(district)
roads = {name for name, parcel in district.items() if parcel.has_road}
yard_of = {parcel.tenant: position(name) for name, parcel in district.items() if parcel.is_yard}
first_held = holdings_in(district)


# The arithmetic

Standing = namedtuple("Standing", "blocks distance is_allowed")

# An exchange in its place in a plan. `held` is for its participants, just before it. If it's agreed,
# `most_blocks` has how many blocks the agreed exchanges alone would leave each of them.
Step = namedtuple("Step", "date moves held most_blocks", defaults=[{}])


def blocks_in(parcels):
    left, blocks = set(parcels), set()
    while left:
        block = [left.pop()]
        for name in block:
            block += neighbors[name] & left
            left -= neighbors[name]
        blocks.add(frozenset(block))
    return blocks


def ares_of(parcels):
    return sum(district[name].ares for name in parcels)


def value_of(parcels):
    return sum(district[name].ares * district[name].soil for name in parcels)


def hectares(parcels):
    return f"{ares_of(parcels) / 100:.4f}"


def points(parcels):
    return f"{value_of(parcels) / 100:.2f}"


def percent_change(tenant, parcels):
    return 100 * Fraction(value_of(parcels), value_of(first_held[tenant])) - 100


@cache
def standing(tenant, parcels):
    blocks, (yard_x, yard_y), travel = blocks_in(parcels), yard_of[tenant], 0
    for name in parcels:
        x, y = position(name)
        travel += district[name].ares * (abs(x - yard_x) + abs(y - yard_y))
    is_allowed = all(block & roads for block in blocks) and abs(percent_change(tenant, parcels)) <= TOLERANCE
    return Standing(len(blocks), Fraction(travel, ares_of(parcels)), is_allowed)


def of_participants(moves, held):
    return {tenant: held[tenant] for move in moves for tenant in (move.giver, move.taker)}


def carried_out(moves, held):
    after = dict(held)
    for name, giver, taker in moves:
        for tenant in held.keys() & {giver, taker}:
            after[tenant] ^= {name}
    return after


def is_fair(step, held):
    after = {tenant: standing(tenant, parcels) for tenant, parcels in carried_out(step.moves, held).items()}
    if any(after[tenant].blocks > most for tenant, most in step.most_blocks.items()):
        return False
    pairs = [(standing(tenant, held[tenant]), now) for tenant, now in after.items()]
    return any(now.blocks < was.blocks for was, now in pairs) and all(
        now.is_allowed and (now.blocks, now.distance) <= (was.blocks, was.distance) for was, now in pairs
    )


def can_go_before(step, passed):
    """`passed` has the steps of its tenants that would now come after it, in order."""
    held = {
        tenant: next(other.held[tenant] for other in passed + [step] if tenant in other.held)
        for tenant in step.held
    }
    return is_fair(step, held) and all(is_fair(other, carried_out(step.moves, other.held)) for other in passed)


def exact_rents(moves):
    cents = Counter()
    for name, giver, taker in moves:
        rent = (value_of([name]) * RATE_CENTS + 50) // 100
        cents[taker] += rent
        cents[giver] -= rent
    return cents


def replay(exchanges):
    """Returns a step for each printed exchange, and what's held after them all."""
    steps, held, as_agreed = [], first_held, first_held
    for exchange in exchanges:
        moves, most_blocks = [row.move for row in exchange.rows], {}
        if exchange.is_agreed:
            as_agreed = carried_out(moves, as_agreed)
            most_blocks = {tenant: len(blocks_in(own)) for tenant, own in of_participants(moves, as_agreed).items()}
        steps.append(Step(exchange.date, moves, of_participants(moves, held), most_blocks))
        held = carried_out(moves, held)
    return steps, held


# The checks


def check_rules(steps, refused):
    today, moved = FIRST_DAY, set()
    for step in steps:
        assert step.date >= today and is_fair(step, step.held), step.moves
        today = step.date
        for name, giver, taker in step.moves:
            parcel = district[name]
            assert not parcel.is_fixed and not parcel.is_yard and parcel.lease_end < step.date, name
            assert name in step.held[giver] and name not in moved and (name, taker) not in refused, name
            moved.add(name)


def check_wait(exchange, step, earlier_steps):
    leases_allow = max(district[move.parcel].lease_end for move in step.moves).replace("09-30", "10-01")
    soonest = step.date if exchange.is_agreed else max(FIRST_DAY, leases_allow)
    assert exchange.waits == (step.date > soonest), exchange.text
    earlier = [other for other in earlier_steps if other.held.keys() & step.held.keys()]
    for day in {soonest} | {other.date for other in earlier}:
        if soonest <= day < step.date:
            passed = [other for other in earlier if other.date > day]
            assert not can_go_before(step, passed), f"{exchange.text}could come on {day}"


def check_tables(exchange, step):
    for row in exchange.rows:
        name = row.move.parcel
        assert (row.hectares, row.points) == (hectares([name]), points([name])), exchange.text
        assert row.lease_end == district[name].lease_end, exchange.text

    after = carried_out(step.moves, step.held)
    assert {change.tenant for change in exchange.changes} == step.held.keys(), exchange.text
    for change in exchange.changes:
        assert change.blocks_before == len(blocks_in(step.held[change.tenant])), exchange.text
        assert change.blocks_after == len(blocks_in(after[change.tenant])), exchange.text


def check_rents(exchange, step, unit):
    """Only as many miss their nearest multiple as it takes to sum to zero."""
    assert sum(change.cents for change in exchange.changes) == 0, exchange.text
    exact, missed, excess = exact_rents(step.moves), 0, 0
    for change in exchange.changes:
        rent = exact[change.tenant]
        assert change.cents % unit == 0 and abs(change.cents - rent) < unit, exchange.text
        nearest = (-1 if rent < 0 else 1) * ((2 * abs(rent) + unit) // (2 * unit))
        missed += change.cents != nearest * unit
        excess += nearest
    assert missed == abs(excess), exchange.text


def check_holdings(farms, held):
    assert {farm.tenant for farm in farms} == held.keys()
    for farm in farms:
        parcels = held[farm.tenant]
        blocks = blocks_in(parcels)
        assert (farm.block_count, farm.hectares, farm.points) == (len(blocks), hectares(parcels), points(parcels)), farm
        assert {block.parcels for block in farm.blocks} == blocks, farm
        for block in farm.blocks:
            assert block.hectares == hectares(block.parcels), block
            assert block.has_access == bool(block.parcels & roads), block


def check_figures(figures, tenant, parcels):
    farm = standing(tenant, parcels)
    assert figures.block_count == farm.blocks, tenant
    assert figures.largest == max(map(hectares, blocks_in(parcels)), key=Fraction), tenant
    assert -Fraction(1, 20) < Fraction(figures.distance) - farm.distance <= Fraction(1, 20), tenant


def check_summary(report, last_held):
    paid = Counter()
    for exchange in report.exchanges:
        for change in exchange.changes:
            paid[change.tenant] += change.cents

    assert {total.tenant for total in report.summary} == last_held.keys()
    for total in report.summary:
        tenant = total.tenant
        check_figures(total.before, tenant, first_held[tenant])
        check_figures(total.after, tenant, last_held[tenant])
        assert abs(Fraction(total.percent) - percent_change(tenant, last_held[tenant])) <= Fraction(1, 200), total
        assert total.cents == paid[tenant], total


def check_progress(last_held):
    """A search that proposed little would keep every rule too."""
    first_blocks, last_blocks = (sum(len(blocks_in(own)) for own in held.values()) for held in (first_held, last_held))
    print(f"{first_blocks} blocks became {last_blocks}")
    assert last_blocks * 2 < first_blocks


def audit(result, agreed=(), refused=(), unit=1):
    """Returns the date and the moves of each exchange, which is also the form of `agreed`. `unit` is in cents."""
    report = printed_report.parse(result.stdout)
    steps, last_held = replay(report.exchanges)
    check_rules(steps, refused)
    for at, (exchange, step) in enumerate(zip(report.exchanges, steps)):
        check_wait(exchange, step, steps[:at])
        check_tables(exchange, step)
        check_rents(exchange, step, unit)

    check_holdings(report.before, first_held)
    check_holdings(report.after, last_held)
    check_summary(report, last_held)
    check_progress(last_held)
    plan = [(step.date, step.moves) for step in steps]
    assert [each for each, exchange in zip(plan, report.exchanges) if exchange.is_agreed] == list(agreed)
    return plan


# The rounds


def sort_out(plan, numbers):
    """Returns the numbers of those exchanges that can be kept without the rest of the plan, and of the others."""
    held, possible, impossible = first_held, [], []
    for n in numbers:
        date, moves = plan[n]
        step = Step(date, moves, of_participants(moves, held))
        if is_fair(step, step.held):
            held = carried_out(moves, held)
            possible.append(n)
        else:
            impossible.append(n)
    return possible, impossible


def sheet(plan, numbers, refused):
    """Agrees to these exchanges of the plan, in no order."""
    numbers = rng.sample(numbers, len(numbers))
    rows = [f"{n},{plan[n][0]},{','.join(move)},agreed" for n in numbers for move in plan[n][1]]
    return rows + [f",,{name},,{taker},refused" for name, taker in sorted(refused)]


def main():
    plan = audit(harness.plan(district))
    assert audit(harness.plan(district, "--round=5"), unit=500) == plan

    # The tenants agree to half of the plan, and refuse a move in each of the other exchanges.
    chosen = sorted(rng.sample(range(len(plan)), len(plan) // 2))
    refused = {(moves[0].parcel, moves[0].taker) for n, (_, moves) in enumerate(plan) if n not in chosen}

    # Many of those that they agreed to relied on one that's now refused.
    possible, impossible = sort_out(plan, chosen)
    result = harness.run(district, answers=sheet(plan, chosen, refused))
    assert (result.exit_code, result.stdout) == (1, "") and harness.unkept_numbers(result) == impossible
    audit(harness.plan(district, answers=sheet(plan, possible, refused)), [plan[n] for n in possible], refused)


if __name__ == "__main__":
    main()
