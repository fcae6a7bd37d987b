"""Makes square districts and runs the built program on them, for the scripts in this folder."""
import os
import re
import resource
import subprocess
from collections import namedtuple

TOLERANCE, RATE_CENTS, FIRST_DAY = 5, 725, "2027-01-07"

# An are is a hundredth of a hectare.
Parcel = namedtuple("Parcel", "tenant ares soil lease_end has_road is_fixed is_yard", defaults=[True, False, False])

# `seconds` is processor time, since the scripts run side by side.
Result = namedtuple("Result", "exit_code stdout stderr seconds")


def random_ares_and_soil(rng):
    return rng.randint(50, 600), rng.randint(30, 80)


def square_district(side, parcel_at):
    """Returns each parcel by its name, which is its position, as in 3/0."""
    return {f"{x}/{y}": parcel_at(x, y) for y in range(side) for x in range(side)}


def position(name):
    return tuple(map(int, name.split("/")))


def earlier_neighbors(name):
    x, y = position(name)
    return [f"{a}/{b}" for a, b in [(x - 1, y), (x, y - 1)] if min(a, b) >= 0]


def file_of(district):
    rows = ["parcel,tenant,hectares,soil,borders,road,lease_end,fixed,farmyard"]
    for name, parcel in district.items():
        borders = ";".join(earlier_neighbors(name))
        road, fixed, yard = ("yes" if flag else "no" for flag in (parcel.has_road, parcel.is_fixed, parcel.is_yard))
        cells = [name, parcel.tenant, parcel.ares / 100, parcel.soil, borders, road, parcel.lease_end, fixed, yard]
        rows.append(",".join(map(str, cells)))
    return "\n".join(rows)


def cpu_time():
    usage = resource.getrusage(resource.RUSAGE_CHILDREN)
    return usage.ru_utime + usage.ru_stime


def run(district, *options, answers=None, timeout=300):
    """`answers` has the rows of a sheet. They're piped in, or else the parcels are."""
    if answers is None:
        files, piped = ["-"], file_of(district)
    else:
        with open("parcels.csv", "w") as file:
            file.write(file_of(district))
        files, piped = ["parcels.csv", "--answers=-"], "\n".join(["exchange,date,parcel,from,to,answer", *answers])

    terms = [f"--tolerance={TOLERANCE}", f"--rate={RATE_CENTS / 100}", f"--from={FIRST_DAY}"]
    command = [os.environ["PROGRAM"], *files, *terms, *options]
    start = cpu_time()
    ended = subprocess.run(command, input=piped, capture_output=True, text=True, timeout=timeout)
    return Result(ended.returncode, ended.stdout, ended.stderr, cpu_time() - start)


def plan(district, *options, **settings):
    """A run that has to succeed."""
    result = run(district, *options, **settings)
    assert result.exit_code == 0, result.stderr
    return result


def unkept_numbers(result):
    """The agreed exchanges that a run couldn't keep, in the order in which it named them."""
    names = re.findall(r"^lease-swaps: agreed exchange (\d+) can't be kept: .+$", result.stderr, re.M)
    return list(map(int, names))
