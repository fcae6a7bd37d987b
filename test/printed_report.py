"""Takes a printed report apart, for a district of harness.py's. Figures that aren't counts or rents stay as text."""
import re
from collections import namedtuple

Report = namedtuple("Report", "before exchanges after summary")

Farm = namedtuple("Farm", "tenant block_count hectares points blocks")
Block = namedtuple("Block", "hectares parcels has_access")

# `text` is the exchange's whole section, to show when a check fails.
Exchange = namedtuple("Exchange", "text date is_agreed waits rows changes")
Row = namedtuple("Row", "move hectares points lease_end")
Move = namedtuple("Move", "parcel giver taker")
Change = namedtuple("Change", "tenant blocks_before blocks_after cents")

Total = namedtuple("Total", "tenant before after percent cents")
Figures = namedtuple("Figures", "block_count largest distance")


def parse(report):
    _, before, *exchanges, after, summary = re.split(r"^(?=HOLDINGS |EXCHANGE |SUMMARY)", report, flags=re.M)
    return Report(
        parse_holdings(before.removeprefix("HOLDINGS BEFORE\n")),
        [parse_exchange(section) for section in exchanges],
        parse_holdings(after.removeprefix("HOLDINGS AFTER\n")),
        [parse_total(line) for line in summary.split("\n  Total ")[0].splitlines()[2:]],
    )


def parse_holdings(section):
    farms = []
    for line in section.strip().splitlines():
        if line.startswith(" "):
            parcels = frozenset(re.findall(r"\d+/\d+", line))
            farms[-1].blocks.append(Block(line.split()[0], parcels, not line.endswith(" - no access")))
        else:
            heading = re.fullmatch(r"(\S+): (\d+) blocks?, (\S+) ha, (\S+) points", line)
            tenant, count, hectares, points = heading.groups()
            farms.append(Farm(tenant, int(count), hectares, points, []))
    return farms


def parse_exchange(section):
    date, mark = re.match(r"EXCHANGE .* on (\S+)( \(agreed\))?\n", section).groups()
    waits = "it has to follow an earlier exchange of this day" in section
    rows = [parse_row(line) for line in table_in(section, "Parcel")]
    changes = [parse_change(line) for line in table_in(section, "Tenant")]
    return Exchange(section, date, mark is not None, waits, rows, changes)


def parse_row(line):
    cells = line.split()
    return Row(Move(*cells[:3]), *cells[3:])


def parse_change(line):
    tenant, before, after, rent = re.fullmatch(r"  (\S+) +(\d+) -> (\d+) +(\S+)", line).groups()
    return Change(tenant, int(before), int(after), cents(rent))


def parse_total(line):
    tenant, *pairs, percent, rent = line.replace("->", "").split()
    before, after = (Figures(int(count), *rest) for count, *rest in (pairs[0::2], pairs[1::2]))
    return Total(tenant, before, after, re.fullmatch(r"(\S+)%", percent)[1], cents(rent))


def table_in(section, first_heading):
    table = section.split(f"\n  {first_heading} ")[1].split("\n\n")[0]
    return table.splitlines()[1:]


def cents(amount):
    return int(amount.replace(".", ""))
