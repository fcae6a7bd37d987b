# Farmland Lease Swaps

After decades of piecemeal leases, neighboring farmers drive past each other's fields to reach their
own. `lease-swaps` is a command for the leasing agent who wants to sort that out. It reads a list of
rented parcels, and proposes exchanges that give each tenant fewer and larger pieces of land near the
farmyard, of about the same worth. It prints the holdings before and after, the date of each exchange,
and the rent adjustments that balance it.

This page and the program use these words:
- A **parcel** is one field, and has one tenant.
- A **block** is a connected piece of one tenant's land: a parcel, and all of that tenant's others
  that can be reached from it without leaving their land. It has **access** if one of them is on a road.
- In an **exchange**, several tenants each give and take parcels on one day. It's a **swap** if there
  are two participants, and a **circle** if there are more. A **plan** is a series of exchanges.
- An **agreed exchange** is one that you've told the program the tenants have accepted. A **new
  exchange** is one that the program proposes, so in a first plan they're all new.
- Land value is in **points**, which are hectares times soil rating. The **tolerance** is how far the
  value of a tenant's whole holding may rise or fall.
- Everyone goes on paying their old rent, plus a yearly **adjustment** for the points gained or lost.

## Making a plan
From the top of the project, build the program and run it on a village of twelve parcels:

    stet build -o tmp/lease-swaps
    tmp/lease-swaps examples/village.csv --tolerance 5 --rate 7.25 --from 2027-01-07

That keeps each tenant's land within 5% of its value, at a rent of 7.25 a year for each point. It
prints the report in [examples/village.txt](examples/village.txt), where seven blocks become three.
The first exchange is:

    EXCHANGE 1: a circle of 3 on 2028-10-01
      Parcel  From    To      Hectares  Points  Lease ends
      c2      Albers  Conrad    4.4000  220.00  2027-09-30
      a2      Brandt  Albers    4.2000  218.40  2027-09-30
      a3      Conrad  Brandt    3.9000  218.40  2028-09-30

      Tenant  Blocks  Rent a year
      Albers  2 -> 2       -11.60
      Brandt  2 -> 1         0.00
      Conrad  3 -> 1       +11.60

Here Conrad gives a3 and takes c2, which joins three blocks into one, and pays 11.60 a year more.

A new exchange is dated the day after its last lease ends, or the day of `--from` if that's later. It's
held back further only if it can't be brought forward by itself without breaking
[a rule](#checked-on-every-exchange) for someone, and the report then says that it waits. An exchange
may rely on earlier ones, so if a tenant turns one down, [plan again](#a-round-of-answers).

## The file of parcels
The file is CSV in UTF-8, with commas and a row for each parcel. Give `-` as its name to read it from
standard input. [examples/village.csv](examples/village.csv) begins like this:

    parcel,tenant,hectares,soil,borders,road,lease_end,fixed,farmyard
    a1,Albers,1.5,55,a2;b1,yes,,,yes
    a2,Brandt,4.2,52,a3;b2,yes,2027-09-30,,

All these headings are needed, once each and in any order. Other columns and empty rows are ignored.

| Column | What it holds |
|-|-|
| `parcel` | A name that no other row has |
| `tenant` | Who farms it |
| `hectares` | Above 0, with up to 4 decimals. All parcels together may have 10 million. |
| `soil` | A rating from 0 to 1000, with up to 2 decimals, where more is better |
| `borders` | The parcels that it touches, separated by `;`. Listing a border on one side is enough. |
| `road` | `yes` if it's on a road or has a right of way. Otherwise it's reached only over its tenant's own land. |
| `lease_end` | The lease's last day, as in 2027-09-30. A fixed parcel or a farmyard needs none. |
| `fixed` | `yes` if it must never move |
| `farmyard` | `yes` if the tenant's farmyard is on it. It never moves either. |

Two names in `tenant` are **one tenant** if they're the same in small letters, as Müller and MÜLLER
are, however the accent is typed. The report uses the first spelling. Otherwise they're **too alike**
if they become the same when they're then put in capitals, without spaces or invisible characters, as
Weiß and Weiss do, or De Vries and DeVries. That's a mistake in the file: spell them alike if they're
one tenant, and otherwise tell them apart.

Any other names are **two tenants**, with no warning. So Müller, Mueller and Muller are planned as
three farms, and İPEK and ipek as two.

## Options and exit codes
| Option | Meaning |
|-|-|
| `--tolerance PERCENT` | The value of each tenant's land may rise or fall this far. It's required. |
| `--rate AMOUNT` | This is the yearly rent for one point. It's required. |
| `--from DATE` | This is the first day for a new exchange. It's otherwise today, in UTC. |
| `--until DATE` | This is the last day for a new exchange. Parcels whose leases aren't over by then stay put. |
| `--circle N` | A new exchange has at most this many tenants. It's otherwise 4, and 2 allows only swaps. |
| `--round AMOUNT` | The adjustments are [rounded](#round-sums) to multiples of AMOUNT, which is from 0.01 to 1000, with up to 2 decimals. |
| `--sheet` | The plan is printed as a CSV sheet for [the tenants' answers](#a-round-of-answers), in place of the report. |
| `--answers FILE` | The plan is made around the answers in such a sheet. It can be given only once, so put all the answers in one sheet. |

The program exits with 0 for a plan, even an empty one, 1 for a mistake in a file or an agreed exchange that
can't be kept, 2 for a wrong option or a file that can't be read, and 3 if output was lost. If a
pipe's reader stops early, as `head` does, it ends quietly with 141.

## Round sums
With `--round 5`, each adjustment in an exchange goes to the nearest multiple of 5.00, with a half
going away from zero. So -11.60 becomes -10.00, and +12.50 becomes +15.00. The summary adds up the
figures that the exchanges print. Nothing else in the plan changes, and nor does the sheet.

An exchange's adjustments always sum to zero. Among three or more tenants the nearest multiples may
not, and then as few tenants as possible get the multiple on the other side of their figure: those
for whom that's least far off. So +11.00, +12.00 and -23.00 become +10.00, +15.00 and -25.00.

## A round of answers
In a round, you take a plan to the tenants, note what they agree to or refuse, and plan again. Start
by printing the plan as a sheet:

    terms="--tolerance 5 --rate 7.25 --from 2027-01-07"
    tmp/lease-swaps examples/village.csv $terms --sheet > tmp/sheet.csv

Fill in the last column, as in [examples/answers.csv](examples/answers.csv). There all three tenants
agree to the circle, but Conrad won't have b3:

    exchange,date,parcel,from,to,answer
    1,2028-10-01,c2,Albers,Conrad,agreed
    1,2028-10-01,a2,Brandt,Albers,agreed
    1,2028-10-01,a3,Conrad,Brandt,agreed
    2,2029-10-01,b3,Albers,Conrad,refused
    2,2029-10-01,b2,Conrad,Albers,

Plan again, with the file of parcels unchanged:

    tmp/lease-swaps examples/village.csv $terms --answers examples/answers.csv --sheet

The circle stays, and Conrad is offered c1. This sheet serves the next round, and without `--sheet`
you get the report, in which the circle is marked `(agreed)`.

    exchange,date,parcel,from,to,answer
    1,2028-10-01,c2,Albers,Conrad,agreed
    1,2028-10-01,a2,Brandt,Albers,agreed
    1,2028-10-01,a3,Conrad,Brandt,agreed
    2,2030-10-01,c1,Albers,Conrad,
    2,2030-10-01,b2,Conrad,Albers,
    ,,b3,Albers,Conrad,refused

| `answer` | Meaning |
|-|-|
| `agreed` | Rows with the same `exchange`, which may be any name, are one exchange. All of them have to be agreed, with one date. It's in the plan with just those moves, on that date. |
| `refused` | The row's parcel never goes to the tenant in `to`, but may go to anyone else. It's a mistake if `to` is the parcel's tenant in the file of parcels. `from` is ignored. |
| empty | The row is ignored, and its parcel is planned afresh. |

Headings, cells and names are read as in the file of parcels. Either file may be `-`, but not both.

Agreed exchanges go in date order. Within a day, those whose names are only the digits 0 to 9 come
first, in order of value, so you can sort the rows of a printed sheet as you like. Those with other
names follow. Among those, and between equal values such as 1 and 01, their first rows decide.

They have to keep the rules and the refusals by themselves in that order, and no other is tried. So if
one relies on an earlier exchange, agree to that too. `--from`, `--until` and `--circle` don't bind
them. If any fails, no plan is printed, and each that does gets a line such as:

    lease-swaps: agreed exchange 2 can't be kept: Brandt would have more blocks

A new exchange may come before or after an agreed one, but follows those of its own day. It waits, or
is left out, if it would spoil one. An agreed exchange is spoiled if it would break a rule, or leave
any of its participants more blocks than they would have at that point with the agreed exchanges
alone. Some new exchanges work only ahead of an agreed one, so even a plan that's agreed in full may
gain some. The tolerance always counts from the file of parcels.

## Limits
### The files
- A field across a road needs its border listed. The program knows of no other way in which two parcels
  are near, and a field that no chain of borders links to the farmyard counts as the furthest of all.
- Parcels' names match exactly, so two that differ invisibly are two parcels.
- A misspelled tenant is planned as another farm, unless the two names are too alike.
- A name such as `=1+1` goes into the sheet as it is, and a spreadsheet may take it for a formula.
- Deleting a row of the sheet changes what's agreed. The rows that are left are taken for the whole
  exchange.

### The plan
- The tolerance protects value and not hectares, so land rated 0 has no protection.
- The rule on distance doesn't protect a tenant with no farmyard.
- Lease dates and the amount of land moved play no part in choosing exchanges. `--until` keeps a plan
  near in time.
- The search takes the best exchanges that it sees and never undoes one. So a better plan may exist, and
  so may earlier dates if several exchanges moved together.
- Agreeing to part of a plan may end with more blocks than the whole plan would. With 2,025 scattered
  parcels among five tenants, agreeing to the earlier half left 118, against 39.
- `--round` rounds each exchange by itself, so a tenant's total can be several times AMOUNT from the
  unrounded total.

### Time and memory
- A plan takes a second or two for 2,000 parcels among 50 tenants, and a minute or two for 40,000 among
  1,000.
- Farms of 3,000 hectares in a few dozen blocks take several times as long as small farms, and tenants
  who each have thousands of scattered parcels can take minutes.
- `--circle 50` takes some 20 times as long as the usual 4.
- For farms of up to some 500 parcels, the rounds of answers that are tested take less than five times
  as long as the first plan. Where each tenant has 1,000 scattered parcels or more, some rounds have
  taken 6 to 23 times as long.
- Memory is about 5 bytes times the parcels times the tenants, which is 200 MB for 40,000 among 1,000.

## What's proved and what's tested
A proof covers every input, and a test covers only those that it tries. The proofs are about the
working out. Reading the files and the options, and printing the report and the sheet, are only tested,
except where this says otherwise.

### Proved
These hold for any parcels and borders:
- Blocks, access, land values and each parcel's distance from the farmyard are worked out correctly.
- Each parcel's rent is right to the nearest cent. A tenant's adjustment is the rent of what's taken
  over less that of what's handed over, and the adjustments sum to zero cents.
- With `--round`, each adjustment in an exchange is a multiple of AMOUNT, and less than AMOUNT from the
  unrounded one. They still sum to zero. If the nearest multiples sum to zero, everyone gets theirs.
- A tenant's total is the sum of their adjustments in the exchanges.
- The holdings after are the holdings before, with just the plan's exchanges carried out.
- Each exchange lists just the tenants who take part, with their block counts before and after it.
- If a plan is made, each agreed exchange is in it with the same moves and date, and no other is
  marked as agreed.
- Answers that are accepted have no refusal of a parcel for its own tenant. That such a row is
  reported, and not skipped, is only tested.
- Points and changes in value are rounded to the nearest hundredth. Average distances are rounded to
  the nearest tenth, with a half going up.
- A tenant's name is refused if it's too like an earlier tenant's, and never mistaken for one that
  differs in small letters. Which spellings count as the same or too alike is only tested.

### Checked on every exchange
Before a plan is printed, every exchange, agreed or new, is checked in the printed order. The check is
proved to accept each exchange that keeps these rules and to refuse all others, and always to give an
answer, unless memory runs out. [src/rules.stet](src/rules.stet) has their exact terms.
- Each parcel has exactly one tenant. Only the parcels that an exchange lists change hands, and none
  does so twice.
- Each participant both gives and takes, so nobody is left without land.
- Somebody saves a block, nobody gets more, and no participant is left with a field without access.
- Just after an agreed exchange, none of its participants has more blocks than they would have at that
  point with the agreed exchanges alone.
- A participant who saves no block isn't moved further from the farmyard, counting the borders to
  their average hectare.
- Each tenant's land stays within the tolerance of its value at the start.
- Fixed parcels and farmyards never move, and no parcel moves before its lease has ended.
- No parcel goes to a tenant for whom it's refused.
- Exchanges are in date order. A new one is between `--from` and `--until`, and follows the agreed
  ones of its day.

### Only tested
- The exchanges that the search finds, and their dates, pass that check. If they ever didn't, the
  program would stop and print no plan.
- `--circle` is kept to, and no new exchange could come sooner by itself.
- No swap of two parcels that would keep the rules is left among those that haven't moved. Swaps are
  tried on the last day, and on the day before each agreed exchange of either tenant.
- A plan is made whenever the agreed exchanges can be kept. Otherwise the right ones are named, in the
  right order and for the right reasons.
- A day's agreed exchanges come in the order described above, and sorting a numbered sheet doesn't
  change it.
- A second `--answers` is refused.
- When the nearest multiples don't sum to zero, the right tenants get the other multiple, and they're
  as few as possible.
- `--round` changes no exchange or date.
- Each row of the files is read as written, and its parcel is given to the tenant whom it names.
- Each figure is printed in its right place, hectares and the largest block are right, and a tenant's
  average distance counts just their own parcels.

Most of those are compared with a separate model, on small random maps, some in several pieces, with
varied periods, answers and circles of up to 6.

## Working on the program
[SPEC.md](SPEC.md) is the owner's brief. [NOTES.md](NOTES.md) has the rules that must always hold, and
the finer ones that this page leaves out. A change has to pass these two commands:

    stet prove --thorough
    stet test --thorough --scripts

Start reading at src/proposal.stet. It asks src/search.stet for new exchanges, which src/schedule.stet
dates, and puts them all through the proved check in src/plan.stet. That check, the spec functions,
src/model.tests and the audit's arithmetic are each kept apart from the code that they check, so that
one slip can't change both.

- A module's tests are beside it, and those in src/command/ run the whole command.
- src/model_checks.tests has what the model expects of any plan.
- test/audit.py checks the rules, the waits and the figures from the printed reports of two rounds for
  10,000 parcels, the first also with `--round`.
- test/large_farms.py times districts with a few huge farms, and test/rounds.py times rounds of answers.
  To time those on larger districts, run `slow/rounds.sh tmp/lease-swaps`.
