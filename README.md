# Farmland Lease Swaps

`lease-swaps` proposes swaps and longer circles of exchange among tenants, so that each farms fewer
and larger blocks near the farmyard, of about the same worth. It prints the holdings before and
after, the date of each exchange, and the rent adjustments that balance it.

    stet build -o tmp/lease-swaps
    tmp/lease-swaps examples/village.csv --tolerance 5 --rate 7.25 --from 2027-01-07

That prints [examples/village.txt](examples/village.txt), whose first exchange is:

    EXCHANGE 1: a circle of 3 on 2028-10-01
      Parcel  From    To      Hectares  Points  Lease ends
      c2      Albers  Conrad    4.4000  220.00  2027-09-30
      a2      Brandt  Albers    4.2000  218.40  2027-09-30
      a3      Conrad  Brandt    3.9000  218.40  2028-09-30

      Tenant  Blocks  Rent a year
      Albers  2 -> 2       -11.60
      Brandt  2 -> 1         0.00
      Conrad  3 -> 1       +11.60

Land value is in points: hectares times soil rating. Everyone goes on paying their old rent, plus
the adjustment. An exchange may rely on earlier ones, so if a tenant turns one down,
[plan again around their answers](#a-round-of-answers).

A new exchange is dated later than its leases and `--from` allow only if it can't be brought forward
by itself without breaking a rule for someone, and the report then says that it waits.

| Option | Meaning |
|-|-|
| `--tolerance PERCENT` | How far the value of each tenant's land may rise or fall. Required. |
| `--rate AMOUNT` | The yearly rent for one point. Required. |
| `--from DATE` | The first day for a new exchange. It's otherwise today, in UTC. |
| `--until DATE` | The last day for a new exchange. Parcels whose leases aren't over by then stay put. |
| `--circle N` | The most tenants in one new exchange. It's otherwise 4, and 2 allows only swaps. |
| `--round AMOUNT` | [Rounds the rent adjustments](#round-sums) to multiples of AMOUNT, which is from 0.01 to 1000, with up to 2 decimals. |
| `--sheet` | Prints the plan as CSV in place of the report. |
| `--answers FILE` | Plans again around the answers in such a sheet. It can be given only once, so put all the answers in one sheet. |

It exits with 0 for a plan, even an empty one, 1 for a mistake in a file or an agreed exchange that
can't be kept, 2 for a wrong option or a file that can't be read, and 3 if output was lost. If a
pipe's reader stops early, as `head` does, it ends quietly with 141.

## Round sums
With `--round 5`, each adjustment in an exchange goes to the nearest multiple of 5.00, with a half
going away from zero. So -11.60 becomes -10.00, and +12.50 becomes +15.00. The summary adds up the
figures that the exchanges print. Nothing else in the plan changes, and nor does the sheet.

An exchange's adjustments always sum to zero. Among three or more tenants the nearest multiples may
not, and then as few tenants as possible get the multiple on the other side of their figure: those
for whom that's least far off. So +11.00, +12.00 and -23.00 become +10.00, +15.00 and -25.00.

## A round of answers
Print the plan as a sheet:

    terms="--tolerance 5 --rate 7.25 --from 2027-01-07"
    tmp/lease-swaps examples/village.csv $terms --sheet > answers.csv

Fill in the last column. Here all three tenants agree to the circle, but Conrad won't have b3:

    exchange,date,parcel,from,to,answer
    1,2028-10-01,c2,Albers,Conrad,agreed
    1,2028-10-01,a2,Brandt,Albers,agreed
    1,2028-10-01,a3,Conrad,Brandt,agreed
    2,2029-10-01,b3,Albers,Conrad,refused
    2,2029-10-01,b2,Conrad,Albers,

Plan again, with the file of parcels unchanged:

    tmp/lease-swaps examples/village.csv $terms --answers answers.csv --sheet > next.csv

The circle stays, and Conrad is offered c1. This sheet serves the next round, and without `--sheet`
you get the report, in which the circle is marked `(agreed)`.

    exchange,date,parcel,from,to,answer
    1,2028-10-01,c2,Albers,Conrad,agreed
    1,2028-10-01,a2,Brandt,Albers,agreed
    1,2028-10-01,a3,Conrad,Brandt,agreed
    2,2030-10-01,c1,Albers,Conrad,
    2,2030-10-01,b2,Conrad,Albers,
    ,,b3,Albers,Conrad,refused

| `answer` | Meaning |
|-|-|
| `agreed` | Rows with the same `exchange`, which may be any name, are one exchange. All of them have to be agreed, with one date. It's in the plan with just those moves, on that date. |
| `refused` | The row's parcel never goes to the tenant in `to`, but may go to anyone else. It's a mistake if `to` is the parcel's tenant in the file of parcels. `from` is ignored. |
| empty | The row is ignored, and its parcel is planned afresh. |

Headings, cells and names are read as in the file of parcels. Either file may be `-`, but not both.

Agreed exchanges go in date order. Within a day, those whose names are only the digits 0 to 9 come
first, in order of value, so you can sort the rows of a printed sheet as you like. Those with other
names follow. Among those, and between equal values such as 1 and 01, their first rows decide.

They have to keep the rules and the refusals by themselves in that order, and no other is tried. So if
one relies on an earlier exchange, agree to that too. `--from`, `--until` and `--circle` don't bind
them. If any fails, no plan is printed, and each that does gets a line such as:

    lease-swaps: agreed exchange 2 can't be kept: Brandt would have more blocks

A new exchange may come before or after an agreed one, but follows those of its own day. It waits, or
is left out, if it would spoil one. An agreed exchange is spoiled if it would break a rule, or leave
any of its participants more blocks than they would have at that point with the agreed exchanges
alone. Some new exchanges work only ahead of an agreed one, so even a plan that's agreed in full may
gain some. The tolerance always counts from the file of parcels.

## The file of parcels
It's CSV in UTF-8, with commas, and `-` reads it from standard input. All these headings are
needed, once each and in any order. Other columns and empty rows are ignored.

| Column | What it holds |
|-|-|
| `parcel` | A name that no other row has |
| `tenant` | Who farms it |
| `hectares` | Above 0, with up to 4 decimals. All parcels together may have 10 million. |
| `soil` | A rating from 0 to 1000, with up to 2 decimals, where more is better |
| `borders` | The parcels that it touches, separated by `;`. Listing a border on one side is enough. |
| `road` | `yes` if it's on a road or has a right of way. Otherwise it's reached only over its tenant's own land. |
| `lease_end` | The lease's last day, as in 2027-09-30. A fixed parcel or a farmyard needs none. |
| `fixed` | `yes` if it must never move |
| `farmyard` | `yes` if the tenant's farmyard is on it. It never moves either. |

Two names in `tenant` are **one tenant** if they're the same in small letters, as Müller and MÜLLER
are, however the accent is typed. The report uses the first spelling. Otherwise they're **too alike**
if they become the same when they're then put in capitals, without spaces or invisible characters, as
Weiß and Weiss do, or De Vries and DeVries. That's a mistake in the file: spell them alike if they're
one tenant, and otherwise tell them apart.

Any other names are **two tenants**, with no warning. So Müller, Mueller and Muller are planned as
three farms, and İPEK and ipek as two.

## What's proved and what's tested
The proofs cover the working out. Reading the files and the options, and printing the report and the
sheet, are only tested, except where this says otherwise.

**Proved,** for any parcels and borders:
- Blocks, access, land values and each parcel's distance from the farmyard are worked out correctly.
- Each parcel's rent is right to the nearest cent. A tenant's adjustment is the rent of what's taken
  over less that of what's handed over, and the adjustments sum to zero cents.
- With `--round`, each adjustment in an exchange is a multiple of AMOUNT, and less than AMOUNT from the
  unrounded one. They still sum to zero. If the nearest multiples sum to zero, everyone gets theirs.
- A tenant's total is the sum of their adjustments in the exchanges. So with `--round`, it can be
  several times AMOUNT from the unrounded total.
- The holdings after are the holdings before, with just the plan's exchanges carried out.
- Each exchange lists just the tenants who take part, with their block counts before and after it.
- If a plan is made, each agreed exchange is in it with the same moves and date, and no other is
  marked as agreed.
- Answers that are accepted have no refusal of a parcel for its own tenant. That such a row is
  reported, and not skipped, is only tested.
- Points and changes in value are rounded to the nearest hundredth. Average distances are rounded to
  the nearest tenth, with a half going up.
- A tenant's name is refused if it's too like an earlier tenant's, and never mistaken for one that
  differs in small letters. Which spellings count as the same or too alike is only tested.

**Checked on every exchange, agreed or new, in the printed order.** The check is proved to accept
each exchange that keeps these rules and to refuse all others, and always to give an answer, unless
memory runs out. [src/rules.stet](src/rules.stet) has their exact terms.
- Each parcel has exactly one tenant. Only the parcels that an exchange lists change hands, and none
  does so twice.
- Each participant both gives and takes, so nobody is left without land.
- Somebody saves a block, nobody gets more, and no participant is left with a field without access.
- Just after an agreed exchange, none of its participants has more blocks than they would have at that
  point with the agreed exchanges alone.
- A participant who saves no block isn't moved further from the farmyard, counting the borders to
  their average hectare. This doesn't protect a tenant with no farmyard. A field that no chain of
  borders links to the farmyard counts as the furthest, even if it's just across the road.
- Each tenant's land stays within the tolerance of its value at the start.
- Fixed parcels and farmyards never move, and no parcel moves before its lease has ended.
- No parcel goes to a tenant for whom it's refused.
- Exchanges are in date order. A new one is between `--from` and `--until`, and follows the agreed
  ones of its day.

**Only tested:**
- That the search and its dates pass that check. If they ever didn't, the program would stop and
  print no plan.
- That `--circle` is kept to, and that no new exchange could come sooner by itself.
- That no fair swap of two parcels is left among those that haven't moved. Swaps are tried on the last
  day, and on the day before each agreed exchange of either tenant.
- That a plan is made whenever the agreed exchanges can be kept, and otherwise which are named, in
  what order and for what reason.
- The order of a day's agreed exchanges, and that sorting a numbered sheet doesn't change it.
- That a second `--answers` is refused.
- Who gets the other multiple when the nearest ones don't sum to zero, and that they're as few as
  possible.
- That `--round` changes no exchange or date.
- That each row of the files is read as written, and its parcel given to the tenant whom it names.
- That each figure is printed in its right place, that hectares and the largest block are right, and
  that a tenant's average distance counts just their own parcels.

A separate model checks those on small random maps, some in several pieces, with varied periods,
answers and circles of up to 6. test/audit.py checks the rules, the waits and the figures from the
printed reports of two rounds for 10,000 parcels, the first also with `--round`.

The search is greedy, so a better plan may exist, and so may earlier dates if several exchanges moved
together. It takes a second or two for 2,000 parcels among 50 tenants, and a minute or two for 40,000
among 1,000. Large blocks add little to that, which test/large_farms.py checks. But tenants who each
have thousands of scattered parcels take minutes, and `--circle 50` takes some 20 times as long as 4.
A round with agreed exchanges takes at most five times as long as one without, which test/rounds.py
and slow/rounds.sh check for farms of up to some 500 parcels. Where each tenant has 1,000 scattered
parcels or more, some rounds have taken 6 to 23 times as long.
Memory is about 5 bytes times the parcels times the tenants, so 200 MB for that larger district.

[NOTES.md](NOTES.md) has the rules, including those on which the spec is silent.
