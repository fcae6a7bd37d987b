# Notes

## Rules that must always hold
1. Every parcel has exactly one tenant, before and after each exchange.
2. The rent adjustments sum to zero cents, in each exchange and over the whole plan, rounded or not.
   My rent in the summary is exactly the sum of those printed for me in the exchanges.
3. No exchange leaves me with more separate blocks than I had just before it.
4. No exchange that I take part in leaves me with a field that I can't reach.
5. My land is never worth more or less than the tolerance allows, however many exchanges I join.
6. A fixed parcel or a farmyard never moves.
7. No parcel is taken from me before its lease has ended.
8. Every exchange keeps every rule on its printed date, in the printed order. A new one waits only if,
   moved alone to the end of any earlier day that its leases and `--from` allow, it or a later exchange
   would break a rule. That counts all those that README.md says are checked on every exchange.
9. An exchange that I agreed to is in the plan just as agreed, or else no plan is printed. After it,
   I have no more blocks than the agreed exchanges alone would have left me.
10. If the agreed exchanges have different numbers, sorting the sheet's rows never changes their
    order, or whether they can be kept.
11. A parcel never goes to a tenant for whom it's refused. A refusal is never silently lost because
    its parcel is already that tenant's, or because another sheet was given.
12. With `--round`, my adjustment in each exchange is a multiple of AMOUNT, and is less than AMOUNT
    away from the unrounded one. Rounding never changes who gets which parcel, or when.
13. My parcels are never planned as those of a tenant whose name differs from mine in small letters.
    If two tenants' names are too alike, no plan is printed, whatever the order of the rows.
14. Every printed distance is the exact average, rounded to the nearest tenth with a half going up.

## Other rules
These are the ones that neither SPEC.md nor README.md gives.

### Access, value and distance
- A tenant who has fields without access can take part by giving away or connecting all of them in one
  exchange. The report names the fields that keep a tenant out.
- Fixed parcels count in the value of which the tolerance is a percentage.
- A tenant may have several farmyards, and distance is counted from the nearest.
- A parcel that no chain of borders links to the farmyard counts as one border beyond the furthest
  that is linked. The report shows its tenant's distance as `?`, as it does with no farmyard.
- The rules are applied to exact values and distances, however small the difference. Where the report
  rounds points and percentages, a half goes away from zero.

### Choosing exchanges
- Saving a block counts as much as bringing a field four borders nearer. An exchange's gain is divided
  by the number of participants. It doesn't matter which of a tenant's exchanges saves them a block.
- Single parcels and whole blocks are exchanged first. Then bundles are tried: two adjoining parcels,
  two separate blocks, or all of a tenant's fields without access. For circles and bundles a tenant
  weighs up only the most promising offers, but in the end every swap of single parcels or whole
  blocks is tried.
- New exchanges are first sought behind all the others, up to the last day. Then come those that work
  only ahead of an agreed exchange of one of their tenants, which are tried on the day before it.
  Circles and bundles are sought there just once, among fewer offers. A fair swap there is taken even
  if it costs later new exchanges their savings.

### Dates
- A tenant whose lease ends early keeps the parcel until its exchange.
- A lease that ends on 9999-12-31 never ends.
- Where several sets of dates would do, any one is printed, and it's the same on every run.

### Options and the file of parcels
- If an option other than `--answers` is repeated, its last value counts.
- If tenants tie for the other multiple under `--round`, the one who comes first in the file of parcels
  gets it, so an agreed exchange has the same rents in every round of answers.
- Input with too many decimals is refused, and never rounded. The rate is at most 100,000. In an
  option, zeros at the end don't count, so `--round 5.000` is 5.00.
- Spaces around a cell are dropped, and a name can't hold a semicolon or a control character.
- `road`, `fixed` and `farmyard` take `yes`, `no` or nothing, which means no.
- In comparing tenants' names, small letters and capitals are Unicode's, with no language's own rules.
  Spaces are its White_Space characters, and invisible ones are its Default_Ignorable_Code_Points.
- For names that are too alike, the message gives the first row whose tenant is too like an earlier
  one, and that earlier tenant's first row, with each name as it's spelled there.

### Answers
- `agreed` and `refused` may be in capitals. Exchanges' names match exactly, and may hold any
  character. A tenant's name that's only too like one in the file of parcels is unknown.
- An agreed exchange needn't be a single circle, so long as each participant both gives and takes.
- Only the first mistake that's met is reported. For an exchange that's only partly agreed, it names
  the first row that's refused or unanswered.
- The message for a parcel that's refused for its own tenant spells the name as the report does.
- A refusal is printed with the parcel's tenant in `from`, whatever that cell held.
