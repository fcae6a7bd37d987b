# Notes

## Open questions about the spec
None.

## Rules that must always hold
1. Every parcel has exactly one tenant, before and after each exchange.
2. The rent adjustments sum to zero cents, in each exchange and over the whole plan, rounded or not.
3. No exchange leaves me with more separate blocks than I had the day before.
4. No exchange that I take part in leaves me with a field that I can't reach.
5. My land is never worth more or less than the agreed tolerance allows, however many exchanges I join.
6. A fixed parcel or a farmyard never moves.
7. No parcel is taken from me before its lease has ended.
8. If I'm told that my exchange has to wait, it can't be brought forward by itself without breaking a
   rule for someone.
9. On its printed date, and in the printed order, every exchange keeps every rule.
10. My parcels are never planned as those of a tenant whose name differs from mine in small letters.
11. If two tenants' names are too alike, no plan is printed, whatever the order of the rows.
12. Every printed distance is the exact average, rounded to the nearest tenth with a half going up.
13. An exchange that I agreed to is in the plan just as agreed, and keeps every rule whatever is
    planned around it, or else no plan is printed.
14. A parcel never goes to a tenant for whom it's refused.
15. With `--round`, my adjustment in each exchange is a multiple of AMOUNT, and is less than AMOUNT
    away from the unrounded one.
16. My rent in the summary is exactly the sum of those printed for me in the exchanges.
17. Rounding never changes who gets which parcel, or when.
18. After an exchange that I agreed to, I have no more blocks than the agreed exchanges alone would
    have left me.
19. A refusal is never silently lost because its parcel is already that tenant's, or because another
    sheet was given.
20. If the agreed exchanges have different numbers, sorting the sheet's rows never changes their
    order, or whether they can be kept.

## Other rules
- A tenant who has a field without access joins only an exchange that leaves them none, by giving away
  or connecting every such field. The report names the fields that keep a tenant out.
- The tolerance is a percentage of the value of the tenant's whole holding at the start, fixed parcels
  included, so that small losses can't add up past it.
- A parcel's value is its area times its soil rating, and the agent gives one yearly rent for a unit of
  that value.
- Distance is the number of borders to cross. A road that has no shared borders across it hides what's
  on the other side.
- A tenant whose lease ends early keeps the parcel until its exchange. A parcel moves at most once,
  since the end of its new lease isn't known.
- Each exchange saves at least one participant a block. It doesn't matter which of a tenant's exchanges
  saves them the block.
- A participant who saves no block isn't moved further from the farmyard, on average by area, by
  however little. One who saves a block may be.
- In choosing among exchanges, saving a block counts as much as bringing a field four borders nearer.
  The gain is divided by the number of participants. Lease dates play no part in the choice.
- Single parcels and whole blocks are exchanged first. Then bundles are tried: two adjoining parcels,
  two separate blocks, or all of a tenant's fields without access. For circles and bundles a tenant
  weighs up only the most promising offers, but in the end every swap of single parcels or whole
  blocks is tried.
- New exchanges are first sought behind all the others, up to the last day. Then come those that work
  only ahead of an agreed exchange of one of their tenants, which are tried on the day before it. Circles
  and bundles are sought there just once, among fewer offers.
- A new exchange is dated the day after its last lease ends, or the first day if that's later.
  It waits longer only if, moved alone to the end of any earlier day that those allow, it or a later
  exchange would break a rule. That counts rule 18, and the rules on saving a block and on distance
  from the farmyard. The report says when an exchange waits.
- Where several sets of dates would do, any one is printed, and it's the same on every run.
- Exchanges are numbered and printed in date order, with the block counts of that order.
- A lease that ends on 9999-12-31 never ends.
- A tenant may have several farmyards, and the nearest counts. With none, distance is ignored.
- A parcel that no chain of borders links to the farmyard counts as one border beyond the furthest
  that is linked. The report shows its tenant's distance as `?`, as it does with no farmyard.
- Parcels' names match exactly. Spaces around a cell are dropped, and a name can't hold a semicolon or
  a control character.
- In comparing tenants' names, small letters and capitals are Unicode's, with no language's own rules.
  Spaces are its White_Space characters, and invisible ones are its Default_Ignorable_Code_Points.
- For names that are too alike, the message gives the first row whose tenant is too like an earlier
  one, and that earlier tenant's first row, with each name as it's spelled there.
- `road`, `fixed` and `farmyard` take `yes`, `no` or nothing, which means no.
- The report rounds points and percentages to hundredths, with a half going away from zero. The
  rules are applied to the exact figures, and to the exact distances.
- With `--round`, each adjustment in an exchange goes to the nearest multiple, with a half going away
  from zero. If those sum to too much, the ones that were rounded up furthest go down a multiple until
  the sum is zero, and the other way round if it's too little. In a tie, the tenant who comes first in
  the file of parcels is moved, so an agreed exchange has the same rents in every round.
- Input with too many decimals is refused, and never rounded. The rate is at most 100,000. In an
  option, zeros at the end don't count, so `--round 5.000` is 5.00.
- If an option other than `--answers` is repeated, its last value counts.
- In the answers, `agreed` and `refused` may be in capitals. Exchanges' names match exactly, and may
  hold any character. A tenant's name that's only too like one in the file of parcels is unknown.
- A refused row counts as not agreed, so it's a mistake for it to have an agreed exchange's name.
- Only the first mistake that's met in the answers is reported. For an exchange that's only partly
  agreed, it names the first row that isn't. Bytes that aren't UTF-8 are bad CSV, on their own line.
- An agreed exchange needn't be a single circle, so long as each participant both gives and takes.
- The message for a parcel that's refused for its own tenant spells the name as the report does.
- A refusal is printed with the parcel's tenant in `from`, whatever that cell held.
