# Notes

## Open questions about the spec
1. **May a tenant who already has a field without access take part?** The spec says that no exchange
   leaves a participant with one, and that's taken literally. Such a tenant takes part only in an
   exchange that gives away or connects every such field. The report names those fields.
2. **What is the tolerance measured against?** It's a percentage of the value of the tenant's whole
   holding at the start, fixed parcels included, so that small losses can't add up past it.
3. **What is land worth, and what does it rent for?** The spec gives no rents. A parcel's value is its
   area times its soil rating, and the agent gives one yearly rent for a unit of that value.
4. **How near is a field to a farmyard?** The spec gives no coordinates, so distance is the number of
   borders to cross. A road that has no shared borders across it hides what's on the other side.
5. **Does a lease that ends early run on until its exchange?** It's assumed that the tenant keeps the
   parcel until then. A parcel moves at most once, since the end of its new lease isn't known.

## Rules that must always hold
1. Every parcel has exactly one tenant, before and after each exchange.
2. The rent adjustments sum to zero cents, in each exchange and over the whole plan.
3. No exchange leaves me with more separate blocks than I had the day before.
4. No exchange that I take part in leaves me with a field that I can't reach.
5. My land is never worth more or less than the agreed tolerance allows, however many exchanges I join.
6. A fixed parcel or a farmyard never moves.
7. No parcel is taken from me before its lease has ended.
