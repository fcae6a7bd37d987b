2 exchanges for 3 tenants, from 2027-01-07
Land value is in points: hectares times soil rating. It stays within 5.00% for each tenant.
A point rents for 7.25 a year. A tenant with + pays that much more, and one with - less.

HOLDINGS BEFORE
Brandt: 3 blocks, 8.0000 ha, 400.00 points
     4.0000 ha  b4 (farmyard)
     2.0000 ha  a1 - no access
     2.0000 ha  b2
Albers: 2 blocks, 6.0000 ha, 300.00 points
     4.0000 ha  a2, a3 (farmyard)
     2.0000 ha  b1
Conrad: 2 blocks, 4.4000 ha, 220.00 points
     2.2000 ha  a4
     2.2000 ha  b3 (farmyard)

EXCHANGE 1: a swap on 2034-10-01
  Parcel  From    To      Hectares  Points  Lease ends
  b1      Albers  Brandt    2.0000  100.00  2033-09-30
  a1      Brandt  Albers    2.0000  100.00  2034-09-30

  Tenant  Blocks  Rent a year
  Albers  2 -> 1         0.00
  Brandt  3 -> 2         0.00

EXCHANGE 2: a swap on 2034-10-01
Its leases end sooner, but it has to follow an earlier exchange of this day.
  Parcel  From    To      Hectares  Points  Lease ends
  b2      Brandt  Conrad    2.0000  100.00  2027-09-30
  a4      Conrad  Brandt    2.2000  110.00  2032-09-30

  Tenant  Blocks  Rent a year
  Brandt  2 -> 2       +72.50
  Conrad  2 -> 1       -72.50

HOLDINGS AFTER
Brandt: 2 blocks, 8.2000 ha, 410.00 points
     6.2000 ha  a4, b4 (farmyard)
     2.0000 ha  b1
Albers: 1 block, 6.0000 ha, 300.00 points
     6.0000 ha  a1, a2, a3 (farmyard)
Conrad: 1 block, 4.2000 ha, 210.00 points
     4.2000 ha  b2, b3 (farmyard)

SUMMARY
  Tenant  Blocks  Largest block, ha    Distance   Value  Rent a year
  Brandt  3 -> 2   4.0000 -> 6.2000  1.5 -> 1.0  +2.50%       +72.50
  Albers  2 -> 1   4.0000 -> 6.0000  1.3 -> 1.0   0.00%         0.00
  Conrad  2 -> 1   2.2000 -> 4.2000  1.0 -> 0.5  -4.55%       -72.50
  Total   7 -> 4                                                0.00
Distance is the number of borders from the farmyard to the average hectare.
