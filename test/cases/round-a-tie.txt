1 exchange for 3 tenants, from 2027-01-07
Land value is in points: hectares times soil rating. It stays within 5.00% for each tenant.
A point rents for 6.00 a year. A tenant with + pays that much more, and one with - less.
Rent adjustments are in multiples of 5.00.

HOLDINGS BEFORE
Albers: 2 blocks, 22.0000 ha, 1100.00 points
    20.0000 ha  ya (farmyard)
     2.0000 ha  a1 - no access
Brandt: 2 blocks, 22.0000 ha, 1102.00 points
    20.0000 ha  yb (farmyard)
     2.0000 ha  b1 - no access
Conrad: 2 blocks, 22.0000 ha, 1104.00 points
    20.0000 ha  yc (farmyard)
     2.0000 ha  c1 - no access

EXCHANGE 1: a circle of 3 on 2027-10-01
  Parcel  From    To      Hectares  Points  Lease ends
  b1      Brandt  Albers    2.0000  102.00  2027-09-30
  c1      Conrad  Brandt    2.0000  104.00  2027-09-30
  a1      Albers  Conrad    2.0000  100.00  2027-09-30

  Tenant  Blocks  Rent a year
  Brandt  2 -> 1       +10.00
  Conrad  2 -> 1       -25.00
  Albers  2 -> 1       +15.00

HOLDINGS AFTER
Albers: 1 block, 22.0000 ha, 1102.00 points
    22.0000 ha  ya (farmyard), b1
Brandt: 1 block, 22.0000 ha, 1104.00 points
    22.0000 ha  yb (farmyard), c1
Conrad: 1 block, 22.0000 ha, 1100.00 points
    22.0000 ha  yc (farmyard), a1

SUMMARY
  Tenant  Blocks   Largest block, ha  Distance   Value  Rent a year
  Albers  2 -> 1  20.0000 -> 22.0000  ? -> 0.1  +0.18%       +15.00
  Brandt  2 -> 1  20.0000 -> 22.0000  ? -> 0.1  +0.18%       +10.00
  Conrad  2 -> 1  20.0000 -> 22.0000  ? -> 0.1  -0.36%       -25.00
  Total   6 -> 3                                               0.00
Distance is the number of borders from the farmyard to the average hectare.
