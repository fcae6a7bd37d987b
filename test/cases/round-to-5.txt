2 exchanges for 3 tenants, from 2027-01-07
Land value is in points: hectares times soil rating. It stays within 5.00% for each tenant.
A point rents for 7.25 a year. A tenant with + pays that much more, and one with - less.
Rent adjustments are in multiples of 5.00.

HOLDINGS BEFORE
Albers: 2 blocks, 16.9000 ha, 958.90 points
    13.8000 ha  a1 (farmyard), b1, c1, c2
     3.1000 ha  b3
Brandt: 2 blocks, 11.8000 ha, 564.00 points
     7.6000 ha  a4 (farmyard), b4 (fixed)
     4.2000 ha  a2
Conrad: 3 blocks, 14.2000 ha, 719.50 points
     7.3000 ha  c3 (farmyard), c4
     3.9000 ha  a3
     3.0000 ha  b2

EXCHANGE 1: a circle of 3 on 2028-10-01
  Parcel  From    To      Hectares  Points  Lease ends
  c2      Albers  Conrad    4.4000  220.00  2027-09-30
  a2      Brandt  Albers    4.2000  218.40  2027-09-30
  a3      Conrad  Brandt    3.9000  218.40  2028-09-30

  Tenant  Blocks  Rent a year
  Albers  2 -> 2       -10.00
  Brandt  2 -> 1         0.00
  Conrad  3 -> 1       +10.00

EXCHANGE 2: a swap on 2029-10-01
  Parcel  From    To      Hectares  Points  Lease ends
  b3      Albers  Conrad    3.1000  182.90  2029-09-30
  b2      Conrad  Albers    3.0000  180.00  2027-09-30

  Tenant  Blocks  Rent a year
  Albers  2 -> 1       -20.00
  Conrad  1 -> 1       +20.00

HOLDINGS AFTER
Albers: 1 block, 16.6000 ha, 954.40 points
    16.6000 ha  a1 (farmyard), a2, b1, b2, c1
Brandt: 1 block, 11.5000 ha, 564.00 points
    11.5000 ha  a3, a4 (farmyard), b4 (fixed)
Conrad: 1 block, 14.8000 ha, 724.00 points
    14.8000 ha  b3, c2, c3 (farmyard), c4

SUMMARY
  Tenant  Blocks   Largest block, ha    Distance   Value  Rent a year
  Albers  2 -> 1  13.8000 -> 16.6000  2.0 -> 1.3  -0.47%       -30.00
  Brandt  2 -> 1   7.6000 -> 11.5000  1.3 -> 0.9   0.00%         0.00
  Conrad  3 -> 1   7.3000 -> 14.8000  1.4 -> 0.9  +0.63%       +30.00
  Total   7 -> 3                                                 0.00
Distance is the number of borders from the farmyard to the average hectare.
