2 exchanges for 3 tenants, from 2027-01-07
Land value is in points: hectares times soil rating. It stays within 5.00% for each tenant.
A point rents for 7.25 a year. A tenant with + pays that much more, and one with - less.

HOLDINGS BEFORE
Brandt: 4 blocks, 10.0000 ha, 500.00 points
     4.0000 ha  a1
     2.0000 ha  a3
     2.0000 ha  b2
     2.0000 ha  b4 (farmyard)
Albers: 2 blocks, 4.2000 ha, 210.00 points
     2.2000 ha  a2 (farmyard)
     2.0000 ha  b3
Conrad: 2 blocks, 4.0000 ha, 200.00 points
     2.2000 ha  b1 (farmyard)
     1.8000 ha  a4

EXCHANGE 1: a swap on 2029-10-01
  Parcel  From    To      Hectares  Points  Lease ends
  b3      Albers  Brandt    2.0000  100.00  2028-09-30
  a3      Brandt  Albers    2.0000  100.00  2029-09-30

  Tenant  Blocks  Rent a year
  Albers  2 -> 1         0.00
  Brandt  4 -> 2         0.00

EXCHANGE 2: a swap on 2031-10-01
  Parcel  From    To      Hectares  Points  Lease ends
  b2      Brandt  Conrad    2.0000  100.00  2029-09-30
  a4      Conrad  Brandt    1.8000   90.00  2031-09-30

  Tenant  Blocks  Rent a year
  Brandt  2 -> 2       -72.50
  Conrad  2 -> 1       +72.50

HOLDINGS AFTER
Brandt: 2 blocks, 9.8000 ha, 490.00 points
     5.8000 ha  a4, b3, b4 (farmyard)
     4.0000 ha  a1
Albers: 1 block, 4.2000 ha, 210.00 points
     4.2000 ha  a2 (farmyard), a3
Conrad: 1 block, 4.2000 ha, 210.00 points
     4.2000 ha  b1 (farmyard), b2

SUMMARY
  Tenant  Blocks  Largest block, ha    Distance   Value  Rent a year
  Brandt  4 -> 2   4.0000 -> 5.8000  2.4 -> 2.0  -2.00%       -72.50
  Albers  2 -> 1   2.2000 -> 4.2000  1.0 -> 0.5   0.00%         0.00
  Conrad  2 -> 1   2.2000 -> 4.2000  1.8 -> 0.5  +5.00%       +72.50
  Total   8 -> 4                                                0.00
Distance is the number of borders from the farmyard to the average hectare.
