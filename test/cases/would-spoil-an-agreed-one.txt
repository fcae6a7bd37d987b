1 exchange for 3 tenants, from 2027-01-07
Land value is in points: hectares times soil rating. It stays within 5.00% for each tenant.
A point rents for 7.25 a year. A tenant with + pays that much more, and one with - less.

HOLDINGS BEFORE
Albers: 3 blocks, 10.0000 ha, 500.00 points
     7.0000 ha  a1
     2.0000 ha  a2
     1.0000 ha  ya (farmyard)
Brandt: 2 blocks, 18.7000 ha, 935.00 points
    12.0000 ha  yb (farmyard)
     6.7000 ha  b1
Conrad: 2 blocks, 9.7000 ha, 485.00 points
     8.0000 ha  yc (farmyard)
     1.7000 ha  c1

EXCHANGE 1: a swap on 2033-10-01 (agreed)
  Parcel  From    To      Hectares  Points  Lease ends
  c1      Conrad  Albers    1.7000   85.00  2032-09-30
  a2      Albers  Conrad    2.0000  100.00  2033-09-30

  Tenant  Blocks  Rent a year
  Conrad  2 -> 1      +108.75
  Albers  3 -> 2      -108.75

HOLDINGS AFTER
Albers: 2 blocks, 9.7000 ha, 485.00 points
     7.0000 ha  a1
     2.7000 ha  ya (farmyard), c1
Brandt: 2 blocks, 18.7000 ha, 935.00 points
    12.0000 ha  yb (farmyard)
     6.7000 ha  b1
Conrad: 1 block, 10.0000 ha, 500.00 points
    10.0000 ha  yc (farmyard), a2

SUMMARY
  Tenant  Blocks   Largest block, ha    Distance   Value  Rent a year
  Albers  3 -> 2    7.0000 -> 7.0000  1.8 -> 1.6  -3.00%      -108.75
  Brandt  2 -> 2  12.0000 -> 12.0000  0.7 -> 0.7   0.00%         0.00
  Conrad  2 -> 1   8.0000 -> 10.0000  0.4 -> 0.2  +3.09%      +108.75
  Total   7 -> 5                                                 0.00
Distance is the number of borders from the farmyard to the average hectare.
