1 exchange for 2 tenants, from 2027-01-07
Land value is in points: hectares times soil rating. It stays within 5.00% for each tenant.
A point rents for 7.25 a year. A tenant with + pays that much more, and one with - less.

HOLDINGS BEFORE
Albers: 3 blocks, 8.0000 ha, 400.00 points
     4.0000 ha  a1, a2
     2.0000 ha  a4 (farmyard)
     2.0000 ha  b3
Brandt: 3 blocks, 8.0000 ha, 400.00 points
     4.0000 ha  b1 (farmyard), b2
     2.0000 ha  a3
     2.0000 ha  b4

EXCHANGE 1: a swap on 2031-10-01 (agreed)
  Parcel  From    To      Hectares  Points  Lease ends
  b3      Albers  Brandt    2.0000  100.00  2031-09-30
  a3      Brandt  Albers    2.0000  100.00  2031-09-30

  Tenant  Blocks  Rent a year
  Albers  3 -> 1         0.00
  Brandt  3 -> 1         0.00

HOLDINGS AFTER
Albers: 1 block, 8.0000 ha, 400.00 points
     8.0000 ha  a1, a2, a3, a4 (farmyard)
Brandt: 1 block, 8.0000 ha, 400.00 points
     8.0000 ha  b1 (farmyard), b2, b3, b4

SUMMARY
  Tenant  Blocks  Largest block, ha    Distance  Value  Rent a year
  Albers  3 -> 1   4.0000 -> 8.0000  1.8 -> 1.5  0.00%         0.00
  Brandt  3 -> 1   4.0000 -> 8.0000  1.8 -> 1.5  0.00%         0.00
  Total   6 -> 2                                               0.00
Distance is the number of borders from the farmyard to the average hectare.
