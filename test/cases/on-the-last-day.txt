1 exchange for 4 tenants, from 2027-01-07 until 2028-10-01
Land value is in points: hectares times soil rating. It stays within 5.00% for each tenant.
A point rents for 7.25 a year. A tenant with + pays that much more, and one with - less.

HOLDINGS BEFORE
Albers: 2 blocks, 12.0000 ha, 602.00 points
    10.0000 ha  ya (farmyard)
     2.0000 ha  a1
Brandt: 2 blocks, 12.0000 ha, 600.00 points
    10.0000 ha  yb (farmyard)
     2.0000 ha  b1
Conrad: 2 blocks, 14.0000 ha, 700.00 points
    10.0000 ha  yc (farmyard)
     4.0000 ha  c1
Dreyer: 2 blocks, 14.0000 ha, 700.00 points
    10.0000 ha  yd (farmyard)
     4.0000 ha  d1

EXCHANGE 1: a swap on 2028-10-01
  Parcel  From    To      Hectares  Points  Lease ends
  a1      Albers  Brandt    2.0000  102.00  2028-09-30
  b1      Brandt  Albers    2.0000  100.00  2027-09-30

  Tenant  Blocks  Rent a year
  Albers  2 -> 1       -14.50
  Brandt  2 -> 1       +14.50

HOLDINGS AFTER
Albers: 1 block, 12.0000 ha, 600.00 points
    12.0000 ha  ya (farmyard), b1
Brandt: 1 block, 12.0000 ha, 602.00 points
    12.0000 ha  a1, yb (farmyard)
Conrad: 2 blocks, 14.0000 ha, 700.00 points
    10.0000 ha  yc (farmyard)
     4.0000 ha  c1
Dreyer: 2 blocks, 14.0000 ha, 700.00 points
    10.0000 ha  yd (farmyard)
     4.0000 ha  d1

SUMMARY
  Tenant  Blocks   Largest block, ha    Distance   Value  Rent a year
  Albers  2 -> 1  10.0000 -> 12.0000  0.3 -> 0.2  -0.33%       -14.50
  Brandt  2 -> 1  10.0000 -> 12.0000  0.3 -> 0.2  +0.33%       +14.50
  Conrad  2 -> 2  10.0000 -> 10.0000  0.6 -> 0.6   0.00%         0.00
  Dreyer  2 -> 2  10.0000 -> 10.0000  0.6 -> 0.6   0.00%         0.00
  Total   8 -> 6                                                 0.00
Distance is the number of borders from the farmyard to the average hectare.
