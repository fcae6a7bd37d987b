1 exchange for 4 tenants, from 2027-01-07
Land value is in points: hectares times soil rating. It stays within 5.00% for each tenant.
A point rents for 7.25 a year. A tenant with + pays that much more, and one with - less.

HOLDINGS BEFORE
Weiß: 1 block, 2.0000 ha, 100.00 points
     2.0000 ha  w1 (farmyard)
Brandt: 2 blocks, 10.0000 ha, 500.00 points
     6.0000 ha  b1 (farmyard)
     4.0000 ha  x1
Weiss-Nord: 2 blocks, 6.0000 ha, 300.00 points
     4.0000 ha  v2
     2.0000 ha  v1 (farmyard)
Conrad: 1 block, 3.0000 ha, 150.00 points
     3.0000 ha  c1 (farmyard)

EXCHANGE 1: a swap on 2027-10-01
  Parcel  From        To          Hectares  Points  Lease ends
  v2      Weiss-Nord  Brandt        4.0000  200.00  2027-09-30
  x1      Brandt      Weiss-Nord    4.0000  200.00  2027-09-30

  Tenant      Blocks  Rent a year
  Weiss-Nord  2 -> 1         0.00
  Brandt      2 -> 1         0.00

HOLDINGS AFTER
Weiß: 1 block, 2.0000 ha, 100.00 points
     2.0000 ha  w1 (farmyard)
Brandt: 1 block, 10.0000 ha, 500.00 points
    10.0000 ha  b1 (farmyard), v2
Weiss-Nord: 1 block, 6.0000 ha, 300.00 points
     6.0000 ha  x1, v1 (farmyard)
Conrad: 1 block, 3.0000 ha, 150.00 points
     3.0000 ha  c1 (farmyard)

SUMMARY
  Tenant      Blocks  Largest block, ha    Distance  Value  Rent a year
  Weiß        1 -> 1   2.0000 -> 2.0000  0.0 -> 0.0  0.00%         0.00
  Brandt      2 -> 1  6.0000 -> 10.0000  1.2 -> 0.4  0.00%         0.00
  Weiss-Nord  2 -> 1   4.0000 -> 6.0000  2.0 -> 0.7  0.00%         0.00
  Conrad      1 -> 1   3.0000 -> 3.0000  0.0 -> 0.0  0.00%         0.00
  Total       6 -> 4                                               0.00
Distance is the number of borders from the farmyard to the average hectare.
