0 exchanges for 3 tenants, from 2027-01-07
Land value is in points: hectares times soil rating. It stays within 5.00% for each tenant.
A point rents for 7.25 a year. A tenant with + pays that much more, and one with - less.

HOLDINGS BEFORE
Müller: 1 block, 9.0000 ha, 450.00 points
     9.0000 ha  m1 (farmyard), m2, m3
Mueller: 1 block, 5.0000 ha, 250.00 points
     5.0000 ha  u1 (farmyard)
Weiß: 1 block, 6.0000 ha, 300.00 points
     6.0000 ha  w1 (farmyard)

No exchange was found that joins fields and keeps the rules.

HOLDINGS AFTER
Müller: 1 block, 9.0000 ha, 450.00 points
     9.0000 ha  m1 (farmyard), m2, m3
Mueller: 1 block, 5.0000 ha, 250.00 points
     5.0000 ha  u1 (farmyard)
Weiß: 1 block, 6.0000 ha, 300.00 points
     6.0000 ha  w1 (farmyard)

SUMMARY
  Tenant   Blocks  Largest block, ha    Distance  Value  Rent a year
  Müller   1 -> 1   9.0000 -> 9.0000  1.2 -> 1.2  0.00%         0.00
  Mueller  1 -> 1   5.0000 -> 5.0000  0.0 -> 0.0  0.00%         0.00
  Weiß     1 -> 1   6.0000 -> 6.0000  0.0 -> 0.0  0.00%         0.00
  Total    3 -> 3                                               0.00
Distance is the number of borders from the farmyard to the average hectare.
