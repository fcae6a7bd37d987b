0 exchanges for 6 tenants, from 2027-01-07
Land value is in points: hectares times soil rating. It stays within 5.00% for each tenant.
A point rents for 7.25 a year. A tenant with + pays that much more, and one with - less.

HOLDINGS BEFORE
Albers: 1 block, 20.0000 ha, 1000.00 points
    20.0000 ha  a1 (farmyard), a2 (fixed)
Brandt: 1 block, 20.0000 ha, 1000.00 points
    20.0000 ha  b1 (farmyard), b2 (fixed)
Conrad: 1 block, 20.0000 ha, 1000.00 points
    20.0000 ha  c1 (farmyard), c2 (fixed)
Dierks: 1 block, 20.0000 ha, 1000.00 points
    20.0000 ha  d1 (farmyard), d2 (fixed)
Eggers: 1 block, 20.0000 ha, 1000.00 points
    20.0000 ha  e1 (farmyard), e2 (fixed)
Fricke: 1 block, 20.0000 ha, 1000.00 points
    20.0000 ha  f1 (farmyard), f2 (fixed)

No exchange was found that joins fields and keeps the rules.

HOLDINGS AFTER
Albers: 1 block, 20.0000 ha, 1000.00 points
    20.0000 ha  a1 (farmyard), a2 (fixed)
Brandt: 1 block, 20.0000 ha, 1000.00 points
    20.0000 ha  b1 (farmyard), b2 (fixed)
Conrad: 1 block, 20.0000 ha, 1000.00 points
    20.0000 ha  c1 (farmyard), c2 (fixed)
Dierks: 1 block, 20.0000 ha, 1000.00 points
    20.0000 ha  d1 (farmyard), d2 (fixed)
Eggers: 1 block, 20.0000 ha, 1000.00 points
    20.0000 ha  e1 (farmyard), e2 (fixed)
Fricke: 1 block, 20.0000 ha, 1000.00 points
    20.0000 ha  f1 (farmyard), f2 (fixed)

SUMMARY
  Tenant  Blocks   Largest block, ha    Distance  Value  Rent a year
  Albers  1 -> 1  20.0000 -> 20.0000  0.9 -> 0.9  0.00%         0.00
  Brandt  1 -> 1  20.0000 -> 20.0000  0.3 -> 0.3  0.00%         0.00
  Conrad  1 -> 1  20.0000 -> 20.0000  0.2 -> 0.2  0.00%         0.00
  Dierks  1 -> 1  20.0000 -> 20.0000  0.4 -> 0.4  0.00%         0.00
  Eggers  1 -> 1  20.0000 -> 20.0000  1.0 -> 1.0  0.00%         0.00
  Fricke  1 -> 1  20.0000 -> 20.0000  0.8 -> 0.8  0.00%         0.00
  Total   6 -> 6                                                0.00
Distance is the number of borders from the farmyard to the average hectare.
