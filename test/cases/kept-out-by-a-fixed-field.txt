0 exchanges for 3 tenants, from 2027-01-07
Land value is in points: hectares times soil rating. It stays within 5.00% for each tenant.
A point rents for 7.25 a year. A tenant with + pays that much more, and one with - less.

HOLDINGS BEFORE
Albers: 3 blocks, 13.0000 ha, 630.00 points
    10.0000 ha  ya (farmyard)
     2.0000 ha  a1
     1.0000 ha  a2 (fixed) - no access
Brandt: 2 blocks, 12.0000 ha, 600.00 points
    10.0000 ha  yb (farmyard)
     2.0000 ha  b1
Conrad: 1 block, 5.0000 ha, 200.00 points
     5.0000 ha  c1 (fixed)

No exchange was found that joins fields and keeps the rules.

HOLDINGS AFTER
Albers: 3 blocks, 13.0000 ha, 630.00 points
    10.0000 ha  ya (farmyard)
     2.0000 ha  a1
     1.0000 ha  a2 (fixed) - no access
Brandt: 2 blocks, 12.0000 ha, 600.00 points
    10.0000 ha  yb (farmyard)
     2.0000 ha  b1
Conrad: 1 block, 5.0000 ha, 200.00 points
     5.0000 ha  c1 (fixed)

SUMMARY
  Tenant  Blocks   Largest block, ha    Distance  Value  Rent a year
  Albers  3 -> 3  10.0000 -> 10.0000  0.7 -> 0.7  0.00%         0.00
  Brandt  2 -> 2  10.0000 -> 10.0000  0.3 -> 0.3  0.00%         0.00
  Conrad  1 -> 1    5.0000 -> 5.0000      ? -> ?  0.00%         0.00
  Total   6 -> 6                                                0.00
Distance is the number of borders from the farmyard to the average hectare.
Albers takes no part, as no exchange was found that ends the lack of access to a2.
