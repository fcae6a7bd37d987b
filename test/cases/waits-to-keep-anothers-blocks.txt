2 exchanges for 4 tenants, from 2027-01-07
Land value is in points: hectares times soil rating. It stays within 5.00% for each tenant.
A point rents for 7.25 a year. A tenant with + pays that much more, and one with - less.

HOLDINGS BEFORE
Dierks: 2 blocks, 4.0000 ha, 200.00 points
     2.0000 ha  a1
     2.0000 ha  b4 (farmyard)
Brandt: 3 blocks, 12.2000 ha, 610.00 points
     6.2000 ha  a2, a3
     4.0000 ha  c1
     2.0000 ha  c3 (farmyard)
Albers: 2 blocks, 8.2000 ha, 410.00 points
     6.0000 ha  b2, b3 (farmyard), c2
     2.2000 ha  a4
Conrad: 2 blocks, 5.8000 ha, 290.00 points
     4.0000 ha  c4 (farmyard)
     1.8000 ha  b1

EXCHANGE 1: a swap on 2035-10-01
  Parcel  From    To      Hectares  Points  Lease ends
  a4      Albers  Brandt    2.2000  110.00  2027-09-30
  a2      Brandt  Albers    2.2000  110.00  2035-09-30

  Tenant  Blocks  Rent a year
  Albers  2 -> 1         0.00
  Brandt  3 -> 3         0.00

EXCHANGE 2: a swap on 2035-10-01
Its leases end sooner, but it has to follow an earlier exchange of this day.
  Parcel  From    To      Hectares  Points  Lease ends
  b2      Albers  Brandt    2.0000  100.00  2033-09-30
  c2      Albers  Brandt    2.0000  100.00  2034-09-30
  a3      Brandt  Albers    4.0000  200.00  2033-09-30

  Tenant  Blocks  Rent a year
  Albers  1 -> 1         0.00
  Brandt  3 -> 2         0.00

HOLDINGS AFTER
Dierks: 2 blocks, 4.0000 ha, 200.00 points
     2.0000 ha  a1
     2.0000 ha  b4 (farmyard)
Brandt: 2 blocks, 12.2000 ha, 610.00 points
    10.0000 ha  b2, c1, c2, c3 (farmyard)
     2.2000 ha  a4
Albers: 1 block, 8.2000 ha, 410.00 points
     8.2000 ha  a2, a3, b3 (farmyard)
Conrad: 2 blocks, 5.8000 ha, 290.00 points
     4.0000 ha  c4 (farmyard)
     1.8000 ha  b1

SUMMARY
  Tenant  Blocks  Largest block, ha    Distance  Value  Rent a year
  Dierks  2 -> 2   2.0000 -> 2.0000  2.0 -> 2.0  0.00%         0.00
  Brandt  3 -> 2  6.2000 -> 10.0000  1.9 -> 1.7  0.00%         0.00
  Albers  2 -> 1   6.0000 -> 8.2000  1.3 -> 1.0  0.00%         0.00
  Conrad  2 -> 2   4.0000 -> 4.0000  1.2 -> 1.2  0.00%         0.00
  Total   9 -> 7                                               0.00
Distance is the number of borders from the farmyard to the average hectare.
