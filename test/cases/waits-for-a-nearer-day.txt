3 exchanges for 3 tenants, from 2027-01-07
Land value is in points: hectares times soil rating. It stays within 5.00% for each tenant.
A point rents for 7.25 a year. A tenant with + pays that much more, and one with - less.

HOLDINGS BEFORE
Brandt: 3 blocks, 12.2000 ha, 610.00 points
     6.0000 ha  a1, a2
     4.0000 ha  b3 (farmyard)
     2.2000 ha  c1
Conrad: 3 blocks, 7.8000 ha, 390.00 points
     4.0000 ha  c3
     2.0000 ha  a3 (farmyard)
     1.8000 ha  b2
Albers: 2 blocks, 4.0000 ha, 200.00 points
     2.2000 ha  c2
     1.8000 ha  b1 (farmyard)

EXCHANGE 1: a swap on 2032-10-01
  Parcel  From    To      Hectares  Points  Lease ends
  c2      Albers  Brandt    2.2000  110.00  2032-09-30
  c1      Brandt  Albers    2.2000  110.00  2030-09-30

  Tenant  Blocks  Rent a year
  Albers  2 -> 1         0.00
  Brandt  3 -> 3         0.00

EXCHANGE 2: a swap on 2032-10-01
Its leases end sooner, but it has to follow an earlier exchange of this day.
  Parcel  From    To      Hectares  Points  Lease ends
  c3      Conrad  Brandt    4.0000  200.00  2029-09-30
  a1      Brandt  Conrad    4.0000  200.00  2027-09-30

  Tenant  Blocks  Rent a year
  Conrad  3 -> 3         0.00
  Brandt  3 -> 2         0.00

EXCHANGE 3: a swap on 2035-10-01
  Parcel  From    To      Hectares  Points  Lease ends
  a2      Brandt  Conrad    2.0000  100.00  2035-09-30
  b2      Conrad  Brandt    1.8000   90.00  2033-09-30

  Tenant  Blocks  Rent a year
  Brandt  2 -> 1       -72.50
  Conrad  3 -> 1       +72.50

HOLDINGS AFTER
Brandt: 1 block, 12.0000 ha, 600.00 points
    12.0000 ha  b2, b3 (farmyard), c2, c3
Conrad: 1 block, 8.0000 ha, 400.00 points
     8.0000 ha  a1, a2, a3 (farmyard)
Albers: 1 block, 4.0000 ha, 200.00 points
     4.0000 ha  b1 (farmyard), c1

SUMMARY
  Tenant  Blocks  Largest block, ha    Distance   Value  Rent a year
  Brandt  3 -> 1  6.0000 -> 12.0000  1.9 -> 0.9  -1.64%       -72.50
  Conrad  3 -> 1   4.0000 -> 8.0000  1.5 -> 1.3  +2.56%       +72.50
  Albers  2 -> 1   2.2000 -> 4.0000  1.1 -> 0.6   0.00%         0.00
  Total   8 -> 3                                                0.00
Distance is the number of borders from the farmyard to the average hectare.
