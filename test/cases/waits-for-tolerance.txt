2 exchanges for 3 tenants, from 2027-01-07
Land value is in points: hectares times soil rating. It stays within 5.00% for each tenant.
A point rents for 7.25 a year. A tenant with + pays that much more, and one with - less.

HOLDINGS BEFORE
Conrad: 2 blocks, 10.2000 ha, 510.00 points
     6.0000 ha  a1 (farmyard), a2
     4.2000 ha  c1, c2
Brandt: 3 blocks, 7.8000 ha, 390.00 points
     3.6000 ha  b1 (farmyard), b2
     2.2000 ha  a3
     2.0000 ha  c3
Albers: 1 block, 2.0000 ha, 100.00 points
     2.0000 ha  b3 (farmyard)

EXCHANGE 1: a swap on 2035-10-01
  Parcel  From    To      Hectares  Points  Lease ends
  c2      Conrad  Brandt    2.0000  100.00  2030-09-30
  a3      Brandt  Conrad    2.2000  110.00  2035-09-30

  Tenant  Blocks  Rent a year
  Conrad  2 -> 2       +72.50
  Brandt  3 -> 1       -72.50

EXCHANGE 2: a swap on 2035-10-01
Its leases end sooner, but it has to follow an earlier exchange of this day.
  Parcel  From    To      Hectares  Points  Lease ends
  b2      Brandt  Conrad    1.8000   90.00  2034-09-30
  c1      Conrad  Brandt    2.2000  110.00  2034-09-30

  Tenant  Blocks  Rent a year
  Brandt  1 -> 1      +145.00
  Conrad  2 -> 1      -145.00

HOLDINGS AFTER
Conrad: 1 block, 10.0000 ha, 500.00 points
    10.0000 ha  a1 (farmyard), a2, a3, b2
Brandt: 1 block, 8.0000 ha, 400.00 points
     8.0000 ha  b1 (farmyard), c1, c2, c3
Albers: 1 block, 2.0000 ha, 100.00 points
     2.0000 ha  b3 (farmyard)

SUMMARY
  Tenant  Blocks  Largest block, ha    Distance   Value  Rent a year
  Conrad  2 -> 1  6.0000 -> 10.0000  1.2 -> 1.0  -1.96%       -72.50
  Brandt  3 -> 1   3.6000 -> 8.0000  1.8 -> 1.5  +2.56%       +72.50
  Albers  1 -> 1   2.0000 -> 2.0000  0.0 -> 0.0   0.00%         0.00
  Total   6 -> 3                                                0.00
Distance is the number of borders from the farmyard to the average hectare.
