2 exchanges for 3 tenants, from 2027-01-07
Land value is in points: hectares times soil rating. It stays within 5.00% for each tenant.
A point rents for 7.25 a year. A tenant with + pays that much more, and one with - less.

HOLDINGS BEFORE
Conrad: 2 blocks, 4.0000 ha, 200.00 points
     2.0000 ha  a1
     2.0000 ha  c2 (farmyard)
Brandt: 2 blocks, 10.0000 ha, 500.00 points
     6.0000 ha  a2, b2, b3
     4.0000 ha  c1 (farmyard)
Albers: 3 blocks, 7.8000 ha, 390.00 points
     4.0000 ha  c3
     2.0000 ha  a3
     1.8000 ha  b1 (farmyard)

EXCHANGE 1: a swap on 2035-04-01 (agreed)
  Parcel  From    To      Hectares  Points  Lease ends
  a1      Conrad  Albers    2.0000  100.00  2034-09-30
  a3      Albers  Conrad    2.0000  100.00  2028-09-30

  Tenant  Blocks  Rent a year
  Conrad  2 -> 2         0.00
  Albers  3 -> 2         0.00

EXCHANGE 2: a swap on 2035-04-01
Its leases end sooner, but it has to follow an earlier exchange of this day.
  Parcel  From    To      Hectares  Points  Lease ends
  a2      Brandt  Albers    2.2000  110.00  2033-09-30
  b2      Brandt  Albers    1.8000   90.00  2033-09-30
  c3      Albers  Brandt    4.0000  200.00  2028-09-30

  Tenant  Blocks  Rent a year
  Brandt  2 -> 2         0.00
  Albers  2 -> 1         0.00

HOLDINGS AFTER
Conrad: 2 blocks, 4.0000 ha, 200.00 points
     2.0000 ha  a3
     2.0000 ha  c2 (farmyard)
Brandt: 2 blocks, 10.0000 ha, 500.00 points
     6.0000 ha  b3, c3
     4.0000 ha  c1 (farmyard)
Albers: 1 block, 7.8000 ha, 390.00 points
     7.8000 ha  a1, a2, b1 (farmyard), b2

SUMMARY
  Tenant  Blocks  Largest block, ha    Distance  Value  Rent a year
  Conrad  2 -> 2   2.0000 -> 2.0000  1.5 -> 1.5  0.00%         0.00
  Brandt  2 -> 2   6.0000 -> 6.0000  1.6 -> 1.4  0.00%         0.00
  Albers  3 -> 1   4.0000 -> 7.8000  2.3 -> 1.1  0.00%         0.00
  Total   7 -> 5                                               0.00
Distance is the number of borders from the farmyard to the average hectare.
