1 exchange for 2 tenants, from 2027-01-07
Land value is in points: hectares times soil rating. It stays within 5.00% for each tenant.
A point rents for 5.00 a year. A tenant with + pays that much more, and one with - less.
Rent adjustments are in multiples of 5.00.

HOLDINGS BEFORE
Albers: 2 blocks, 12.0000 ha, 600.00 points
    10.0000 ha  y1 (farmyard)
     2.0000 ha  f2
Brandt: 2 blocks, 12.0500 ha, 602.50 points
    10.0000 ha  y2 (farmyard)
     2.0500 ha  f1

EXCHANGE 1: a swap on 2027-10-01
  Parcel  From    To      Hectares  Points  Lease ends
  f2      Albers  Brandt    2.0000  100.00  2027-09-30
  f1      Brandt  Albers    2.0500  102.50  2027-09-30

  Tenant  Blocks  Rent a year
  Albers  2 -> 1       +15.00
  Brandt  2 -> 1       -15.00

HOLDINGS AFTER
Albers: 1 block, 12.0500 ha, 602.50 points
    12.0500 ha  y1 (farmyard), f1
Brandt: 1 block, 12.0000 ha, 600.00 points
    12.0000 ha  f2, y2 (farmyard)

SUMMARY
  Tenant  Blocks   Largest block, ha    Distance   Value  Rent a year
  Albers  2 -> 1  10.0000 -> 12.0500  0.3 -> 0.2  +0.42%       +15.00
  Brandt  2 -> 1  10.0000 -> 12.0000  0.3 -> 0.2  -0.41%       -15.00
  Total   4 -> 2                                                 0.00
Distance is the number of borders from the farmyard to the average hectare.
