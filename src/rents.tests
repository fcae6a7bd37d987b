import ./helpers { plain_parcel, sketch_with }
import ./land { Area }

test "a parcel's rent is rounded to the nearest cent" {
  parcel = Parcel { ..plain_parcel(0, 0), area: 0.5, soil: 1 }
  expect yearly_rent(parcel, 0.01) == 0.01
  expect yearly_rent(Parcel { ..parcel, area: 0.4999 }, 0.01) == 0
  expect yearly_rent(Parcel { ..parcel, area: 10_000_000, soil: 1000 }, 100_000)
    == 1_000_000_000_000_000
}

test "in a circle, those who gain value pay those who lose it" {
  areas: [Area; 3] = [1.0001, 1.3333, 2.5]
  land = sketch_with("ABC", (id, edit parcel) => parcel.area = areas[id])
  circle = [
    Transfer { parcel: 0, from: 0, to: 1 },
    Transfer { parcel: 1, from: 1, to: 2 },
    Transfer { parcel: 2, from: 2, to: 0 },
  ]

  // The three rents are 350.04, 466.66 and 875.00.
  expect adjustments(land, circle, 7) == [524.96, -116.62, -408.34, 0, 0]
}
