import ./helpers { plain_parcel, sketch, sketch_with }
import ./land { Parcel }

test "distance is to the tenant's nearest farmyard" {
  land = sketch_with("ABBBA/BBBBB", (id, edit parcel) => if id is 0 | 4 | 7 {
    parcel.tenure = :farmyard
  })

  expect Distances(land, 0).steps == [0, 1, 2, 1, 0, 1, 2, 3, 2, 1]
}

test "the average goes by area" {
  land = sketch_with("ABA", (id, edit parcel) => if id == 0 {
    parcel.tenure = :farmyard
  } else {
    parcel.area = 3
  })

  expect Distances(land, 0).average(land, [0, 2]) == 1.5
}

test "a parcel with no way to the farmyard is the furthest, and has no average" {
  yard = Parcel { ..plain_parcel(0, 0), tenure: :farmyard }
  land = Land(["A"], [yard, plain_parcel(1, 0), plain_parcel(2, 0)], [(0, 1)])
  expect Distances(land, 0).steps == [0, 1, 2] and Distances(land, 0).average(land, [0, 2]) is none
  expect Distances(sketch("AA"), 0).average(sketch("AA"), [0]) is none
}
