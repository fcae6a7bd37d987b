import ./helpers { sketch_with }

test "a reason names the tenant or the parcel that's concerned" {
  land = sketch_with("ABCD", (id, edit parcel) => match id {
    2 => parcel.tenure = :fixed
    3 => parcel.tenure = :farmyard
    else => {}
  })

  transfer = Transfer { parcel: 1, from: 2, to: 0 }
  reasons: List<(Breach, Text)> = [
    (:parcel_not_free(1), "parcel p1 is leased to the end of 2027-09-30"),
    (:parcel_not_free(2), "parcel p2 is fixed"),
    (:parcel_not_free(3), "parcel p3 is a farmyard"),
    (:refused(transfer), "parcel p1 is refused for A"),
    (:moves_twice(1), "parcel p1 would move twice"),
    (:wrong_giver(transfer), "parcel p1 is farmed by B, not by C"),
    (:wrong_taker(Transfer { ..transfer, from: 1, to: 1 }), "parcel p1 wouldn't get a new tenant"),
    (:one_sided(1), "B wouldn't both give and take land"),
    (:more_blocks(2), "C would have more blocks"),
    (:more_blocks_than_agreed(2), "C would have more blocks than agreed"),
    (:no_access(1, 0), "B would have no access to parcel p0"),
    (:value_outside_tolerance(3), "the value of D's land would be outside the tolerance"),
    (:saves_no_block, "it would save nobody a block"),
    (:further_from_farmyard(1), "B would be further from the farmyard without saving a block"),
  ]

  for (breach, reason) in reasons { expect breach.reason(land) == reason }
}
