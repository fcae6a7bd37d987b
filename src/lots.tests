import ./helpers { day, sketch, sketch_with, terms }

fn groups_of(land: Land, kinds: Kinds, terms: Terms = terms(5)) -> List<List<ParcelId>> {
  find(land, terms, land.first_holders(), kinds).map(offer => offer.lot.parcels).sorted()
}

test "plain lots are parcels and whole blocks" {
  expect groups_of(sketch("AABA"), :plain) == [[0], [0, 1], [1], [2], [3]]
}

test "bundles are two neighbors, two blocks, or all that lacks access" {
  expect groups_of(sketch("AAABA"), :with_bundles).filter(group => group.size > 1)
    == [[0, 1], [0, 1, 2], [0, 1, 2, 4], [1, 2]]
  expect groups_of(sketch("aBaBaBA"), :with_bundles).has([0, 2, 4])
}

test "no lot has a parcel that's fixed, has moved, or is leased past the last day" {
  land = sketch_with("AAAA", (id, edit parcel) => match id {
    0 => parcel.tenure = :fixed
    1 => parcel.tenure = :leased(day("9999-12-31"))
    2 => parcel.tenure = :leased(day("2027-10-01"))
    else => {}
  })

  expect groups_of(land, :with_bundles) == [[2], [2, 3], [3]]
  expect groups_of(land, :with_bundles, Terms { ..terms(5), last_day: day("2027-10-01") }) == [[3]]
  expect find(land, terms(5), [0, 0, 0, 1], :with_bundles).map(offer => offer.lot.parcels) == [[2]]
}
