import ./helpers { sketch }

fn heads_of(picture: Str) -> List<ParcelId> {
  land = sketch(picture)
  find_heads(land, land.first_holders())
}

test "parcels that share a border and a tenant form a block" {
  expect heads_of("AABA") == [0, 0, 2, 3]
  expect heads_of("ABA/AAA") == [0, 1, 0, 0, 0, 0]
  expect heads_of("") == []
}

test "parcels that touch only at a corner are separate blocks" {
  land = sketch("AB/BA")
  expect count_blocks(land, land.first_holders(), heads_of("AB/BA")) == [2, 2, 0, 0, 0]
}

test "access leads over the tenant's own land, and never over a neighbor's" {
  land = sketch("aaABa")
  expect find_access(land, land.first_holders(), heads_of("aaABa"))
    == [true, true, true, true, false]
}
