import random
import ./blocks
import ./helpers { random_land, sketch, sketch_with, terms }

fn first_gain(land: Land, gives: List<ParcelId>, takes: List<ParcelId>) -> Gain? {
  var farm = Farm(land, 0)
  farm.gain(land, terms(5), Lot.of(land, gives), Lot.of(land, takes))
}

test "a field that bridges two blocks, in return for a stray one, saves two blocks" {
  expect first_gain(sketch("ABABA"), [4], [1]) == Gain { blocks: 2 }
}

test "with as many blocks as before, a tenant moves only toward the farmyard" {
  land = sketch_with("ABBAB", (id, edit parcel) => if id == 0 { parcel.tenure = :farmyard })
  expect first_gain(land, [3], [2]) == Gain { nearness: 1.0 }
  expect first_gain(land, [3], [4]) is none
}

test "one trade can give access to a block on every side of a field, and be rid of one more" {
  land = sketch("CaCCa/aBaCC/CaCCC")
  expect first_gain(land, [4], [6]) == Gain { blocks: 4 }
}

test "a farm's local survey agrees with counting the whole map, trade after trade" (seed: u64) {
  land = random_land(seed)
  var rng = random.new(seed), holders = land.first_holders(), farm = Farm(land, 0)
  for _ in 0..20 {
    var ids = List.filled_by(holders.size, id => ParcelId(id))
    rng.shuffle(edit ids)
    own = ids.filter(id => holders[id] == 0)
    others = ids.filter(id => holders[id] != 0)
    if own.is_empty() or others.is_empty() { return }
    gives = Lot.of(land, own.first_items(1 + rng.below(2)))
    takes = Lot.of(land, others.first_items(1 + rng.below(2)))

    blocks_before = blocks.count_blocks(land, holders, blocks.find_heads(land, holders))[0]
    for id in gives.parcels { holders[id] = 1 }
    for id in takes.parcels { holders[id] = 0 }
    heads = blocks.find_heads(land, holders)
    saved = blocks_before - blocks.count_blocks(land, holders, heads)[0]
    access = blocks.find_access(land, holders, heads)
    is_landlocked = ids.any(id => holders[id] == 0 and not access[id])
    value = ids.filter(id => holders[id] == 0).sum(id => land.parcels[id].value())
    is_allowed = saved >= 0 and not is_landlocked and terms(50).tolerates(farm.first_value, value)

    match farm.gain(land, terms(50), gives, takes) {
      some(gain) => expect is_allowed and gain.blocks == saved
      none => expect not is_allowed or saved == 0
    }

    farm.trade(land, gives, takes)
    expect ids.all(id => farm.fields.has(id) == (holders[id] == 0)) and farm.value == value
    expect (farm.fields.tally.landlocked > 0) == is_landlocked
  }
}
