// One tenant's side of an exchange. Whether a tenant would trade one lot for another depends on
// nobody else's land, so the search and the schedule try trades on one farm at a time.
import ./distances { Distances }
import ./exchange { Terms }
import ./fields { Fields, Tally }
import ./land { Land, ParcelId, Points, TenantId }

// The parcels that a tenant gives in one exchange, or those that they take.
pub data Lot { parcels: List<ParcelId>, value: Points }

pub fn Lot.of(land: Land, take parcels: List<ParcelId>) -> Lot {
  require not parcels.is_empty()

  Lot { value: parcels.sum(id => land.parcels[id].value()), parcels }
}

pub fn Lot.is_refused(self, terms: Terms, to: TenantId) -> Bool {
  not terms.refusals.is_empty() and @parcels.any(id => terms.refuses(id, to))
}

// How many blocks fewer a trade leaves, and how many borders nearer to the farmyard it brings the
// land. The borders are added up over fields of the farm's usual size, so that farms can be
// compared.
pub data Gain { blocks: Int = 0, nearness: F64 = 0.0 }

pub fn Gain.plus(self, other: Gain) -> Gain {
  Gain { blocks: @blocks + other.blocks, nearness: @nearness + other.nearness }
}

// Saving a block counts as much as bringing one field this many borders nearer. With blocks alone,
// fields gather wherever they happen to lie.
pub const borders_per_block = 4

pub fn Gain.merit(self) -> F64 { F64(@blocks * borders_per_block) + @nearness }

// A farm's area in square metres, and the sum of each square metre's distance from the farmyard.
pub data Spread { area: Int = 0, travel: Int = 0 }

pub fn Spread.plus(self, other: Spread) -> Spread {
  Spread { area: @area + other.area, travel: @travel + other.travel }
}

fn Spread.distance(self) -> F64 { F64(@travel) / F64(@area) }

// This is exact, since on a large farm two distances that differ can round to the same float.
fn Spread.is_further_than(self, other: Spread) -> Bool {
  i128(@travel) * i128(other.area) > i128(other.travel) * i128(@area)
}

// For a farm that began with `fields` parcels. It's none if the tenant is only taken further from
// the farmyard.
pub inline fn Gain.of(saved: Int, before: Spread, after: Spread, fields: Size) -> Gain? {
  if saved == 0 and after.is_further_than(before) { return none }
  Gain { blocks: saved, nearness: (before.distance() - after.distance()) * F64(fields) }
}

// What a farm's parcels add up to, or a change in that.
pub data Figures { value: Points, spread: Spread }

pub type Farm {
  tenant: TenantId,
  pub readonly distances: Distances,
  fields: Fields,
  pub readonly first_count: Size,
  pub readonly first_value: Points,
  value: Points,
  spread: Spread = Spread {},
}

pub fn Farm.new(land: Land, tenant: TenantId) -> Farm {
  var own = List<ParcelId>()
  for id, parcel in land.parcels {
    if parcel.tenant == tenant { own.push(id) }
  }

  value = own.sum(id => land.parcels[id].value())
  var farm = Farm {
    tenant,
    distances: Distances(land, tenant),
    fields: Fields(land),
    first_count: own.size,
    first_value: value,
    value,
  }

  farm.spread = farm.change_in_spread(land, [], own)
  farm.fields.trade(land, [], own)
  farm
}

fn Farm.can_afford(self, terms: Terms, gives: Lot, takes: Lot) -> Bool {
  terms.tolerates(@first_value, @value - gives.value + takes.value)
}

// Returns none if the trade breaks a rule, or if it only takes the tenant further from the
// farmyard. It leaves the farm as it was.
pub fn Farm.gain(edit self, land: Land, terms: Terms, gives: Lot, takes: Lot) -> Gain? {
  if not @can_afford(terms, gives, takes) or not @might_gain_access(land, gives, takes) {
    return none
  }

  if takes.is_refused(terms, @tenant) { return none }
  after = @fields.try_trade(land, gives.parcels, takes.parcels)
  saved = @fields.tally.blocks - after.blocks
  if saved < 0 or after.landlocked > 0 { return none }
  spread = @spread.plus(@change_in_spread(land, gives.parcels, takes.parcels))
  Gain.of(saved, @spread, spread, @first_count)
}

// No trade saves more blocks than the sum of this for the lot that's taken and the one that's
// given, if that one is in one piece.
pub fn Farm.most_saved(edit self, land: Land, lot: Lot) -> Int {
  blocks = @fields.tally.blocks
  if not @fields.has(lot.parcels[0]) {
    return blocks - @fields.try_trade(land, [], lot.parcels).blocks
  }

  // If giving the lot splits a block, the one that's taken may join it up again.
  max(blocks - @fields.try_trade(land, lot.parcels, []).blocks, 0)
}

// A quick test for a farm with many blocks that lack access. A trade can mend only those that have
// a parcel of `gives`, or that border one of `takes`.
fn Farm.might_gain_access(self, land: Land, gives: Lot, takes: Lot) -> Bool {
  left = @fields.tally.landlocked - gives.parcels.size
  left <= 0 or left <= takes.parcels.sum(id => land.neighbors[id].size)
}

pub fn Farm.tally(self) -> Tally { @fields.tally }

pub fn Farm.figures(self) -> Figures { Figures { value: @value, spread: @spread } }

pub fn Farm.change(self, land: Land, gives: Lot, takes: Lot) -> Figures {
  Figures {
    value: takes.value - gives.value,
    spread: @change_in_spread(land, gives.parcels, takes.parcels),
  }
}

// Makes the trade, whether or not it's a good one.
pub fn Farm.trade(edit self, land: Land, gives: Lot, takes: Lot) {
  @replay(land, gives, takes, @fields.try_trade(land, gives.parcels, takes.parcels))
}

// The same, but much quicker, where the caller knows the tally that it leaves. Replaying the lots
// the other way, with the earlier tally, undoes a trade.
pub fn Farm.replay(edit self, land: Land, gives: Lot, takes: Lot, after: Tally) {
  @fields.replay(gives.parcels, takes.parcels, after)
  @value += takes.value - gives.value
  @spread = @spread.plus(@change_in_spread(land, gives.parcels, takes.parcels))
}

fn Farm.change_in_spread(self, land: Land, gives: [ParcelId], takes: [ParcelId]) -> Spread {
  var spread = Spread {}
  for (ids, sign) in [(gives, -1), (takes, 1)] {
    for id in ids {
      area = sign * land.parcels[id].area.units
      spread.area += area
      spread.travel += area * @distances.to(id)
    }
  }

  spread
}
