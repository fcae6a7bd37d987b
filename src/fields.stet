// The parcels that one tenant holds, and what taking or giving one does to their blocks.
//
// The search asks that millions of times, so it mustn't take a walk over a whole block, which may
// have thousands of parcels. Whether two parcels are in one block is found by flooding from both at
// once, until the floods meet or the smaller block is full.
import ./land { Land, ParcelId }

// A number of blocks and how many of them have no road, or a change in those.
pub data Tally { blocks: Int = 0, landlocked: Int = 0 }

fn Tally.plus(self, other: Tally) -> Tally {
  Tally { blocks: @blocks + other.blocks, landlocked: @landlocked + other.landlocked }
}

fn Tally.minus(self, other: Tally) -> Tally {
  Tally { blocks: @blocks - other.blocks, landlocked: @landlocked - other.landlocked }
}

// Between calls, every parcel is either `foreign` or `held`. The others say which flood has it.
type Mark = foreign | held | known | rival

// The first `done` of the parcels have had their neighbors looked at.
type Flood { mark: Mark, parcels: List<ParcelId> = [], done: Size = 0, has_road: Bool = false }

pub type Fields {
  marks: List<Mark>,  // by parcel
  pub readonly tally: Tally = Tally {},

  // The rest is scratch space, which is empty between calls.
  known: Flood = Flood { mark: :known },
  rival: Flood = Flood { mark: :rival },
  visited: List<ParcelId> = [],
}

// The tenant starts with nothing.
pub fn Fields.new(land: Land) -> Fields {
  Fields { marks: List.filled(land.parcels.size, Mark.foreign) }
}

pub fn Fields.has(self, id: ParcelId) -> Bool { @marks[id] is :held }

// The tally that the trade would leave. The fields stay as they were.
pub inline fn Fields.try_trade(
  edit self,
  land: Land,
  gives: [ParcelId],
  takes: [ParcelId],
) -> Tally {
  before = @tally
  @trade(land, gives, takes)
  after = @tally
  @replay(takes, gives, before)
  after
}

// Makes a trade at once, where the caller already knows the tally that it leaves.
pub fn Fields.replay(edit self, gives: [ParcelId], takes: [ParcelId], after: Tally) {
  for id in gives { @marks[id] = :foreign }
  for id in takes { @marks[id] = :held }
  @tally = after
}

// The tenant has to hold all of `gives`, and none of `takes`.
pub fn Fields.trade(edit self, land: Land, gives: [ParcelId], takes: [ParcelId]) {
  for id in takes {
    change = @change_if_taken(land, id, all_have_access: @tally.landlocked == 0)
    @tally = @tally.plus(change)
    @marks[id] = :held
  }

  for id in gives {
    @marks[id] = :foreign
    change = @change_if_taken(land, id, all_have_access: false)
    @tally = @tally.minus(change)
  }
}

// The parcel would make one block of all those that it borders. `all_have_access` saves a search
// where the caller knows that each of them has a road.
fn Fields.change_if_taken(edit self, land: Land, id: ParcelId, all_have_access: Bool) -> Tally {
  var joined = Tally {}
  for next in land.neighbors[id] {
    if not @has(next) { continue }
    if @known.parcels.is_empty() {
      @known.add(land, next, edit @marks)
    } else {
      joined = joined.plus(@race(land, next))
    }
  }

  // The block that's left may be huge, so it's searched for a road only if the rest bring one.
  // Otherwise the new block has access just if that one had.
  brings_road = land.parcels[id].has_road or joined.landlocked < joined.blocks
  var change = Tally {}.minus(joined)
  if @known.parcels.is_empty() {
    change = Tally { blocks: 1, landlocked: Int(not brings_road) }
  } else if brings_road and not all_have_access and not @known.finds_road(land, edit @marks) {
    change.landlocked -= 1
  }

  @known.drain(edit @visited)
  for each in @visited { @marks[each] = :held }
  @visited.clear()
  change
}

// Floods from `start` and goes on with the known flood, by turns. If one is full before they meet,
// the result counts its block. The known flood then has the parcels that weren't counted.
fn Fields.race(edit self, land: Land, start: ParcelId) -> Tally {
  @rival.add(land, start, edit @marks)
  while not @known.is_full() and not @rival.is_full() {
    have_met = if @rival.done <= @known.done {
      @rival.step(land, edit @marks)
    } else {
      @known.step(land, edit @marks)
    }

    if have_met {
      @adopt_rival(land)
      return Tally {}
    }
  }

  edit full = if @rival.is_full() { @rival } else { @known }
  block = Tally { blocks: 1, landlocked: Int(not full.has_road) }
  full.drain(edit @visited)
  @adopt_rival(land)
  block
}

fn Fields.adopt_rival(edit self, land: Land) {
  for id in @rival.parcels { @known.add(land, id, edit @marks) }
  @rival.clear()
}

fn Flood.is_full(self) -> Bool { @done == @parcels.size }

fn Flood.add(edit self, land: Land, id: ParcelId, edit marks: List<Mark>) {
  marks[id] = @mark
  @parcels.push(id)
  @has_road = @has_road or land.parcels[id].has_road
}

// Spreads from one more parcel, and returns whether that borders the other flood.
fn Flood.step(edit self, land: Land, edit marks: List<Mark>) -> Bool {
  var have_met = false
  for next in land.neighbors[@parcels[@done]] {
    match marks[next] {
      :foreign => {}
      :held => @add(land, next, edit marks)
      :known | :rival => have_met = have_met or marks[next] != @mark
    }
  }

  @done += 1
  have_met
}

fn Flood.finds_road(edit self, land: Land, edit marks: List<Mark>) -> Bool {
  while not @has_road and not @is_full() { _ = @step(land, edit marks) }
  @has_road
}

fn Flood.drain(edit self, edit visited: List<ParcelId>) {
  visited.extend(@parcels)
  @clear()
}

fn Flood.clear(edit self) {
  @parcels.clear()
  (@done, @has_road) = (0, false)
}
