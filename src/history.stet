// One tenant's trades in date order, and what they would save in another order.
import time
import ./exchange { Terms }
import ./farm { Farm, Gain, Lot }
import ./fields { Tally }
import ./land { Land, Points, TenantId }

// A place in the order of the exchanges. No two exchanges have the same turn.
pub data Slot { date: time.Date, turn: Int }

pub Slot is Ordered

// An exchange's position in `Schedule.bookings`, which stays the same when its slot changes.
pub type BookingId = Size

// The tenant's part in one exchange. In its present slot, it finds their farm with the tally
// `before`, and saves them `blocks_saved`. An agreed trade has `most_blocks`, which is how many it
// would leave them with the agreed trades alone. It must never leave them more.
pub data Trade {
  booking: BookingId,
  slot: Slot,
  gives: Lot,
  takes: Lot,
  before: Tally = Tally {},
  blocks_saved: Int = 0,
  most_blocks: Int? = none,
}

fn Trade.blocks_after(self) -> Int { @before.blocks - @blocks_saved }

// How many blocks fewer an exchange would save the tenant.
pub data Loss { booking: BookingId, blocks: Int }

// The farm has the first `done` trades carried out. It stays where it was last needed, since the
// next question is usually about a slot nearby.
pub type History {
  pub readonly farm: Farm,
  done: Size = 0,
  pub readonly trades: List<Trade> = [],
  last_value: Points,  // after all the trades
}

// The agreed trades have to be in order, and keep the rules by themselves.
pub fn History.new(land: Land, terms: Terms, tenant: TenantId, agreed: [Trade]) -> History {
  farm = Farm(land, tenant)
  var history = History { last_value: farm.first_value, farm }
  for trade in agreed { history.add(land, terms, trade) }
  for edit trade in history.trades { trade.most_blocks = trade.blocks_after() }
  history
}

// Whether one more trade would leave the tenant inside the tolerance in the end.
pub fn History.can_afford(self, terms: Terms, gives: Lot, takes: Lot) -> Bool {
  terms.tolerates(@farm.first_value, @last_value - gives.value + takes.value)
}

// What one more trade would gain after all the others, or none if it would break a rule.
pub inline fn History.gain_at_end(
  edit self,
  land: Land,
  terms: Terms,
  gives: Lot,
  takes: Lot,
) -> Gain? {
  if @done < @trades.size { @go_to(land, @trades.size) }
  @farm.gain(land, terms, gives, takes)
}

// What one more trade would gain in this slot, or none if it would break a rule there.
pub fn History.gain(
  edit self,
  land: Land,
  terms: Terms,
  slot: Slot,
  gives: Lot,
  takes: Lot,
) -> Gain? {
  @go_to(land, @count_before(slot))
  @farm.gain(land, terms, gives, takes)
}

// The blocks that such a trade would take off the savings of each later exchange, or none if it
// would make one of them break a rule.
pub fn History.losses(
  edit self,
  land: Land,
  terms: Terms,
  slot: Slot,
  gives: Lot,
  takes: Lot,
) -> List<Loss>? {
  start = @count_before(slot)

  // A block that the trade adds usually stays to the end, so a look there often saves the walk.
  if start + 1 < @trades.size {
    _ = try @saved_behind(land, terms, @trades.size - 1, gives, takes)
  }

  var losses = List<Loss>()
  for at in start..@trades.size {
    saved = try @saved_behind(land, terms, at, gives, takes)
    losses.push(Loss { booking: @trades[at].booking, blocks: @trades[at].blocks_saved - saved })
  }

  losses
}

pub fn History.go_to_end_of(edit self, land: Land, day: time.Date) {
  @go_to(land, @trades.partition_point(trade => trade.slot.date <= day))
}

pub fn History.most_saved(edit self, land: Land, lot: Lot) -> Int { @farm.most_saved(land, lot) }

pub fn History.count_before(self, slot: Slot) -> Size {
  @trades.partition_point(trade => trade.slot < slot)
}

// The tenant has to have a trade in this slot.
pub fn History.trade_in(self, slot: Slot) -> read Trade { @trades[@count_before(slot)] }

// The blocks that the trade in slot `from` would save in the earlier slot `to`, or none if it would
// break a rule there.
pub fn History.saved_if_moved(edit self, land: Land, terms: Terms, from: Slot, to: Slot) -> Int? {
  @go_to(land, @count_before(to))
  moved = @trades[@count_before(from)]
  @farm.gain(land, terms, moved.gives, moved.takes)?.blocks
}

// The same for the trade in `slot`, if the later trade in `from` were moved ahead of it.
pub fn History.saved_if_passed(
  edit self,
  land: Land,
  terms: Terms,
  slot: Slot,
  from: Slot,
) -> Int? {
  moved = copy @trades[@count_before(from)]
  @saved_behind(land, terms, @count_before(slot), moved.gives, moved.takes)
}

// The same for the trade at this position, if the tenant had already made this other one.
fn History.saved_behind(
  edit self,
  land: Land,
  terms: Terms,
  at: Size,
  gives: Lot,
  takes: Lot,
) -> Int? {
  @go_to(land, at)
  passed = @trades[at]
  @farm.trade(land, gives, takes)
  blocks = @farm.tally().blocks
  gain = @farm.gain(land, terms, passed.gives, passed.takes)
  @farm.replay(land, takes, gives, passed.before)
  saved = try gain?.blocks
  if passed.most_blocks is some(most) and blocks - saved > most { return none }
  saved
}

// The trade and those that come after it have to keep the rules.
pub fn History.add(edit self, land: Land, terms: Terms, take trade: Trade) {
  at = @count_before(trade.slot)
  @go_to(land, at)
  @last_value += trade.takes.value - trade.gives.value
  @trades.insert(at, trade)
  @recount(land, terms, at, @trades.size)
}

// Moves a trade to an earlier slot. It and those that it passes have to keep the rules.
pub fn History.move(edit self, land: Land, terms: Terms, from: Slot, to: Slot) {
  (old_at, new_at) = (@count_before(from), @count_before(to))
  @go_to(land, new_at)
  moved = @trades.remove(old_at)
  @trades.insert(new_at, Trade { ..moved, slot: to })
  @recount(land, terms, new_at, old_at + 1)
}

fn History.recount(edit self, land: Land, terms: Terms, start: Size, end: Size) {
  for at in start..end {
    @go_to(land, at)
    edit trade = @trades[at]
    gain = @farm.gain(land, terms, trade.gives, trade.takes) else panic("this order was tried")
    (trade.before, trade.blocks_saved) = (@farm.tally(), gain.blocks)
  }
}

fn History.go_to(edit self, land: Land, count: Size) {
  while @done < count {
    // A trade that keeps the rules leaves no block without access.
    trade = @trades[@done]
    @farm.replay(land, trade.gives, trade.takes, Tally { blocks: trade.blocks_after() })
    @done += 1
  }

  while @done > count {
    @done -= 1
    trade = @trades[@done]
    @farm.replay(land, trade.takes, trade.gives, trade.before)
  }
}
