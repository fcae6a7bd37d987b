// Gives each circle a date. The search finds circles in order of merit, and one may rely on another
// that was found before it, as when it adds to a field that the other brings in. So each starts
// behind those, and is brought forward as far as the rules allow.
import time
import ./exchange { Exchange, Terms, Transfer }
import ./farm { Gain, Lot }
import ./history { History, Slot, Trade }
import ./land { Land, TenantId }

// Each lot's tenant gives it up and takes the next lot, and the last tenant takes the first.
pub data Circle { lots: List<Lot> }

pub fn Circle.taken_for(self, at: Size) -> read Lot { @lots[(at + 1) % @lots.size] }

// A circle's place in the schedule. `soonest` is the first day that its leases and the terms allow.
data Booking { tenants: List<TenantId>, transfers: List<Transfer>, soonest: time.Date, slot: Slot }

// Every circle keeps the rules in its slot, at each stage of the work.
pub type Schedule {
  land: read Land,
  terms: Terms,
  pub readonly histories: List<History>,  // by tenant
  bookings: List<Booking> = [],           // by circle
  next_turn: Int = 0,
}

pub fn Schedule.new(land: Land, terms: Terms) -> Schedule {
  histories = List.filled_by(land.tenants.size, tenant => History(land, tenant))
  Schedule { land, terms, histories }
}

// What the tenant of `gives` would gain by a trade that came after all their others.
pub fn Schedule.gain(edit self, gives: Lot, takes: Lot) -> Gain? {
  @histories[gives.tenant].gain(@land, @terms, gives, takes)
}

// The circle has to keep the rules behind all the others.
pub fn Schedule.add(edit self, circle: Circle) {
  @add_last(circle)
  _ = @bring_forward(@bookings.size - 1)
}

// Leaves no circle that could come sooner by itself.
pub fn Schedule.settle(edit self) {
  // One move can clear the way for another. Dates only get earlier, so this ends.
  while @bring_each_forward() {}
}

// In date order.
pub fn Schedule.exchanges(self) -> List<Exchange> {
  @bookings
    .sorted_by(booking => booking.slot)
    .map(booking => Exchange { date: booking.slot.date, transfers: booking.transfers })
}

// The slot that's after all the exchanges that this day has so far.
fn Schedule.end_of(self, date: time.Date) -> Slot { Slot { date, turn: @next_turn } }

// Books a circle behind every other one of its tenants.
fn Schedule.add_last(edit self, circle: Circle) {
  var transfers = List<Transfer>()
  for at, gives in circle.lots {
    takes = circle.taken_for(at)
    for parcel in takes.parcels {
      transfers.push(Transfer { parcel, from: takes.tenant, to: gives.tenant })
    }
  }

  tenants = circle.lots.map(lot => lot.tenant)
  soonest = max(@terms.first_day, exchange.leases_allow(@land, transfers))
  var date = soonest
  for tenant in tenants {
    if @histories[tenant].trades.last() is some(last) { date = max(date, last.slot.date) }
  }

  slot = @end_of(date)
  for at, gives in circle.lots {
    trade = Trade { circle: @bookings.size, slot, gives, takes: circle.taken_for(at) }
    @histories[gives.tenant].push(@land, @terms, trade)
  }

  @bookings.push(Booking { tenants, transfers, soonest, slot })
  @next_turn += 1
}

// Returns whether any circle moved.
fn Schedule.bring_each_forward(edit self) -> Bool {
  var has_moved = false
  for id in List.filled_by(@bookings.size, id => Size(id)).sorted_by(id => @bookings[id].slot) {
    if @bring_forward(id) { has_moved = true }
  }

  has_moved
}

// Returns whether the circle moved.
fn Schedule.bring_forward(edit self, id: Size) -> Bool {
  booking = copy @bookings[id]
  slot = @end_of(@earliest_date(booking))
  if slot.date == booking.slot.date { return false }
  for tenant in booking.tenants { @histories[tenant].move(@land, @terms, booking.slot, slot) }
  @bookings[id].slot = slot
  @next_turn += 1
  true
}

// The first day to whose end the circle could be moved alone, or else the date that it has.
fn Schedule.earliest_date(edit self, booking: Booking) -> time.Date {
  var earliest = booking.slot.date, day = booking.slot.date
  if day == booking.soonest { return day }
  for id in reverse @circles_to_pass(booking) {
    other = copy @bookings[id]

    // A circle that doesn't work on one day may still work on an earlier one.
    if other.slot.date < day {
      day = other.slot.date
      if @works_on(booking, day) { earliest = day }
    }

    // But what it does to a circle that it passes is the same however far ahead it goes.
    if not @can_pass(booking, other) { return earliest }
  }

  if @works_on(booking, booking.soonest) { booking.soonest } else { earliest }
}

// The circles of the same tenants that lie between the soonest day and this circle, in order.
fn Schedule.circles_to_pass(self, booking: Booking) -> List<Size> {
  var ids = Set<Size>()
  for tenant in booking.tenants {
    history = @histories[tenant]
    start = history.count_before(@end_of(booking.soonest))
    for trade in history.trades[start..history.count_before(booking.slot)] { ids.add(trade.circle) }
  }

  ids.keys().sorted_by(id => @bookings[id].slot)
}

// Whether the circle itself would keep the rules at the end of an earlier day.
fn Schedule.works_on(edit self, booking: Booking, day: time.Date) -> Bool {
  slot = @end_of(day)
  var saved = 0
  for tenant in booking.tenants {
    saved += @histories[tenant].saved_if_moved(@land, @terms, booking.slot, slot) else return false
  }

  saved > 0
}

// Whether `other` would still keep the rules if `booking` were moved ahead of it.
fn Schedule.can_pass(edit self, booking: Booking, other: Booking) -> Bool {
  var saved = 0
  for tenant in other.tenants {
    edit history = @histories[tenant]
    saved += if booking.tenants.has(tenant) {
      history.saved_if_passed(@land, @terms, other.slot, booking.slot) else return false
    } else {
      history.trade_in(other.slot).blocks_saved
    }
  }

  saved > 0
}
