// Keeps all the exchanges in date order. The agreed ones are there from the start and never move,
// so they lead their days.
//
// The search adds circles in order of merit, and one may rely on another that was found before it,
// as when it adds to a field that the other brings in. So each starts behind those, and is brought
// forward as far as the rules allow.
import time
import ./exchange { Exchange, Terms, Transfer }
import ./farm { Gain, Lot }
import ./history { BookingId, History, Slot, Trade }
import ./land { Land, ParcelId, TenantId }
import ./lots { Offer, OfferId }
import ./outlook { Outlook }

// Each tenant gives their own offer and takes the next, and the last tenant takes the first.
pub data Circle { offers: List<Offer> }

fn Circle.taken_for(self, at: Size) -> read Offer { @offers[(at + 1) % @offers.size] }

fn Circle.transfers(self) -> List<Transfer> {
  var transfers = List<Transfer>()
  for at, gives in @offers {
    takes = @taken_for(at)
    for parcel in takes.lot.parcels {
      transfers.push(Transfer { parcel, from: takes.tenant, to: gives.tenant })
    }
  }

  transfers
}

// An exchange and its place in the schedule. `soonest` is the first day that its leases and the
// terms allow, or the day that was agreed.
data Booking {
  tenants: List<TenantId>,
  transfers: List<Transfer>,
  is_agreed: Bool,
  soonest: time.Date,
  slot: Slot,
}

fn Booking.new(booked: Exchange, turn: Int, soonest: time.Date) -> Booking {
  Booking {
    tenants: booked.participants(),
    transfers: booked.transfers,
    is_agreed: booked.is_agreed,
    soonest,
    slot: Slot { date: booked.date, turn },
  }
}

fn Booking.trade_of(self, land: Land, id: BookingId, tenant: TenantId) -> Trade {
  gives = @transfers.filter(each => each.from == tenant).map(each => each.parcel)
  takes = @transfers.filter(each => each.to == tenant).map(each => each.parcel)
  Trade { booking: id, slot: @slot, gives: Lot.of(land, gives), takes: Lot.of(land, takes) }
}

fn Booking.hand_over(self, edit holders: List<TenantId>) {
  for transfer in @transfers { holders[transfer.parcel] = transfer.to }
}

const end_of_calendar = time.Date { year: 9999, month: 12, day: 31 }

// A day at whose end a new circle could be added, and what it would gain there.
pub data Opening { day: time.Date, gain: Gain }

// Every exchange keeps the rules in its slot, at each stage of the work.
pub type Schedule {
  pub readonly land: read Land,
  pub readonly terms: Terms,
  pub readonly last_day: time.Date,       // for a new exchange
  eves: List<List<time.Date>>,            // by tenant, the day before each agreed exchange
  pub readonly histories: List<History>,  // by tenant
  pub readonly holders: List<TenantId>,   // by parcel, after all the exchanges
  bookings: List<Booking>,
  next_turn: Int,
}

// The agreed exchanges have to be in order, and keep the rules by themselves.
pub fn Schedule.new(land: Land, terms: Terms, agreed: [Exchange]) -> Schedule {
  bookings =
    List.filled_by(agreed.size, at => Booking(agreed[at], turn: at, soonest: agreed[at].date))
  var holders = land.first_holders(), trades = List.filled(land.tenants.size, List<Trade>())
  for id, booking in bookings {
    booking.hand_over(edit holders)
    for tenant in booking.tenants { trades[tenant].push(booking.trade_of(land, id, tenant)) }
  }

  Schedule {
    land,
    terms,
    last_day: terms.last_day else end_of_calendar,
    eves: trades.map(own => own.filter_map(trade => trade.slot.date.plus_days(-1))),
    histories: List.filled_by(trades.size, tenant => History(land, terms, tenant, trades[tenant])),
    holders,
    next_turn: bookings.size,
    bookings,
  }
}

// Whether none of the offer's parcels is in an exchange yet.
pub fn Schedule.is_open(self, offer: Offer) -> Bool {
  offer.lot.parcels.all(id => @holders[id] == offer.tenant)
}

// What the tenant of `gives` would gain by a trade on the last day, or none if it would itself
// break a rule.
pub inline fn Schedule.gain_on_last_day(edit self, gives: Offer, takes: Offer) -> Gain? {
  // This is the search's inner loop, so it takes a short cut where no trade can be later.
  if @eves[gives.tenant].is_empty() {
    return @histories[gives.tenant].gain_at_end(@land, @terms, gives.lot, takes.lot)
  }

  slot = @end_of(@last_day)
  @histories[gives.tenant].gain(@land, @terms, slot, gives.lot, takes.lot)
}

pub fn Schedule.outlook(edit self, tenant: TenantId, offers: [Offer], ids: [OfferId]) -> Outlook {
  Outlook(@land, @terms, edit @histories[tenant], offers, ids)
}

// The latest day from `soonest` on when the circle could be added, among the last day and the eves
// of its own tenants' agreed exchanges. A day is tried only if it `might_work`.
pub fn Schedule.find_opening(
  edit self,
  circle: Circle,
  soonest: time.Date,
  might_work: fn(time.Date) -> Bool,
) -> Opening? {
  var day = @last_day
  while day >= soonest {
    if might_work(day) and @total_gain(circle, day) is some(gain) {
      // A later exchange that it spoils from here, it would spoil from any earlier day too.
      return if @spoils_another(circle, day) { none } else { Opening { day, gain } }
    }

    day = try circle.offers.filter_map(offer => @eve_before(offer.tenant, day)).max()
  }

  none
}

// An eve that's before the first day is too early for any new exchange.
pub fn Schedule.has_eve_to_try(self) -> Bool {
  @eves.any(own => own.any(eve => eve >= @terms.first_day))
}

fn Schedule.eve_before(self, tenant: TenantId, day: time.Date) -> time.Date? {
  eves = @eves[tenant]
  eves[..eves.partition_point(eve => eve < day)].last()
}

// The first day that the terms and these parcels' leases allow.
pub fn Schedule.soonest(self, parcels: [ParcelId]) -> time.Date {
  max(@terms.first_day, exchange.leases_allow(@land, parcels))
}

// What a circle would gain at the end of this day, or none if it would itself break a rule.
fn Schedule.total_gain(edit self, circle: Circle, day: time.Date) -> Gain? {
  slot = @end_of(day)
  var total = Gain {}
  for at, gives in circle.offers {
    edit history = @histories[gives.tenant]
    total = total.plus(try history.gain(@land, @terms, slot, gives.lot, circle.taken_for(at).lot))
  }

  if total.blocks == 0 { none } else { total }
}

// Whether a circle at the end of this day would make a later exchange break a rule. That includes
// the rule that each saves somebody a block.
fn Schedule.spoils_another(edit self, circle: Circle, day: time.Date) -> Bool {
  slot = @end_of(day)
  var lost = Map<BookingId, Int>()
  for at, gives in circle.offers {
    edit history = @histories[gives.tenant]
    losses =
      history.losses(@land, @terms, slot, gives.lot, circle.taken_for(at).lot) else return true
    for loss in losses { lost.get_or_insert(loss.booking, 0) += loss.blocks }
  }

  lost.any((id, blocks) => blocks >= @blocks_saved(@bookings[id]))
}

fn Schedule.blocks_saved(self, booking: Booking) -> Int {
  booking.tenants.sum(tenant => @histories[tenant].trade_in(booking.slot).blocks_saved)
}

// Books a circle that has an opening on this day, and brings it forward.
pub fn Schedule.add(edit self, circle: Circle, day: time.Date) {
  transfers = circle.transfers()
  soonest = @soonest(transfers.map(transfer => transfer.parcel))

  // It starts just behind the other exchanges that its tenants have by then.
  var date = soonest
  for offer in circle.offers {
    if @last_trade_by(offer.tenant, day) is some(last) { date = max(date, last) }
  }

  id = @bookings.size
  booking = Booking(Exchange { date, transfers }, @next_turn, soonest)
  booking.hand_over(edit @holders)
  for tenant in booking.tenants {
    @histories[tenant].add(@land, @terms, booking.trade_of(@land, id, tenant))
  }

  @bookings.push(booking)
  @next_turn += 1
  _ = @bring_forward(id)
}

// Leaves no new exchange that could come sooner by itself.
pub fn Schedule.settle(edit self) {
  // One move can clear the way for another. Dates only get earlier, so this ends.
  while @bring_each_forward() {}
}

// In date order.
pub fn Schedule.new_exchanges(self) -> List<Exchange> {
  @bookings
    .filter(booking => not booking.is_agreed)
    .sorted_by(booking => booking.slot)
    .map(booking => Exchange { date: booking.slot.date, transfers: booking.transfers })
}

// The slot that's after all the exchanges that this day has so far.
fn Schedule.end_of(self, date: time.Date) -> Slot { Slot { date, turn: @next_turn } }

// The date of the tenant's last trade on or before this day.
fn Schedule.last_trade_by(self, tenant: TenantId, day: time.Date) -> time.Date? {
  history = @histories[tenant]
  history.trades[..history.count_before(@end_of(day))].last()?.slot.date
}

// Returns whether any exchange moved.
fn Schedule.bring_each_forward(edit self) -> Bool {
  var has_moved = false
  for id in List
      .filled_by(@bookings.size, id => BookingId(id))
      .sorted_by(id => @bookings[id].slot) {
    if @bring_forward(id) { has_moved = true }
  }

  has_moved
}

// Returns whether the exchange moved.
fn Schedule.bring_forward(edit self, id: BookingId) -> Bool {
  booking = copy @bookings[id]
  slot = @end_of(@earliest_date(booking))
  if slot.date == booking.slot.date { return false }
  for tenant in booking.tenants { @histories[tenant].move(@land, @terms, booking.slot, slot) }
  @bookings[id].slot = slot
  @next_turn += 1
  true
}

// The first day to whose end the exchange could be moved alone, or else the date that it has.
fn Schedule.earliest_date(edit self, booking: Booking) -> time.Date {
  var earliest = booking.slot.date, day = booking.slot.date
  if day == booking.soonest { return day }
  for id in reverse @bookings_to_pass(booking) {
    other = copy @bookings[id]

    // An exchange that doesn't work on one day may still work on an earlier one.
    if other.slot.date < day {
      day = other.slot.date
      if @works_on(booking, day) { earliest = day }
    }

    // But what it does to another that it passes is the same however far ahead it goes.
    if not @can_pass(booking, other) { return earliest }
  }

  if @works_on(booking, booking.soonest) { booking.soonest } else { earliest }
}

// The exchanges of the same tenants that lie between the soonest day and this one, in order.
fn Schedule.bookings_to_pass(self, booking: Booking) -> List<BookingId> {
  var ids = Set<BookingId>()
  for tenant in booking.tenants {
    history = @histories[tenant]
    start = history.count_before(@end_of(booking.soonest))
    for trade in history.trades[start..history.count_before(booking.slot)] {
      ids.add(trade.booking)
    }
  }

  ids.keys().sorted_by(id => @bookings[id].slot)
}

// Whether the exchange itself would keep the rules at the end of an earlier day.
fn Schedule.works_on(edit self, booking: Booking, day: time.Date) -> Bool {
  slot = @end_of(day)
  var saved = 0
  for tenant in booking.tenants {
    saved += @histories[tenant].saved_if_moved(@land, @terms, booking.slot, slot) else return false
  }

  saved > 0
}

// Whether `other` would still keep the rules if `booking` were moved ahead of it.
fn Schedule.can_pass(edit self, booking: Booking, other: Booking) -> Bool {
  var saved = 0
  for tenant in other.tenants {
    edit history = @histories[tenant]
    saved += if booking.tenants.has(tenant) {
      history.saved_if_passed(@land, @terms, other.slot, booking.slot) else return false
    } else {
      history.trade_in(other.slot).blocks_saved
    }
  }

  saved > 0
}
