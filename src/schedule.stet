// Gives each circle a date. The search finds circles in order of merit, and one may rely on another
// that was found before it, as when it adds to a field that the other brings in.
import time
import ./exchange { Exchange, Terms, Transfer }
import ./farm { Farm, Lot }
import ./land { Land }
import ./plan { Plan }
import ./search { Circle, CircleSize }

// One tenant's part in a circle. If it saved that tenant a block, it has to in any new order too.
data Trade { gives: read Lot, takes: read Lot, saves_block: Bool }

// A tenant's trades in date order, and the farm after all of them.
type History { farm: Farm, trades: List<(time.Date, Trade)> = [] }

pub fn propose(land: Land, terms: Terms, max_size: CircleSize) -> Plan {
  var plan = Plan(land, terms)
  for exchange in date_circles(land, terms, search.find_circles(land, terms, max_size)) {
    plan.add(exchange) catch breach { panic("a proposed exchange broke a rule: {breach}") }
  }

  plan
}

// The circles have to keep the rules in the order given. The result is in date order.
fn date_circles(land: Land, terms: Terms, circles: [Circle]) -> List<Exchange> {
  var histories = List.filled_by(land.tenants.size, tenant => History { farm: Farm(land, tenant) })
  var exchanges = List<Exchange>()
  for circle in circles {
    var transfers = List<Transfer>(), trades = List<Trade>(), waits_until = terms.first_day
    for at, gives in circle.lots {
      takes = circle.taken_for(at)
      for parcel in takes.parcels {
        transfers.push(Transfer { parcel, from: takes.tenant, to: gives.tenant })
      }

      edit history = histories[gives.tenant]
      gain = history.farm.gain(land, terms, gives, takes) else panic("the search made this trade")
      trade = Trade { gives, takes, saves_block: gain.blocks > 0 }
      waits_until = max(waits_until, history.earliest_date(land, terms, trade))
      trades.push(trade)
    }

    date = max(waits_until, exchange.leases_allow(land, transfers))
    for trade in trades { histories[trade.gives.tenant].insert(land, date, trade) }
    exchanges.push(Exchange { date, transfers })
  }

  // The sort is stable, so that the exchanges of one day are in the order of the histories.
  exchanges.sorted_by(each => each.date)
}

// Moves a new trade back past the tenant's others, for as long as both still work the other way
// round. Returns the date of the one that stops it, and leaves the farm as it was.
fn History.earliest_date(edit self, land: Land, terms: Terms, trade: Trade) -> time.Date {
  var earliest = terms.first_day, at = @trades.size
  while at > 0 {
    at -= 1
    (date, other) = @trades[at]
    @farm.trade(land, other.takes, other.gives)
    if not works_in_order(edit @farm, land, terms, trade, other) {
      earliest = date
      break
    }
  }

  for (_, undone) in @trades[at..] { @farm.trade(land, undone.gives, undone.takes) }
  earliest
}

fn works_in_order(edit farm: Farm, land: Land, terms: Terms, first: Trade, second: Trade) -> Bool {
  if not works(edit farm, land, terms, first) { return false }
  farm.trade(land, first.gives, first.takes)
  second_works = works(edit farm, land, terms, second)
  farm.trade(land, first.takes, first.gives)
  second_works
}

fn works(edit farm: Farm, land: Land, terms: Terms, trade: Trade) -> Bool {
  farm.gain(land, terms, trade.gives, trade.takes) is some(gain)
    and (gain.blocks > 0 or not trade.saves_block)
}

fn History.insert(edit self, land: Land, date: time.Date, trade: Trade) {
  from trade

  @farm.trade(land, trade.gives, trade.takes)
  @trades.insert(@trades.partition_point(((other, _)) => other <= date), (date, trade))
}
