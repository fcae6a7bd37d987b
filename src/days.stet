// The days on which one of the search's passes tries its circles.
import time
import ./farm { Gain }
import ./lots { OfferId }
import ./market { Market }
import ./outlook { Outlook, Prospect }
import ./schedule { Opening, Schedule }

pub trait Days {
  // The most that the tenant of the chain's last offer might gain by giving it for `takes`, or none
  // if they wouldn't on any of the days.
  best_gain(
    self,
    edit schedule: Schedule,
    market: Market,
    chain: [OfferId],
    takes: OfferId,
  ) -> Gain?

  // The latest of the days on which these offers could be exchanged in a circle.
  find_opening(self, edit schedule: Schedule, market: Market, ids: [OfferId]) -> Opening?
}

// Just the last day for a new exchange, by which the lease of everything on offer has ended.
pub data LastDay {}

pub LastDay is Days {
  inline fn best_gain(
    self,
    edit schedule: Schedule,
    market: Market,
    chain: [OfferId],
    takes: OfferId,
  ) -> Gain? {
    schedule.gain_on_last_day(market.offers[chain[chain.size - 1]], market.offers[takes])
  }

  fn find_opening(self, edit schedule: Schedule, market: Market, ids: [OfferId]) -> Opening? {
    schedule.find_opening(market.circle(ids), schedule.last_day, _ => true)
  }
}

// The last day and the eve of each agreed exchange. Those are too many to try every trade on, so
// the outlooks rule out most.
pub type Eves {
  soonest: List<time.Date>,  // by offer, the first day on which it could move
  outlooks: List<Outlook>,   // by tenant
}

pub fn Eves.new(edit schedule: Schedule, market: Market) -> Eves {
  var tradable = copy market.wanted
  for id, offer in market.offers { tradable[offer.tenant].push(id) }
  Eves {
    soonest: market.offers.map(offer => schedule.soonest(offer.lot.parcels)),
    outlooks: List.filled_by(
      tradable.size,
      tenant => schedule.outlook(tenant, market.offers, tradable[tenant]),
    ),
  }
}

pub Eves is Days {
  inline fn best_gain(
    self,
    edit schedule: Schedule,
    market: Market,
    chain: [OfferId],
    takes: OfferId,
  ) -> Gain? {
    soonest = max(@soonest_for(chain), @soonest[takes])
    @prospect(schedule, market, chain[chain.size - 1], takes).best_gain(schedule.terms, soonest)
  }

  fn find_opening(self, edit schedule: Schedule, market: Market, ids: [OfferId]) -> Opening? {
    prospects =
      List.filled_by(ids.size, at => @prospect(schedule, market, ids[at], ids[(at + 1) % ids.size]))
    circle = market.circle(ids)
    schedule.find_opening(circle, @soonest_for(ids), day => outlook.might_work(prospects, day))
  }
}

fn Eves.soonest_for(self, ids: [OfferId]) -> time.Date {
  var day = @soonest[ids[0]]
  for id in ids[1..] { day = max(day, @soonest[id]) }
  day
}

fn Eves.prospect(
  self,
  schedule: Schedule,
  market: Market,
  gives: OfferId,
  takes: OfferId,
) -> Prospect {
  from self

  (given, taken) = (market.offers[gives], market.offers[takes])
  change = schedule.histories[given.tenant].farm.change(schedule.land, given.lot, taken.lot)
  @outlooks[given.tenant].prospect(gives, takes, change)
}
