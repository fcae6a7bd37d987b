// The most that a tenant could gain by a trade, on each day.
//
// Trying every pair of lots on every day would take minutes. So each lot is tried on each day by
// itself, and most pairs are ruled out just by adding up what their two lots can save.
import time
import ./exchange { Terms }
import ./farm { Figures, Gain }
import ./history { History }
import ./land { Land, Points }
import ./lots { Offer, OfferId }

// The farm as it stands from the end of one day until its next trade.
data Stage { from: time.Date, figures: Figures }

// It knows nothing of the trades that are added after it's made.
pub type Outlook {
  first_value: Points,
  first_count: Size,
  stages: List<Stage> = [],                     // with the latest first
  most_saved: Map<OfferId, List<i32>> = Map(),  // by offer, and then by stage
  apart: List<i32> = [],                        // the same, for a lot that never borders the farm
}

// `ids` has the tenant's own offers, and those that border the farm on any day.
pub fn Outlook.new(
  land: Land,
  terms: Terms,
  edit history: History,
  offers: [Offer],
  ids: [OfferId],
) -> Outlook {
  var days: List<time.Date> = [terms.first_day]
  days.extend(history.trades.map(trade => max(trade.slot.date, terms.first_day)))
  days.dedup()

  var outlook = Outlook {
    first_value: history.farm.first_value,
    first_count: history.farm.first_count,
    most_saved: Map.of(ids, id => (id, List<i32>())),
  }

  for from in reverse days {
    history.go_to_end_of(land, from)
    outlook.stages.push(Stage { from, figures: history.farm.figures() })
    outlook.apart.push(-1)
    for id, edit saved in outlook.most_saved {
      saved.push(i32(history.most_saved(land, offers[id].lot)))
    }
  }

  outlook
}

// The outlook for one trade.
pub type Prospect { outlook: read Outlook, given: [i32], taken: [i32], change: Figures }

pub fn Outlook.prospect(self, gives: OfferId, takes: OfferId, change: Figures) -> Prospect {
  Prospect {
    outlook: self,
    given: @most_saved.get(gives) else panic("an outlook has all of its tenant's offers"),
    taken: @most_saved.get(takes) else @apart,
    change,
  }
}

// Whether a circle of these trades might keep the rules at the end of this day.
pub fn might_work(prospects: [Prospect], day: time.Date) -> Bool {
  var saved = 0
  for each in prospects { saved += each.gain_on(day)?.blocks else return false }

  saved > 0
}

// The gain with the most blocks on any day from `soonest` on.
pub fn Prospect.best_gain(self, terms: Terms, soonest: time.Date) -> Gain? {
  var best: Gain? = none
  for at, stage in @outlook.stages[..@outlook.stage_on(soonest) + 1] {
    // Made on an earlier day, the trade would leave the farm outside the tolerance here too.
    if not terms.tolerates(@outlook.first_value, stage.figures.value + @change.value) { break }
    if best is some(other) and other.blocks >= @given[at] + @taken[at] { continue }
    best = @gain_in(at) else best
  }

  best
}

fn Prospect.gain_on(self, day: time.Date) -> Gain? { @gain_in(@outlook.stage_on(day)) }

inline fn Prospect.gain_in(self, at: Size) -> Gain? {
  saved = @given[at] + @taken[at]
  if saved < 0 { return none }
  spread = @outlook.stages[at].figures.spread
  Gain.of(saved, spread, spread.plus(@change.spread), @outlook.first_count)
}

fn Outlook.stage_on(self, day: time.Date) -> Size {
  @stages.partition_point(stage => stage.from > day)
}
