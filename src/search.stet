// Looks for swaps and circles of exchange, and takes the best that it finds until none is left.
//
// A circle is grown from a first offer. Its tenant picks an offer that borders the farm, that
// offer's tenant picks another, and so on, until someone accepts the first. A pass grows a circle
// from each offer, and adds them to the schedule, best first.
//
// Most passes try their circles on the last day, and the schedule then brings them forward. But
// some circles work only ahead of an agreed exchange, so other passes also try the day before each
// of those, which is called its eve.
import ./days { Days, Eves, LastDay }
import ./exchange { Exchange, Terms }
import ./farm { Gain }
import ./land { Land }
import ./lots { Kinds, OfferId }
import ./market { Market }
import ./schedule { Opening, Schedule }

// The most tenants that one exchange may have.
pub type CircleSize = Int where it >= 2

// How many unfinished circles of each length are grown further, for each first offer.
const beam_width = 4

// How many offers a tenant weighs up in return for one lot, among those of about the right value.
const usual_choices = 64
const choices_on_eves = 16

// Which exchanges a pass looks for. With no `max_choices`, a tenant weighs up every offer.
data Scope { kinds: Kinds, max_size: CircleSize, max_choices: Int? }

// The offers that look best may all be ones that their tenants won't give, so in the end no swap is
// left untried.
const every_swap = Scope { kinds: :plain, max_size: 2, max_choices: none }

// Returns the new exchanges, in date order. The agreed ones have to be in order too, and keep the
// rules by themselves.
pub fn find_exchanges(
  land: Land,
  terms: Terms,
  max_size: CircleSize,
  agreed: [Exchange] = [],
  max_choices: Int = usual_choices,
) -> List<Exchange> {
  claim every each in result { not each.is_agreed }

  var schedule = Schedule(land, terms, agreed)
  plain_circles = Scope { kinds: :plain, max_size, max_choices }
  all_circles = Scope { ..plain_circles, kinds: :with_bundles }

  // A pass that finds a circle moves some parcels, and none moves twice, so each loop of them ends.
  while pass_on_last_day(edit schedule, plain_circles) {}
  finish_last_day(edit schedule, all_circles)
  if schedule.has_eve_to_try() { finish_eves(edit schedule, all_circles) }
  schedule.new_exchanges()
}

// Takes circles until none is found for the last day, and leaves none waiting needlessly.
fn finish_last_day(edit schedule: Schedule, circles: Scope) {
  // A swap may let in a tenant who lacked access, and open the way for more circles.
  while pass_on_last_day(edit schedule, circles) or pass_on_last_day(edit schedule, every_swap) {}
  schedule.settle()
}

// Takes what works only ahead of an agreed exchange, and whatever that opens the way for. These
// passes are slower, so they come last, when little is on offer, and only swaps get more than one.
fn finish_eves(edit schedule: Schedule, circles: Scope) {
  max_choices = circles.max_choices.map(most => min(most, choices_on_eves))
  brief = Scope { ..circles, max_choices }
  if pass_on_eves(edit schedule, brief) { finish_last_day(edit schedule, circles) }
  while pass_on_eves(edit schedule, every_swap) { finish_last_day(edit schedule, circles) }
}

// Each kind of pass returns whether it found any circle.
fn pass_on_last_day(edit schedule: Schedule, scope: Scope) -> Bool {
  market = Market.at_end(schedule, scope.kinds)
  Pass { scope, market, days: LastDay {} }.run(edit schedule)
}

fn pass_on_eves(edit schedule: Schedule, scope: Scope) -> Bool {
  market = Market.on_any_day(schedule, scope.kinds)
  eves = Eves(edit schedule, market)
  Pass { scope, market, days: eves }.run(edit schedule)
}

// A circle, finished or not.
data Chain { ids: List<OfferId>, gain: Gain }

// The gain is shared among the participants, so a long circle has to achieve more than a swap.
fn Chain.is_better(self, other: Chain) -> Bool {
  @gain.merit() / F64(@ids.size) > other.gain.merit() / F64(other.ids.size)
}

fn Chain.beats(self, best: Chain?) -> Bool { not (best is some(other) and not @is_better(other)) }

type Pass<D: Days> { scope: Scope, market: Market, days: D }

fn Pass.run(self, edit schedule: Schedule) -> Bool {
  var queue = Heap<Chain>(), has_found = false
  for first in 0..@market.offers.size {
    if @best_circle(edit schedule, first) is some(chain) { queue.push(chain, Chain.is_better) }
  }

  while queue.pop(Chain.is_better) is some(chain) {
    // An exchange that was taken since may have spoiled this one.
    if @opening_now(edit schedule, chain) is some(opening)
        and opening.gain.blocks >= chain.gain.blocks {
      schedule.add(@market.circle(chain.ids), opening.day)
      has_found = true
    } else if @best_circle(edit schedule, chain.ids[0]) is some(other) {
      queue.push(other, Chain.is_better)
    }
  }

  has_found
}

fn Pass.opening_now(self, edit schedule: Schedule, chain: Chain) -> Opening? {
  if not chain.ids.all(id => schedule.is_open(@market.offers[id])) { return none }
  @days.find_opening(edit schedule, @market, chain.ids)
}

// Only a circle that saves a block is worth its paperwork.
fn Pass.best_circle(self, edit schedule: Schedule, first: OfferId) -> Chain? {
  if not schedule.is_open(@market.offers[first]) { return none }
  var best: Chain? = none
  var beam: List<Chain> = [Chain { ids: [first], gain: Gain {} }]
  while not beam.is_empty() {
    var longer = List<Chain>()
    for chain in beam { @extend(edit schedule, chain, edit longer) }
    for chain in longer {
      last_gain = @days.best_gain(edit schedule, @market, chain.ids, first) else continue
      var closed = Chain { ..chain, gain: chain.gain.plus(last_gain) }
      if closed.gain.blocks == 0 or not closed.beats(best) { continue }

      // Each tenant would join, but maybe on different days, and together they may leave a later
      // exchange no block to save.
      closed.gain = @opening_now(edit schedule, closed)?.gain else continue
      if closed.beats(best) { best = closed }
    }

    if beam[0].ids.size + 1 == @scope.max_size { break }
    longer.sort_with(Chain.is_better)
    longer.truncate(beam_width)
    beam = longer
  }

  best
}

// Adds a chain to `longer` for each offer that the last tenant would take.
fn Pass.extend(self, edit schedule: Schedule, chain: Chain, edit longer: List<Chain>) {
  gives = @market.offers[chain.ids[chain.ids.size - 1]]
  var choices = 0
  for id in @market.wanted[gives.tenant] {
    takes = @market.offers[id]
    if not schedule.histories[gives.tenant].can_afford(schedule.terms, gives.lot, takes.lot)
        or not schedule.is_open(takes) {
      continue
    }

    if chain.ids.any(other => @market.offers[other].tenant == takes.tenant) { continue }
    if @days.best_gain(edit schedule, @market, chain.ids, id) is some(gain) {
      longer.push(Chain { ids: chain.ids + [id], gain: chain.gain.plus(gain) })
    }

    choices += 1
    if choices == @scope.max_choices { return }
  }
}
