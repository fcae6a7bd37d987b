// Looks for swaps and circles of exchange, and takes the best that it finds until none is left.
//
// A circle is grown from a first lot. Its tenant picks a lot that borders the farm, that lot's
// tenant picks another, and so on, until someone accepts the first lot.
import time
import ./blocks
import ./exchange { Exchange, Terms }
import ./farm { Gain, Lot }
import ./land { Land, ParcelId, TenantId }
import ./lots { Offer }
import ./outlook { Outlook, Prospect }
import ./schedule { Circle, Opening, Schedule }

// The most tenants that one exchange may have.
pub type CircleSize = Int where it >= 2

// How many unfinished circles of each length are grown further, for each first lot.
const beam_width = 4

// How many lots a tenant weighs up in return for one lot, among those of about the right value.
const usual_choices = 64
const choices_on_eves = 16

// A circle, finished or not, as positions in `Pass.offers`.
data Chain { lots: List<Size>, gain: Gain, soonest: time.Date }

// The gain is shared among the participants, so a long circle has to achieve more than a swap.
fn Chain.is_better(self, other: Chain) -> Bool {
  @gain.merit() / F64(@lots.size) > other.gain.merit() / F64(other.lots.size)
}

fn Chain.beats(self, best: Chain?) -> Bool { not (best is some(other) and not @is_better(other)) }

type Search { land: read Land, terms: Terms, schedule: Schedule }

// When a pass tries a circle: on the last day, or also on the eve of each agreed exchange.
type Days = last | last_and_eves

// Which exchanges a pass looks for. With no `max_choices`, a tenant weighs up every lot.
data Scope { kinds: lots.Kinds, max_size: CircleSize, max_choices: Int?, days: Days = :last }

// The offers that look best may all be ones that their tenants won't give, so in the end no swap is
// left untried.
const every_swap = Scope { kinds: :plain, max_size: 2, max_choices: none }

// What's on offer at the start of a pass. `wanted` has, for each tenant, the lots that border the
// farm, with the most promising first. `soonest` has the first day on which each lot is tried.
// Only a pass that tries the eves has `outlooks`, which are by tenant.
data Pass {
  scope: Scope,
  offers: List<Offer>,
  wanted: List<List<Size>>,
  soonest: List<time.Date>,
  outlooks: List<Outlook>,
}

fn Pass.circle(self, chain: Chain) -> Circle {
  Circle { offers: chain.lots.map(id => @offers[id]) }
}

// Returns the new exchanges, in date order. The agreed ones have to be in order too, and keep the
// rules by themselves.
pub fn find_exchanges(
  land: Land,
  terms: Terms,
  max_size: CircleSize,
  agreed: [Exchange] = [],
  max_choices: Int = usual_choices,
) -> List<Exchange> {
  claim every each in result { not each.is_agreed }

  var search = Search { land, terms, schedule: Schedule(land, terms, agreed) }
  plain_circles = Scope { kinds: :plain, max_size, max_choices }
  all_circles = Scope { ..plain_circles, kinds: :with_bundles }

  // A pass that finds a circle moves some parcels, and none moves twice, so each loop of them ends.
  while search.run_pass(plain_circles) {}
  search.finish_last_day(all_circles)
  if search.schedule.has_eve_to_try() { search.finish_eves(all_circles) }
  search.schedule.new_exchanges()
}

// Takes circles until none is found for the last day, and leaves none waiting needlessly.
fn Search.finish_last_day(edit self, circles: Scope) {
  // A swap may let in a tenant who lacked access, and open the way for more circles.
  while @run_pass(circles) or @run_pass(every_swap) {}
  @schedule.settle()
}

// Takes what works only ahead of an agreed exchange, and whatever that opens the way for. These
// passes are slower, so they come last, when little is on offer, and only swaps get more than one.
fn Search.finish_eves(edit self, circles: Scope) {
  brief = Scope {
    ..circles,
    max_choices: circles.max_choices.map(most => min(most, choices_on_eves)),
  }

  if @run_pass(Scope { ..brief, days: :last_and_eves }) { @finish_last_day(circles) }
  while @run_pass(Scope { ..every_swap, days: :last_and_eves }) { @finish_last_day(circles) }
}

// Returns whether it found any circle.
fn Search.run_pass(edit self, scope: Scope) -> Bool {
  pass = @new_pass(scope)
  var queue = Heap<Chain>(), has_found = false
  for first in 0..pass.offers.size {
    if @best_circle(pass, first) is some(chain) { queue.push(chain, Chain.is_better) }
  }

  while queue.pop(Chain.is_better) is some(chain) {
    // An exchange that was taken since may have spoiled this one.
    if @opening_now(pass, chain) is some(opening) and opening.gain.blocks >= chain.gain.blocks {
      @schedule.add(pass.circle(chain), opening.day)
      has_found = true
    } else if @best_circle(pass, chain.lots[0]) is some(other) {
      queue.push(other, Chain.is_better)
    }
  }

  has_found
}

fn Search.new_pass(edit self, scope: Scope) -> Pass {
  looks_back = scope.days is :last_and_eves
  offers = lots.find(
    @land,
    @terms,
    if looks_back { @steady_holders() } else { @schedule.holders },
    scope.kinds,
  )
  heads = blocks.find_heads(@land, @schedule.holders)
  var ranked = List.filled(@land.tenants.size, List<(Int, Size)>())
  for id, offer in offers {
    lot = offer.lot
    var touched = Set<(TenantId, ParcelId)>(), is_whole = true
    for parcel in lot.parcels {
      for next in @land.neighbors[parcel] {
        if @schedule.holders[next] != offer.tenant {
          touched.add((@schedule.holders[next], heads[next]))
        } else if not lot.parcels.has(next) {
          is_whole = false
        }

        // Until it moves, the neighbor is still part of its first tenant's farm.
        first = @land.parcels[next].tenant
        if looks_back and first != offer.tenant { touched.add((first, heads[next])) }
      }
    }

    // A rough guess at what the move does for both tenants.
    for tenant, joined in touched.keys().group_by(block => block.0) {
      // A refused lot mustn't use up one of the tenant's choices.
      if lot.is_refused(@terms, tenant) { continue }
      nearer = @distance(offer.tenant, lot) - @distance(tenant, lot)
      promise = (joined.size + Int(is_whole)) * farm.borders_per_block + nearer
      ranked[tenant].push((-promise, id))
    }
  }

  wanted = ranked.map(own => own.sorted().map(entry => entry.1))
  soonest = offers.map(offer => if looks_back {
    @schedule.soonest(offer.lot.parcels)
  } else {
    @schedule.last_day
  })

  outlooks = if looks_back { @outlooks(offers, wanted) } else { [] }
  Pass { scope, offers, wanted, soonest, outlooks }
}

fn Search.outlooks(edit self, offers: [Offer], take wanted: List<List<Size>>) -> List<Outlook> {
  for id, offer in offers { wanted[offer.tenant].push(id) }
  List.filled_by(wanted.size, tenant => @schedule.outlook(tenant, offers, wanted[tenant]))
}

// The holders, with each parcel that moves given to nobody. If the rest of a tenant's parcels have
// a whole block among them on any day, it's a block here too.
fn Search.steady_holders(self) -> List<TenantId> {
  nobody = @land.tenants.size
  List.filled_by(
    @schedule.holders.size,
    id => if @schedule.holders[id] == @land.parcels[id].tenant {
      @schedule.holders[id]
    } else {
      nobody
    },
  )
}

fn Search.is_on_offer(self, offer: Offer) -> Bool {
  offer.lot.parcels.all(id => @schedule.holders[id] == offer.tenant)
}

fn Search.distance(self, tenant: TenantId, lot: Lot) -> Int {
  @schedule.histories[tenant].farm.distances.to(lot.parcels[0])
}

fn Search.opening_now(edit self, pass: Pass, chain: Chain) -> Opening? {
  if not chain.lots.all(id => @is_on_offer(pass.offers[id])) { return none }
  circle = pass.circle(chain)
  if pass.scope.days is :last {
    return @schedule.find_opening(circle, chain.soonest, _ => true)
  }

  ids = chain.lots
  prospects = List.filled_by(ids.size, at => @prospect(pass, ids[at], ids[(at + 1) % ids.size]))
  @schedule.find_opening(circle, chain.soonest, day => outlook.might_work(prospects, day))
}

// The most that a tenant might gain by a trade on one of the pass's days, from `soonest` on.
inline fn Search.best_gain(
  edit self,
  pass: Pass,
  gives: Size,
  takes: Size,
  soonest: time.Date,
) -> Gain? {
  match pass.scope.days {
    :last => @schedule.gain_on_last_day(pass.offers[gives], pass.offers[takes])
    :last_and_eves => @prospect(pass, gives, takes).best_gain(@terms, soonest)
  }
}

fn Search.prospect(self, pass: Pass, gives: Size, takes: Size) -> Prospect {
  from pass

  tenant = pass.offers[gives].tenant
  change =
    @schedule.histories[tenant].farm.change(@land, pass.offers[gives].lot, pass.offers[takes].lot)
  pass.outlooks[tenant].prospect(gives, takes, change)
}

// Only a circle that saves a block is worth its paperwork.
fn Search.best_circle(edit self, pass: Pass, first: Size) -> Chain? {
  if not @is_on_offer(pass.offers[first]) { return none }
  var best: Chain? = none
  var beam: List<Chain> = [Chain { lots: [first], gain: Gain {}, soonest: pass.soonest[first] }]
  while not beam.is_empty() {
    var longer = List<Chain>()
    for chain in beam { @extend(pass, chain, edit longer) }
    for chain in longer {
      last = chain.lots[chain.lots.size - 1]
      last_gain = @best_gain(pass, last, first, chain.soonest) else continue
      var closed = Chain { ..chain, gain: chain.gain.plus(last_gain) }
      if closed.gain.blocks == 0 or not closed.beats(best) { continue }

      // Each tenant would join, but maybe on different days, and together they may leave a later
      // exchange no block to save.
      closed.gain = @opening_now(pass, closed)?.gain else continue
      if closed.beats(best) { best = closed }
    }

    if beam[0].lots.size + 1 == pass.scope.max_size { break }
    longer.sort_with(Chain.is_better)
    longer.truncate(beam_width)
    beam = longer
  }

  best
}

// Adds a chain to `longer` for each lot that the last tenant would take.
fn Search.extend(edit self, pass: Pass, chain: Chain, edit longer: List<Chain>) {
  last = chain.lots[chain.lots.size - 1]
  gives = pass.offers[last]
  var choices = 0
  for id in pass.wanted[gives.tenant] {
    takes = pass.offers[id]
    if not @schedule.histories[gives.tenant].can_afford(@terms, gives.lot, takes.lot)
        or not @is_on_offer(takes) {
      continue
    }

    if chain.lots.any(other => pass.offers[other].tenant == takes.tenant) { continue }
    soonest = max(chain.soonest, pass.soonest[id])
    if @best_gain(pass, last, id, soonest) is some(gain) {
      longer.push(Chain { lots: chain.lots + [id], gain: chain.gain.plus(gain), soonest })
    }

    choices += 1
    if choices == pass.scope.max_choices { return }
  }
}
