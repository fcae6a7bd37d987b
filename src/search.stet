// Looks for swaps and circles of exchange, and takes the best that it finds until none is left.
//
// A circle is grown from a first lot. Its tenant picks a lot that borders the farm, that lot's
// tenant picks another, and so on, until someone accepts the first lot.
import time
import ./blocks
import ./exchange { Exchange, Terms }
import ./farm { Gain, Lot }
import ./land { Land, ParcelId, TenantId }
import ./lots { Offer }
import ./outlook { Outlook, Prospect }
import ./schedule { Circle, Opening, Schedule }

// The most tenants that one exchange may have.
pub type CircleSize = Int where it >= 2

// How many unfinished circles of each length are grown further, for each first lot.
const beam_width = 4

// How many lots a tenant weighs up in return for one lot, among those of about the right value.
const usual_choices = 64
const choices_on_eves = 16

// A circle, finished or not, as positions in `Round.offers`.
data Chain { lots: List<Size>, gain: Gain, soonest: time.Date }

// The gain is shared among the participants, so a long circle has to achieve more than a swap.
fn Chain.is_better(self, other: Chain) -> Bool {
  @gain.merit() / F64(@lots.size) > other.gain.merit() / F64(other.lots.size)
}

fn Chain.beats(self, best: Chain?) -> Bool { not (best is some(other) and not @is_better(other)) }

type Search { land: read Land, terms: Terms, schedule: Schedule }

// When a round tries a circle: on the last day, or also on the eve of each agreed exchange.
type Days = last | last_and_eves

// Which exchanges a round looks for. With no `max_choices`, a tenant weighs up every lot.
data Scope { kinds: lots.Kinds, max_size: CircleSize, max_choices: Int?, days: Days = :last }

// What's on offer at the start of a round. `wanted` has, for each tenant, the lots that border the
// farm, with the most promising first. `soonest` has the first day on which each lot is tried.
// Only a round that tries the eves has `outlooks`, which are by tenant.
data Round {
  scope: Scope,
  offers: List<Offer>,
  wanted: List<List<Size>>,
  soonest: List<time.Date>,
  outlooks: List<Outlook>,
}

fn Round.circle(self, chain: Chain) -> Circle {
  Circle { offers: chain.lots.map(id => @offers[id]) }
}

// Returns the new exchanges, in date order. The agreed ones have to be in order too, and keep the
// rules by themselves.
pub fn find_exchanges(
  land: Land,
  terms: Terms,
  max_size: CircleSize,
  agreed: [Exchange] = [],
  max_choices: Int = usual_choices,
) -> List<Exchange> {
  claim every each in result { not each.is_agreed }

  var search = Search { land, terms, schedule: Schedule(land, terms, agreed) }
  plain = Scope { kinds: :plain, max_size, max_choices }
  with_bundles = Scope { ..plain, kinds: :with_bundles }

  // The lots that look best may all be ones that their tenants won't give, so in the end no swap is
  // left untried. One may let in a tenant who lacked access, and open the way for more circles.
  every_swap = Scope { kinds: :plain, max_size: 2, max_choices: none }

  // What's left may work only ahead of an agreed exchange. These rounds are slower, so they come
  // last, when few lots are on offer, and circles and bundles get just one brief round.
  swaps_on_eves = Scope { ..every_swap, days: :last_and_eves }
  circles_on_eves = Scope {
    ..with_bundles,
    max_choices: min(max_choices, choices_on_eves),
    days: :last_and_eves,
  }

  // A round that finds a circle moves some parcels, and none moves twice, so these loops end.
  while search.run_round(plain) {}
  var has_tried_eves = false
  loop {
    while search.run_round(with_bundles) or search.run_round(every_swap) {}
    search.schedule.settle()
    if agreed.all(each => each.date <= terms.first_day) { break }
    has_found =
      (not has_tried_eves and search.run_round(circles_on_eves)) or search.run_round(swaps_on_eves)
    if not has_found { break }
    has_tried_eves = true
  }

  search.schedule.new_exchanges()
}

// Returns whether it found any circle.
fn Search.run_round(edit self, scope: Scope) -> Bool {
  round = @new_round(scope)
  var queue = Heap<Chain>(), has_found = false
  for first in 0..round.offers.size {
    if @best_circle(round, first) is some(chain) { queue.push(chain, Chain.is_better) }
  }

  while queue.pop(Chain.is_better) is some(chain) {
    // An exchange that was taken since may have spoiled this one.
    if @opening_now(round, chain) is some(opening) and opening.gain.blocks >= chain.gain.blocks {
      @schedule.add(round.circle(chain), opening.day)
      has_found = true
    } else if @best_circle(round, chain.lots[0]) is some(other) {
      queue.push(other, Chain.is_better)
    }
  }

  has_found
}

fn Search.new_round(edit self, scope: Scope) -> Round {
  looks_back = scope.days is :last_and_eves
  offers = lots.find(
    @land,
    @terms,
    if looks_back { @steady_holders() } else { @schedule.holders },
    scope.kinds,
  )
  heads = blocks.find_heads(@land, @schedule.holders)
  var ranked = List.filled(@land.tenants.size, List<(Int, Size)>())
  for id, offer in offers {
    lot = offer.lot
    var touched = Set<(TenantId, ParcelId)>(), is_whole = true
    for parcel in lot.parcels {
      for next in @land.neighbors[parcel] {
        if @schedule.holders[next] != offer.tenant {
          touched.add((@schedule.holders[next], heads[next]))
        } else if not lot.parcels.has(next) {
          is_whole = false
        }

        // Until it moves, the neighbor is still part of its first tenant's farm.
        first = @land.parcels[next].tenant
        if looks_back and first != offer.tenant { touched.add((first, heads[next])) }
      }
    }

    // A rough guess at what the move does for both tenants.
    for tenant, joined in touched.keys().group_by(block => block.0) {
      // A refused lot mustn't use up one of the tenant's choices.
      if lot.is_refused(@terms, tenant) { continue }
      nearer = @distance(offer.tenant, lot) - @distance(tenant, lot)
      promise = (joined.size + Int(is_whole)) * farm.borders_per_block + nearer
      ranked[tenant].push((-promise, id))
    }
  }

  wanted = ranked.map(own => own.sorted().map(entry => entry.1))
  soonest = offers.map(offer => if looks_back {
    @schedule.soonest(offer.lot.parcels)
  } else {
    @schedule.last_day
  })

  outlooks = if looks_back { @outlooks(offers, wanted) } else { [] }
  Round { scope, offers, wanted, soonest, outlooks }
}

fn Search.outlooks(edit self, offers: [Offer], take wanted: List<List<Size>>) -> List<Outlook> {
  for id, offer in offers { wanted[offer.tenant].push(id) }
  List.filled_by(wanted.size, tenant => @schedule.outlook(tenant, offers, wanted[tenant]))
}

// The holders, with each parcel that moves given to nobody. If the rest of a tenant's parcels have
// a whole block among them on any day, it's a block here too.
fn Search.steady_holders(self) -> List<TenantId> {
  nobody = @land.tenants.size
  List.filled_by(
    @schedule.holders.size,
    id => if @schedule.holders[id] == @land.parcels[id].tenant {
      @schedule.holders[id]
    } else {
      nobody
    },
  )
}

fn Search.is_on_offer(self, offer: Offer) -> Bool {
  offer.lot.parcels.all(id => @schedule.holders[id] == offer.tenant)
}

fn Search.distance(self, tenant: TenantId, lot: Lot) -> Int {
  @schedule.histories[tenant].farm.distances.to(lot.parcels[0])
}

fn Search.opening_now(edit self, round: Round, chain: Chain) -> Opening? {
  if not chain.lots.all(id => @is_on_offer(round.offers[id])) { return none }
  circle = round.circle(chain)
  if round.scope.days is :last {
    return @schedule.find_opening(circle, chain.soonest, _ => true)
  }

  ids = chain.lots
  prospects = List.filled_by(ids.size, at => @prospect(round, ids[at], ids[(at + 1) % ids.size]))
  @schedule.find_opening(circle, chain.soonest, day => outlook.might_work(prospects, day))
}

// The most that a tenant might gain by a trade on one of the round's days, from `soonest` on.
inline fn Search.best_gain(
  edit self,
  round: Round,
  gives: Size,
  takes: Size,
  soonest: time.Date,
) -> Gain? {
  match round.scope.days {
    :last => @schedule.gain_on_last_day(round.offers[gives], round.offers[takes])
    :last_and_eves => @prospect(round, gives, takes).best_gain(@terms, soonest)
  }
}

fn Search.prospect(self, round: Round, gives: Size, takes: Size) -> Prospect {
  from round

  tenant = round.offers[gives].tenant
  change =
    @schedule.histories[tenant].farm.change(@land, round.offers[gives].lot, round.offers[takes].lot)
  round.outlooks[tenant].prospect(gives, takes, change)
}

// Only a circle that saves a block is worth its paperwork.
fn Search.best_circle(edit self, round: Round, first: Size) -> Chain? {
  if not @is_on_offer(round.offers[first]) { return none }
  var best: Chain? = none
  var beam: List<Chain> = [Chain { lots: [first], gain: Gain {}, soonest: round.soonest[first] }]
  while not beam.is_empty() {
    var longer = List<Chain>()
    for chain in beam { @extend(round, chain, edit longer) }
    for chain in longer {
      last = chain.lots[chain.lots.size - 1]
      last_gain = @best_gain(round, last, first, chain.soonest) else continue
      var closed = Chain { ..chain, gain: chain.gain.plus(last_gain) }
      if closed.gain.blocks == 0 or not closed.beats(best) { continue }

      // Each tenant would join, but maybe on different days, and together they may leave a later
      // exchange no block to save.
      closed.gain = @opening_now(round, closed)?.gain else continue
      if closed.beats(best) { best = closed }
    }

    if beam[0].lots.size + 1 == round.scope.max_size { break }
    longer.sort_with(Chain.is_better)
    longer.truncate(beam_width)
    beam = longer
  }

  best
}

// Adds a chain to `longer` for each lot that the last tenant would take.
fn Search.extend(edit self, round: Round, chain: Chain, edit longer: List<Chain>) {
  last = chain.lots[chain.lots.size - 1]
  gives = round.offers[last]
  var choices = 0
  for id in round.wanted[gives.tenant] {
    takes = round.offers[id]
    if not @schedule.histories[gives.tenant].can_afford(@terms, gives.lot, takes.lot)
        or not @is_on_offer(takes) {
      continue
    }

    if chain.lots.any(other => round.offers[other].tenant == takes.tenant) { continue }
    soonest = max(chain.soonest, round.soonest[id])
    if @best_gain(round, last, id, soonest) is some(gain) {
      longer.push(Chain { lots: chain.lots + [id], gain: chain.gain.plus(gain), soonest })
    }

    choices += 1
    if choices == round.scope.max_choices { return }
  }
}
