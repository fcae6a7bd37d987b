// What's on offer at the start of one of the search's passes, and who might want it.
import ./blocks
import ./farm { Lot, borders_per_block }
import ./land { ParcelId, TenantId }
import ./lots { Kinds, Offer, OfferId }
import ./schedule { Circle, Schedule }

// `wanted` has, for each tenant, the offers that border the farm, with the most promising first.
pub data Market { offers: List<Offer>, wanted: List<List<OfferId>> }

// For the farms as they are after all the exchanges so far.
pub fn Market.at_end(schedule: Schedule, kinds: Kinds) -> Market {
  offers = lots.find(schedule.land, schedule.terms, schedule.holders, kinds)
  Market { wanted: rank(schedule, offers, [schedule.holders]), offers }
}

// For the farms as they are on any day. Until a parcel moves, it's part of its first tenant's farm.
pub fn Market.on_any_day(schedule: Schedule, kinds: Kinds) -> Market {
  offers = lots.find(schedule.land, schedule.terms, steady_holders(schedule), kinds)
  wanted = rank(schedule, offers, [schedule.holders, schedule.land.first_holders()])
  Market { offers, wanted }
}

pub fn Market.circle(self, ids: [OfferId]) -> Circle {
  Circle { offers: ids.map(id => @offers[id]) }
}

// The holders, with each parcel that moves given to nobody. If the rest of a tenant's parcels have
// a whole block among them on any day, it's a block here too.
fn steady_holders(schedule: Schedule) -> List<TenantId> {
  nobody = schedule.land.tenants.size
  var holders = schedule.land.first_holders()
  for id, edit holder in holders {
    if holder != schedule.holders[id] { holder = nobody }
  }

  holders
}

// Each of `maps` has a tenant for each parcel, and a tenant wants the offers that border their farm
// in any of them.
fn rank(schedule: Schedule, offers: [Offer], maps: [List<TenantId>]) -> List<List<OfferId>> {
  land = schedule.land
  heads = blocks.find_heads(land, schedule.holders)
  var ranked = List.filled(land.tenants.size, List<(Int, OfferId)>())
  for id, offer in offers {
    (giver, lot) = (offer.tenant, offer.lot)
    var touched = Set<(TenantId, ParcelId)>(), is_whole = true
    for parcel in lot.parcels {
      for next in land.neighbors[parcel] {
        if schedule.holders[next] == giver and not lot.parcels.has(next) { is_whole = false }
        for holders in maps {
          if holders[next] != giver { touched.add((holders[next], heads[next])) }
        }
      }
    }

    // A rough guess at what the move does for both tenants.
    for taker, joined in touched.keys().group_by(block => block.0) {
      // A refused lot mustn't use up one of the tenant's choices.
      if lot.is_refused(schedule.terms, taker) { continue }
      nearer = distance(schedule, giver, lot) - distance(schedule, taker, lot)
      promise = (joined.size + Int(is_whole)) * borders_per_block + nearer
      ranked[taker].push((-promise, id))
    }
  }

  ranked.map(own => own.sorted().map(entry => entry.1))
}

fn distance(schedule: Schedule, tenant: TenantId, lot: Lot) -> Int {
  schedule.histories[tenant].farm.distances.to(lot.parcels[0])
}
