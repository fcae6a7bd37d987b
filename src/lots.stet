// Chooses the groups of parcels that the search tries to exchange.
import ./blocks
import ./exchange { Terms }
import ./farm { Lot }
import ./land { Land, ParcelId, TenantId }

// A lot whose parcels all belong to one tenant, who might give it in a new exchange.
pub data Offer { tenant: TenantId, lot: Lot }

// A position in the list that `find` returns.
pub type OfferId = Size

pub fn Offer.of(land: Land, take parcels: List<ParcelId>) -> Offer {
  Offer { tenant: land.parcels[parcels[0]].tenant, lot: Lot.of(land, parcels) }
}

// A plain lot is one parcel or one whole block. A bundle lets a tenant match the value of a larger
// field, or be rid of several fields without access at once.
pub type Kinds = plain | with_bundles

// Each block is bundled with this many of its tenant's next ones, since all pairs would be too
// many.
const bundle_partners = 6

fn is_available(land: Land, terms: Terms, holders: [TenantId], id: ParcelId) -> Bool {
  parcel = land.parcels[id]
  free_from = parcel.free_from() else return false
  holders[id] == parcel.tenant and terms.allows_date(max(free_from, terms.first_day))
}

pub fn find(land: Land, terms: Terms, holders: [TenantId], kinds: Kinds) -> List<Offer> {
  available = List.filled_by(holders.size, id => is_available(land, terms, holders, id))
  ids = List.filled_by(holders.size, id => ParcelId(id))
  free_ids = ids.filter(id => available[id])
  heads = blocks.find_heads(land, holders)
  free_blocks =
    ids.group_by(id => heads[id]).values().filter(block => block.all(id => available[id]))

  var groups = Set<List<ParcelId>>()
  for id in free_ids { groups.add([id]) }
  groups.extend(free_blocks)
  if kinds is :with_bundles {
    for id in free_ids {
      for next in land.neighbors[id] {
        if id < next and available[next] and holders[next] == holders[id] { groups.add([id, next]) }
      }
    }

    for _, own in free_blocks.group_by(block => holders[block[0]]) { groups.extend(pairs(own)) }
    has_access = blocks.find_access(land, holders, heads)
    groups.extend(free_ids.filter(id => not has_access[id]).group_by(id => holders[id]).values())
  }

  groups.keys().map(group => Offer.of(land, group))
}

fn pairs(own_blocks: [List<ParcelId>]) -> List<List<ParcelId>> {
  var found = List<List<ParcelId>>()
  for at, block in own_blocks {
    for partner in own_blocks[at + 1..].first_items(bundle_partners) {
      found.push((block + partner).sorted())
    }
  }

  found
}
