// The parcels, their tenants and their borders, as they are before any exchange.
import time

// Positions in `Land.parcels` and `Land.tenants`.
pub type ParcelId = Size
pub type TenantId = Size

pub type Hectares = Decimal(4)
pub type Rating = Decimal(2)

// Land value, where a hectare with a soil rating of 1 is worth one point. The product of an area
// and a rating has six places, so nothing is rounded.
pub type Points = Decimal(6)

// These limits keep every total of values or rents inside an Int. The one on area is for all the
// parcels together.
pub const max_area: Hectares = 10_000_000
pub const max_soil: Rating = 1000

pub type Area = Hectares where 0 < it <= max_area
pub type Soil = Rating where 0 <= it <= max_soil

// Only a leased parcel can move.
pub type Tenure = leased(last_day: time.Date) | fixed | farmyard

pub data Parcel {
  name: Text,
  tenant: TenantId,
  area: Area,
  soil: Soil,
  has_road: Bool,
  tenure: Tenure,
}

pub fn Parcel.value(self) -> Points { Points.units(@area.units * @soil.units) }

// The first day on which the parcel could have a new tenant, or none if it never can.
pub fn Parcel.free_from(self) -> time.Date? {
  match @tenure {
    :leased(last_day) => last_day.plus_days(1)
    :fixed | :farmyard => none
  }
}

pub type Land {
  pub readonly tenants: List<Text>,
  pub readonly parcels: List<Parcel>,
  pub readonly neighbors: List<List<ParcelId>>,
}
  claim every parcel in @parcels { parcel.tenant < @tenants.size }
  claim @neighbors.size == @parcels.size and are_mutual(@neighbors)
  claim @parcels.sum(parcel => parcel.area.units) <= max_area.units

pub spec fn are_mutual(neighbors: [List<ParcelId>]) -> Bool {
  every a in 0..neighbors.size {
    every b in neighbors[a] { b < neighbors.size and neighbors[b].has(a) }
  }
}

// A border may be given from either side, or from both.
pub fn Land.new(
  take tenants: List<Text>,
  take parcels: List<Parcel>,
  borders: [(ParcelId, ParcelId)],
) -> Land {
  require parcels.all(parcel => parcel.tenant < tenants.size)
  require borders.all(((a, b)) => a < parcels.size and b < parcels.size)
  require parcels.sum(parcel => parcel.area.units) <= max_area.units
  claim result.tenants == old tenants and result.parcels == old parcels
  claim every a: ParcelId, b: ParcelId {
    if a < result.parcels.size {
      result.neighbors[a].has(b) == (borders.has((a, b)) or borders.has((b, a)))
    }
  }

  var neighbors = List.filled(parcels.size, List<ParcelId>())
  for (a, b) in borders {
    neighbors[a].push_unique(b)
    neighbors[b].push_unique(a)
  }

  Land { tenants, parcels, neighbors }
}

// The tenant of each parcel before any exchange.
pub fn Land.first_holders(self) -> List<TenantId> { @parcels.map(parcel => parcel.tenant) }

// The area of the parcels before this one, in square metres.
pub spec fn Land.area_before(self, id: Int) -> Int {
  require 0 <= id <= @parcels.size

  @parcels[..id].sum(parcel => parcel.area.units)
}
