// Small maps for tests.
import random
import time
import ./exchange { Exchange, Terms, Tolerance, Transfer }
import ./land { Hectares, Land, Parcel, ParcelId, Rating, TenantId }

pub fn day(text: Str) -> time.Date { time.Date.parse(text) else panic("a test's date is valid") }

// A hectare of soil 50 on a road, whose lease ends with September 2027.
pub fn plain_parcel(id: ParcelId, tenant: TenantId) -> Parcel {
  Parcel {
    name: "p{id}",
    tenant,
    area: 1,
    soil: 50,
    has_road: true,
    tenure: :leased(day("2027-09-30")),
  }
}

// Lays the parcels out in rows of `width`, among the tenants A to E.
pub fn grid(take parcels: List<Parcel>, width: Int) -> Land {
  var borders = List<(ParcelId, ParcelId)>()
  for id in 0..parcels.size {
    if id % width > 0 { borders.push((id - 1, id)) }
    if id >= width { borders.push((id, id - width)) }
  }

  Land(["A", "B", "C", "D", "E"], parcels, borders)
}

// Reads a picture such as "AB/ba", which has a letter for each parcel's tenant and a slash between
// rows. A parcel in lower case has no road. `adjust` can change each one further.
pub fn sketch_with(picture: Str, adjust: fn(Int, edit Parcel)) -> Land {
  var parcels = List<Parcel>()
  for id, letter in picture.replace("/", "").bytes {
    var parcel = plain_parcel(id, Int(letter.lower_ascii() - 'a'))
    parcel.has_road = letter < 'a'
    adjust(id, edit parcel)
    parcels.push(parcel)
  }

  grid(parcels, picture.find_or_end('/'))
}

pub fn sketch(picture: Str) -> Land {
  sketch_with(picture, (_, edit _parcel) => {})
}

pub fn terms(tolerance: Tolerance) -> Terms {
  Terms { tolerance, rate: 7, first_day: day("2027-01-07") }
}

// The parcels' first tenants trade them.
pub fn swap_of(land: Land, a: ParcelId, b: ParcelId, date: Str = "2027-10-01") -> Exchange {
  (first, second) = (land.parcels[a].tenant, land.parcels[b].tenant)
  Exchange {
    date: day(date),
    transfers: [
      Transfer { parcel: a, from: first, to: second },
      Transfer { parcel: b, from: second, to: first },
    ],
  }
}

// A map of 6 to 30 parcels among 2 to 5 tenants, with some of every complication.
pub fn random_land(seed: u64) -> Land {
  var rng = random.new(seed), parcels = List<Parcel>()
  (width, tenants) = (3 + rng.below(4), 2 + rng.below(4))
  (area_choices, road_odds) = (1 + rng.below(3), 3 + rng.below(20))
  for id in 0..width * (2 + rng.below(4)) {
    var parcel = plain_parcel(id, rng.below(tenants))
    parcel.area = Hectares(1 + rng.below(area_choices))
    parcel.soil = Rating.units(4800 + rng.below(400))
    parcel.has_road = rng.below(road_odds) > 0
    parcel.tenure = match rng.below(12) {
      0 => :fixed
      1 | 2 => :farmyard
      else => :leased(day("{2026 + rng.below(5)}-09-30"))
    }

    parcels.push(parcel)
  }

  grid(parcels, width)
}
