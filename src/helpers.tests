// Small maps for tests.
import time
import ./land { Land, Parcel, ParcelId, TenantId }

pub fn day(text: Str) -> time.Date { time.Date.parse(text) else panic("a test's date is valid") }

// A hectare of soil 50 on a road, whose lease ends with September 2027.
pub fn plain_parcel(id: ParcelId, tenant: TenantId) -> Parcel {
  Parcel {
    name: "p{id}",
    tenant,
    area: 1,
    soil: 50,
    has_road: true,
    tenure: :leased(day("2027-09-30")),
  }
}

// Lays the parcels out in rows of `width`, among the tenants A to E.
pub fn grid(take parcels: List<Parcel>, width: Int) -> Land {
  var borders = List<(ParcelId, ParcelId)>()
  for id in 0..parcels.size {
    if id % width > 0 { borders.push((id - 1, id)) }
    if id >= width { borders.push((id, id - width)) }
  }

  Land(["A", "B", "C", "D", "E"], parcels, borders)
}

// Reads a picture such as "AB/ba", which has a letter for each parcel's tenant and a slash between
// rows. A parcel in lower case has no road. `adjust` can change each one further.
pub fn sketch_with(picture: Str, adjust: fn(Int, edit Parcel)) -> Land {
  var parcels = List<Parcel>()
  for id, letter in picture.replace("/", "").bytes {
    var parcel = plain_parcel(id, Int(letter.lower_ascii() - 'a'))
    parcel.has_road = letter < 'a'
    adjust(id, edit parcel)
    parcels.push(parcel)
  }

  grid(parcels, picture.find_or_end('/'))
}

pub fn sketch(picture: Str) -> Land {
  sketch_with(picture, (_, edit _parcel) => {})
}
