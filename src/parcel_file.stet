// Reads the agent's CSV file of parcels.
import time
import unicode
import ./csv_file { BadFile, CsvFile }
import ./land { Area, Hectares, Land, Parcel, ParcelId, Soil, TenantId, Tenure, max_area }

// Every column is required, so that a misspelled heading can't set a fixed parcel free.
const columns: List<Text> = [
  "parcel", "tenant", "hectares", "soil", "borders", "road", "lease_end", "fixed", "farmyard",
]

// A parcel whose borders are still names, since they may refer to later rows.
data Row { line: Int, parcel: Parcel, borders: Text }

// Tenants in the order of their first rows, and under the spelling that's used there.
type Tenants {
  names: List<Text> = [],
  first_lines: List<Int> = [],
  ids: Map<Text, TenantId> = Map(),  // by likeness
}
  claim @first_lines.size == @names.size
  claim every id, name in @names { @ids.get(likeness(name)) == id }
  claim every key, id in @ids { id < @names.size and likeness(@names[id]) == key }

// Fails if the name is too like an earlier tenant's.
fn Tenants.id_of(edit self, name: Str, line: Int) -> TenantId {
  claim fails == any known in old @names { are_too_alike(known, name) }
  claim if succeeds {
    result < @names.size and in_small_letters(@names[result]) == in_small_letters(name)
  }

  claim @names == old @names or @names == old @names + [name]

  id = @ids.get_or_insert(likeness(name), @names.size)
  if id == @names.size {
    @names.push(name)
    @first_lines.push(line)
  } else if in_small_letters(name) != in_small_letters(@names[id]) {
    clash = "tenant \"{name}\" is too like \"{@names[id]}\" on line {@first_lines[id]}"
    advice = "spell them alike if they are one tenant, and otherwise tell them apart"
    fail BadFile { line, message: "{clash}: {advice}" }
  }

  id
}

spec fn are_too_alike(a: Str, b: Str) -> Bool {
  in_small_letters(a) != in_small_letters(b) and likeness(a) == likeness(b)
}

// Two names are one tenant if this is the same. `unicode.name_key` won't do, since it makes ß ss.
pub fn in_small_letters(name: Str) -> Text { unicode.nfd(unicode.lower(name)) }

// Two tenants are too alike if this is the same.
fn likeness(name: Str) -> Text {
  var visible = ""
  for c in unicode.upper(in_small_letters(name)).chars {
    if not c.is_space() and not unicode.is_default_ignorable(c) { visible.push_char(c) }
  }

  // What was taken out may have stood between two accents, and kept them out of order.
  unicode.nfd(visible)
}

pub fn parse(text: Str) -> Land {
  // No tenant is listed twice, and no two are too alike.
  claim if succeeds { result.tenants.all_distinct(name => likeness(name)) }

  var tenants = Tenants {}
  rows = read_rows(text, edit tenants)
  check_total_area(rows)
  Land(tenants.names, rows.map(row => row.parcel), find_borders(rows))
}

fn read_rows(text: Str, edit tenants: Tenants) -> List<Row> {
  var file = CsvFile(text, columns), rows = List<Row>()
  while file.next() {
    parcel = read_parcel(file, edit tenants)
    rows.push(Row { line: file.line(), parcel, borders: file.cell("borders") })
  }

  rows
}

fn read_parcel(row: CsvFile, edit tenants: Tenants) -> Parcel {
  area = read_area(row.cell("hectares")) else fail row.bad_cell(
    "hectares",
    "a number above 0 and up to 10000000, with at most 4 decimals",
  )
  soil = read_soil(row.cell("soil"))
    else fail row.bad_cell("soil", "a number from 0 to 1000, with at most 2 decimals")
  Parcel {
    name: read_name(row, "parcel"),
    tenant: tenants.id_of(read_name(row, "tenant"), row.line()),
    area,
    soil,
    has_road: read_flag(row, "road"),
    tenure: read_tenure(row),
  }
}

fn read_area(text: Str) -> Area? { Area.of(try Hectares.read(text)) }
fn read_soil(text: Str) -> Soil? { Soil.of(try land.Rating.read(text)) }

// A semicolon separates the parcels in `borders`, and among tenants it would suggest two of them.
fn read_name(row: CsvFile, column: Str) -> Text {
  name = row.cell(column)
  if name.is_empty() or name.chars.any(c => c == ';' or c.is_unsafe_to_print()) {
    fail row.bad_cell(column, "one name, with no semicolon or control character")
  }

  name
}

fn read_flag(row: CsvFile, column: Str) -> Bool {
  match row.cell(column).lower_ascii() {
    "yes" => true
    "no" | "" => false
    else => fail row.bad_cell(column, "yes, no or empty")
  }
}

fn read_tenure(row: CsvFile) -> Tenure {
  is_fixed = read_flag(row, "fixed")
  is_farmyard = read_flag(row, "farmyard")
  lease_end = row.cell("lease_end")
  last_day = time.Date.parse(lease_end)
  if last_day is not none or lease_end.is_empty() {
    if is_farmyard { return :farmyard }
    if is_fixed { return :fixed }
  }

  :leased(last_day else fail row.bad_cell("lease_end", "a date such as 2027-09-30"))
}

fn check_total_area(rows: [Row]) {
  var total: Hectares = 0
  for row in rows {
    total += row.parcel.area
    if total > max_area {
      fail BadFile { line: row.line, message: "the parcels add up to over 10000000 hectares" }
    }
  }
}

fn index_by_name(rows: [Row]) -> Map<Text, ParcelId> {
  var ids = Map<Text, ParcelId>()
  for id, row in rows {
    if ids.get(row.parcel.name) is some(first) {
      message = "parcel \"{row.parcel.name}\" is already on line {rows[first].line}"
      fail BadFile { line: row.line, message }
    }

    ids[row.parcel.name] = id
  }

  ids
}

fn find_borders(rows: [Row]) -> List<(ParcelId, ParcelId)> {
  ids = index_by_name(rows)
  var borders = List<(ParcelId, ParcelId)>()
  for id, row in rows {
    for piece in row.borders.split(';') {
      name = unicode.trim(piece)
      if name.is_empty() { continue }
      neighbor = ids.get(name)
        else fail BadFile { line: row.line, message: "borders names \"{name}\", which has no row" }
      if neighbor == id {
        fail BadFile { line: row.line, message: "parcel \"{name}\" can't border itself" }
      }

      borders.push((id, neighbor))
    }
  }

  borders
}
