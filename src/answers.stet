// Reads a sheet in which the agent has filled in the tenants' answers.
import ./csv_file { BadFile, CsvFile }
import ./exchange { Refusal }
import ./land { Land, ParcelId, TenantId }
import ./parcel_file { in_small_letters }
import ./sheet

pub data Answers { refusals: Set<Refusal> = Set() }

// Finds parcels and tenants by the names that the file of parcels gives them.
type Names { parcels: Map<Text, ParcelId> = Map(), tenants: Map<Text, TenantId> = Map() }

fn Names.new(land: Land) -> Names {
  var names = Names {}
  for id, parcel in land.parcels { names.parcels[parcel.name] = id }
  for id, name in land.tenants { names.tenants[in_small_letters(name)] = id }
  names
}

fn Names.parcel(self, row: CsvFile) -> ParcelId {
  @parcels.get(row.cell("parcel")) else fail row.bad_cell("parcel", "in the file of parcels")
}

fn Names.tenant(self, row: CsvFile, column: Str) -> TenantId {
  @tenants.get(in_small_letters(row.cell(column)))
    else fail row.bad_cell(column, "a tenant in the file of parcels")
}

pub fn parse(bytes: [u8], land: Land) -> Answers {
  text = bytes.utf8() else fail not_utf8(bytes)
  names = Names(land)
  var file = CsvFile(text, sheet.columns), answers = Answers {}
  while file.next() {
    match file.cell("answer").lower_ascii() {
      "refused" =>
        answers.refusals.add(Refusal { parcel: names.parcel(file), to: names.tenant(file, "to") })
      "" => {}
      else => fail file.bad_cell("answer", "refused or empty")
    }
  }

  answers
}

fn not_utf8(bytes: [u8]) -> BadFile {
  at = bytes.split('\n').list().find_where(line => line.utf8() is none)
    else panic("no character has a line break inside it")
  BadFile { line: at + 1, message: "the line isn't UTF-8 text" }
}
