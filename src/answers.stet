// Reads a sheet in which the agent has filled in the tenants' answers.
import time
import ./csv_file { BadFile, CsvFile }
import ./exchange { Refusal, Transfer }
import ./land { Land, ParcelId, TenantId }
import ./parcel_file { in_small_letters }
import ./proposal { Agreement }
import ./sheet

// Both are in the order of their first rows.
pub data Answers { agreements: List<Agreement> = [], refusals: Set<Refusal> = Set() }

type Answer = agreed | refused | unanswered

// The rows so far that have one name in `exchange`. Either all of them are agreed, or none is.
data Group { first_line: Int, agreement: Agreement? = none }

// Finds parcels and tenants by the names that the file of parcels gives them.
type Names { parcels: Map<Text, ParcelId> = Map(), tenants: Map<Text, TenantId> = Map() }

fn Names.new(land: Land) -> Names {
  var names = Names {}
  for id, parcel in land.parcels { names.parcels[parcel.name] = id }
  for id, name in land.tenants { names.tenants[in_small_letters(name)] = id }
  names
}

fn Names.parcel(self, row: CsvFile) -> ParcelId {
  @parcels.get(row.cell("parcel")) else fail row.bad_cell("parcel", "in the file of parcels")
}

fn Names.tenant(self, row: CsvFile, column: Str) -> TenantId {
  @tenants.get(in_small_letters(row.cell(column)))
    else fail row.bad_cell(column, "a tenant in the file of parcels")
}

pub fn parse(bytes: [u8], land: Land) -> Answers {
  // No refusal is lost by being for the tenant who has the parcel already.
  claim if succeeds {
    every refusal in result.refusals { land.parcels.get(refusal.parcel)?.tenant != refusal.to }
  }

  text = bytes.utf8() else fail not_utf8(bytes)
  names = Names(land)
  var file = CsvFile(text, sheet.columns), groups = Map<Text, Group>(), refusals = Set<Refusal>()
  while file.next() {
    answer = read_answer(file)
    if answer is :refused { refusals.add(read_refusal(file, names, land)) }
    edit group = groups.get_or_insert(file.cell("exchange"), Group { first_line: file.line() })
    if answer is :agreed { group.add_agreed(file, names) } else { group.check_not_agreed(file) }
  }

  Answers { agreements: groups.filter_map((_, group) => group.agreement), refusals }
}

fn read_answer(row: CsvFile) -> Answer {
  match row.cell("answer").lower_ascii() {
    "agreed" => :agreed
    "refused" => :refused
    "" => :unanswered
    else => fail row.bad_cell("answer", "agreed, refused or empty")
  }
}

fn read_refusal(row: CsvFile, names: Names, land: Land) -> Refusal {
  refusal = Refusal { parcel: names.parcel(row), to: names.tenant(row, "to") }
  (parcel, tenant) = (land.parcels[refusal.parcel], land.tenants[refusal.to])
  if refusal.to == parcel.tenant {
    message = "parcel {parcel.name} can't be refused for {tenant}, who already farms it"
    fail BadFile { line: row.line(), message }
  }

  refusal
}

fn Group.add_agreed(edit self, row: CsvFile, names: Names) {
  name = row.cell("exchange")
  if name.is_empty() { fail row.bad_cell("exchange", "a name in an agreed row") }
  date =
    time.Date.parse(row.cell("date")) else fail row.bad_cell("date", "a date such as 2027-10-01")
  transfer = Transfer {
    parcel: names.parcel(row),
    from: names.tenant(row, "from"),
    to: names.tenant(row, "to"),
  }

  if row.line() == @first_line { @agreement = Agreement { name, date, transfers: [] } }

  edit agreement =
    @agreement else fail partly_agreed(name, agreed_on: row.line(), not_on: @first_line)
  if date != agreement.date {
    fail row.bad_cell("date", "{agreement.date}, as on line {@first_line} of the same exchange")
  }

  agreement.transfers.push(transfer)
}

fn Group.check_not_agreed(self, row: CsvFile) {
  if @agreement is some(agreement) {
    fail partly_agreed(agreement.name, agreed_on: @first_line, not_on: row.line())
  }
}

fn partly_agreed(name: Str, agreed_on: Int, not_on: Int) -> BadFile {
  BadFile { line: not_on, message: "exchange {name} is agreed on line {agreed_on}, but not here" }
}

fn not_utf8(bytes: [u8]) -> BadFile {
  at = bytes.split('\n').list().find_where(line => line.utf8() is none)
    else panic("no character has a line break inside it")
  BadFile { line: at + 1, message: "the line isn't UTF-8 text" }
}
