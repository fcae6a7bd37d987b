import random
import ./helpers { day, file_of, headings, random_job }

fn problem(rows: Str) -> Text {
  _ = parse(headings + rows) catch e { return "{e.line}: {e.message}" }
  "none"
}

test "reads each column" {
  found = parse(
    headings
      + "a,Ann,1.2345,47.5,b; c,yes,2027-09-30,,\nb,Bo,2,0,,no,,yes,\nc,Ann,3,9,a,,2030-01-01,no,YES\n"
  )
  expect found.tenants == ["Ann", "Bo"]
  expect found.parcels == [
    Parcel {
      name: "a",
      tenant: 0,
      area: 1.2345,
      soil: 47.5,
      has_road: true,
      tenure: :leased(day("2027-09-30")),
    },
    Parcel { name: "b", tenant: 1, area: 2, soil: 0, has_road: false, tenure: :fixed },
    Parcel { name: "c", tenant: 0, area: 3, soil: 9, has_road: false, tenure: :farmyard },
  ]
  expect found.neighbors == [[1, 2], [0], [0]]
  expect found.parcels[0].value() == 58.63875
}

test "a fixed parcel stays fixed when it has a lease" {
  expect parse(headings + "a,Ann,1,1,,yes,2027-09-30,yes,\n").parcels[0].tenure == :fixed
}

test "accepts what a spreadsheet exports" {
  found = parse(
    "\u{feff}Tenant, Parcel ,note,hectares,soil,borders,road,lease_end,fixed,farmyard\r\n"
      + "\"Roe, Émile\", 12/3 ,wet,1,1,,yes,,yes,\r\n,,,,,,,,,\r\n\"ROE, ÉMILE \",12/4,,1,1,12/3;,yes,,yes,\r\n"
  )
  expect found.tenants == ["Roe, Émile"] and found.neighbors == [[1], [0]]
}

test "other columns are ignored, even if they share a heading" {
  others = each("note,note", "Note,note", " , ")
  found = parse("{others},{headings}wet,stony,a,Ann,1,1,,yes,,yes,\n")
  expect found.parcels.map(parcel => parcel.name) == ["a"]
}

test "the headings are found after empty rows, and among no-break spaces" {
  start = each(",,,,,,,,\n", " \n", "\u{a0}")
  expect parse("{start}{headings}a,Ann,1,1,,yes,,yes,\n").tenants == ["Ann"]
  expect parse("\n\n" + headings.replace("fixed", "fxed")) fails BadFile { line: 3, .. }
}

fn one_of(choices: [Str], edit rng: random.Rng) -> Text { choices[rng.below(choices.size)] }

test "other columns, their order, spaces and empty rows make no difference" (seed: u64) {
  tidy = file_of(random_job(seed).land)
  var rng = random.new(seed), order = List.filled_by(9 + rng.below(4), at => at), untidy = ""
  rng.shuffle(edit order)
  for line in tidy.lines() {
    if rng.chance(0.2) {
      untidy.add(one_of(["", " ", ","], edit rng).repeat(rng.below(12)) + "\n")
    }

    cells = line.split(',').list()
    padded = order.map(at => {
      space = one_of(["", "", " ", "\t", "\u{a0}"], edit rng)
      other = one_of(["note", "Note", ""], edit rng)
      "{space}{cells.get(at) else other}{space}"
    })

    untidy.add(padded.join(",") + "\n")
  }

  expect parse(untidy) == parse(tidy)
}

test "a parcel has exactly one tenant" {
  expect problem("a,Ann,1,1,,,,yes,\na,Bo,1,1,,,,yes,") == `3: parcel "a" is already on line 2`
  expect problem("a,{each("", " ", "Ann;Bo", "A\u{1b}")},1,1,,,,yes,")
    .starts_with("2: tenant must be one name")
}

test "refuses numbers that are out of range, or would have to be rounded" {
  expect problem("a,Ann,{each("0", "-1", "", "1.00001", "10000001", "x")},1,,,,yes,")
    .starts_with("2: hectares must be")
  expect problem("a,Ann,1,{each("-1", "", "1.001", "1000.01")},,,,yes,")
    .starts_with("2: soil must be")
  expect problem("a,Ann,10000000,1000,,,,yes,") == "none"
  expect problem("a,Ann,10000000,1,,,,yes,\nb,Ann,0.0001,1,,,,yes,")
    == "3: the parcels add up to over 10000000 hectares"
}

test "a parcel that may move needs a lease end, and a date has to exist" {
  expect problem("a,Ann,1,1,,,,,") == `2: lease_end must be a date such as 2027-09-30, but is ""`
  expect problem("a,Ann,1,1,,,2027-02-29,{each("yes", "no")},").starts_with("2: lease_end must be")
}

test "refuses unclear flags, borders and headings" {
  expect problem("a,Ann,1,1,,,2027-09-30,x,") == `2: fixed must be yes, no or empty, but is "x"`
  expect problem("a,Ann,1,1,b,,,yes,") == `2: borders names "b", which has no row`
  expect problem("a,Ann,1,1,a,,,yes,") == `2: parcel "a" can't border itself`
  expect problem("a,Ann,1").starts_with("2: ")
  expect parse(headings.replace("fixed", "fxed")) fails BadFile {
    line: 1,
    message: "the headings lack fixed",
  }

  expect parse("Fixed," + headings) fails BadFile { line: 1, .. }
  expect problem("a,Ann,1,1,,,,yes,,").starts_with("2: ")
  expect parse("") fails BadFile { line: 1, .. }
}

test "a damaged file is read or refused, without a panic" (position: u16, new_byte: u8?) {
  var input = concat([headings, "a,Ann,1.5,40,b,yes,2027-09-30,,\nb,Bo,2,30,a,no,,yes,yes\n"])
  index = Int(position) % input.size
  if new_byte is some(byte) { input[index] = byte } else { input.truncate(index) }
  _ = parse(input.utf8_lossy()) catch e { expect e.line >= 1 }
}
