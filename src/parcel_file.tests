import random
import ./helpers { day, file_of, headings, random_job }

fn problem(rows: Str) -> Text {
  _ = parse(headings + rows) catch e { return "{e.line}: {e.message}" }
  "none"
}

test "reads each column" {
  found = parse(
    headings
      + "a,Ann,1.2345,47.5,b; c,yes,2027-09-30,,\nb,Bo,2,0,,no,,yes,\nc,Ann,3,9,a,,2030-01-01,no,YES\n"
  )
  expect found.tenants == ["Ann", "Bo"]
  expect found.parcels == [
    Parcel {
      name: "a",
      tenant: 0,
      area: 1.2345,
      soil: 47.5,
      has_road: true,
      tenure: :leased(day("2027-09-30")),
    },
    Parcel { name: "b", tenant: 1, area: 2, soil: 0, has_road: false, tenure: :fixed },
    Parcel { name: "c", tenant: 0, area: 3, soil: 9, has_road: false, tenure: :farmyard },
  ]
  expect found.neighbors == [[1, 2], [0], [0]]
  expect found.parcels[0].value() == 58.63875
}

test "a fixed parcel stays fixed when it has a lease" {
  expect parse(headings + "a,Ann,1,1,,yes,2027-09-30,yes,\n").parcels[0].tenure == :fixed
}

test "accepts what a spreadsheet exports" {
  found = parse(
    "\u{feff}Tenant, Parcel ,note,hectares,soil,borders,road,lease_end,fixed,farmyard\r\n"
      + "\"Roe, Émile\", 12/3 ,wet,1,1,,yes,,yes,\r\n,,,,,,,,,\r\n\"ROE, ÉMILE \",12/4,,1,1,12/3;,yes,,yes,\r\n"
  )
  expect found.tenants == ["Roe, Émile"] and found.neighbors == [[1], [0]]
}

test "other columns are ignored, even if they share a heading" {
  others = each("note,note", "Note,note", " , ")
  found = parse("{others},{headings}wet,stony,a,Ann,1,1,,yes,,yes,\n")
  expect found.parcels.map(parcel => parcel.name) == ["a"]
}

test "the headings are found after empty rows, and among no-break spaces" {
  start = each(",,,,,,,,\n", " \n", "\u{a0}")
  expect parse("{start}{headings}a,Ann,1,1,,yes,,yes,\n").tenants == ["Ann"]
  expect parse("\n\n" + headings.replace("fixed", "fxed")) fails BadFile { line: 3, .. }
}

fn one_of(choices: [Str], edit rng: random.Rng) -> Text { choices[rng.below(choices.size)] }

test "other columns, their order, spaces and empty rows make no difference" (seed: u64) {
  tidy = file_of(random_job(seed).land)
  var rng = random.new(seed), order = List.filled_by(9 + rng.below(4), at => at), untidy = ""
  rng.shuffle(edit order)
  for line in tidy.lines() {
    if rng.chance(0.2) {
      untidy.add(one_of(["", " ", ","], edit rng).repeat(rng.below(12)) + "\n")
    }

    cells = line.split(',').list()
    padded = order.map(at => {
      space = one_of(["", "", " ", "\t", "\u{a0}"], edit rng)
      other = one_of(["note", "Note", ""], edit rng)
      "{space}{cells.get(at) else other}{space}"
    })

    untidy.add(padded.join(",") + "\n")
  }

  expect parse(untidy) == parse(tidy)
}

// Sorted by hand. Each innermost list has the spellings of one tenant, and the tenants of one group
// are too alike.
const name_groups: List<List<List<Text>>> = [
  [["Weiß", "WEIẞ", " weiß\u{a0}"], ["Weiss", "WEISS"], ["Weiſs"], ["Wei\u{ad}ß"]],
  [["Işık", "işık", "Is\u{327}ık"], ["IŞIK", "işik"], ["ışık"]],
  [["De Vries", "DE VRIES"], ["DeVries"], ["De  Vries"], ["De\u{a0}Vries"], ["De\u{3000}Vries"]],
  [["De-Vries"], ["De - Vries"]],
  [["Arnim"], ["Ar\u{200b}nim", "AR\u{200b}NIM"], ["\u{feff}Arnim"], ["Arnim\u{fe0f}"]],
  [["Müller", "MÜLLER", "mu\u{308}ller"], ["Mu\u{200d}\u{308}ller"], ["Mül\u{2060}ler"]],
  [["Mueller", "MUELLER"]],
  [["Muller"]],
  [["İPEK", "I\u{307}pek"]],
  [["ipek", "IPEK"], ["ıpek"]],
  [["Fink"], ["\u{fb01}nk"]],
  [["Παππάς", "ΠΑΠΠΆΣ"], ["παππάσ"]],
  [["Lệ", "LE\u{323}\u{302}", "le\u{302}\u{323}"], ["Lê\u{34f}\u{323}"]],
  [["Hof 2"], ["Hof2"]],
  [["Hof ²"]],
]

data Spelling { text: Text, group: Int, tenant: Int }

// A few rows' names, from so few groups that they often meet.
fn random_spellings(seed: u64) -> List<Spelling> {
  var rng = random.new(seed)
  groups = List.filled_by(rng.between(1, 4), _ => rng.below(name_groups.size))
  List.filled_by(rng.between(2, 6), _ => {
    group = groups[rng.below(groups.size)]
    tenant = rng.below(name_groups[group].size)
    texts = name_groups[group][tenant]
    Spelling { text: texts[rng.below(texts.size)], group, tenant }
  })
}

// The file is refused at its first clash, or else each parcel is its own tenant's.
fn expect_tenants(names: [Spelling]) {
  rows = List.filled_by(names.size, at => "p{at},{names[at].text},1,1,,,,yes,\n").join("")
  for at, name in names {
    clash =
      names[..at].find_where(other => other.group == name.group and other.tenant != name.tenant)
    if clash is some(first) {
      (later, earlier) = (unicode.trim(name.text), unicode.trim(names[first].text))
      expect problem(rows)
        .starts_with("{at + 2}: tenant \"{later}\" is too like \"{earlier}\" on line {first + 2}: ")
      return
    }
  }

  found = parse(headings + rows)
  firsts = names.group_by(name => (name.group, name.tenant)).values().map(own => own[0])
  expect found.tenants == firsts.map(first => Text(unicode.trim(first.text)))
  for at, name in names {
    holder = firsts[found.parcels[at].tenant]
    expect holder.group == name.group and holder.tenant == name.tenant
  }
}

test "any two names are one tenant, too alike or two tenants, whichever comes first" {
  var all = List<Spelling>()
  for group, tenants in name_groups {
    for tenant, texts in tenants {
      all.append(texts.map(text => Spelling { text, group, tenant }))
    }
  }

  for first in all {
    for second in all { expect_tenants([first, second]) }
  }
}

test "among several names, the first clash is refused, and no parcel goes astray" (seed: u64) {
  expect_tenants(random_spellings(seed))
}

test "a parcel has exactly one tenant" {
  expect problem("a,Ann,1,1,,,,yes,\na,Bo,1,1,,,,yes,") == `3: parcel "a" is already on line 2`
  expect problem("a,{each("", " ", "Ann;Bo", "A\u{1b}")},1,1,,,,yes,")
    .starts_with("2: tenant must be one name")
}

test "parcels' names match exactly" {
  expect problem(
    "ß,Ann,1,1,ss,,,yes,\nss,Ann,1,1,,,,yes,\nSS,Ann,1,1,s s,,,yes,\ns s,Bo,1,1,,,,yes,"
  ) == "none"
}

test "refuses numbers that are out of range, or would have to be rounded" {
  expect problem("a,Ann,{each("0", "-1", "", "1.00001", "10000001", "x")},1,,,,yes,")
    .starts_with("2: hectares must be")
  expect problem("a,Ann,1,{each("-1", "", "1.001", "1000.01")},,,,yes,")
    .starts_with("2: soil must be")
  expect problem("a,Ann,10000000,1000,,,,yes,") == "none"
  expect problem("a,Ann,10000000,1,,,,yes,\nb,Ann,0.0001,1,,,,yes,")
    == "3: the parcels add up to over 10000000 hectares"
}

test "a parcel that may move needs a lease end, and a date has to exist" {
  expect problem("a,Ann,1,1,,,,,") == `2: lease_end must be a date such as 2027-09-30, but is ""`
  expect problem("a,Ann,1,1,,,2027-02-29,{each("yes", "no")},").starts_with("2: lease_end must be")
}

test "refuses unclear flags, borders and headings" {
  expect problem("a,Ann,1,1,,,2027-09-30,x,") == `2: fixed must be yes, no or empty, but is "x"`
  expect problem("a,Ann,1,1,b,,,yes,") == `2: borders names "b", which has no row`
  expect problem("a,Ann,1,1,a,,,yes,") == `2: parcel "a" can't border itself`
  expect problem("a,Ann,1").starts_with("2: ")
  expect parse(headings.replace("fixed", "fxed")) fails BadFile {
    line: 1,
    message: "the headings lack fixed",
  }

  expect parse("Fixed," + headings) fails BadFile { line: 1, .. }
  expect problem("a,Ann,1,1,,,,yes,,").starts_with("2: ")
  expect parse("") fails BadFile { line: 1, .. }
}

test "a damaged file is read or refused, without a panic" (position: u16, new_byte: u8?) {
  var input = concat([headings, "a,Ann,1.5,40,b,yes,2027-09-30,,\nb,Bo,2,30,a,no,,yes,yes\n"])
  index = Int(position) % input.size
  if new_byte is some(byte) { input[index] = byte } else { input.truncate(index) }
  _ = parse(input.utf8_lossy()) catch e { expect e.line >= 1 }
}
