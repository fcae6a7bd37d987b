import ./helpers { day, headings, sheet_headings }

// Parcels a to d, of the tenants Müller, Weiß, Müller and Weiß.
fn district() -> Land {
  rows = ["a,Müller", "b,Weiß", "c,Müller", "d,Weiß"].map(start => "{start},1,1,,,2027-09-30,,\n")
  parcel_file.parse(headings + rows.join(""))
}

fn read(rows: Str) -> Answers { parse((sheet_headings + rows).bytes, district()) }

fn problem_in(file: [u8]) -> Text {
  _ = parse(file, district()) catch e { return "{e.line}: {e.message}" }
  "none"
}

fn problem(rows: Str) -> Text { problem_in((sheet_headings + rows).bytes) }

test "each refusal is kept once, in the order given, whatever its other cells hold" {
  answers = read("1,soon,d,nobody,Müller,refused\n,,a,,Weiß,refused\n,,d,Weiß,MÜLLER,refused\n")
  expect answers.refusals.keys() == [Refusal { parcel: 3, to: 0 }, Refusal { parcel: 0, to: 1 }]
}

test "unanswered rows may hold anything" {
  expect read(each("", "1,soon,x,nobody,nobody,\n1,,,,, \n")) == Answers {}
}

test "headings, cells and names are read as in the file of parcels" {
  file = "\u{feff},,\r\nAnswer, TO ,note,from,parcel,date,exchange\r\n,,,,,,\r\n"
    + " Refused ,\"\u{a0}mu\u{308}ller\",wet,, b ,,\r\n"
  expect parse(file.bytes, district()).refusals.keys() == [Refusal { parcel: 1, to: 0 }]
}

test "a refusal has to name a known parcel and tenant" {
  (parcel, tenant) = (each("A", "x", ""), each("Weiss", "Mül ler", "Muller", ""))
  expect problem("\n,,{parcel},,Weiß,refused")
    == "3: parcel must be in the file of parcels, but is \"{parcel}\""
  expect problem(",,a,,{tenant},refused")
    == "2: to must be a tenant in the file of parcels, but is \"{tenant}\""
}

test "a parcel can be refused for anyone but its own tenant, whatever is in from" {
  (parcel, own, other) = each(("a", "Müller", "Weiß"), ("d", "Weiß", "Müller"))
  start = "{each(",", "1,2028-01-01")},{parcel},{each("", "Müller", "Weiß", "nobody")}"
  expect read("{start},{other},refused").refusals.size == 1
  expect problem("{start},{own},refused")
    == "2: parcel {parcel} can't be refused for {own}, who already farms it"
  expect read("{start},{own},") == Answers {}
}

test "bad CSV, a missing heading and any other answer are mistakes" {
  expect problem(each(",,a,,Weiß", ",,a,,Weiß,,", ",,a,,\"Weiß,")).starts_with("2: ")
  expect problem(",,a,,Weiß,{each("no", "refuse")}").starts_with("2: answer must be")
  expect problem_in("exchange,parcel,from,to,answer\n") == "1: the headings lack date"
  expect problem_in("").starts_with("1: the headings lack exchange")
  expect problem_in(concat([sheet_headings, "\n,,a,,M", [u8(0xfc)], "ller,\n"]))
    == "3: the line isn't UTF-8 text"
}

test "an agreed exchange has its rows in order, wherever they stand" {
  rows = """
    north; 2,2030-01-01,d,Weiß,Müller,AGREED
    1,2028-01-01,a,müller,WEIẞ,agreed
    7,2028-01-01,b,Weiß,Müller,
     north; 2 ,2030-01-01,c,Müller,Weiß,agreed
    7,2029-01-01,b,Weiß,Müller,refused
    North; 2,2030-01-01,c,Müller,Weiß,
    """
  expect read(rows).agreements == [
    Agreement {
      name: "north; 2",
      date: day("2030-01-01"),
      transfers: [Transfer { parcel: 3, from: 1, to: 0 }, Transfer { parcel: 2, from: 0, to: 1 }],
    },
    Agreement {
      name: "1",
      date: day("2028-01-01"),
      transfers: [Transfer { parcel: 0, from: 0, to: 1 }],
    },
  ]
}

test "every cell of an agreed row counts" {
  (row, column) = each(
    (" ,2028-01-01,a,Müller,Weiß", "exchange"),
    ("1,,a,Müller,Weiß", "date"),
    ("1,2027-02-29,a,Müller,Weiß", "date"),
    ("1,2028-01-01,x,Müller,Weiß", "parcel"),
    ("1,2028-01-01,a,Muller,Weiß", "from"),
    ("1,2028-01-01,a,Müller,Weiss", "to"),
  )

  expect problem(",,a,,Weiß,refused\n{row},agreed").starts_with("3: {column} must be")
}

test "an exchange can't be partly agreed, or agreed with different dates" {
  first = "1,2028-01-01,a,Müller,Weiß,agreed\n"
  other = "1,2028-01-01,b,Weiß,Müller,{each("", "refused")}\n"
  expect problem(first + other) == "3: exchange 1 is agreed on line 2, but not here"
  expect problem(other + other + first) == "2: exchange 1 is agreed on line 4, but not here"
  expect problem(first + "1,2028-01-02,b,Weiß,Müller,agreed")
    == `3: date must be 2028-01-01, as on line 2 of the same exchange, but is "2028-01-02"`
}

test "a damaged sheet is read or refused, without a panic" (position: u16, new_byte: u8?) {
  var input = concat([sheet_headings, "1,2028-01-01,a,Müller,Weiß,agreed\n,,b,,Müller,refused\n"])
  index = Int(position) % input.size
  if new_byte is some(byte) { input[index] = byte } else { input.truncate(index) }
  _ = parse(input, district()) catch e { expect 1 <= e.line <= 4 }
}
