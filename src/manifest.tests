import random

const truck = Load { weight: 1000, bays: 4 }

fn complaint(text: Str, together: Str? = none) -> Text {
  _ = parse(text, truck, together) catch e { return "{e.line}: {e.message}" }
  "accepted"
}

fn listed(names: Names) -> List<Text> { List<Text>.filled_by(names.size(), i => names.of(i)) }

test "columns are found by name, whatever their order, case or spacing" {
  manifest =
    parse("\u{feff}Bays, note, Weight ,PALLET\r\n4,x,1000,\"Ale, dark\"\r\n\r\n1,, 7, b\r\n", truck)
  expect listed(manifest.names) == ["Ale, dark", "b"]
  expect manifest.cargo.pallets == [Load { weight: 1000, bays: 4 }, Load { weight: 7, bays: 1 }]
}

test "a no-break space after the heading doesn't hide the bays" {
  expect parse("pallet,weight,bays\u{a0}\na,5,3", truck).cargo.pallets
    == [Load { weight: 5, bays: 3 }]
}

test "headings that look like the usual ones are read as those" {
  ranges = unicode.property_ranges(each("White_Space", "Default_Ignorable_Code_Point"))
    else panic("Unicode has these")

  for range in ranges.chunks(2) {
    for code in range[0]..=range[1] {
      blank = Char.of(u32(code)) else panic("it's a character")
      headings = "\"{blank}Pallet\",\"weight{blank}\",\"{blank}ba{blank}ys {blank}\""
      expect parse("{headings}\na,5,3", truck).cargo.pallets == [Load { weight: 5, bays: 3 }]
    }
  }
}

test "two other columns may have the same name" {
  expect complaint("pallet,note,weight,Note\na,x,5,y") == "accepted"
}

test "other columns change nothing, whatever they're called or hold, and wherever they are" (
  seed: u64,
) {
  others = ["note", "Note", "", " ", "x,y", "weight 2", "7"]
  var rng = random.new(seed)
  var rows: List<List<Text>> = [["pallet", "weight", "bays"], ["a", "5", "3"], ["b", "6", "2"]]
  for _ in 0..rng.below(8) {
    column = rng.below(rows[0].size + 1)
    for edit row in rows { row.insert(column, others[rng.below(others.size)]) }
  }

  var writer = csv.Writer.for_programs(',')
  for row in rows { writer.write_row(row) }
  manifest = parse(writer.take_text(), truck)
  expect listed(manifest.names) == ["a", "b"]
  expect manifest.cargo.pallets == [Load { weight: 5, bays: 3 }, Load { weight: 6, bays: 2 }]
}

// Makes up a heading, and returns it with just the letters and signs that can be seen, in lower
// case.
fn draw_heading(edit rng: random.Rng) -> (Text, Text) {
  pieces = ["bay", "ba", "ay", "b", "a", "y", "s", "e", "_", "(", ",", "\"", "é"]
  blanks = [" ", "\t", "\r\n", "\u{a0}", "\u{ad}", "\u{200b}", "\u{202e}", "\u{feff}"]
  var written = "", seen = ""
  for _ in 0..rng.below(4) {
    for c in pieces[rng.below(pieces.size)].chars {
      if rng.below(4) == 0 { written.add(blanks[rng.below(blanks.size)]) }
      written.push_char(if rng.below(2) == 0 { unicode.upper_char(c) } else { c })
      seen.push_char(c)
    }
  }

  (written, seen)
}

test "a pallet only gets one bay by default if no heading has \"bay\" in it" (seed: u64) {
  var rng = random.new(seed)
  for _ in 0..50 {
    var columns: List<(Text, Text)> = [("pallet", "pallet"), ("weight", "weight")]
    for _ in 0..rng.below(4) { columns.push(draw_heading(edit rng)) }
    if rng.below(4) == 0 { columns.push(("Bays", "bays")) }
    rng.shuffle(edit columns)

    var writer = csv.Writer.for_programs(',')
    writer.write_row(columns.map(column => column.0))
    writer.write_row(columns.map(_ => "3"))
    text = writer.take_text()
    match columns.count(column => column.1 == "bays") {
      0 if columns.any(column => column.1.contains("bay")) =>
        expect complaint(text).starts_with("1: no column is called bays, but one is called ")
      0 => expect parse(text, truck).cargo.pallets == [Load { weight: 3, bays: 1 }]
      1 => expect parse(text, truck).cargo.pallets == [Load { weight: 3, bays: 3 }]
      else => expect complaint(text) == "1: two columns have the same name"
    }
  }
}

test "a pallet takes one bay if there's no column for bays" {
  expect parse("pallet,weight\na,5", truck).cargo.pallets == [Load { weight: 5, bays: 1 }]
}

test "a Total row is a pallet, a quantity is ignored, and 1,050 may fill a short row" {
  manifest = parse("pallet,weight,qty\nale,400,4\ncola,1,050\nTotal,401,", truck)
  expect listed(manifest.names) == ["ale", "cola", "Total"]
  expect manifest.cargo.pallets.map(pallet => Int(pallet.weight)) == [400, 1, 401]
}

test complaint {
  "pallet,weight\n"                       => "accepted"
  ""                                      => "1: the first row must name the columns pallet and weight"
  "a,5\n"                                 => "1: the first row must name the columns pallet and weight"
  "pallet,weight\na,5\na ,6"              => "3: pallet a is listed twice"
  "pallet,weight\n ,5"                    => "2: the pallet has no name"
  "pallet,weight\n\"a\nb\",5"             => "2: the pallet's name has a control character"
  "pallet,weight\na\u{1b}[2J,5"           => "2: the pallet's name has a control character"
  "pallet,weight\na,1001"                 => "2: pallet a doesn't fit in an empty truck"
  "pallet,weight,bays\na,1,5"             => "2: pallet a doesn't fit in an empty truck"
  "pallet,weight\na,0"                    => "2: weight must be a whole number from 1 to 1000000000"
  "pallet,weight\na,1.5"                  => "2: weight must be a whole number from 1 to 1000000000"
  "pallet,weight\na,99999999999999999999" => "2: weight must be a whole number from 1 to 1000000000"
  "pallet,weight,bays\na,1,"              => "2: bays must be a whole number from 1 to 1000000000"
}

test "rows that aren't good CSV are refused" {
  expect parse("pallet,weight\na,1\nb,1,200", truck) fails Mistake { line: 3, .. }
  expect parse("pallet,weight,note\na,1,x\nb,1", truck) fails Mistake { line: 3, .. }
  expect parse("pallet,weight,Weight\na,1,2", truck) fails Mistake { line: 1, .. }
  expect complaint("pallet,weight,bays,{each("pallet", "bays")}\na,1,2,3")
    == "1: two columns have the same name"
}

// The rows are written out by hand, so what's expected owes nothing to a CSV reader.
test "a list is read as its rows were typed, or else refused if it has ditto marks" (seed: u64) {
  notes = ["", "cold", "\"12 High St,\nLeeds\"", "\"a\r\n,b\"", "\", cold\"", "\"\"", "\"\"\"\""]
  dittos = ["\"", "\"", "\" ", "\"\t", "\"\u{a0} "]
  var rng = random.new(seed)
  for _ in 0..200 {
    var headings = ["pallet", "weight", "bays", "note", "who"]
    rng.shuffle(edit headings)
    line_break = ["\n", "\r\n", "\n\n"][rng.below(3)]
    with_dittos = headings[rng.below(5)]
    var text = headings.map(heading => "{heading}").join(","), has_ditto = false
    var typed = List<(Text, Load)>()
    for row in 1..=rng.below(6) {
      load = Load { weight: 100 + row, bays: 1 + row % 4 }
      typed.push(("p{row}", load))
      for column, heading in headings {
        is_ditto = heading == with_dittos and rng.below(3) == 0
        has_ditto = has_ditto or is_ditto
        text.add(if column == 0 { line_break } else { "," })
        text.add(match heading {
          _ if is_ditto => "{dittos[rng.below(dittos.size)]}"
          "pallet" => "p{row}"
          "weight" => "{load.weight}"
          "bays" => "{load.bays}"
          "who" => "Crown"
          else => "{notes[rng.below(notes.size)]}"
        })
      }
    }

    manifest = parse(text, truck, if rng.below(2) == 0 { "who" } else { none }) catch _ {
      expect has_ditto
      continue
    }

    expect listed(manifest.names) == typed.map(row => row.0)
    expect manifest.cargo.pallets == typed.map(row => row.1)
  }
}

const ditto_complaint = "a quote joins rows. If it's a ditto mark, write out what it stands for"

test "a quoted cell joins rows just if it has a line break, and begins with one or a comma" {
  (cell, joins) = each(
    (",\n", true),
    ("\n", true),
    ("\r", true),
    (" \t\u{a0}\r\nx", true),
    ("\u{3000},x\ry", true),
    (",", false),
    (" ", false),
    ("x,\n", false),
    ("\"\",\n", false),
    (",\u{2028}", false),
  )

  expect complaint("pallet,weight,note\n\na,5,\"{cell}\"\n")
    == if joins { "3: {ditto_complaint}" } else { "accepted" }
  expect complaint("pallet,weight,\"{cell}\"\na,5,x\n") == "accepted"
}

test "joined rows are reported after a row's quoting and cells, and before its names and numbers" {
  (rows, expected) = each(
    ("a,5,\"\nb,5,x", "2: {csv.ErrorKind.unclosed_quote.message()}"),
    ("a,5,\"\nb,5,\"x", "3: {csv.ErrorKind.text_after_quote.message()}"),
    ("a,5,\"\nb,\",x", "2: {csv.ErrorKind.wrong_cell_count.message()}"),
    ("a,\",x\nb,5,\"", "2: {csv.ErrorKind.wrong_cell_count.message()}"),
    ("\",5,x\n\",5,x", "2: {ditto_complaint}"),
    (",0,\"\nb,5,\"", "2: {ditto_complaint}"),
    ("a,5,x\na,5,\"\nb,5,\"", "3: {ditto_complaint}"),
    ("a,5,x\na,5,x\nb,5,\"\nc,5,\"", "3: pallet a is listed twice"),
  )

  expect complaint("pallet,weight,note\n{rows}") == expected
}

fn orders_in(manifest: Manifest) -> List<Text> {
  if manifest.lots is some(lots) { listed(lots.orders) } else { [] }
}

test "the orders' column is found as the others are, and its cells are read as names are" {
  text = "pallet,\u{200b}Order\u{a0}NO,weight\na, x ,1\nb,X,1\nc,\t\u{a0},1\nd,\"x\",1\ne,x y,1"
  column = each("orderno", "Order No", " order\u{ad}no\t")
  expect orders_in(parse(text, truck, column)) == ["x", "X", "", "x", "x y"]
  expect parse(text, truck).lots is none
}

test can_hold_orders {
  "customer"     => true
  "pallets"      => true
  "Loading bay"  => true
  ""             => false
  " \t\u{200b}"  => false
  "pallet"       => false
  "Weight"       => false
  " BA\u{ad}YS " => false
}

test "the orders' column and its cells get their complaints after the others" {
  (text, expected) = each(
    ("pallet,weight,who,x,x\n", "accepted"),
    ("\n\npallet,weight,whom\n", "3: no column is called \" Who\""),
    ("pallet,weight\n\"a", "1: no column is called \" Who\""),
    ("\npallet,who,weight,W HO\n", "2: two columns have the same name"),
    ("pallet,who,who\n", "1: the first row must name the columns pallet and weight"),
    ("pallet,weight,weight\n", "1: two columns have the same name"),
    ("pallet,weight,who\na,5,\"x\ny\"", "2: the order's name has a control character"),
    ("pallet,weight,who\na,5,x\u{202e}\na,5,x", "2: the order's name has a control character"),
    ("who,pallet,weight\nx,a,5\nx\ty,a,5", "3: pallet a is listed twice"),
    ("who,pallet,weight\nx\ty,a\tb,5", "2: the pallet's name has a control character"),
    ("who,pallet,weight\nx\ty,a,1001", "2: pallet a doesn't fit in an empty truck"),
  )

  expect complaint(text, " Who") == expected
}

test "a misnamed bays column is reported first, even if it's the one for orders" {
  text = "pallet,weight,Loading bay,x,x\n"
  expect parse(text, truck, each("who", "x", "Loading bay")) fails found
    and found.message.starts_with("no column is called bays, but ")
}

// The plain reader, which looks each cell up by name and makes a Text of it.
fn plain_rows(text: Str, limits: Load, together: Str?) -> (List<Text>, Cargo, List<Text>) {
  var reader = csv.named_reader(text, ',')
  written = copy reader.names

  // A heading such as " Bays" mustn't be ignored, or trucks would be overfilled.
  reader.rename_columns(heading => plain_heading(heading))
  if not reader.names.has("pallet") or not reader.names.has("weight") {
    fail Mistake { line: 1, message: "the first row must name the columns pallet and weight" }
  }

  for column, name in reader.names {
    if name.contains("bay") and not reader.names.has("bays") {
      fail Mistake {
        line: 1,
        message: "no column is called bays, but one is called \"{written[column].trim()}\". "
          + "Rename it to bays, or to something without \"bay\" in it",
      }
    }
  }

  if together is some(column) and not reader.names.has(plain_heading(column)) {
    fail Mistake { line: 1, message: "no column is called \"{column}\"" }
  }

  var names = Set<Text>(), pallets = List<Load>(), orders = List<Text>()
  while reader.next() {
    for written_cell in reader.row {
      marks = written_cell.char_list().filter(c => c is '\r' | '\n' or not c.is_space())
      if marks.any(c => c is '\r' | '\n') and marks[0] is ',' | '\r' | '\n' {
        fail mistake(reader, ditto_complaint)
      }
    }

    name = plain_name(reader)
    if not names.add(name) { fail mistake(reader, "pallet {name} is listed twice") }

    pallet = Load {
      weight: plain_amount(reader, "weight"),
      bays: if reader.names.has("bays") { plain_amount(reader, "bays") } else { 1 },
    }

    if not pallet.fits_in(limits) {
      fail mistake(reader, "pallet {name} doesn't fit in an empty truck")
    }

    pallets.push(pallet)
    if together is some(column) { orders.push(plain_order(reader, plain_heading(column))) }
  }

  (names.keys(), Cargo { limits, pallets }, orders)
}

// Drops the spaces, and ignores case letter for letter. Turkish İ and ı match only themselves.
fn plain_heading(heading: Str) -> Text {
  var name = ""
  for c in heading.trim().replace(" ", "").chars {
    name.push_char(if c is 'İ' | 'ı' { c } else { unicode.lower_char(unicode.upper_char(c)) })
  }

  name
}

fn plain_name(reader: csv.Reader) -> Text {
  name = plain_cell(reader, "pallet")
  if name.is_empty() { fail mistake(reader, "the pallet has no name") }
  if name.char_list().any(c => c.is_unsafe_to_print() or c is '\n' | '\t') {
    fail mistake(reader, "the pallet's name has a control character")
  }

  name
}

fn plain_order(reader: csv.Reader, column: Str) -> Text {
  name = plain_cell(reader, column)
  if name.char_list().any(c => c.is_unsafe_to_print() or c is '\n' | '\t') {
    fail mistake(reader, "the order's name has a control character")
  }

  name
}

fn plain_amount(reader: csv.Reader, column: Str) -> Amount {
  if plain_cell(reader, column).to_int() is some(number) and Amount.of(number) is some(amount) {
    return amount
  }

  fail mistake(reader, "{column} must be a whole number from 1 to 1000000000")
}

fn plain_cell(reader: csv.Reader, column: Str) -> Text {
  unicode.trim(reader.get(column) else panic("each row has a cell for each column"))
}

test "it gives the plain reader's pallets, or its complaint" (seed: u64) {
  (heading, together): (Str, Str?) = each(
    ("note", none),
    ("note", "note"),
    ("KÄUFER", "Käufer"),
    ("ΠΕΛΆΤΗΣ", "πελάτης"),
    ("MÜŞTERİ", "müşteri"),
    ("ALICI", "alıcı"),
  )

  with_orders = "pallet,weight,{heading}"
  headings = ["pallet,weight,bays", " Weight,BAYS,pallet", with_orders[..], "weight,x,y"]
  bay_headings = ["pallet,weight, Bay(s) ", "b ay,pallet,weight", "bay,weight,x"]
  odd_cells = ["", " 2 ", "\"3\"", "+4", "0", "1001", "é\u{a0}", "\u{202e}", "a\tb", "\"", "1,1"]
  odd_quotes = ["\"", "\" ", "\"x\n\"", "\",\""]
  var rng = random.new(seed)
  for _ in 0..50 {
    var text: Text = if rng.below(5) == 0 {
      bay_headings[rng.below(3)]
    } else {
      headings[rng.below(4)]
    }

    for _ in 0..rng.below(5) {
      for separator in [if rng.below(4) == 0 { "\r\n\n" } else { "\n" }, ",", ","] {
        text.add(separator)
        text.add(match rng.below(16) {
          0 | 1 => "{odd_cells[rng.below(11)]}"
          2 => "{odd_quotes[rng.below(4)]}"
          else => "{1 + rng.below(4)}"
        })
      }
    }

    expected = "{plain_rows(text, truck, together)}" catch e {
      match e {
        Mistake(found) => "{found}"
        csv.ParseError(found) => "{Mistake { line: found.line, message: "{found.kind.message()}" }}"
      }
    }

    actual = {
      manifest = parse(text, truck, together)
      "{(listed(manifest.names), manifest.cargo, orders_in(manifest))}"
    } catch found {
      "{found}"
    }

    expect actual == expected
  }
}
