// Reads the day's pallets from CSV.
import csv
import unicode
import ./cargo { Amount, Cargo, Load }
import ./lots { Lots }
import ./names { Names }
import ./plan { Plan, weights_of }

// There are only lots if orders are to be kept together.
pub data Manifest { names: Names, cargo: Cargo, lots: Lots? }
  where names.size() == cargo.pallets.size, if lots is some(sorted) { sorted.cargo == cargo }

// What the search takes for its pallets.
pub fn Manifest.cargo_to_search(self) -> read Cargo {
  if @lots is some(lots) { lots.merged } else { @cargo }
}

// Turns the search's plan into one for the pallets that were listed.
pub fn Manifest.unpack(self, take found: Plan) -> Plan {
  proved require found.cargo == @cargo_to_search()
  claim result.cargo == @cargo and result.trucks.size == (old found).trucks.size
  claim is_permutation(
    weights_of(@cargo, result.trucks),
    weights_of(@cargo_to_search(), (old found).trucks),
  )

  if @lots is some(lots) { lots.unpack(found) } else { found }
}

// Why a list is refused. Every complaint about a list has this shape.
pub data Mistake { line: Int, message: Text }

const pallet_columns = ["pallet", "weight", "bays"]
const wrong_cell_count = "a row has a different number of cells than the header"

// The first row names the columns: `pallet`, `weight` and, unless every pallet takes one bay,
// `bays`. Other columns are ignored, unless there's no `bays` and one has "bay" in its heading.
// `together` names one more, which says whose order each pallet is in.
pub fn parse(text: Str, limits: Load, together: Str? = none) -> Manifest fails Mistake {
  // No two pallets have the same name.
  claim if succeeds { result.names.added.all_distinct(name => name) }

  // Orders are never ignored if they were asked for.
  claim if succeeds { (result.lots is none) == (together is none) }

  // Looking each name up in a set is slow, and a good list doesn't need it. So the first reading
  // does without. If that fails, its mistake is dropped, since a repeated name may have come before
  // it.
  _ = {
    manifest = read_rows(text, limits, together, none)
    if not manifest.names.may_have_repeats() { return manifest }
  } catch _ {}

  // Something seems wrong. Looking each name up as it comes finds whichever mistake is the first.
  read_rows(text, limits, together, Set<Text>())
}

pub fn can_hold_orders(column: Str) -> Bool {
  name = column_name(column)
  not name.is_empty() and not pallet_columns.has(name)
}

// Repeated names are only refused if there's a set to keep them in.
fn read_rows(text: Str, limits: Load, together: Str?, take seen: Set<Text>?) -> Manifest {
  claim if succeeds and old seen is not none { result.names.added.all_distinct(name => name) }

  // A named reader would refuse two columns of the same name, even if both are to be ignored.
  var reader = csv.reader(text, ',')
  columns = read_columns(edit reader, together)

  // This is only a guess, and a huge file mustn't take memory before its rows have been checked.
  rows = min(text.bytes.count(byte => byte == '\n'), 65_536)
  var names = Names.with_room_for(rows), pallets = List<Load>(), orders = Names.with_room_for(0)
  pallets.reserve(rows)
  while next_row(edit reader, columns.count) {
    invariant (seen is none) == (old seen is none)
    invariant if seen is some(earlier) {
      names.added.all_distinct(name => name) and every name in names.added { earlier.has(name) }
    }

    name = read_name(reader, columns.name, "pallet")
    if name.is_empty() { fail mistake(reader, "the pallet has no name") }
    if edit seen is some(earlier) and not earlier.add(name) {
      fail mistake(reader, "pallet {name} is listed twice")
    }

    names.add(name)

    pallet = Load {
      weight: read_amount(reader, columns.weight, "weight"),
      bays: if columns.bays is some(column) { read_amount(reader, column, "bays") } else { 1 },
    }

    if not pallet.fits_in(limits) {
      fail mistake(reader, "pallet {name} doesn't fit in an empty truck")
    }

    pallets.push(pallet)
    if columns.order is some(column) { orders.add(read_name(reader, column, "order")) }
  }

  cargo = Cargo { limits, pallets }
  lots = if columns.order is none { none } else { Lots(cargo, orders) }
  Manifest { names, cargo, lots }
}

// How many columns there are, and which of them matter.
type Columns { count: Size, name: Size, weight: Size, bays: Size?, order: Size? }

fn read_columns(edit reader: csv.Reader, together: Str?) -> Columns {
  // It only does without a column for bays if no heading has "bay" in it.
  claim if succeeds and result.bays is none {
    every heading in reader.row { not column_name(heading).contains("bay") }
  }

  headings = if advance(edit reader) { reader.row.map(column_name) } else { [] }
  found_name = find_column(reader, headings, "pallet")
  found_weight = find_column(reader, headings, "weight")
  bays = find_column(reader, headings, "bays")
  (some(name), some(weight)) = (found_name, found_weight)
    else fail mistake(reader, "the first row must name the columns pallet and weight")

  // If that column holds the bays, giving each pallet one would overfill the trucks.
  if bays is none and headings.find_where(heading => heading.contains("bay")) is some(column) {
    fail mistake(
      reader,
      "no column is called bays, but one is called \"{on_one_line(cell(reader, column))}\". "
        + "Rename it to bays, or to something without \"bay\" in it",
    )
  }

  order = together.map(column => {
    find_column(reader, headings, column_name(column))
      else fail mistake(reader, "no column is called \"{column}\"")
  })

  Columns { count: headings.size, name, weight, bays, order }
}

// A column that matters can't be repeated, though any other can.
fn find_column(reader: csv.Reader, headings: [Text], name: Str) -> Size? {
  if headings.count(heading => heading == name) > 1 {
    fail mistake(reader, "two columns have the same name")
  }

  headings.find(name)
}

// Moves to the next row, or returns false if there's none. This is the only call that reads the
// CSV, so it's where that library's errors become Mistakes.
inline fn advance(edit reader: csv.Reader) -> Bool {
  reader.next() catch csv.ParseError { line, kind } {
    if kind is :too_many_cells { fail Mistake { line, message: wrong_cell_count } }
    fail Mistake { line, message: "{kind.message()}" }
  }
}

// A row with a cell too many or too few may have its numbers under the wrong headings, and so may
// one that quotes have made out of several.
fn next_row(edit reader: csv.Reader, cells: Size) -> Bool {
  reader.max_cells = cells
  if not advance(edit reader) { return false }
  if reader.row.size != cells { fail mistake(reader, wrong_cell_count) }
  if reader.row.any(joins_rows) {
    fail mistake(reader, "a quote joins rows. If it's a ditto mark, write out what it stands for")
  }

  true
}

// A ditto mark opens a quoted cell, which runs on to the next one. Such a cell begins with whatever
// ended the mark's own, as a real note seldom does. Only a quoted cell can have a line break.
fn joins_rows(text: Str) -> Bool {
  for c in text.chars {
    if c is ',' | '\r' | '\n' { return text.has('\r') or text.has('\n') }
    if not c.is_space() { break }
  }

  false
}

// A heading that looks like "bays" mustn't be ignored, or trucks would be overfilled.
fn column_name(heading: Str) -> Text {
  var name = ""
  for c in heading.chars {
    if not c.is_space() and not unicode.is_default_ignorable(c) {
      name.push_char(unicode.fold_char(c))
    }
  }

  name
}

// Puts a space for each line break or other control character. CR LF is one line break.
fn on_one_line(text: Str) -> Text {
  var line = ""
  for c in text.replace("\r\n", "\n").chars {
    line.push_char(if c.is_unsafe_to_print() { ' ' } else { c })
  }

  line
}

// Reads the name of a pallet or an order, which may be blank. `owner` says which, for a complaint.
inline fn read_name(reader: csv.Reader, column: Size, owner: Str) -> Str {
  name = cell(reader, column)
  if name.chars.any(c => c.is_unsafe_to_print() or c is '\n' | '\t') {
    fail mistake(reader, "the {owner}'s name has a control character")
  }

  name
}

fn read_amount(reader: csv.Reader, column: Size, heading: Str) -> Amount {
  if cell(reader, column).to_int() is some(number) and Amount.of(number) is some(amount) {
    return amount
  }

  fail mistake(reader, "{heading} must be a whole number from 1 to 1000000000")
}

fn cell(reader: csv.Reader, column: Size) -> Str { unicode.trim(reader.row[column]) }

fn mistake(reader: csv.Reader, message: Str) -> Mistake { Mistake { line: reader.line, message } }
