// Reads the day's pallets from CSV.
import csv
import unicode
import ./cargo { Amount, Cargo, Load }
import ./names { Names }

pub data Manifest { names: Names, cargo: Cargo } where names.size() == cargo.pallets.size

pub data Mistake { line: Int, message: Text }

// The first row names the columns: `pallet`, `weight` and, unless every pallet takes one bay,
// `bays`. Other columns are ignored.
pub fn parse(text: Str, limits: Load) -> Manifest fails Mistake {
  // No two pallets have the same name.
  claim if succeeds { result.names.added.all_distinct(name => name) }

  _ = {
    manifest = read_rows(text, limits, none)
    if not manifest.names.may_have_repeats() { return manifest }
  } catch _ {}

  // Something seems wrong. Looking each name up as it comes finds whichever mistake is the first.
  read_rows(text, limits, Set<Text>()) catch csv.ParseError(error) {
    fail Mistake { line: error.line, message: "{error.kind.message()}" }
  }
}

// Repeated names are only refused if there's a set to keep them in.
fn read_rows(text: Str, limits: Load, take seen: Set<Text>?) -> Manifest {
  claim if succeeds and old seen is not none { result.names.added.all_distinct(name => name) }

  var reader = csv.named_reader(text, ',')
  reader.rename_columns(column_name)
  (some(name_column), some(weight_column)) = (
    reader.names.find("pallet"),
    reader.names.find("weight"),
  ) else fail Mistake { line: 1, message: "the first row must name the columns pallet and weight" }

  bays_column = reader.names.find("bays")

  // This is only a guess, and a huge file mustn't take memory before its rows have been checked.
  rows = min(text.bytes.count(byte => byte == '\n'), 65_536)
  var names = Names.with_room_for(rows), pallets = List<Load>()
  pallets.reserve(rows)
  while reader.next() {
    invariant (seen is none) == (old seen is none)
    invariant if seen is some(earlier) {
      names.added.all_distinct(name => name) and every name in names.added { earlier.has(name) }
    }

    name = read_name(reader, name_column)
    if edit seen is some(earlier) and not earlier.add(name) {
      fail mistake(reader, "pallet {name} is listed twice")
    }

    names.add(name)

    pallet = Load {
      weight: read_amount(reader, weight_column),
      bays: if bays_column is some(column) { read_amount(reader, column) } else { 1 },
    }

    if not pallet.fits_in(limits) {
      fail mistake(reader, "pallet {name} doesn't fit in an empty truck")
    }

    pallets.push(pallet)
  }

  Manifest { names, cargo: Cargo { limits, pallets } }
}

// A heading that looks like "bays" mustn't be ignored, or trucks would be overfilled.
fn column_name(heading: Str) -> Text {
  var name = ""
  for c in heading.chars {
    if not c.is_space() and not unicode.is_default_ignorable(c) { name.push_char(c.lower_ascii()) }
  }

  name
}

fn read_name(reader: csv.Reader, column: Size) -> Str {
  name = cell(reader, column)
  if name.is_empty() { fail mistake(reader, "the pallet has no name") }
  if name.chars.any(c => c.is_unsafe_to_print() or c is '\n' | '\t') {
    fail mistake(reader, "the pallet's name has a control character")
  }

  name
}

fn read_amount(reader: csv.Reader, column: Size) -> Amount {
  if cell(reader, column).to_int() is some(number) and Amount.of(number) is some(amount) {
    return amount
  }

  fail mistake(reader, "{reader.names[column]} must be a whole number from 1 to 1000000000")
}

fn cell(reader: csv.Reader, column: Size) -> Str { unicode.trim(reader.row[column]) }

fn mistake(reader: csv.Reader, message: Str) -> Mistake { Mistake { line: reader.line, message } }
