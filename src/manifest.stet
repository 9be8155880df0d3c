// Reads the day's pallets from CSV.
import csv
import unicode
import ./cargo { Amount, Cargo, Load }

pub data Manifest { names: List<Text>, cargo: Cargo } where names.size == cargo.pallets.size

pub data Mistake { line: Int, message: Text }

// The first row names the columns: `pallet`, `weight` and, unless every pallet takes one bay,
// `bays`. Other columns are ignored.
pub fn parse(text: Str, limits: Load) -> Manifest fails Mistake {
  read_rows(text, limits) catch csv.ParseError(error) {
    fail Mistake { line: error.line, message: "{error.kind.message()}" }
  }
}

fn read_rows(text: Str, limits: Load) -> Manifest {
  var reader = csv.named_reader(text, ',')

  // A heading such as " Bays" mustn't be ignored, or trucks would be overfilled.
  reader.rename_columns(heading => heading.trim().lower_ascii())
  if not reader.names.has("pallet") or not reader.names.has("weight") {
    fail Mistake { line: 1, message: "the first row must name the columns pallet and weight" }
  }

  var names = Set<Text>(), pallets = List<Load>()
  while reader.next() {
    name = read_name(reader)
    if not names.add(name) { fail mistake(reader, "pallet {name} is listed twice") }

    pallet = Load {
      weight: read_amount(reader, "weight"),
      bays: if reader.names.has("bays") { read_amount(reader, "bays") } else { 1 },
    }

    if not pallet.fits_in(limits) {
      fail mistake(reader, "pallet {name} doesn't fit in an empty truck")
    }

    pallets.push(pallet)
  }

  Manifest { names: names.keys(), cargo: Cargo { limits, pallets } }
}

fn read_name(reader: csv.Reader) -> Text {
  name = cell(reader, "pallet")
  if name.is_empty() { fail mistake(reader, "the pallet has no name") }
  if name.char_list().any(c => c.is_unsafe_to_print() or c is '\n' | '\t') {
    fail mistake(reader, "the pallet's name has a control character")
  }

  name
}

fn read_amount(reader: csv.Reader, column: Str) -> Amount {
  if cell(reader, column).to_int() is some(number) and Amount.of(number) is some(amount) {
    return amount
  }

  fail mistake(reader, "{column} must be a whole number from 1 to 1000000000")
}

fn cell(reader: csv.Reader, column: Str) -> Text {
  unicode.trim(reader.get(column) else panic("each row has a cell for each column"))
}

fn mistake(reader: csv.Reader, message: Str) -> Mistake { Mistake { line: reader.line, message } }
