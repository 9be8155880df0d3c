const truck = Load { weight: 1000, bays: 4 }

fn complaint(text: Str) -> Text {
  _ = parse(text, truck) catch e { return "{e.line}: {e.message}" }
  "accepted"
}

test "columns are found by name, whatever their order, case or spacing" {
  manifest =
    parse("\u{feff}Bays, note, Weight ,PALLET\r\n4,x,1000,\"Ale, dark\"\r\n\r\n1,, 7, b\r\n", truck)
  expect manifest.names == ["Ale, dark", "b"]
  expect manifest.cargo.pallets == [Load { weight: 1000, bays: 4 }, Load { weight: 7, bays: 1 }]
}

test "a pallet takes one bay if there's no column for bays" {
  expect parse("pallet,weight\na,5", truck).cargo.pallets == [Load { weight: 5, bays: 1 }]
}

test complaint {
  "pallet,weight\n"                       => "accepted"
  ""                                      => "1: the first row must name the columns pallet and weight"
  "a,5\n"                                 => "1: the first row must name the columns pallet and weight"
  "pallet,weight\na,5\na ,6"              => "3: pallet a is listed twice"
  "pallet,weight\n ,5"                    => "2: the pallet has no name"
  "pallet,weight\n\"a\nb\",5"             => "2: the pallet's name has a control character"
  "pallet,weight\na\u{1b}[2J,5"           => "2: the pallet's name has a control character"
  "pallet,weight\na,1001"                 => "2: pallet a doesn't fit in an empty truck"
  "pallet,weight,bays\na,1,5"             => "2: pallet a doesn't fit in an empty truck"
  "pallet,weight\na,0"                    => "2: weight must be a whole number from 1 to 1000000000"
  "pallet,weight\na,1.5"                  => "2: weight must be a whole number from 1 to 1000000000"
  "pallet,weight\na,99999999999999999999" => "2: weight must be a whole number from 1 to 1000000000"
  "pallet,weight,bays\na,1,"              => "2: bays must be a whole number from 1 to 1000000000"
}

test "rows that aren't good CSV are refused" {
  expect parse("pallet,weight\na,1\nb,1,200", truck) fails Mistake { line: 3, .. }
  expect parse("pallet,weight,Weight\na,1,2", truck) fails Mistake { line: 1, .. }
}
