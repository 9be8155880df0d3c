test "it keeps the same names as a set does" (added: List<Text>) {
  var names = Names.new(), seen = Set<u64>(), expected = Set<Text>()
  for name in added + added { expect names.add(name, edit seen) == expected.add(name) }
  expect List<Text>.filled_by(names.size(), pallet => names.of(pallet)) == expected.keys()
}

test "a name isn't refused just because its hash has been seen" {
  var first = Names.new(), second = Names.new(), seen = Set<u64>()
  expect first.add("ale", edit seen) and second.add("cola", edit seen)
  expect second.add("ale", edit seen)
}
