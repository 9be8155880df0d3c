test "it keeps the names, and notices a repeat" (added: List<Text>) {
  for list in [added, added + added.first_items(1)] {
    var names = Names.with_room_for(0)
    for name in list { names.add(name) }
    expect List<Text>.filled_by(names.size(), pallet => names.of(pallet)) == list
    expect names.may_have_repeats() == (Set.of(list).size < list.size)
  }
}
