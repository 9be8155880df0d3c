// How a search's frames stand for a route, and for the subtrees that it has yet to explore.
part of search

spec fn unexplored_in(frames: [Frame]) -> [List<Choice>] {
  frame = frames.last() else return []
  earlier = unexplored_in(frames[..frames.size - 1])
  if frame.alternative is :unexplored {
    earlier + [frame.before.place.choices + [Choice.pass]]
  } else {
    earlier
  }
}

spec fn unexplored_count(frames: [Frame]) -> Int {
  frames.count(frame => frame.alternative is :unexplored)
}

spec fn choices_in(frames: [Frame]) -> Int {
  frames.count(frame => frame.alternative is not :starts_truck)
}

spec fn has_none_unexplored(frames: [Frame]) -> Bool {
  every frame in frames { frame.alternative is not :unexplored }
}

// No choice is kept above one that was given away, so a count says which are kept.
spec fn gives_from_the_top(frames: [Frame]) -> Bool {
  frames.sorted((a, b) => a.alternative is :given_away and b.alternative is :unexplored)
}

// The choices up to the last frame's load.
spec fn choices_to(frames: [Frame]) -> [Choice] {
  frame = frames.last() else return []
  earlier = choices_to(frames[..frames.size - 1])
  if frame.alternative is :starts_truck { return earlier }
  earlier + repeated(:pass, frame.before.passes) + [Choice.load]
}

// Whether they only differ in who has each alternative.
spec fn are_alike(a: [Frame], b: [Frame]) -> Bool {
  a.size == b.size and every i in 0..a.size {
    identical(a[i].before, b[i].before)
      and (a[i].alternative is :starts_truck) == (b[i].alternative is :starts_truck)
  }
}

proof fn alike_are_chains(a: [Frame], b: [Frame], end: Position, cargo: Cargo) {
  require are_alike(a, b), is_chain(b, end, cargo)
  claim is_chain(a, end, cargo)
}

proof fn chain_has_choices(frames: [Frame], end: Position, cargo: Cargo) {
  require is_chain(frames, end, cargo)
  claim end.place.choices == choices_to(frames) + repeated(:pass, end.passes)
  claim end.place.choices.count_of(:load) == choices_in(frames)

  if frames.last() is some(frame) {
    chain_has_choices(frames[..frames.size - 1], frame.before, cargo)
  }
}

proof fn adds_no_loads(choices: [Choice], passes: Size, count: Int) {
  claim repeated(:pass, passes).count_of(:load) == 0
  claim open_passes(choices + repeated(:pass, passes), count) == open_passes(choices, count)

  if passes > 0 { adds_no_loads(choices, passes - 1, count) }
}

proof fn chain_has_unexplored(frames: [Frame], end: Position, cargo: Cargo) {
  require is_chain(frames, end, cargo), gives_from_the_top(frames)
  claim unexplored_in(frames) == open_passes(end.place.choices, unexplored_count(frames))

  if frames.last() is some(frame) {
    chain_has_unexplored(frames[..frames.size - 1], frame.before, cargo)
    adds_no_loads(frame.before.place.choices, end.passes, unexplored_count(frames))
    adds_no_loads(frame.before.place.choices + [Choice.load], end.passes, unexplored_count(frames))
    if frame.alternative is :given_away { prove has_none_unexplored(frames) }
  }
}

proof fn none_is_unexplored(frames: [Frame]) {
  claim (unexplored_in(frames).size == 0) == has_none_unexplored(frames)

  if frames.size > 0 { none_is_unexplored(frames[..frames.size - 1]) }
}

proof fn first_is_given(frames: [Frame], depth: Size) {
  require depth < frames.size,
    frames[depth].alternative is :unexplored,
    has_none_unexplored(frames[..depth])

  spec frame = frames[depth]
  claim unexplored_in(frames)
    == [frame.before.place.choices + [Choice.pass]]
      + unexplored_in(frames.with_item_at(depth, Frame { ..frame, alternative: :given_away }))

  none_is_unexplored(frames[..depth])
  if depth + 1 < frames.size { first_is_given(frames[..frames.size - 1], depth) }
}

proof fn first_is_shallowest(frames: [Frame], end: Position, cargo: Cargo, depth: Size) {
  require is_chain(frames, end, cargo), gives_from_the_top(frames)
  require depth < frames.size,
    frames[depth].alternative is :unexplored,
    has_none_unexplored(frames[..depth])

  spec frame = frames[depth]
  spec first = choices_to(frames[..depth]) + repeated(:pass, frame.before.passes + 1)
  spec rest = unexplored_in(frames.with_item_at(depth, Frame { ..frame, alternative: :given_away }))
  claim unexplored_in(frames) == [first] + rest and tree.is_route(cargo, first)
  claim every other in rest { other.size > first.size }

  first_is_given(frames, depth)
  chain_has_choices(frames[..depth], frame.before, cargo)
  tree.reaches_next(frame.before.place.node, frame.before.place.choices, :pass)
  chain_has_unexplored(frames, end, cargo)
  branch.open_passes_deepen(end.place.choices, unexplored_count(frames))
}
