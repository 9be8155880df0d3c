// A part of the search tree, named by the choices that lead to it from the root.

pub type Choice = load | pass

pub type RunLength = Int where 1 <= it

// A list of choices, as the lengths of its runs. The runs alternate, so only the first one's choice
// is kept.
pub data Route { first: Choice = :load, runs: List<RunLength> = [] }

pub fn Route.choice_in(self, run: Size) -> Choice {
  if (run % 2 == 0) == (@first is :load) { :load } else { :pass }
}

// The list that it stands for.
pub spec fn Route.choices(self) -> [Choice] { spelled_out(@first, @runs) }

pub spec fn spelled_out(first: Choice, runs: [RunLength]) -> [Choice] {
  length = runs.last() else return []
  choice: Choice = if (runs.size % 2 == 1) == (first is :load) { :load } else { :pass }
  spelled_out(first, runs[..runs.size - 1]) + repeated(choice, length)
}

pub spec fn repeated(choice: Choice, count: Int) -> [Choice] {
  decreases max(count, 0)
  claim result.size == max(count, 0) and every each in result { each == choice }

  if count <= 0 { [] } else { repeated(choice, count - 1) + [choice] }
}

pub fn Route.add(edit self, choice: Choice, count: Size) {
  claim @choices() == old @choices() + repeated(choice, count)

  if count == 0 { return }
  if @runs.is_empty() { @first = choice }
  if @choice_in(@runs.size) == choice { @runs.push(count) } else { @runs[@runs.size - 1] += count }
}

// Everything below the end of the route, and also the pass that's the alternative to each of the
// route's last `open_loads` loads.
//
// A search takes its own choices from the deep end and gives them away from the shallow end. So all
// that it has left is always one Branch.
pub data Branch { route: Route, open_loads: Size = 0 }

pub fn whole_tree() -> Branch { Branch { route: Route {} } }

// The choices that lead to each subtree that it has, from the shallowest to the deepest.
pub spec fn Branch.subtrees(self) -> [List<Choice>] {
  open_passes(@route.choices(), @open_loads) + [@route.choices()]
}

// The choices that lead to the alternatives to the last `count` loads.
pub spec fn open_passes(choices: [Choice], count: Int) -> [List<Choice>] {
  if count <= 0 or choices.size == 0 { return [] }
  earlier = choices[..choices.size - 1]
  match choices[choices.size - 1] {
    :load => open_passes(earlier, count - 1) + [earlier + [Choice.pass]]
    :pass => open_passes(earlier, count)
  }
}

// Of a branch's unexplored choices, each is deeper than the one before.
pub proof fn open_passes_deepen(choices: [Choice], count: Int) {
  spec passes = open_passes(choices, count)
  claim passes.strictly_sorted((a, b) => a.size < b.size)
  claim every pass in passes { pass.size <= choices.size }

  if count > 0 and choices.size > 0 {
    open_passes_deepen(choices[..choices.size - 1], count - Int(choices[choices.size - 1] is :load))
  }
}

// How many of these subtrees the choices lead into.
pub spec fn times_in(subtrees: [List<Choice>], choices: [Choice]) -> Int {
  subtrees.count(subtree => subtree.is_prefix_of(choices))
}

// No part of the tree is in a branch twice.
pub proof fn subtrees_are_apart(route: [Choice], count: Int, choices: [Choice]) {
  claim times_in(open_passes(route, count) + [route], choices) <= 1

  if count > 0 and route.size > 0 {
    subtrees_are_apart(
      route[..route.size - 1],
      count - Int(route[route.size - 1] is :load),
      choices,
    )
  }
}

// The runs before this one, and a part of it.
pub proof fn spells_a_prefix(route: Route, run: Size, made: Int) {
  require run < route.runs.size, made <= route.runs[run]

  spec earlier = spelled_out(route.first, route.runs[..run])
  claim (earlier + repeated(route.choice_in(run), made)).is_prefix_of(route.choices())
  claim earlier.size + route.runs[run] <= route.choices().size
  claim spelled_out(route.first, route.runs[..run + 1])
    == earlier + repeated(route.choice_in(run), route.runs[run])

  spells_more(route.first, route.runs, run + 1)
}

proof fn spells_more(first: Choice, runs: [RunLength], count: Int) {
  require 0 <= count <= runs.size
  claim spelled_out(first, runs[..count]).is_prefix_of(spelled_out(first, runs))

  if count < runs.size { spells_more(first, runs[..runs.size - 1], count) }
}
