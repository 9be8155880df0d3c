// A part of the search tree, named by the choices that lead to it from the root.

pub type Choice = load | pass

pub type RunLength = Int where 1 <= it

// A list of choices, as the lengths of its runs. The runs alternate, so only the first one's choice
// is kept.
pub data Route { first: Choice = :load, runs: List<RunLength> = [] }

pub fn Route.choice_in(self, run: Size) -> Choice {
  if (run % 2 == 0) == (@first is :load) { :load } else { :pass }
}

// The list that it stands for.
pub spec fn Route.choices(self) -> [Choice] { spelled_out(@first, @runs) }

pub spec fn spelled_out(first: Choice, runs: [RunLength]) -> [Choice] {
  length = runs.last() else return []
  choice: Choice = if (runs.size % 2 == 1) == (first is :load) { :load } else { :pass }
  spelled_out(first, runs[..runs.size - 1]) + repeated(choice, length)
}

pub spec fn repeated(choice: Choice, count: Int) -> [Choice] {
  decreases max(count, 0)
  claim result.size == max(count, 0) and every each in result { each == choice }

  if count <= 0 { [] } else { repeated(choice, count - 1) + [choice] }
}

pub fn Route.add(edit self, choice: Choice, count: Size) {
  claim @choices() == old @choices() + repeated(choice, count)

  if count == 0 { return }
  if @runs.is_empty() { @first = choice }
  if @choice_in(@runs.size) == choice { @runs.push(count) } else { @runs[@runs.size - 1] += count }
}

// Everything below the end of the route, and also the pass that's the alternative to each of the
// route's last `open_loads` loads.
//
// A search takes its own choices from the deep end and gives them away from the shallow end. So all
// that it has left is always one Branch.
pub data Branch { route: Route, open_loads: Size = 0 }

pub fn whole_tree() -> Branch { Branch { route: Route {} } }
