// Runs the search on several threads. Each explores a branch of its own, and checks in at the
// exchange between batches of steps. When it runs out, it asks another thread for more.
import cores
import tasks
import ./bound
import ./branch { Branch, Choice }
import ./cargo { Cargo }
import ./exchange { Exchange, Progress, Tally }
import ./handoff
import ./prices { Prices, are_for }
import ./search { Search }
import ./tree as model { has_branch, is_route, keeps_better_plans, keeping_goes_on }

// How many requests an idle thread makes before it sleeps on its lifelines.
const requests_before_sleep = 2

// The runtime can't start more.
pub type ThreadCount = Int where 1 <= it <= 256

pub data Settings {
  threads: ThreadCount,
  max_steps: Size? = none,  // each thread may finish its batch beyond this

  // About a tenth of a millisecond's work: an idle thread doesn't wait long for its answer, and a
  // busy one seldom takes the lock.
  batch_steps: Size = 4096,
}

locked port Board = Exchange

pub fn first_progress(cargo: Cargo) -> Progress {
  // The one open branch is all of the tree.
  claim result.open is [open] and open.route.choices().size == 0

  Progress { best: search.first_plan(cargo), open: [branch.whole_tree()] }
}

// Carries on from `start` until a plan meets the lower bound or no branch is left. It stops
// early if it's canceled or out of steps, and the branches that are left are then in the result.
pub fn solve(
  cargo: Cargo,
  start: Progress,
  settings: Settings,
  prices: Prices? = none,
) -> (Progress, Tally) {
  proved require are_for(prices, cargo)

  // The threads begin with all that's open, and it returns all that they leave.
  claim before Exchange.new(_, begun, _, _) { begun == start }
  claim any Exchange.progress(_) returned reached { result.0 == reached }

  with Board = Exchange.new(settings.threads, start, bound.lower_bound(cargo), settings.max_steps) {
    cores.each(settings.threads, thread => work(thread, cargo, prices, settings))
    (Board.progress(), Board.statistics())
  }
}

fn work(thread: Size, cargo: Cargo, prices: Prices?, settings: Settings) {
  proved require are_for(prices, cargo)
  claim before explore(_, searching, _, _) { searching.cargo == cargo }

  // A branch only changes hands in the functions whose claims say how.
  claim never uses Board.take_work except [find_work]
  claim never uses Board.give except [share]
  claim never uses Board.finish except [explore]
  claim never uses Board.hand_back except [explore]

  var tree = Search.new(cargo, prices)
  while take_turn(thread, edit tree, settings) {}
}

// Explores one branch. Returns false when the search is over.
fn take_turn(thread: Size, edit tree: Search, settings: Settings) -> Bool {
  // It explores just the branch that it took.
  claim before explore(_, _, explored, _) {
    last find_work returned some(found) and found == explored
  }

  claim find_work.calls.size == 1 and explore.calls.size <= 1
  claim find_work returned none or explore called

  found = find_work(thread) else return false
  explore(thread, edit tree, found, settings)
  true
}

// Returns none when the search is over.
fn find_work(thread: Size) -> Branch? {
  // It drops no branch that it has taken.
  claim Board.take_work.calls.filter_map(call => call.result else none)
    == if result is some(found) { [found] } else { [] }

  var requests = 0
  while not Board.is_over() {
    if Board.take_work(thread) is some(found) { return found }
    if requests < requests_before_sleep {
      Board.ask(thread, Random.below(1 << 30))
      requests += 1
    } else {
      Board.sleep(thread)
    }

    if not exchange.bell(thread).wait_until(() => not Board.is_waiting(thread)) { Board.stop() }
  }

  none
}

// The subtrees that have gone to other threads so far.
spec fn given() -> [List<Choice>] {
  Board.give.calls.flat_map(call => if call.result == true {
    [call.args.handoff.packed.choices()]
  } else {
    []
  })
}

// Whether the thread has neither told the exchange nor heard from it of a plan with fewer trucks.
spec fn is_unbeaten(aim: Int) -> Bool {
  every Board.check_in(_, _, told) returned news {
    aim <= news.best_trucks and not (told is some(trucks) and trucks.size < aim)
  }
}

fn explore(thread: Size, edit tree: Search, found: Branch, settings: Settings) {
  spec cargo = (old tree).cargo

  // Any plan in the branch that beats the exchange's best is in one part that was given away or
  // handed back, and those parts have nothing else but what was in the branch.
  claim before Board.finish(finisher) {
    finisher == thread and every aim: Int {
      if is_unbeaten(aim) { keeps_better_plans(cargo, aim, found.subtrees(), given()) }
    }
  }

  claim before Board.hand_back(giver, remaining) {
    giver == thread and has_branch(cargo, remaining) and every aim: Int {
      if is_unbeaten(aim) {
        keeps_better_plans(cargo, aim, found.subtrees(), given() + remaining.subtrees())
      }
    }
  }

  claim Board.finish.calls.size + Board.hand_back.calls.size == 1
  claim tree.cargo == cargo

  if not tree.replay(found) { panic("every thread has the same tree") }
  batch_steps = min(settings.batch_steps, settings.max_steps else settings.batch_steps)
  var has_more = true
  loop {
    invariant tree.cargo == cargo and Board.finish.calls.size + Board.hand_back.calls.size == 0
    invariant every aim: Int {
      if is_unbeaten(aim) and not (tree.found is some(trucks) and trucks.size < aim) {
        keeps_better_plans(
          cargo,
          aim,
          found.subtrees(),
          given() + if has_more { tree.subtrees() } else { [] },
        )
      }
    }

    spec parts = given() + if has_more { tree.subtrees() } else { [] }
    news = Board.check_in(thread, tree.take_steps(), tree.take_plan())
    prove every aim: Int {
      if is_unbeaten(aim) { keeps_better_plans(cargo, aim, found.subtrees(), parts) }
    }

    if not has_more { return Board.finish(thread) }
    if news.is_over { return Board.hand_back(thread, tree.remaining()) }
    if news.is_wanted { share(thread, edit tree) }
    tree.aim_below(news.best_trucks)
    spec before = tree.subtrees()
    prove given() + before == parts
    prove every aim: Int {
      if is_unbeaten(aim) {
        keeps_better_plans(cargo, aim, found.subtrees(), given() + before)
      }
    }

    has_more = tree.run(batch_steps)
    spec after = if has_more { tree.subtrees() } else { [] }
    prove every aim: Int {
      if is_unbeaten(aim) and aim <= tree.aim {
        keeps_better_plans(cargo, aim, found.subtrees(), given() + after)
      }
    } by {
      keeping_goes_on(cargo, aim, tree.aim, found.subtrees(), given(), before, after)
    }

    if not tasks.yield_now() { Board.stop() }
  }
}

// Gives a choice to each thread that wants one, for as long as there's one that fits in a handoff.
fn share(thread: Size, edit tree: Search) {
  // What's given is its shallowest choices, in order, and it keeps all the rest.
  claim (old tree).unexplored() == given() + tree.unexplored()
  claim tree.choices() == (old tree).choices()
    and tree.cargo == (old tree).cargo
    and tree.found == (old tree).found
  claim before Board.give(_, packed) { is_route((old tree).cargo, packed.packed.choices()) }

  while tree.donate(route => handoff.pack(route) is some(packed) and Board.give(thread, packed)) {
    invariant (old tree).unexplored() == given() + tree.unexplored()
    invariant tree.choices() == (old tree).choices()
      and tree.cargo == (old tree).cargo
      and tree.found == (old tree).found
  }

  Board.refuse(thread)
}
