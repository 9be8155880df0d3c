// Runs the search on several threads. Each explores a branch of its own, and checks in at the
// exchange between batches of steps. When it runs out, it asks another thread for more.
import cores
import tasks
import ./bound
import ./branch { Branch }
import ./cargo { Cargo }
import ./exchange { Exchange, Progress, Tally }
import ./handoff
import ./repack
import ./search { Search }

// How many requests an idle thread makes before it sleeps on its lifelines.
const requests_before_sleep = 2

// The runtime can't start more.
pub type ThreadCount = Int where 1 <= it <= 256

pub data Settings {
  threads: ThreadCount,
  max_steps: Size? = none,  // each thread may finish its batch beyond this

  // About a tenth of a millisecond's work: an idle thread doesn't wait long for its answer, and a
  // busy one seldom takes the lock.
  batch_steps: Size = 4096,
}

locked port Board = Exchange

// The search settles a day this small at once, with no help.
fn is_small(cargo: Cargo) -> Bool { cargo.pallets.size <= 20 }

pub fn first_progress(cargo: Cargo) -> Progress {
  var best = search.first_plan(cargo)
  if not is_small(cargo) { best = repack.improve(cargo, best, bound.lower_bound(cargo)) }
  Progress { best, open: [branch.whole_tree()] }
}

// Carries on from `start` until a plan meets the lower bound or no branch is left. It stops
// early if it's canceled or out of steps, and the branches that are left are then in the result.
pub fn solve(cargo: Cargo, start: Progress, settings: Settings) -> (Progress, Tally) {
  with Board = Exchange.new(settings.threads, start, bound.lower_bound(cargo), settings.max_steps) {
    cores.each(settings.threads, thread => work(thread, cargo, settings))
    (Board.progress(), Board.statistics())
  }
}

fn work(thread: Size, cargo: Cargo, settings: Settings) {
  var tree = Search.new(cargo)
  while find_work(thread) is some(found) {
    if not tree.replay(found) { panic("every thread has the same tree") }
    explore(thread, edit tree, settings)
  }
}

// Returns none when the search is over.
fn find_work(thread: Size) -> Branch? {
  var requests = 0
  while not Board.is_over() {
    if Board.take_work(thread) is some(found) { return found }
    if requests < requests_before_sleep {
      Board.ask(thread, Random.below(1 << 30))
      requests += 1
    } else {
      Board.sleep(thread)
    }

    if not exchange.bell(thread).wait_until(() => not Board.is_waiting(thread)) { Board.stop() }
  }

  none
}

fn explore(thread: Size, edit tree: Search, settings: Settings) {
  batch_steps = min(settings.batch_steps, settings.max_steps else settings.batch_steps)
  var has_more = true
  loop {
    news = Board.check_in(thread, tree.take_steps(), tree.take_plan())
    if not has_more { return Board.finish(thread) }
    if news.is_over { return Board.hand_back(thread, tree.remaining()) }
    if news.is_wanted { share(thread, edit tree) }
    tree.aim_below(news.best_trucks)
    has_more = tree.run(batch_steps)
    if not tasks.yield_now() { Board.stop() }
  }
}

// Gives a choice to each thread that wants one, for as long as there's one that fits in a handoff.
fn share(thread: Size, edit tree: Search) {
  while tree.donate(route => handoff.pack(route) is some(packed) and Board.give(thread, packed)) {}
  Board.refuse(thread)
}
