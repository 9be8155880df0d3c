// The help that a day gets before any thread starts, which usually leaves nothing to search. The
// cheapest ways come first:
// 1. Quick swaps (repack.stet) try for the lower bound.
// 2. If the search would be short, the help ends there.
// 3. Prices (pricing.stet) may show that more trucks are needed than the lower bound says.
// 4. Thorough swaps try for that many.
// 5. So does the jigsaw (jigsaw.stet), if the prices leave almost no room to spare.
// 6. Stubborn swaps come last, on a day that's still open.
import ./bound
import ./cargo { Cargo }
import ./exchange { Progress }
import ./jigsaw
import ./plan { Plan, Trucks }
import ./prices { Prices, are_for }
import ./pricing
import ./repack
import ./search { Search }
import ./verdict

// The search settles a day with no more pallets than this at once, and needs no help.
const few_pallets = 20

// A search of this many steps takes less time than prices and thorough swaps would.
const short_search_steps = 10_000

// What the threads begin with.
pub data Start { progress: Progress, needs_search: Bool, prices: Prices? = none }

// Looks for a better plan, and for prices that rule out a better one still.
pub fn prepare(cargo: Cargo, take progress: Progress) -> Start {
  // It leaves the open branches as they are, unless there really is no better plan.
  claim every other: Plan {
    if other.cargo == cargo and result.progress.open != (old progress).open {
      result.progress.best.size <= other.trucks.size
    }
  }

  claim result.progress.open == (old progress).open or result.progress.open.is_empty()

  // A resumed search's plan gets no worse.
  claim result.progress.best.size <= (old progress).best.size

  // There's a search, and so a file, just if the plan can't be called optimal yet.
  claim every best: Plan {
    if best.cargo == cargo and best.trucks == result.progress.best {
      result.needs_search == not verdict.judge(best, result.progress.open).is_optimal()
    }
  }

  claim are_for(result.prices, cargo)

  lower_bound = bound.lower_bound(cargo)
  is_open = not progress.open.is_empty() and progress.best.size > lower_bound
  if not is_open or cargo.pallets.size <= few_pallets {
    return Start { progress, needs_search: is_open }
  }

  if repack.try_quickly(cargo, lower_bound) is some(trucks) and trucks.size <= lower_bound {
    return settled(trucks)
  }

  if is_short_search(cargo, progress.best.size) { return Start { progress, needs_search: true } }

  prices = pricing.find(cargo, progress.best.size)
  fewest = max(lower_bound, prices?.fewest_trucks() else 0)
  var best = repack.try_thoroughly(cargo, take progress.best, fewest)

  // With a whole truck's worth to spare, there would be far too many pieces.
  if best.size > fewest and prices is some(found) and found.fewest_trucks() == fewest {
    if jigsaw.pack(found, fewest) is some(trucks) and trucks.size <= fewest { best = trucks }
  }

  best = repack.try_stubbornly(cargo, best, fewest)
  if best.size <= fewest { return settled(best) }
  Start { progress: Progress { best, open: take progress.open }, needs_search: true, prices }
}

fn settled(take best: Trucks) -> Start {
  Start { progress: Progress { best, open: [] }, needs_search: false }
}

// Whether the search would be over sooner than it could be helped.
fn is_short_search(cargo: Cargo, trucks: Size) -> Bool {
  var tree = Search.new(cargo)
  tree.aim_below(trucks)
  not tree.run(short_search_steps)
}
