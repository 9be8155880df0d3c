// Decides whether a plan may be called optimal.
import ./bound
import ./branch { Branch }
import ./plan { Plan }

pub type Verdict = meets_bound | nothing_left | best_so_far(lower_bound: Int)

pub fn Verdict.is_optimal(self) -> Bool { self is :meets_bound | :nothing_left }

// `best` is the search's best plan, and `open` is all that it hasn't finished or ruled out.
pub fn judge(best: Plan, open: [Branch]) -> Verdict {
  claim result.is_optimal() == (best.trucks.size == bound.lower_bound(best.cargo) or open.size == 0)

  // The reason that it gives is the true one.
  claim (result is :meets_bound) == (best.trucks.size == bound.lower_bound(best.cargo))
  claim if result is :best_so_far(shown) { shown == bound.lower_bound(best.cargo) }

  // While any branch is open, a plan is only called optimal if there really is none better.
  claim every other: Plan {
    if result.is_optimal() and open.size > 0 and other.cargo == best.cargo {
      other.trucks.size >= best.trucks.size
    }
  }

  lower_bound = bound.lower_bound(best.cargo)
  if best.trucks.size == lower_bound { return :meets_bound }
  if open.is_empty() { :nothing_left } else { :best_so_far(lower_bound) }
}
