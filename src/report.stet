// The plan as it's printed.
import ./cargo { Amount, Cargo }
import ./exchange { Tally }
import ./names { Names }
import ./plan { Plan }
import ./verdict { Verdict }

// The plan is written in pieces of about this many bytes, so that it's never all in memory.
const piece_size = 32_000

// Lists each truck's pallets, and ends with a line that says how good the plan is.
pub fn describe<E>(chosen: Plan, names: Names, judged: Verdict, write: fn(Str) fails E) {
  var text = ""
  for index, truck in chosen.trucks {
    describe_truck(index + 1, truck, chosen.cargo, names, edit text)
    if text.size >= piece_size {
      write(text)
      text.clear()
    }
  }

  pallets = names.size().with_noun("pallet", "pallets")
  text.add("{pallets} in {chosen.trucks.size.with_noun("truck", "trucks")}. ")
  text.add(match judged {
    :meets_bound => "Optimal: it meets the lower bound.\n"
    :nothing_left => "Optimal: every other branch was finished or ruled out.\n"
    :best_so_far(lower_bound) => "Best so far: the lower bound is {lower_bound}.\n"
  })

  write(text)
}

fn describe_truck(number: Int, truck: [Size], cargo: Cargo, names: Names, edit text: Text) {
  weight = truck.sum(pallet => cargo.pallets[pallet].weight)
  bays = truck.sum(pallet => cargo.pallets[pallet].bays)
  limits = cargo.limits
  text.add("Truck {number}: {weight} of {limits.weight} kg, {bays} of {limits.bays} bays\n")
  (weight_place, bays_place) = (highest_place(limits.weight), highest_place(limits.bays))
  for pallet in truck {
    load = cargo.pallets[pallet]
    text.add("  ")
    add_aligned(load.weight, weight_place, edit text)
    text.add(" kg  ")
    add_aligned(load.bays, bays_place, edit text)
    if load.bays == 1 { text.add(" bay   ") } else { text.add(" bays  ") }
    text.add(names.of(pallet))
    text.push('\n')
  }

  text.push('\n')
}

// What the first digit counts, such as 100 for 365.
fn highest_place(amount: Amount) -> Int {
  var place = 1
  while 10 * place <= amount { place *= 10 }
  place
}

// Writes a space for each digit that's missing, from this place down.
inline fn add_aligned(amount: Amount, place: Int, edit text: Text) {
  var shifted: Int = amount
  while shifted < place {
    text.push(' ')
    shifted *= 10
  }

  text.add_int(amount)
}

pub fn describe_tally(tally: Tally) -> Text {
  """
    steps: {tally.steps}
    handoffs: {tally.handoffs}
    handoffs by lifeline: {tally.by_lifeline}
    bytes in all handoffs: {tally.handoff_bytes}
    bytes in the longest: {tally.longest_handoff}
    refusals: {tally.refusals}
    """
}
