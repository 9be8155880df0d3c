// The plan as it's printed.
import ./cargo { Cargo }
import ./exchange { Tally }
import ./plan { Plan }
import ./verdict { Verdict }

// Lists each truck's pallets, and ends with a line that says how good the plan is.
pub fn describe(chosen: Plan, names: [Text], judged: Verdict) -> Text {
  var text = ""
  for index, truck in chosen.trucks {
    text.add(describe_truck(index + 1, truck, chosen.cargo, names))
  }

  pallets = names.size.with_noun("pallet", "pallets")
  text.add("{pallets} in {chosen.trucks.size.with_noun("truck", "trucks")}. ")
  text.add(match judged {
    :meets_bound => "Optimal: it meets the lower bound.\n"
    :nothing_left => "Optimal: every other branch was finished or ruled out.\n"
    :best_so_far(lower_bound) => "Best so far: the lower bound is {lower_bound}.\n"
  })

  text
}

fn describe_truck(number: Int, truck: [Size], cargo: Cargo, names: [Text]) -> Text {
  weight = truck.sum(pallet => cargo.pallets[pallet].weight)
  bays = truck.sum(pallet => cargo.pallets[pallet].bays)
  limits = cargo.limits
  var text = "Truck {number}: {weight} of {limits.weight} kg, {bays} of {limits.bays} bays\n"
  for pallet in truck {
    load = cargo.pallets[pallet]
    weight_column = "{load.weight}".pad_start("{limits.weight}".size)
    bays_column = "{load.bays}".pad_start("{limits.bays}".size)
    unit = if load.bays == 1 { "bay " } else { "bays" }
    text.add("  {weight_column} kg  {bays_column} {unit}  {names[pallet]}\n")
  }

  text + "\n"
}

pub fn describe_tally(tally: Tally) -> Text {
  """
    steps: {tally.steps}
    handoffs: {tally.handoffs}
    handoffs by lifeline: {tally.by_lifeline}
    bytes in all handoffs: {tally.handoff_bytes}
    bytes in the longest: {tally.longest_handoff}
    refusals: {tally.refusals}
    """
}
