// The plan as it's printed.
import ./bound
import ./cargo { Cargo }
import ./exchange { Tally }
import ./plan { Plan }

type Verdict = meets_bound | nothing_left | not_proved

fn judge(chosen: Plan, lower_bound: Int, open_branches: Size) -> Verdict {
  claim (result is :meets_bound) == (chosen.trucks.size == lower_bound)
  claim (result is not :not_proved) == (chosen.trucks.size == lower_bound or open_branches == 0)

  if chosen.trucks.size == lower_bound { return :meets_bound }
  if open_branches == 0 { :nothing_left } else { :not_proved }
}

// Lists each truck's pallets, and ends with a line that says how good the plan is.
pub fn describe(chosen: Plan, names: [Text], open_branches: Size) -> Text {
  var text = ""
  for index, truck in chosen.trucks {
    text.add(describe_truck(index + 1, truck, chosen.cargo, names))
  }

  lower_bound = bound.lower_bound(chosen.cargo)
  pallets = names.size.with_noun("pallet", "pallets")
  text.add("{pallets} in {chosen.trucks.size.with_noun("truck", "trucks")}. ")
  text.add(match judge(chosen, lower_bound, open_branches) {
    :meets_bound => "Optimal: it meets the lower bound.\n"
    :nothing_left => "Optimal: every other branch was finished or ruled out.\n"
    :not_proved => "Best so far: the lower bound is {lower_bound}.\n"
  })

  text
}

fn describe_truck(number: Int, truck: [Size], cargo: Cargo, names: [Text]) -> Text {
  weight = truck.sum(pallet => cargo.pallets[pallet].weight)
  bays = truck.sum(pallet => cargo.pallets[pallet].bays)
  limits = cargo.limits
  var text = "Truck {number}: {weight} of {limits.weight} kg, {bays} of {limits.bays} bays\n"
  for pallet in truck {
    load = cargo.pallets[pallet]
    weight_column = "{load.weight}".pad_start("{limits.weight}".size)
    bays_column = "{load.bays}".pad_start("{limits.bays}".size)
    unit = if load.bays == 1 { "bay " } else { "bays" }
    text.add("  {weight_column} kg  {bays_column} {unit}  {names[pallet]}\n")
  }

  text + "\n"
}

pub fn describe_tally(tally: Tally) -> Text {
  """
    steps: {tally.steps}
    handoffs: {tally.handoffs}
    handoffs by lifeline: {tally.by_lifeline}
    bytes in all handoffs: {tally.handoff_bytes}
    bytes in the longest: {tally.longest_handoff}
    refusals: {tally.refusals}
    """
}
