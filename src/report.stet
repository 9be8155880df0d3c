// The plan as it's printed.
import io
import ./cargo { Amount, Cargo }
import ./exchange { Tally }
import ./lots { Lots }
import ./names { Names }
import ./plan { Plan }
import ./verdict { Verdict }

// The plan is written in pieces of about this many bytes, so that it's never all in memory.
const piece_size = 32_000

// All that's printed: each truck's pallets, and then a line that says how good the plan is.
pub spec fn listing(chosen: Plan, names: [Text], lots: Lots?, judged: Verdict) -> [u8] {
  pallets = counted(names.size, "pallet")
  trucks = counted(chosen.trucks.size, "truck")
  truck_listings(chosen, names, lots, chosen.trucks.size)
    + pallets
    + " in "
    + trucks
    + ". "
    + match judged {
      :meets_bound => "Optimal: it meets the lower bound.\n".bytes
      :nothing_left => "Optimal: every other branch was finished or ruled out.\n".bytes
      :best_so_far(bound) =>
        "Best so far: the lower bound is ".bytes + signed_decimal(bound) + ".\n"
    }
}

spec fn counted(count: Int, noun: [u8]) -> [u8] {
  decimal_with_commas(count) + " " + if count == 1 { noun } else { noun + "s" }
}

// Those of the first so many trucks.
spec fn truck_listings(chosen: Plan, names: [Text], lots: Lots?, count: Int) -> [u8] {
  truck = chosen.trucks.get(count - 1) else return []
  truck_listings(chosen, names, lots, count - 1)
    + truck_listing(count, truck, chosen.cargo, names, lots)
}

spec fn truck_listing(
  number: Int,
  truck: [Size],
  cargo: Cargo,
  names: [Text],
  lots: Lots?,
) -> [u8] {
  heading(number, truck, cargo) + contents(truck, cargo, names, lots) + "\n"
}

spec fn contents(truck: [Size], cargo: Cargo, names: [Text], lots: Lots?) -> [u8] {
  grouped = lots else return pallet_lines(truck, "  ", cargo, names)
  truck
    .chunks_by(pallet => grouped.section_of(pallet))
    .flat_map(section => section_listing(section, cargo, names, grouped))
}

spec fn section_listing(section: [Size], cargo: Cargo, names: [Text], lots: Lots) -> [u8] {
  section_heading(section, cargo, lots) + pallet_lines(section, "    ", cargo, names)
}

spec fn section_heading(section: [Size], cargo: Cargo, lots: Lots) -> [u8] {
  weight = section.sum(pallet => cargo.pallets.get(pallet)?.weight else 0)
  bays = section.sum(pallet => cargo.pallets.get(pallet)?.bays else 0)
  title(section.first() else 0, lots)
    + ": "
    + signed_decimal(weight)
    + " kg, "
    + signed_decimal(bays)
    + if bays == 1 { " bay\n" } else { " bays\n" }
}

// Of the section that this pallet is in.
spec fn title(pallet: Size, lots: Lots) -> [u8] {
  (some(order), some(lot)) = (lots.orders.added.get(pallet), lots.lot_of.get(pallet)) else return []
  part = lots.parts.get(lot) else return []
  name = if order == "" { "  No order".bytes } else { "  Order ".bytes + order }
  if part.count <= 1 { return name }
  name + " (part " + signed_decimal(part.number) + " of " + signed_decimal(part.count) + ")"
}

spec fn heading(number: Int, truck: [Size], cargo: Cargo) -> [u8] {
  weight = truck.sum(pallet => cargo.pallets.get(pallet)?.weight else 0)
  bays = truck.sum(pallet => cargo.pallets.get(pallet)?.bays else 0)
  "Truck ".bytes
    + signed_decimal(number)
    + ": "
    + signed_decimal(weight)
    + " of "
    + signed_decimal(cargo.limits.weight)
    + " kg, "
    + signed_decimal(bays)
    + " of "
    + signed_decimal(cargo.limits.bays)
    + " bays\n"
}

spec fn pallet_lines(pallets: [Size], indent: [u8], cargo: Cargo, names: [Text]) -> [u8] {
  pallets.flat_map(pallet => pallet_line(pallet, indent, cargo, names))
}

spec fn pallet_line(pallet: Size, indent: [u8], cargo: Cargo, names: [Text]) -> [u8] {
  (some(load), some(name)) = (cargo.pallets.get(pallet), names.get(pallet)) else return []
  unit = if load.bays == 1 { " bay   " } else { " bays  " }
  indent
    + aligned(load.weight, place_of(cargo.limits.weight))
    + " kg  "
    + aligned(load.bays, place_of(cargo.limits.bays))
    + unit
    + name
    + "\n"
}

spec fn place_of(amount: Int) -> Int {
  if amount < 10 { 1 } else { 10 * place_of(amount / 10) }
}

spec fn aligned(amount: Int, place: Int) -> [u8] { padding(amount, place) + signed_decimal(amount) }

spec fn padding(amount: Int, place: Int) -> [u8] {
  decreases max(place - amount, 0)

  if 0 < amount < place { [' '] + padding(10 * amount, place) } else { [] }
}

pub fn print(chosen: Plan, names: Names, lots: Lots?, judged: Verdict) {
  claim if succeeds { io.printed() == listing(chosen, names.added, lots, judged) }

  var text = ""
  for index, truck in chosen.trucks {
    invariant io.printed() is some(out)
      and out + text == truck_listings(chosen, names.added, lots, index)

    describe_truck(index + 1, truck, chosen.cargo, names, lots, edit text)
    if text.size >= piece_size {
      io.write_stdout(text)
      text.clear()
    }
  }

  pallets = names.size().with_noun("pallet", "pallets")
  text.add("{pallets} in {chosen.trucks.size.with_noun("truck", "trucks")}. ")
  text.add(match judged {
    :meets_bound => "Optimal: it meets the lower bound.\n"
    :nothing_left => "Optimal: every other branch was finished or ruled out.\n"
    :best_so_far(lower_bound) => "Best so far: the lower bound is {lower_bound}.\n"
  })

  io.write_stdout(text)
}

fn describe_truck(
  number: Int,
  truck: [Size],
  cargo: Cargo,
  names: Names,
  lots: Lots?,
  edit text: Text,
) {
  claim text == old text + truck_listing(number, truck, cargo, names.added, lots)

  weight = truck.sum(pallet => cargo.pallets[pallet].weight)
  bays = truck.sum(pallet => cargo.pallets[pallet].bays)
  limits = cargo.limits
  text.add("Truck {number}: {weight} of {limits.weight} kg, {bays} of {limits.bays} bays\n")
  if lots is some(grouped) {
    describe_sections(truck, cargo, names, grouped, edit text)
  } else {
    describe_pallets(truck, "  ", cargo, names, edit text)
  }

  text.push('\n')
}

fn describe_sections(truck: [Size], cargo: Cargo, names: Names, lots: Lots, edit text: Text) {
  claim text == old text + contents(truck, cargo, names.added, lots)

  sections = truck.chunks_by(pallet => lots.section_of(pallet))
  for done, section in sections {
    invariant text
      == old text
        + sections[..done].flat_map(earlier => section_listing(earlier, cargo, names.added, lots))

    add_section_heading(section, cargo, lots, edit text)
    describe_pallets(section, "    ", cargo, names, edit text)
  }
}

fn add_section_heading(section: [Size], cargo: Cargo, lots: Lots, edit text: Text) {
  claim text == old text + section_heading(section, cargo, lots)

  order = lots.orders.of(section[0])
  part = lots.parts[lots.lot_of[section[0]]]
  if order.is_empty() { text.add("  No order") } else { text.add("  Order {order}") }
  if part.count > 1 { text.add(" (part {part.number} of {part.count})") }
  weight = section.sum(pallet => cargo.pallets[pallet].weight)
  bays = section.sum(pallet => cargo.pallets[pallet].bays)
  text.add(": {weight} kg, {bays}")
  if bays == 1 { text.add(" bay\n") } else { text.add(" bays\n") }
}

inline fn describe_pallets(
  pallets: [Size],
  indent: Str,
  cargo: Cargo,
  names: Names,
  edit text: Text,
) {
  claim text == old text + pallet_lines(pallets, indent, cargo, names.added)

  limits = cargo.limits
  (weight_place, bays_place) = (highest_place(limits.weight), highest_place(limits.bays))
  for done, pallet in pallets {
    invariant text == old text + pallet_lines(pallets[..done], indent, cargo, names.added)

    load = cargo.pallets[pallet]
    text.add(indent)
    add_aligned(load.weight, weight_place, edit text)
    text.add(" kg  ")
    add_aligned(load.bays, bays_place, edit text)
    if load.bays == 1 { text.add(" bay   ") } else { text.add(" bays  ") }
    text.add(names.of(pallet))
    text.push('\n')
  }
}

// What the first digit counts, such as 100 for 365.
fn highest_place(amount: Amount) -> Int {
  claim result == place_of(amount)

  var place = 1
  while 10 * place <= amount {
    invariant place >= 1 and place * place_of(amount / place) == place_of(amount)

    place *= 10
  }

  place
}

// Writes a space for each digit that's missing, from this place down.
inline fn add_aligned(amount: Amount, place: Int, edit text: Text) {
  claim text == old text + aligned(amount, place)

  var shifted: Int = amount
  while shifted < place {
    invariant shifted > 0 and text + padding(shifted, place) == old text + padding(amount, place)

    text.push(' ')
    shifted *= 10
  }

  text.add_int(amount)
}

pub fn describe_tally(tally: Tally) -> Text {
  """
    steps: {tally.steps}
    handoffs: {tally.handoffs}
    handoffs by lifeline: {tally.by_lifeline}
    bytes in all handoffs: {tally.handoff_bytes}
    bytes in the longest: {tally.longest_handoff}
    refusals: {tally.refusals}
    """
}
