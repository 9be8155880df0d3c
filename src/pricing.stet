// Looks for the prices that leave the least room to waste.
//
// They're the dual values of Gilmore and Gomory's linear program, which covers the pallets with as
// few truckloads as it can, and may use a fraction of one. Bays are left out of it. The simplex
// method runs in floats and may be cut short, which can only make the prices less useful, since
// Prices.checked has the last word.
import ./cargo { Cargo }
import ./prices { Prices, Worth }

// What a full truck should be worth. An F32 holds whole numbers exactly up to four times this.
const truck_worth = F32(4_194_304)

// The most cells of tables that it updates, which takes some 30 ms.
const most_work = 250_000_000

// The tables have a cell for each kilogram of a truck, and should stay in the processor's cache.
const largest_table = 100_000

// Floats that differ by less are taken to be equal.
const tolerance = 1e-9

// Stops as soon as the prices show that no plan has fewer than `trucks`. Returns none if the day is
// too large to price quickly.
pub fn find(cargo: Cargo, trucks: Size) -> Prices? {
  claim if result is some(prices) { prices.cargo == cargo }

  // Checking the prices takes a pass over the table for each pallet.
  limit = cargo.limits.weight
  if cargo.pallets.is_empty()
      or limit > largest_table
      or cargo.pallets.size * limit > most_work / 20 {
    return none
  }

  var pallets = Map<Size, Int>()
  for position in cargo.heaviest_first() { pallets.increment(cargo.pallets[position].weight) }
  weights = pallets.keys()

  // Each weight needs a round or more before its price is of any use.
  rounds = most_work / (weights.size * (limit + weights.size))
  if rounds < weights.size { return none }

  var basis = Basis.new(weights, pallets.values(), limit)
  var worth = List.filled(limit + 1, F32(0)), best_worth = copy worth, best_bound = 0.0
  for _ in 0..rounds {
    if basis.find_exchange() is some(column) {
      if basis.bring_in(column) { continue }
      break
    }

    prices = basis.duals.map(dual => (F32(dual.clamp(0.0, 1.0)) * truck_worth).floor())
    fill_worth(weights, prices, edit worth)
    var total = 0.0
    for weight, count in pallets { total += F64(count) * F64(worth[weight]) }

    // A table with larger numbers has been rounded, and wouldn't pass the check.
    is_exact = worth[limit] < 4.0 * truck_worth
    if is_exact and total / F64(worth[limit]) > best_bound {
      best_bound = total / F64(worth[limit])
      best_worth.copy_from(worth)
    }

    if best_bound > F64(trucks - 1) + tolerance or worth[limit] <= truck_worth { break }
    if not basis.bring_in(dearest_truck(weights, prices, worth)) { break }
  }

  whole = best_worth.filter_map(amount => Worth.of(try F64(amount).to_int()))
  Prices.checked(cargo, whole)
}

// Finds the most that pallets at these prices can be worth, in each amount of room.
simd fn fill_worth(weights: [Size], prices: [F32], edit worth: [F32]) {
  worth.fill(0.0)
  for kind in reverse 0..weights.size {
    (weight, price) = (weights[kind], prices[kind])
    if price <= worth[weight] { continue }  // Lighter pallets are worth as much.

    // Each stretch depends only on the one before it.
    var at = weight
    while at < worth.size {
      end = min(at + weight, worth.size)
      add_pallet(price, worth[at - weight..at], edit worth[at..end])
      at = end
    }
  }
}

inline fn add_pallet(price: F32, without: [F32], edit worth: [F32]) {
  require worth.size <= without.size

  for i in 0..worth.size {
    added = without[i] + price
    worth[i] = if added > worth[i] { added } else { worth[i] }
  }
}

// A way to cover pallets, which costs so many trucks. A weight is known by its position among the
// day's weights, and may be listed more than once.
type Column { trucks: F64, covers: List<Size>, needs: Size? = none }

// The truckload that's worth the most.
fn dearest_truck(weights: [Size], prices: [F32], worth: [F32]) -> Column {
  var covers = List<Size>(), room = worth.size - 1
  loop {
    var best: Size? = none, most = F32(0)
    for kind, weight in weights {
      if weight <= room and prices[kind] + worth[room - weight] > most {
        (best, most) = (kind, prices[kind] + worth[room - weight])
      }
    }

    kind = best else return Column { trucks: 1.0, covers }
    covers.push(kind)
    room -= weights[kind]
  }
}

// The columns that are in use, of which there's one for each weight.
type Basis {
  inverse: List<F64>,  // for each weight in turn, how much of each column covers one such pallet
  amounts: List<F64>,  // how much of each column is used
  duals: List<F64>,    // how many trucks a pallet of each weight costs
}

// Begins with trucks that are each full of pallets of one weight.
fn Basis.new(weights: [Size], counts: [Int], limit: Size) -> Basis {
  duals = weights.map(weight => 1.0 / F64(limit / weight))
  var inverse = List.filled(weights.size * weights.size, 0.0)
  for kind, dual in duals { inverse[kind * weights.size + kind] = dual }

  // Nudging the counts apart keeps the method from going round in circles among ties.
  amounts = List.filled_by(weights.size, kind => {
    (F64(counts[kind]) + 1e-7 * (F64(kind + 2).sqrt() % 1.0)) * duals[kind]
  })

  Basis { inverse, amounts, duals }
}

// A pallet can take a heavier one's place for nothing, so it should never cost more. These columns
// are far quicker to find than truckloads.
fn Basis.find_exchange(self) -> Column? {
  var best: Size? = none, most = tolerance
  for kind in 1..@duals.size {
    saving = @duals[kind] - @duals[kind - 1]
    if saving > most { (best, most) = (kind, saving) }
  }

  kind = try best
  Column { trucks: 0.0, covers: [kind], needs: kind - 1 }
}

// Uses as much of the column as it can, in place of another. Returns false if rounding errors have
// left none to replace.
simd fn Basis.bring_in(edit self, column: Column) -> Bool {
  size = @duals.size
  var displaced = List.filled(size, 0.0), saving = -column.trucks
  for kind in column.covers {
    add_scaled(edit displaced, 1.0, @inverse.chunk(kind, size))
    saving += @duals[kind]
  }

  if column.needs is some(kind) {
    add_scaled(edit displaced, -1.0, @inverse.chunk(kind, size))
    saving -= @duals[kind]
  }

  var first_used_up: Size? = none, amount = F64.infinity()
  for i, rate in displaced {
    if rate > tolerance and @amounts[i] < amount * rate {
      (first_used_up, amount) = (i, @amounts[i] / rate)
    }
  }

  replaced = first_used_up else return false
  add_scaled(edit @amounts, -amount, displaced)
  @amounts[replaced] = amount
  for kind in 0..size {
    edit row = @inverse.chunk(kind, size)
    if row[replaced] == 0.0 { continue }
    share = row[replaced] / displaced[replaced]
    add_scaled(edit row, -share, displaced)
    row[replaced] = share
    @duals[kind] -= saving * share
  }

  true
}

inline fn add_scaled(edit sums: [F64], factor: F64, terms: [F64]) {
  require terms.size == sums.size

  for i in 0..sums.size { sums[i] += factor * terms[i] }
}
