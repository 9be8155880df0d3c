#!/bin/sh
# With --even, large days keep their trucks and their verdict, and are evened until no move is left.
set -eu
. "$(dirname "$0")/helpers.sh"

# check_evened BAYS
# Compares the evened plan in `out` with the one in `usual`.
check_evened() {
  [ "$(tail -n 1 out)" = "$(tail -n 1 usual)" ] || die "the last line changed: $(tail -n 1 out)"
  awk -v max_bays="$1" '
    function bad(why) { print why; exit 1 }
    NR == FNR {
      if ($1 == "Truck" && (!least || $3 < least)) least = $3
      if ($1 == "Truck" && $3 > most) most = $3
      next
    }
    /^Truck / {
      weight = $3
      if (weight < least || weight > most) bad($0 " is outside the range that it began with")
      if (!lightest || weight < lightest) { lightest = weight; free_bays = max_bays - $7 }
    }
    /^ +[0-9]/ { rest[$NF] = weight - $1; size[$NF] = $3 }
    END { for (name in rest) if (rest[name] > lightest && size[name] <= free_bays) bad(name " could still move") }
  ' usual out
}

# compare_with_usual WEIGHT BAYS
# Plans the day without --even and with it, and sets `added` to the milliseconds that it adds.
compare_with_usual() {
  options="--weight $1 --bays $2 --threads 1 --max-steps 0"
  began=$(date +%s%N)
  expect_either_verdict "$PROGRAM" pallets $options --save as-usual
  took=$(($(date +%s%N) - began))
  mv out usual

  began=$(date +%s%N)
  expect_exit $verdict "$PROGRAM" pallets $options --save as-evened --even
  added=$((($(date +%s%N) - began - took) / 1000000))
  echo "$added ms more: $(tail -n 1 out)"
  check_plan pallets "$1" "$2"
  check_evened "$2"
  [ $verdict = 0 ] || cmp as-usual as-evened
  rm -f as-usual as-evened
}

compare_with_usual_quickly() {
  compare_with_usual "$1" "$2"
  [ $added -lt 1000 ] || die "--even took a second or more on 10,000 pallets"
}

# add_pallets NAME COUNT WEIGHT BAYS
add_pallets() { seq "$2" | sed "s/.*/$1&,$3,$4/" >> pallets; }

make_pallets 1 10000 400 1140 2 > pallets
compare_with_usual_quickly 20000 26
compare_with_usual_quickly 2500 26

# Half of these have to move from one truck to the other.
make_pallets 1 10000 100 100 1 > pallets
compare_with_usual_quickly 999900 10000

# Thousands of pallets move here, past heavier trucks whose own are too heavy or too wide to.
make_pallets 1 5000 1 5 1 > pallets
add_pallets half 1000 510 600
add_pallets whole 1000 990 1
add_pallets heavy 1500 700 500
add_pallets wide 1500 290 500
compare_with_usual_quickly 1000 1000

make_pallets 2 100000 400 1140 2 > pallets
compare_with_usual 20000 26
compare_with_usual 2500 26
