#!/bin/sh
# Runs a distributor's month and then the hard day in README.md, checks that each plan fits and is
# optimal, and prints how long the runs took. To try another month, set SEED.
set -eu
. "$(dirname "$0")/helpers.sh"

seed=${SEED:-1}

# make_day FEWEST MOST LIGHTEST HEAVIEST ONE_IN
# Draws a number of pallets and their weights for each bay. If ONE_IN isn't 0, one pallet in that
# many takes two bays.
make_day() {
  seed=$((seed * 48271 % 2147483647))
  with_random $seed 'BEGIN {
    print "pallet,weight,bays"
    count = between(fewest, most)
    for (i = 0; i < count; i++) {
      bays = one_in > 0 && between(1, one_in) == 1 ? 2 : 1
      print "p" i "," bays * between(low, high) "," bays
    }
  }' fewest="$1" most="$2" low="$3" high="$4" one_in="$5" > pallets
}

total=0

# run WEIGHT BAYS OPTION...
run() {
  weight=$1
  bays=$2
  shift 2
  began=$(date +%s%N)
  expect_exit 0 "$PROGRAM" pallets --weight "$weight" --bays "$bays" "$@"
  took=$((($(date +%s%N) - began) / 1000))
  total=$((total + took))
  check_plan pallets "$weight" "$bays"
  echo "$took us: $(tail -n 1 out)"
}

# run_days COUNT WEIGHT BAYS FEWEST MOST LIGHTEST HEAVIEST ONE_IN
run_days() {
  for _ in $(seq "$1"); do
    make_day "$4" "$5" "$6" "$7" "$8"
    run "$2" "$3" --max-steps 200000000
  done
}

run_days 10 3000 6 60 80 600 1250 0
run_days 10 5500 8 200 600 700 1200 0
run_days 5 3500 6 120 120 450 1150 7
run_days 5 20000 26 10000 10000 400 1140 0

make_pallets 4 130 200 700 1 > pallets
run 1000 26 --threads 1
run 1000 26
expect_ending "130 pallets in 62 trucks. Optimal: every other branch was finished or ruled out."
echo "$((total / 1000)) ms in all"
