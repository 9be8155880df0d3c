#!/bin/sh
# Days on which the quicker swaps leave a truck too many are settled soon, on one thread.
set -eu
. "$(dirname "$0")/helpers.sh"

# make_orders SEED
# 100 customers, each with 1 to 3 pallets of 400 to 1,140 kg.
make_orders() {
  with_random "$1" 'BEGIN {
    print "pallet,weight,bays,customer"
    for (customer = 1; customer <= 100; customer++) {
      for (left = between(1, 3); left; left--) print "p" ++i "," between(400, 1140) ",1,c" customer
    }
  }'
}

# The help may miss a plan, so a few of these days may stay open, but at most one in fifty.
open=0
for seed in $(seq 300); do
  make_orders "$seed" > "day$seed"
  expect_either_verdict "$PROGRAM" "day$seed" -w 3500 -b 6 --together customer -j 1 --max-steps 1000000
  [ $verdict = 0 ] || open=$((open + 1))
  check_plan "day$seed" 3500 6
done
[ $open -le 6 ] || die "$open of 300 days of orders stayed open"
rm -f truckload-*.save

# expect_lower_bound TRUCKS WEIGHT BAYS OPTION...
expect_lower_bound() {
  trucks=$1
  weight=$2
  bays=$3
  shift 3
  expect_exit 0 timeout 10 "$PROGRAM" pallets --weight "$weight" --bays "$bays" --threads 1 "$@"
  expect_ending "in $trucks trucks. Optimal: it meets the lower bound."
  check_plan pallets "$weight" "$bays"
}

{ echo pallet,weight,bays; seq 400 | awk '{ print "p" $1 "," ($1 <= 201 ? 1050 : 400) ",1" }'; } > pallets
expect_lower_bound 39 7500 12

make_orders 79 > pallets
expect_lower_bound 44 3500 6 --together customer

{ echo pallet,weight,bays; seq 600 | awk '{ print "p" $1 "," 508 + $1 % 21 ",1" }'; } > pallets
expect_lower_bound 13 24000 66
