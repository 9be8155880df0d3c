#!/bin/sh
# With --together, days of a real size keep their orders whole, and get the trucks and the verdict
# that they would if each order or part were entered as one pallet.
set -eu
. "$(dirname "$0")/helpers.sh"

# add_orders CUSTOMERS
# Gives nine pallets in ten a customer.
add_orders() {
  with_random 7 'NR == 1 { print $0 ",customer"; next } {
    x = draw()
    print $0 "," (x % 10 == 0 ? "" : "c" int(x / 10) % customers)
  }' customers="$1"
}

# merge WEIGHT BAYS
# Lists each order, part or other pallet as one pallet in `merged`, and says whose is which in `lots`.
merge() {
  awk -F, -v max_weight="$1" -v max_bays="$2" '
    NR > 1 {
      lot = $4 == "" ? 0 : latest[$4]
      if (!lot || kg[lot] + $2 > max_weight || size[lot] + $3 > max_bays) lot = latest[$4] = ++count
      kg[lot] += $2
      size[lot] += $3
      print $1, lot > "lots"
    }
    END {
      print "pallet,weight,bays"
      for (lot = 1; lot <= count; lot++) print "lot" lot "," kg[lot] "," size[lot]
    }' pallets > merged
}

check_orders() {
  check_plan pallets "$1" "$2"
  awk '
    NR == FNR { lot[$1] = $2; next }
    /^Truck / { truck++ }
    /^    / {
      if (rides[lot[$NF]] && rides[lot[$NF]] != truck) { print $NF " left its order"; exit 1 }
      rides[lot[$NF]] = truck
    }' lots out
}

# compare_with_merged WEIGHT BAYS
compare_with_merged() {
  merge "$1" "$2"
  options="--weight $1 --bays $2 --threads 1 --max-steps 100000"
  expect_either_verdict "$PROGRAM" merged $options --save as-pallets
  ending=$(tail -n 1 out | cut -d ' ' -f 2-)
  expect_exit $verdict "$PROGRAM" pallets $options --together customer --save as-orders
  expect_ending "$ending"
  check_orders "$1" "$2"
  [ $verdict = 0 ] || cmp as-pallets as-orders
  rm -f as-pallets as-orders

  expect_exit $verdict "$PROGRAM" pallets $options --together customer --even --save evened
  expect_ending "$ending"
  check_orders "$1" "$2"
  rm -f evened
}

for seed in 1 2 3 4 5 6; do
  make_pallets $seed 600 700 1200 1 | add_orders $((seed * 40)) > pallets
  compare_with_merged 5500 8
done

make_pallets 2 100000 400 1140 2 | add_orders 10000 > pallets
compare_with_merged 20000 26

# This search is stopped, and then resumed.
make_pallets 3 10000 400 1140 2 | add_orders 8000 > pallets
merge 2500 26
for threads in 4 2; do
  expect_exit 3 "$PROGRAM" pallets -w 2500 -b 26 --together customer -j $threads --time-limit 300ms
  expect_ending "Best so far"
  check_orders 2500 26
  ls truckload-*.save > /dev/null
done
