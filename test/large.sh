#!/bin/sh
# Large days get plans that fit.
set -eu
. "$(dirname "$0")/helpers.sh"

# Both limits are tight here, and the first plan needs over 40 trucks too many.
make_pallets 1 10000 400 1140 1 > pallets
expect_exit 0 "$PROGRAM" pallets --weight 20000 --bays 26 --threads 1
expect_ending "10,000 pallets in 387 trucks. Optimal: it meets the lower bound."
check_plan pallets 20000 26

make_pallets 2 100000 400 1140 2 > pallets
expect_exit 0 "$PROGRAM" pallets --weight 20000 --bays 26
expect_ending "Optimal: it meets the lower bound."
check_plan pallets 20000 26

# In smaller trucks they're far too many to finish, so the search is saved and resumed, with as many
# threads as there can be.
for threads in 256 4; do
  expect_exit 3 "$PROGRAM" pallets --weight 2500 --bays 26 --threads $threads --time-limit 1s
  check_plan pallets 2500 26
  ls truckload-*.save > /dev/null
done
