#!/bin/sh
# Real threads and real signals neither lose nor repeat a step.
set -eu
. "$(dirname "$0")/helpers.sh"

# The first plan for these is optimal, but it takes 160 million steps to rule out a better one.
# Since none turns up, every run prunes the same branches. In kilograms, prices would rule it out
# with no search, but in grams the day is too large to price.
make_pallets 4 130 200 700 1 | sed '2,$s/,1$/000,1/' > pallets
command="$PROGRAM pallets --weight 1000000 --bays 26 --stats --save search"
optimal="130 pallets in 62 trucks. Optimal: every other branch was finished or ruled out."

expect_exit 0 $command --threads 1
expect_ending "$optimal"
all_steps=$(statistic steps)

for threads in 4 64; do
  expect_exit 0 $command --threads $threads
  expect_ending "$optimal"
  [ "$(statistic steps)" = "$all_steps" ] || die "$threads threads: $(cat err)"
  [ "$(statistic handoffs)" -gt 0 ] || die "no work was shared"
done

# Sends a signal soon after the search has begun, which it does by saving its file anew.
interrupt() {
  before=$(ls -i search 2> /dev/null || true)

  # A shell starts a background job with SIGINT ignored.
  env --default-signal $command --threads 2 &
  tries=0
  while [ "$(ls -i search 2> /dev/null || true)" = "$before" ] && [ $((tries += 1)) -lt 3000 ]; do
    sleep 0.01
  done

  sleep 0.05
  kill -s "$1" $!
  wait $!
}

steps=0
expect_interrupted() {
  expect_exit "$@"
  expect_ending "Best so far"
  check_plan pallets 1000000 26
  steps=$((steps + $(statistic steps)))
}

expect_interrupted 130 interrupt INT
expect_interrupted 143 interrupt TERM
expect_interrupted 129 interrupt HUP
expect_interrupted 3 $command --threads 16 --time-limit 50ms
expect_interrupted 3 $command --threads 1 --time-limit 50ms

expect_exit 0 $command --threads 3
expect_ending "$optimal"
steps=$((steps + $(statistic steps)))
[ "$steps" = "$all_steps" ] || die "the interrupted runs took $steps steps, and not $all_steps"
[ ! -e search ] || die "the finished search was left behind"

# This day is priced, and still takes 3 million steps. The threads and a later run all have to come
# to the same prices.
make_pallets 16 62 600 1250 1 > pallets
command="$PROGRAM pallets --weight 3000 --bays 6 --stats --save search"
expect_exit 0 $command --threads 1
all_steps=$(statistic steps)
expect_exit 3 $command --threads 4 --max-steps 1000000
steps=$(statistic steps)
expect_exit 0 $command --threads 3
expect_ending "62 pallets in 20 trucks. Optimal: every other branch was finished or ruled out."
steps=$((steps + $(statistic steps)))
[ "$steps" = "$all_steps" ] || die "the priced runs took $steps steps, and not $all_steps"
