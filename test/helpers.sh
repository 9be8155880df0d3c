# Shared by the scripts here, which run the built program, $PROGRAM, in an empty folder.

die() {
  echo "$*"
  exit 1
}

# with_random SEED PROGRAM NAME=VALUE...
# Runs an awk program with those variables. It may call draw() for a large random number, or
# between(low, high), and gets the same numbers on any machine.
with_random() {
  random_seed=$1
  awk_program=$2
  shift 2
  awk -v state="$random_seed" $(for setting; do echo "-v $setting"; done) '
    function draw() { return state = state * 16807 % 2147483647 }
    function between(from, to) { return from + draw() % (to - from + 1) }
  '"$awk_program"
}

# make_pallets SEED COUNT LIGHTEST HEAVIEST MOST_BAYS
# The weights are for each bay.
make_pallets() {
  with_random "$1" 'BEGIN {
    print "pallet,weight,bays"
    for (i = 0; i < count; i++) {
      x = draw()
      bays = 1 + int(x / 65536) % most_bays
      print "p" i "," bays * (low + x % (high - low + 1)) "," bays
    }
  }' count="$2" low="$3" high="$4" most_bays="$5"
}

# expect_exit CODE COMMAND...
# Leaves what the command printed in the files out and err.
expect_exit() {
  expected=$1
  shift
  code=0
  "$@" > out 2> err || code=$?
  [ "$code" = "$expected" ] || die "$*: expected exit code $expected, but got $code: $(cat err)"
}

# expect_either_verdict COMMAND...
# Like expect_exit, for a run that may end either way. It sets `verdict` to the exit code, which is 0
# for an optimal plan and 3 for the best so far.
expect_either_verdict() {
  verdict=0
  "$@" > out 2> err || verdict=$?
  [ $verdict = 0 ] || [ $verdict = 3 ] || die "$*: expected a plan, but got exit code $verdict: $(cat err)"
}

expect_ending() {
  tail -n 1 out | grep -qF -- "$1" || die "expected '$1', but got: $(tail -n 1 out)"
}

# check_plan PALLETS WEIGHT BAYS
# Checks the printed plan against the list of pallets, without trusting the numbers in it.
check_plan() {
  awk -v max_weight="$2" -v max_bays="$3" '
    function bad(why) { print why; failed = 1; exit 1 }
    NR == FNR { if (FNR > 1) { split($0, cell, ","); kg[cell[1]] = cell[2]; size[cell[1]] = cell[3] }; next }
    /^Truck / { weight = 0; bays = 0 }
    /^ +[0-9]/ {
      if (!($NF in kg) || placed[$NF]++) bad($NF " is unknown or placed twice")
      weight += kg[$NF]
      bays += size[$NF]
      if (weight > max_weight || bays > max_bays) bad($NF " overloads its truck")
    }
    END { if (!failed) for (name in kg) if (!(name in placed)) bad(name " is left behind") }
  ' "$1" out
}

# Prints one of the numbers from --stats.
statistic() { sed -n "s/^$1: //p" err; }
