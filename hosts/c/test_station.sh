#!/bin/sh
# Tests the station's rules for readings, permit lines and rig lines.
# It takes the built station, and a folder to write in.
set -eu
station=$1 scratch=$2

fail() {
  echo "test_station.sh: $*" >&2
  exit 1
}

# Runs the station, and leaves what it did in $status, out.txt and err.txt.
run() {
  status=0
  "$station" "$@" > "$scratch/out.txt" 2> "$scratch/err.txt" || status=$?
}

# Prints a truck of $1 axles, $2 inches apart, with $3 pounds on each.
truck() { echo "$3" $(for axle in $(seq 2 "$1"); do echo "$2 $3"; done); }

# Expects truck $1 to get $3 remedies under permit $2, and each to be legal under the same permit.
expect_remedies() {
  run $1 $2
  sed -n 's/^  predicted: //p' "$scratch/out.txt" > "$scratch/predicted.txt"
  [ $(wc -l < "$scratch/predicted.txt") = $3 ] || fail "$1 $2 doesn't get $3 remedies"
  while read -r predicted; do
    run $predicted $2
    [ $status = 0 ] || fail "$predicted $2 was predicted, but exits with $status"
  done < "$scratch/predicted.txt"
}

expect_legal() {
  run $1
  [ $status = 0 ] || fail "$1 exits with $status, though it's legal"
}

# Expects the lines that match $2, in the verdict on the illegal truck $1, to be just $3.
expect_lines() {
  run $1
  found=$(grep -E "$2" "$scratch/out.txt" || true)
  [ $status = 1 ] && [ "$found" = "$3" ] || fail "$1 exits with $status, and gets \"$found\" in place of \"$3\""
}

expect_excess() { expect_lines "$1" ^Excess "Excess: $2"; }

# Nor is a plan printed if it would leave an axle that light.
heavy="12000 200 15000 52 15000 400 18000 48 17000"
expect_plan() { expect_lines "$1" "^Plan|predicted|found" "$(printf 'Plan: %s\n  predicted: %s' "$2" "$3")"; }
expect_no_plan() { expect_lines "$1" "^Plan|predicted|found" "No plan was found."; }
expect_plan "$heavy tractor=3/19000 piece=33800/450" "take off 1 piece, 33800 lb" \
  "12000 200 15000 52 15000 400 1100 48 100"
expect_no_plan "$heavy tractor=3/19000 piece=33802/450"

# A kingpin distance or limit in feet isn't taken for inches, and no plan ends at one that would be.
light="12000 200 15000 52 15000 400 16000 48 16000 tractor=3/19000"
expect_lines "$light slider=6/8/8 kingpin=106/100" ^Plan "Plan: slide axles 4-5 forward 6 in"
expect_no_plan "$light slider=6/8/8 kingpin=105/100"

# A slide is left out if it would make a spacing too long.
expect_lines "12000 200 15000 52 15000 2400 17100 48 17000" ^Remedy "Remedy: move 100 lb of cargo forward 2450 in"
expect_lines "12000 200 15000 52 15000 2388 17100 48 17000" "^Remedy: slide" "Remedy: slide axles 4-5 back 12 in"

# Nor is a plan printed if it would slide the trailer's axles into the tractor's group.
shorten="tractor=3/19000 slider=6/8/8 kingpin=486/480"
expect_lines "12000 200 8000 52 8000 103 8000 $shorten" ^Plan "Plan: slide axle 4 forward 6 in"
expect_no_plan "12000 200 8000 52 8000 102 8000 $shorten"

semi="12000 200 17000 52 17000 400 18000 48 18000"
tractor=tractor=3/19000

# Only the pieces' order matters.
run $semi $tractor slider=6/8/8 fifth=2/6/6 piece=100/0 piece=1500/540 gross=81000
grep -qx "Plan: take off 2 pieces, 1600 lb" "$scratch/out.txt" || fail "the pieces aren't reached in order"

# A plan's truck is legal with the same lines, the rig's among them.
rig="$tractor slider=6/8/8 fifth=2/6/6"
expect_remedies "$semi" "$rig piece=1500/540 gross=81000" 1
expect_remedies "$semi" "$rig gross=82000 group:4-5=35000" 1
expect_remedies "$semi" "tractor=3/43000 piece=3000/0 gross=79000 group:4-5=36000" 1

# Thirty pieces and 15 holes each way have to take under a second. None of these is enough, so the search
# runs to its end, and the holes' spacings give as many different gaps as they can.
pieces=$(for piece in $(seq 30); do echo piece=10/$((piece * 15)); done)
(
  ulimit -t 1
  run $semi $tractor slider=31/15/15 fifth=1/15/15 $pieces
  [ $status = 1 ] && grep -qx "No plan was found." "$scratch/out.txt" || fail "the longest search exits with $status"
)

# The library's slide would leave 2 lb on axle 5.
expect_lines "12000 200 15000 52 15000 400 20300 48 400" "^Remedy|predicted" \
  "Remedy: move 600 lb of cargo forward 450 in
  predicted: 12000 200 15300 52 15300 400 20000 48 100"
expect_lines "12000 200 15000 52 15000 400 20300 48 399" "^Remedy|found" "No slide or load shift was found."

expect_plan "20500 200 12000 52 12000 2394 15000 48 15000 $tractor fifth=2/6/6" "slide the fifth wheel back 6 in" \
  "19823 200 12338 52 12339 2400 15000 48 15000"
expect_no_plan "20500 200 12000 52 12000 2395 15000 48 15000 $tractor fifth=2/6/6"

# With the permit, the best plan would slide axle 4 into the drives' group.
close="12000 200 17500 52 17500 100 12000 $tractor slider=6/8/8 piece=3000/0"
expect_lines "$close" ^Plan "Plan: take off 1 piece, 3000 lb"
expect_excess "$close group:3=50000 bridge=90000" "axles 2-3 at 35000 lb, 1000 lb over the group limit of 34000 lb"
expect_no_plan "$close group:3=50000 bridge=90000"
