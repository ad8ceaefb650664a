#!/bin/sh
# Tests the station's rules for readings, permit lines and rig lines.
# It takes the built station, and a folder to write in.
set -eu
station=$1 scratch=$2

fail() {
  echo "test_station.sh: $*" >&2
  exit 1
}

# Runs the station, and leaves what it did in $status, out.txt and err.txt.
run() {
  status=0
  "$station" "$@" > "$scratch/out.txt" 2> "$scratch/err.txt" || status=$?
}

# Prints a truck of $1 axles, $2 inches apart, with $3 pounds on each.
truck() { echo "$3" $(for axle in $(seq 2 "$1"); do echo "$2 $3"; done); }

expect_refusal_of() {
  [ $status = 2 ] && [ ! -s "$scratch/out.txt" ] && grep -qF "\"$1\"" "$scratch/err.txt" ||
    fail "$1 exits with $status, and not with a refusal that quotes it"
}

# Expects truck $1 to get $3 remedies under permit $2, and each to be legal under the same permit.
expect_remedies() {
  run $1 $2
  sed -n 's/^  predicted: //p' "$scratch/out.txt" > "$scratch/predicted.txt"
  [ $(wc -l < "$scratch/predicted.txt") = $3 ] || fail "$1 $2 doesn't get $3 remedies"
  while read -r predicted; do
    run $predicted $2
    [ $status = 0 ] || fail "$predicted $2 was predicted, but exits with $status"
  done < "$scratch/predicted.txt"
}

expect_legal() {
  run $1
  [ $status = 0 ] || fail "$1 exits with $status, though it's legal"
}

# Expects the lines that match $2, in the verdict on the illegal truck $1, to be just $3.
expect_lines() {
  run $1
  found=$(grep -E "$2" "$scratch/out.txt" || true)
  [ $status = 1 ] && [ "$found" = "$3" ] || fail "$1 exits with $status, and gets \"$found\" in place of \"$3\""
}

expect_excess() { expect_lines "$1" ^Excess "Excess: $2"; }

# Expects $1 to get no verdict, and a message in plain words that has each of the other arguments in it.
expect_refusal() {
  arguments=$1
  shift
  run $arguments
  [ $status = 2 ] && [ ! -s "$scratch/out.txt" ] || fail "$arguments exits with $status, and isn't refused"
  ! grep -qE '\.stet|Pounds|Inches' "$scratch/err.txt" || fail "$arguments is refused in the library's words"
  for words in "$@"; do
    grep -qF "$words" "$scratch/err.txt" || fail "the refusal of $arguments doesn't say $words"
  done
}

# Nor is a plan printed if it would leave an axle that light.
heavy="12000 200 15000 52 15000 400 18000 48 17000"
expect_plan() { expect_lines "$1" "^Plan|predicted|found" "$(printf 'Plan: %s\n  predicted: %s' "$2" "$3")"; }
expect_no_plan() { expect_lines "$1" "^Plan|predicted|found" "No plan was found."; }
expect_plan "$heavy tractor=3/19000 piece=33800/450" "take off 1 piece, 33800 lb" \
  "12000 200 15000 52 15000 400 1100 48 100"
expect_no_plan "$heavy tractor=3/19000 piece=33802/450"

# A kingpin distance or limit in feet isn't taken for inches, and no plan ends at one that would be.
light="12000 200 15000 52 15000 400 16000 48 16000 tractor=3/19000"
for line in kingpin=41/480 kingpin=43/40 kingpin=474/40 kingpin=99/100 kingpin=100/99; do
  expect_refusal "$light $line" "\"$line\"" inches
done
expect_legal "$light kingpin=100/100"
expect_lines "$light slider=6/8/8 kingpin=106/100" ^Plan "Plan: slide axles 4-5 forward 6 in"
expect_no_plan "$light slider=6/8/8 kingpin=105/100"

# A slide is left out if it would make a spacing too long.
expect_lines "12000 200 15000 52 15000 2400 17100 48 17000" ^Remedy "Remedy: move 100 lb of cargo forward 2450 in"
expect_lines "12000 200 15000 52 15000 2388 17100 48 17000" "^Remedy: slide" "Remedy: slide axles 4-5 back 12 in"

# A tractor ends where a group does, and it's refused in its turn among the other lines.
for line in tractor=2/19000 tractor=4/19000; do
  expect_refusal "$heavy slider=6/8/8 $line group=0" "\"$line\"" "same group"
done
expect_lines "$heavy slider=6/8/8 tractor=3/19000" ^Plan "Plan: slide axles 4-5 back 18 in"
expect_refusal "12000 200 10000 52 10000 96 10000 tractor=3/19000" '"tractor=3/19000"' "same group"
expect_legal "12000 200 10000 52 10000 97 10000 tractor=3/19000"

# Nor is a plan printed if it would slide the trailer's axles into the tractor's group.
shorten="tractor=3/19000 slider=6/8/8 kingpin=486/480"
expect_lines "12000 200 8000 52 8000 103 8000 $shorten" ^Plan "Plan: slide axle 4 forward 6 in"
expect_no_plan "12000 200 8000 52 8000 102 8000 $shorten"

semi="12000 200 17000 52 17000 400 18000 48 18000"
tractor=tractor=3/19000

# A rig line's numbers are all there, read whole and in range.
for line in tractor= tractor=3/ tractor=/19000 tractor=3/19000/1 tractor=3/19,000 tractor=3/0 tractor=0/19000 \
  tractor=-3/19000 tractor=3/2147483648 tractor=4294967299/19000 tractor=99999999999999999999/19000; do
  run $semi $line
  expect_refusal_of $line
done
for numbers in "" 6 6/8 6/8/ 6//8 6/8/8/8 6/8/8x 0/8/8 6/-1/8 6/8/+1 2147483648/8/8 6/65536/8 6/8/65536; do
  for line in slider=$numbers fifth=$numbers; do
    run $semi $tractor $line
    expect_refusal_of $line
  done
done
for numbers in "" 1500 1500/ /540 1500/540/1 1500/5.5 0/540 1500/-1 2147483648/540 1500/2147483648; do
  run $semi $tractor piece=$numbers
  expect_refusal_of piece=$numbers
done
for numbers in "" 492/ /480 492/480x -492/480 492/+480 2147483648/480 4294967776/480 99999999999999999999/480; do
  run $semi $tractor kingpin=$numbers
  expect_refusal_of kingpin=$numbers
done
for lines in "slider=1/0/0 fifth=1/0/0 piece=1/0" "slider=2147483647/65535/65535 fifth=2147483647/65535/65535" \
  "$(yes piece=2147483647/2147483647 | head -n 3)"; do
  run $semi $tractor $lines
  [ $status = 1 ] && grep -qx "No plan was found." "$scratch/out.txt" || fail "$lines gets no verdict"
done

# Expects line $1 to be refused, and not any of those around it.
expect_refusal_among() {
  run $semi $2 $1 $3
  expect_refusal_of $1
}

expect_refusal_among slider=4/8/8 "slider=6/0/0 fifth=2/6/6" $tractor
expect_refusal_among tractor=2/9000 $tractor ""

# Only the pieces' order matters.
run $semi $tractor slider=6/8/8 fifth=2/6/6 piece=100/0 piece=1500/540 gross=81000
grep -qx "Plan: take off 2 pieces, 1600 lb" "$scratch/out.txt" || fail "the pieces aren't reached in order"

# A plan's truck is legal with the same lines, the rig's among them.
rig="$tractor slider=6/8/8 fifth=2/6/6"
expect_remedies "$semi" "$rig piece=1500/540 gross=81000" 1
expect_remedies "$semi" "$rig gross=82000 group:4-5=35000" 1
expect_remedies "$semi" "tractor=3/43000 piece=3000/0 gross=79000 group:4-5=36000" 1

# It's also within the kingpin limit when it's taped again, after a slide of 12 inches forward.
run $semi $rig piece=3000/540 piece=3000/540 kingpin=492/480
grep -qx "Plan: slide axles 4-5 forward 12 in" "$scratch/out.txt" || fail "an overlength truck isn't shortened"
run $(sed -n 's/^  predicted: //p' "$scratch/out.txt") $rig kingpin=480/480
[ $status = 0 ] || fail "a shortened truck exits with $status"

# Thirty pieces and 15 holes each way have to take under a second. None of these is enough, so the search
# runs to its end, and the holes' spacings give as many different gaps as they can.
pieces=$(for piece in $(seq 30); do echo piece=10/$((piece * 15)); done)
(
  ulimit -t 1
  run $semi $tractor slider=31/15/15 fifth=1/15/15 $pieces
  [ $status = 1 ] && grep -qx "No plan was found." "$scratch/out.txt" || fail "the longest search exits with $status"
)

# A tractor is checked even on a truck that the tables don't cover.
expect_refusal "$(truck 10 100 9000) tractor=2/18001 kingpin=600/480" '"tractor=2/18001"' "more than its axles"

# The library's slide would leave 2 lb on axle 5.
expect_lines "12000 200 15000 52 15000 400 20300 48 400" "^Remedy|predicted" \
  "Remedy: move 600 lb of cargo forward 450 in
  predicted: 12000 200 15300 52 15300 400 20000 48 100"
expect_lines "12000 200 15000 52 15000 400 20300 48 399" "^Remedy|found" "No slide or load shift was found."

expect_plan "20500 200 12000 52 12000 2394 15000 48 15000 $tractor fifth=2/6/6" "slide the fifth wheel back 6 in" \
  "19823 200 12338 52 12339 2400 15000 48 15000"
expect_no_plan "20500 200 12000 52 12000 2395 15000 48 15000 $tractor fifth=2/6/6"

# With the permit, the best plan would slide axle 4 into the drives' group.
close="12000 200 17500 52 17500 100 12000 $tractor slider=6/8/8 piece=3000/0"
expect_lines "$close" ^Plan "Plan: take off 1 piece, 3000 lb"
expect_excess "$close group:3=50000 bridge=90000" "axles 2-3 at 35000 lb, 1000 lb over the group limit of 34000 lb"
expect_no_plan "$close group:3=50000 bridge=90000"
