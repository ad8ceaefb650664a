# What the station's cases can expect. Each helper takes the station's arguments as one string, in $1.
# They run $station, and write in the folder $scratch.

fail() {
  printf '%s: %.500s\n' "$cases" "$1" >&2
  exit 1
}

# Runs the station, and leaves what it did in $status, out.txt and err.txt.
run() {
  status=0
  "$station" $1 > "$scratch/out.txt" 2> "$scratch/err.txt" || status=$?
}

# Expects exit code $2, and leaves what the station says in $said. That's on standard error if there's no verdict,
# and otherwise on standard output, with nothing on the other.
expect_exit() {
  run "$1"
  said=$scratch/out.txt silent=$scratch/err.txt
  if [ "$2" = 2 ]; then said=$scratch/err.txt silent=$scratch/out.txt; fi
  [ $status = "$2" ] && [ ! -s "$silent" ] && return
  cat "$scratch/out.txt" "$scratch/err.txt" >&2
  fail "exit code $status, where $2 and one stream of output were expected, for: $1"
}

expect_legal() { expect_exit "$1" 0; }

# Expects exit code $2, and all that the station says to be this helper's standard input.
expect_answer() {
  expect_exit "$1" "$2"
  diff -u - "$said" >&2 || fail "the wrong answer for: $1"
}

# Expects an illegal truck, whose lines that match the pattern $2 are just this helper's standard input.
expect_lines() {
  expect_exit "$1" 1
  grep -E "$2" "$said" > "$scratch/lines.txt" || true
  diff -u - "$scratch/lines.txt" >&2 || fail "the wrong lines for: $1"
}

# Expects $2 to be the truck's only excess.
expect_excess() { echo "Excess: $2" | expect_lines "$1" ^Excess; }

# Expects the remedies or the plan, with their predicted trucks, to be this helper's standard input.
expect_advice() { expect_lines "$1" "^Remedy|^Plan|predicted|found"; }

expect_no_remedy() { echo "No slide or load shift was found." | expect_advice "$1"; }

expect_no_plan() { echo "No plan was found." | expect_advice "$1"; }

# Expects the truck $1, with the lines $2, to get $3 predicted trucks, each of which is legal with the same lines.
expect_predictions_pass() {
  expect_exit "$1 $2" 1
  sed -n 's/^  predicted: //p' "$said" > "$scratch/predicted.txt"
  [ $(wc -l < "$scratch/predicted.txt") = "$3" ] || fail "not $3 predicted trucks for: $1 $2"
  while read -r predicted; do expect_legal "$predicted $2"; done < "$scratch/predicted.txt"
}

# Expects the reading or line $2 to be refused, and nothing else. The reason has to be $3, or if that's left out,
# any one line in plain words.
expect_refusal() {
  expect_exit "$1" 2
  printf 'No verdict: the %s is refused.\n%s\n' "$2" "${3:-$(sed -n 2p "$said")}" | diff -u - "$said" >&2 ||
    fail "the wrong refusal for: $1"
  ! grep -qE '\.stet|Pounds|Inches' "$said" || fail "a refusal in the library's words for: $1"
}

expect_usage() {
  expect_answer "$1" 2 <<'END'
usage: station POUNDS [INCHES POUNDS]... [LIMIT[:COUNT|:FIRST-LAST]=POUNDS]...
Give each axle's weight, with the spacings between them, and then the lines of any permit.
A LIMIT is steer, axle, group, bridge or gross.
For a semi's plan, add tractor=AXLES/POUNDS to those lines, with any of slider=INCHES/FORWARD/BACK,
fifth=INCHES/FORWARD/BACK and a piece=POUNDS/INCHES for each piece that can come off.
With the tractor, kingpin=INCHES/LIMIT checks the distance from the kingpin to the trailer's axles.
END
}
