# Which permit lines are refused, and which limits each of the others raises.

spread_semi="12000 200 15000 52 15000 400 21000 121 15000"

# A line that can't apply is refused.
expect_refusal "$spread_semi axle:4=22000" 'permit line "axle:4=22000"' \
  "A lone number is a count of axles. Name one axle as in axle:4-4, or the front one as steer:1-1."
expect_refusal "12000 200 21500 axle:1=22000" 'permit line "axle:1=22000"' \
  "A lone number is a count of axles. Name one axle as in axle:4-4, or the front one as steer:1-1."
expect_refusal "21000 200 15000 axle:1-1=22000" 'permit line "axle:1-1=22000"' \
  "The front axle has the steer limit. Name it as steer:1-1."
while read -r line reason; do
  expect_refusal "$spread_semi $line" "permit line \"$line\"" "$reason"
done <<'END'
axle:4-5=22000   An axle limit is for one axle. Give each its own line, as in axle:4-4.
steer:2-2=22000  A steer limit is only for the front axle, as in steer:1-1.
group:5-6=36000  This truck doesn't have that many axles.
group:5-4=36000  The run is backward. Give its front axle first.
group:0-1=36000  There's no axle 0. The front axle is 1.
group:0=36000    A count of axles can't be 0.
group:1=30000    A group or bridge limit needs two or more axles.
bridge:4-4=30000 A group or bridge limit needs two or more axles.
gross:2-5=90000  A gross limit is only for the whole truck.
END

# A figure is read whole and in range, even on a line whose count doesn't fit this truck.
figure_range="The figure has to be from 1 to 2147483647 pounds, in digits alone."
expect_refusal "$tail_heavy group:4-5=36,000" 'permit line "group:4-5=36,000"' "$figure_range"
for line in group=0 group=-5 group= group=2147483648 group=99999999999999999999 bridge:7=0; do
  expect_refusal "$spread_semi $line" "permit line \"$line\"" "$figure_range"
done

# However large its number, an axle that the truck doesn't have is refused, and a count that doesn't fit does nothing.
for huge in 9223372036854775807 99999999999999999999; do
  line=axle:$huge-$huge=22000
  expect_refusal "21000 $line" "permit line \"$line\"" "This truck doesn't have that many axles."
  expect_answer "21000 gross:$huge=22000" 1 <<'END'
Overweight: 21000 lb in all
Group: axle 1 at 21000 lb
Excess: axle 1 at 21000 lb, 1000 lb over the steer limit of 20000 lb
No slide or load shift was found.
END
done

# Tries every line of the kind $2 on $1 axles, and prints each that's accepted with the runs that it raises.
# Every run of the overloaded truck is an excess, so the station states each run's limit. The other kinds of
# limit are raised so that they don't hide this one, but by less, so that raising them further would show.
# The empty truck has other weights and spacings, and has to accept the same lines.
try_every_line() {
  axles=$1 kind=$2
  if [ $kind = group ]; then near=30 other=100; else near=100 other=30; fi
  other_kinds=$(printf '%s=400000\n' steer axle group bridge gross | grep -v $kind)
  overloaded="$(even_truck $axles $near 1000000) $other_kinds"
  empty=$(even_truck $axles $other 1000)
  expect_exit "$overloaded" 1
  mv "$said" "$scratch/before.txt"

  numbers=$(seq 0 $((axles + 1)))
  scopes=$(for first in $numbers; do echo ":$first"; for last in $numbers; do echo ":$first-$last"; done; done)
  for scope in "" $scopes; do
    line=$kind$scope=500000
    run "$empty $line"
    if [ $status = 0 ]; then
      expect_exit "$overloaded $line" 1
      echo "$kind$scope raises" $(diff "$scratch/before.txt" "$said" | awk '$1 == ">" { print $4 }')
    else
      for truck in "$overloaded" "$empty"; do expect_refusal "$truck $line" "permit line \"$line\""; done
    fi
  done
}

for axles in 1 4; do
  echo "Axles: $axles"
  for kind in steer axle group bridge gross; do try_every_line $axles $kind; done
done > "$scratch/accepted.txt"

diff -u - "$scratch/accepted.txt" <<'END'
Axles: 1
steer raises 1
steer:1-1 raises 1
axle raises
group raises
group:2 raises
bridge raises
bridge:2 raises
gross raises 1
gross:1 raises 1
gross:1-1 raises 1
gross:2 raises
Axles: 4
steer raises 1
steer:1-1 raises 1
axle raises 2 3 4
axle:2-2 raises 2
axle:3-3 raises 3
axle:4-4 raises 4
group raises 1-2 1-3 1-4 2-3 2-4 3-4
group:1-2 raises 1-2
group:1-3 raises 1-3
group:1-4 raises 1-4
group:2 raises 1-2 2-3 3-4
group:2-3 raises 2-3
group:2-4 raises 2-4
group:3 raises 1-3 2-4
group:3-4 raises 3-4
group:4 raises 1-4
group:5 raises
bridge raises 1-2 1-3 1-4 2-3 2-4 3-4
bridge:1-2 raises 1-2
bridge:1-3 raises 1-3
bridge:1-4 raises 1-4
bridge:2 raises 1-2 2-3 3-4
bridge:2-3 raises 2-3
bridge:2-4 raises 2-4
bridge:3 raises 1-3 2-4
bridge:3-4 raises 3-4
bridge:4 raises 1-4
bridge:5 raises
gross raises 1-4
gross:1 raises
gross:1-4 raises 1-4
gross:2 raises
gross:3 raises
gross:4 raises 1-4
gross:5 raises
END
