# How the command line is read, and which of several faults is reported.

# Readings end with a weight, and only permit lines and rig lines follow them.
expect_usage ""
expect_usage "12000 200"
expect_usage "12000 tandem=40000"
expect_usage "12000 200 15000 gross=90000 52 15000"

# A reading is digits alone, and is never read in part.
expect_usage "12000 200 15000 52 15000 400 18,000 48 17000"
expect_usage "12000 200 15000 52 15000 400 18000 48.5 17000"
expect_usage "12000 200 -20"
expect_usage "12000 200 +15000"

# Any number may begin with zeros.
padded="012000 0200 015000 052 015000 0400 018000 048 017000"
expect_answer "$padded group:04-05=036000" 0 <<'END'
Legal: 77000 lb in all
Group: axle 1 at 12000 lb
Group: axles 2-3 at 30000 lb
Group: axles 4-5 at 35000 lb
END
expect_advice "$padded tractor=03/019000 slider=06/08/08" <<'END'
Plan: slide axles 4-5 back 18 in
  predicted: 12000 200 15673 52 15673 418 17327 48 16327
END

# Only the first argument that's at fault is reported, even if the truck has no need of a permit.
expect_usage "12000 2,00 15000 axle:2-2=22000"
expect_refusal "12000 0 15000 52 20 tractor=1/9000 group=0" "spacing between axles 1 and 2" \
  "It has to be from 1 to 2400 inches, and weights and spacings alternate."
expect_refusal "12000 200 15000 axle=22000 steer:1=22000 gross:1-1=90000 tandem=40000" 'permit line "steer:1=22000"' \
  "A lone number is a count of axles. Name one axle as in axle:4-4, or the front one as steer:1-1."
expect_refusal "12000 200 15000 group=0 axle:2=22000" 'permit line "group=0"' \
  "The figure has to be from 1 to 2147483647 pounds, in digits alone."

# That goes for a rig line with no tractor, and for a tractor that doesn't fit the truck.
expect_refusal "$over_gross gross=81000 slider=6/8/8 fifth=2/6/6 group=0" 'rig line "slider=6/8/8"'
expect_refusal "$over_gross piece=1500/540 tandem=40000" 'rig line "piece=1500/540"'
expect_refusal "$over_gross slider=6/8/8 tractor=3/46001 axle:4=22000 piece=0/0" 'rig line "tractor=3/46001"'
expect_refusal "$over_gross slider=6/8/8 axle:4=22000 tractor=3/46001" 'permit line "axle:4=22000"'
for line in tractor=2/19000 tractor=4/19000; do
  expect_refusal "$tail_heavy group=0 $line" 'permit line "group=0"'
done

# The lines may be in any order, which matters only for the pieces.
expect_exit "$over_gross $rig piece=1500/540 piece=100/0 gross=81000" 1
mv "$said" "$scratch/before.txt"
expect_answer "$over_gross piece=1500/540 fifth=2/6/6 gross=81000 piece=100/0 slider=6/8/8 $tractor" 1 \
  < "$scratch/before.txt"

# There may be very many of them.
for lines in "$(yes axle=1 | head -n 100000)" "$tractor $(yes piece=1/0 | head -n 100000)"; do
  expect_answer "$legal_semi $lines" 0 <<'END'
Legal: 74000 lb in all
Group: axle 1 at 12000 lb
Group: axles 2-3 at 30000 lb
Group: axles 4-5 at 32000 lb
END
done
