# Which rig lines are refused. kingpin.sh has the kingpin line.

# A line's numbers are all there, read whole and in range.
tractor_form="Give AXLES/POUNDS in digits alone, with from 1 to 2147483647 pounds."
for numbers in "" 3 3/ /19000 3/19000/1 3/19,000 3/0 -3/19000 3/2147483648; do
  expect_refusal "$tail_heavy tractor=$numbers" "rig line \"tractor=$numbers\"" "$tractor_form"
done

slider_form="Give INCHES/FORWARD/BACK in digits alone, with from 1 to 2147483647 inches between holes, and up to \
65535 holes each way."
for numbers in "" 6 6/8 6/8/ 6//8 6/8/8/8 6/8/8x 0/8/8 6/-1/8 6/8/+1 2147483648/8/8 6/65536/8 6/8/65536; do
  for line in slider=$numbers fifth=$numbers; do
    expect_refusal "$tail_heavy $tractor $line" "rig line \"$line\"" "$slider_form"
  done
done

piece_form="Give POUNDS/INCHES in digits alone, with from 1 to 2147483647 pounds and up to 2147483647 inches."
for numbers in "" 1500 1500/ /540 1500/540/1 1,500/540 1500/5.5 0/540 1500/-1 2147483648/540 1500/2147483648; do
  expect_refusal "$tail_heavy $tractor piece=$numbers" "rig line \"piece=$numbers\"" "$piece_form"
done

# Each end of those ranges is accepted.
expect_no_plan "$over_gross $tractor slider=1/0/0 fifth=1/0/0 piece=1/0"
expect_no_plan "$over_gross $tractor slider=2147483647/65535/65535 fifth=2147483647/65535/65535"
expect_no_plan "$over_gross $tractor $(yes piece=2147483647/2147483647 | head -n 3)"

# The tractor and each slide are given once, and the other lines need the tractor.
expect_refusal "$tail_heavy $tractor $tractor" "rig line \"$tractor\"" "The tractor has already been given."
expect_refusal "$over_gross $tractor tractor=2/9000" 'rig line "tractor=2/9000"'
expect_refusal "$tail_heavy $rig fifth=2/6/6" 'rig line "fifth=2/6/6"' "This slide has already been given."
expect_refusal "$over_gross slider=6/0/0 fifth=2/6/6 slider=4/8/8 $tractor" 'rig line "slider=4/8/8"'
expect_refusal "$tail_heavy fifth=2/6/6" 'rig line "fifth=2/6/6"' \
  "A plan also needs the tractor, as in tractor=3/19000."

# A tractor has two or more axles, and leaves the trailer one.
for line in tractor=0/19000 tractor=1/9000; do
  expect_refusal "$tail_heavy $line" "rig line \"$line\"" "A tractor needs two or more axles."
done
for line in tractor=5/19000 tractor=4294967299/19000 tractor=99999999999999999999/19000; do
  expect_refusal "$tail_heavy $line" "rig line \"$line\"" "The tractor leaves no axle for the trailer."
done

# It weighs no more than its axles do. That's checked even on a truck that the tables don't cover.
too_heavy="The tractor weighs more than its axles do."
expect_refusal "$tail_heavy tractor=3/42001" 'rig line "tractor=3/42001"' "$too_heavy"
expect_refusal "$(even_truck 10 100 9000) tractor=2/18001 kingpin=600/480" 'rig line "tractor=2/18001"' "$too_heavy"
expect_answer "$tail_heavy tractor=3/42000" 1 <<'END'
Overweight: 77000 lb in all
Group: axle 1 at 12000 lb
Group: axles 2-3 at 30000 lb
Group: axles 4-5 at 35000 lb
Excess: axles 4-5 at 35000 lb, 1000 lb over the group limit of 34000 lb
No plan was found.
END

# It ends where a group does.
splits_group="The tractor's last axle is in the same group as the next one. Count its axles again."
for line in tractor=2/19000 tractor=4/19000; do
  expect_refusal "$tail_heavy slider=6/8/8 $line group=0" "rig line \"$line\"" "$splits_group"
done
expect_advice "$tail_heavy slider=6/8/8 $tractor" <<'END'
Plan: slide axles 4-5 back 18 in
  predicted: 12000 200 15673 52 15673 418 17327 48 16327
END
expect_refusal "12000 200 10000 52 10000 96 10000 $tractor" "rig line \"$tractor\"" "$splits_group"
expect_legal "12000 200 10000 52 10000 97 10000 $tractor"
