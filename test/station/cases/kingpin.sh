# The kingpin line, the trucks that it makes overlength, and their plans.

# Its two numbers are read whole and in range, so that feet aren't taken for inches.
kingpin_form="Give INCHES/LIMIT in digits alone, each from 100 to 2147483647. Both are in inches, not feet."
for numbers in "" 492 492/ /480 492/480/6 492/480x -492/480 492/+480 41.5/40 \
  2147483648/480 492/2147483648 4294967776/480 99999999999999999999/480 \
  0/480 492/0 41/480 43/40 474/40 99/100 100/99; do
  expect_refusal "$legal_semi $tractor kingpin=$numbers" "rig line \"kingpin=$numbers\"" "$kingpin_form"
done
expect_legal "$legal_semi $tractor kingpin=100/100"
expect_answer "$legal_semi $tractor kingpin=100/2147483647" 0 <<'END'
Legal: 74000 lb in all
Group: axle 1 at 12000 lb
Group: axles 2-3 at 30000 lb
Group: axles 4-5 at 32000 lb
END
expect_answer "$legal_semi $tractor kingpin=2147483647/100" 1 <<'END'
Overlength: 74000 lb in all
Group: axle 1 at 12000 lb
Group: axles 2-3 at 30000 lb
Group: axles 4-5 at 32000 lb
Kingpin: 2147483647 in, 2147483547 in over the limit of 100 in
No plan was found.
END

# It's given once, and needs the tractor.
expect_refusal "$legal_semi $tractor kingpin=474/480 kingpin=474/492" 'rig line "kingpin=474/492"' \
  "The kingpin distance has already been given."
expect_refusal "$legal_semi kingpin=474/480" 'rig line "kingpin=474/480"' \
  "A plan also needs the tractor, as in tractor=3/19000."

# A truck is overlength from an inch over the limit.
expect_answer "$legal_semi $tractor kingpin=480/480" 0 <<'END'
Legal: 74000 lb in all
Group: axle 1 at 12000 lb
Group: axles 2-3 at 30000 lb
Group: axles 4-5 at 32000 lb
END
expect_answer "$legal_semi kingpin=481/480 $tractor" 1 <<'END'
Overlength: 74000 lb in all
Group: axle 1 at 12000 lb
Group: axles 2-3 at 30000 lb
Group: axles 4-5 at 32000 lb
Kingpin: 481 in, 1 in over the limit of 480 in
No plan was found.
END

# That's stated apart from its excesses, and no permit excuses it.
expect_answer "$tail_heavy $tractor kingpin=492/480" 1 <<'END'
Overweight: 77000 lb in all
Group: axle 1 at 12000 lb
Group: axles 2-3 at 30000 lb
Group: axles 4-5 at 35000 lb
Excess: axles 4-5 at 35000 lb, 1000 lb over the group limit of 34000 lb
Kingpin: 492 in, 12 in over the limit of 480 in
No plan was found.
END
expect_answer "$tail_heavy $tractor kingpin=492/480 group:4-5=36000 gross=90000 bridge=90000" 1 <<'END'
Overlength: 77000 lb in all
Group: axle 1 at 12000 lb
Group: axles 2-3 at 30000 lb
Group: axles 4-5 at 35000 lb
Kingpin: 492 in, 12 in over the limit of 480 in
No plan was found.
END

# A plan ends within the limit, even if that costs a piece.
expect_answer "$legal_semi $rig kingpin=492/480" 1 <<'END'
Overlength: 74000 lb in all
Group: axle 1 at 12000 lb
Group: axles 2-3 at 30000 lb
Group: axles 4-5 at 32000 lb
Kingpin: 492 in, 12 in over the limit of 480 in
Plan: slide axles 4-5 forward 12 in
  predicted: 12000 200 14562 52 14561 388 16438 48 16439
END
expect_answer "$tail_heavy $rig $tail_pieces kingpin=462/480" 1 <<'END'
Overweight: 77000 lb in all
Group: axle 1 at 12000 lb
Group: axles 2-3 at 30000 lb
Group: axles 4-5 at 35000 lb
Excess: axles 4-5 at 35000 lb, 1000 lb over the group limit of 34000 lb
Plan: slide axles 4-5 back 18 in
  predicted: 12000 200 15673 52 15673 418 17327 48 16327
END
expect_answer "$tail_heavy $rig $tail_pieces kingpin=463/480" 1 <<'END'
Overweight: 77000 lb in all
Group: axle 1 at 12000 lb
Group: axles 2-3 at 30000 lb
Group: axles 4-5 at 35000 lb
Excess: axles 4-5 at 35000 lb, 1000 lb over the group limit of 34000 lb
Plan: take off 1 piece, 1500 lb
  predicted: 12000 200 15150 52 15150 400 17100 48 16100
END
expect_answer "$tail_heavy $rig $tail_pieces kingpin=492/480" 1 <<'END'
Overweight: 77000 lb in all
Group: axle 1 at 12000 lb
Group: axles 2-3 at 30000 lb
Group: axles 4-5 at 35000 lb
Excess: axles 4-5 at 35000 lb, 1000 lb over the group limit of 34000 lb
Kingpin: 492 in, 12 in over the limit of 480 in
Plan: take off 2 pieces, 3000 lb
Plan: slide axles 4-5 forward 12 in
  predicted: 12000 200 14870 52 14870 388 16630 48 15630
END

# So its truck is legal when it's taped again, here after a slide of 12 inches forward.
expect_advice "$over_gross $rig piece=3000/540 piece=3000/540 kingpin=492/480" <<'END'
Plan: take off 1 piece, 3000 lb
Plan: slide axles 4-5 forward 12 in
  predicted: 12000 200 16856 52 16856 388 16644 48 16644
END
expect_legal "$(sed -n 's/^  predicted: //p' "$said") $rig kingpin=480/480"
