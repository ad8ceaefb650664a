# The plan that a truck with a tractor gets, in place of remedies.

# A legal truck gets none.
expect_answer "$tail_heavy $rig group:4-5=36000" 0 <<'END'
Legal: 77000 lb in all
Group: axle 1 at 12000 lb
Group: axles 2-3 at 30000 lb
Group: axles 4-5 at 35000 lb
END

# A plan slides the trailer's axles, as far as their last hole.
expect_answer "$tail_heavy $rig" 1 <<'END'
Overweight: 77000 lb in all
Group: axle 1 at 12000 lb
Group: axles 2-3 at 30000 lb
Group: axles 4-5 at 35000 lb
Excess: axles 4-5 at 35000 lb, 1000 lb over the group limit of 34000 lb
Plan: slide axles 4-5 back 18 in
  predicted: 12000 200 15673 52 15673 418 17327 48 16327
END
expect_answer "$tail_heavy $tractor slider=6/8/2 fifth=2/6/6" 1 <<'END'
Overweight: 77000 lb in all
Group: axle 1 at 12000 lb
Group: axles 2-3 at 30000 lb
Group: axles 4-5 at 35000 lb
Excess: axles 4-5 at 35000 lb, 1000 lb over the group limit of 34000 lb
No plan was found.
END
expect_answer "11000 150 18000 300 21000 tractor=2/15000 slider=6/8/8" 1 <<'END'
Overweight: 50000 lb in all
Group: axle 1 at 11000 lb
Group: axle 2 at 18000 lb
Group: axle 3 at 21000 lb
Excess: axle 3 at 21000 lb, 1000 lb over the axle limit of 20000 lb
Plan: slide axle 3 back 18 in
  predicted: 11000 150 19189 318 19811
END

# It slides the fifth wheel, if that's given.
expect_answer "11400 200 17200 52 17200 400 17000 48 17000 $rig" 1 <<'END'
Overweight: 79800 lb in all
Group: axle 1 at 11400 lb
Group: axles 2-3 at 34400 lb
Group: axles 4-5 at 34000 lb
Excess: axles 2-3 at 34400 lb, 400 lb over the group limit of 34000 lb
Plan: slide the fifth wheel forward 4 in
  predicted: 11874 200 16963 52 16963 396 17000 48 17000
END
expect_answer "11400 200 17200 52 17200 400 17000 48 17000 $tractor slider=6/8/8" 1 <<'END'
Overweight: 79800 lb in all
Group: axle 1 at 11400 lb
Group: axles 2-3 at 34400 lb
Group: axles 4-5 at 34000 lb
Excess: axles 2-3 at 34400 lb, 400 lb over the group limit of 34000 lb
No plan was found.
END

# It slides both, and takes off a piece only if they can't go far enough.
expect_answer "12000 200 16900 48 16900 328 17000 48 17000 $rig" 1 <<'END'
Overweight: 79800 lb in all
Group: axle 1 at 12000 lb
Group: axles 2-3 at 33800 lb
Group: axles 4-5 at 34000 lb
Excess: axles 2-5 at 67800 lb, 2300 lb over the bridge limit of 65500 lb
Plan: slide axles 4-5 back 6 in
Plan: slide the fifth wheel forward 4 in
  predicted: 12488 200 16923 48 16923 330 16733 48 16733
END
expect_answer "11400 200 16600 52 16600 400 17600 48 17600 $rig $tail_pieces" 1 <<'END'
Overweight: 79800 lb in all
Group: axle 1 at 11400 lb
Group: axles 2-3 at 33200 lb
Group: axles 4-5 at 35200 lb
Excess: axles 4-5 at 35200 lb, 1200 lb over the group limit of 34000 lb
Plan: slide axles 4-5 back 18 in
Plan: slide the fifth wheel forward 6 in
  predicted: 12116 200 16919 52 16919 412 16923 48 16923
END
expect_answer "11400 200 16600 52 16600 400 17600 48 17600 $tractor slider=6/8/8 fifth=2/2/6 $tail_pieces" 1 <<'END'
Overweight: 79800 lb in all
Group: axle 1 at 11400 lb
Group: axles 2-3 at 33200 lb
Group: axles 4-5 at 35200 lb
Excess: axles 4-5 at 35200 lb, 1200 lb over the group limit of 34000 lb
Plan: take off 1 piece, 1500 lb
  predicted: 11400 200 16750 52 16750 400 16700 48 16700
END

# A truck that's over its gross limit needs enough pieces off, and here a slide as well.
expect_answer "$over_gross $rig $tail_pieces" 1 <<'END'
Overweight: 82000 lb in all
Group: axle 1 at 12000 lb
Group: axles 2-3 at 34000 lb
Group: axles 4-5 at 36000 lb
Excess: axles 1-5 at 82000 lb, 2000 lb over the gross limit of 80000 lb
Excess: axles 4-5 at 36000 lb, 2000 lb over the group limit of 34000 lb
Plan: take off 2 pieces, 3000 lb
Plan: slide the fifth wheel forward 6 in
  predicted: 12733 200 16934 52 16933 394 16200 48 16200
END
expect_answer "$over_gross $rig piece=1500/540" 1 <<'END'
Overweight: 82000 lb in all
Group: axle 1 at 12000 lb
Group: axles 2-3 at 34000 lb
Group: axles 4-5 at 36000 lb
Excess: axles 1-5 at 82000 lb, 2000 lb over the gross limit of 80000 lb
Excess: axles 4-5 at 36000 lb, 2000 lb over the group limit of 34000 lb
No plan was found.
END
expect_answer "$over_gross $tractor $tail_pieces" 1 <<'END'
Overweight: 82000 lb in all
Group: axle 1 at 12000 lb
Group: axles 2-3 at 34000 lb
Group: axles 4-5 at 36000 lb
Excess: axles 1-5 at 82000 lb, 2000 lb over the gross limit of 80000 lb
Excess: axles 4-5 at 36000 lb, 2000 lb over the group limit of 34000 lb
No plan was found.
END

# The pieces come off in the order that they're given.
expect_advice "$over_gross $rig piece=100/0 piece=1500/540 gross=81000" <<'END'
Plan: take off 2 pieces, 1600 lb
Plan: slide axles 4-5 back 6 in
Plan: slide the fifth wheel forward 6 in
  predicted: 12734 200 16958 52 16958 400 16875 48 16875
END

# A plan may use the room that a permit gives, and its truck is legal with that permit.
expect_answer "$over_gross $rig $tail_pieces gross=81000" 1 <<'END'
Overweight: 82000 lb in all
Group: axle 1 at 12000 lb
Group: axles 2-3 at 34000 lb
Group: axles 4-5 at 36000 lb
Excess: axles 1-5 at 82000 lb, 1000 lb over the permit's gross limit of 81000 lb
Excess: axles 4-5 at 36000 lb, 2000 lb over the group limit of 34000 lb
Plan: take off 1 piece, 1500 lb
Plan: slide axles 4-5 back 6 in
Plan: slide the fifth wheel forward 8 in
  predicted: 12982 200 16884 52 16884 398 16875 48 16875
END
expect_answer "12982 200 16884 52 16884 398 16875 48 16875 gross=81000" 0 <<'END'
Legal: 80500 lb in all
Group: axle 1 at 12982 lb
Group: axles 2-3 at 33768 lb
Group: axles 4-5 at 33750 lb
END

# It's legal with the same rig lines too.
expect_predictions_pass "$over_gross" "$rig piece=1500/540 gross=81000" 1
expect_predictions_pass "$over_gross" "$rig gross=82000 group:4-5=35000" 1
expect_predictions_pass "$over_gross" "tractor=3/43000 piece=3000/0 gross=79000 group:4-5=36000" 1

# Thirty pieces and 15 holes each way have to take under a second. None of these is enough, so the search
# runs to its end, and the holes' spacings give as many different gaps as they can.
pieces=$(for piece in $(seq 30); do echo piece=10/$((piece * 15)); done)
(
  ulimit -t 1
  expect_no_plan "$over_gross $tractor slider=31/15/15 fifth=1/15/15 $pieces"
)
