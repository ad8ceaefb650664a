# The station leaves out a remedy or a plan whose predicted truck it would refuse.

# It would leave an axle under 100 lb. For the first two trucks, the library's slide would leave almost nothing on
# axle 5.
expect_advice "12000 200 15000 52 15000 400 20300 48 400" <<'END'
Remedy: move 600 lb of cargo forward 450 in
  predicted: 12000 200 15300 52 15300 400 20000 48 100
END
expect_no_remedy "12000 200 15000 52 15000 400 20300 48 399"
expect_advice "$tail_heavy $tractor piece=33800/450" <<'END'
Plan: take off 1 piece, 33800 lb
  predicted: 12000 200 15000 52 15000 400 1100 48 100
END
expect_no_plan "$tail_heavy $tractor piece=33802/450"

# It would make a spacing over 2400 inches.
expect_advice "12000 200 15000 52 15000 2388 17100 48 17000" <<'END'
Remedy: slide axles 4-5 back 12 in
  predicted: 12000 200 15083 52 15084 2400 17017 48 16916
Remedy: move 100 lb of cargo forward 2438 in
  predicted: 12000 200 15050 52 15050 2388 17050 48 16950
END
expect_advice "12000 200 15000 52 15000 2400 17100 48 17000" <<'END'
Remedy: move 100 lb of cargo forward 2450 in
  predicted: 12000 200 15050 52 15050 2400 17050 48 16950
END
expect_advice "20500 200 12000 52 12000 2394 15000 48 15000 $tractor fifth=2/6/6" <<'END'
Plan: slide the fifth wheel back 6 in
  predicted: 19823 200 12338 52 12339 2400 15000 48 15000
END
expect_no_plan "20500 200 12000 52 12000 2395 15000 48 15000 $tractor fifth=2/6/6"

# It would leave a kingpin distance under 100 inches.
expect_advice "$legal_semi $tractor slider=6/8/8 kingpin=106/100" <<'END'
Plan: slide axles 4-5 forward 6 in
  predicted: 12000 200 14784 52 14784 394 16216 48 16216
END
expect_no_plan "$legal_semi $tractor slider=6/8/8 kingpin=105/100"

# It would slide the trailer's axles into the tractor's group.
expect_advice "12000 200 8000 52 8000 103 8000 $tractor slider=6/8/8 kingpin=486/480" <<'END'
Plan: slide axle 4 forward 6 in
  predicted: 12000 200 7805 52 7805 97 8390
END
expect_no_plan "12000 200 8000 52 8000 102 8000 $tractor slider=6/8/8 kingpin=486/480"

# The station looks for no other plan. So a permit that makes such a slide the best plan costs this driver the
# one that's printed without it, though the verdict is no worse.
close_trailer="12000 200 17500 52 17500 100 12000 $tractor slider=6/8/8 piece=3000/0"
expect_answer "$close_trailer" 1 <<'END'
Overweight: 59000 lb in all
Group: axle 1 at 12000 lb
Group: axles 2-3 at 35000 lb
Group: axle 4 at 12000 lb
Excess: axles 2-3 at 35000 lb, 1000 lb over the group limit of 34000 lb
Excess: axles 2-4 at 47000 lb, 1500 lb over the bridge limit of 45500 lb
Plan: take off 1 piece, 3000 lb
  predicted: 12000 200 16000 52 16000 100 12000
END
expect_answer "$close_trailer group:3=50000 bridge=90000" 1 <<'END'
Overweight: 59000 lb in all
Group: axle 1 at 12000 lb
Group: axles 2-3 at 35000 lb
Group: axle 4 at 12000 lb
Excess: axles 2-3 at 35000 lb, 1000 lb over the group limit of 34000 lb
No plan was found.
END
