# The slides and shifts that a truck gets without a rig.

# A heavy trailer tandem gets a slide and a shift, and each predicted truck is legal.
expect_answer "$tail_heavy" 1 <<'END'
Overweight: 77000 lb in all
Group: axle 1 at 12000 lb
Group: axles 2-3 at 30000 lb
Group: axles 4-5 at 35000 lb
Excess: axles 4-5 at 35000 lb, 1000 lb over the group limit of 34000 lb
Remedy: slide axles 4-5 back 18 in
  predicted: 12000 200 15673 52 15673 418 17327 48 16327
Remedy: move 1000 lb of cargo forward 450 in
  predicted: 12000 200 15500 52 15500 400 17500 48 16500
END
expect_answer "12000 200 15673 52 15673 418 17327 48 16327" 0 <<'END'
Legal: 77000 lb in all
Group: axle 1 at 12000 lb
Group: axles 2-3 at 31346 lb
Group: axles 4-5 at 33654 lb
END
expect_answer "12000 200 15500 52 15500 400 17500 48 16500" 0 <<'END'
Legal: 77000 lb in all
Group: axle 1 at 12000 lb
Group: axles 2-3 at 31000 lb
Group: axles 4-5 at 34000 lb
END

# Heavy drives get the reverse.
expect_answer "12000 200 17600 52 17600 400 15000 48 15000" 1 <<'END'
Overweight: 77200 lb in all
Group: axle 1 at 12000 lb
Group: axles 2-3 at 35200 lb
Group: axles 4-5 at 30000 lb
Excess: axles 2-3 at 35200 lb, 1200 lb over the group limit of 34000 lb
Remedy: slide axles 4-5 forward 18 in
  predicted: 12000 200 16975 52 16975 382 15625 48 15625
Remedy: move 1200 lb of cargo back 450 in
  predicted: 12000 200 17000 52 17000 400 15600 48 15600
END

# Under a permit, each predicted truck is legal with the same permit.
expect_predictions_pass "12000 200 15000 52 15000 400 19000 48 18000" "group:4-5=36000 bridge:7=99000" 2
expect_predictions_pass "12000 200 15000 52 15000 400 22500 121 15000" "axle:4-4=22000 group:4-5=36000" 2
expect_predictions_pass "12000 200 17000 52 17000 400 20000 48 20000" "gross:1-5=90000 bridge=90000 group:2=39000" 2
expect_predictions_pass "22000 200 15000" "steer:1-1=21000 gross:5=90000" 1

# One hole takes these tandems to 35 feet 6 inches, which counts as 36 feet.
expect_predictions_pass "12000 200 16400 48 16400 324 17000 48 17000" "bridge:2-3=40000" 1
grep -q " 330 " "$scratch/predicted.txt" || fail "a slide doesn't stop at the nearest foot"
