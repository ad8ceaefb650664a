# What a permit does to a verdict. permit_lines.sh has which lines are accepted.

# A permit raises the limits that it names.
expect_answer "$tail_heavy group:4-5=36000" 0 <<'END'
Legal: 77000 lb in all
Group: axle 1 at 12000 lb
Group: axles 2-3 at 30000 lb
Group: axles 4-5 at 35000 lb
END
expect_answer "21000 200 15000 steer:1-1=22000" 0 <<'END'
Legal: 36000 lb in all
Group: axle 1 at 21000 lb
Group: axle 2 at 15000 lb
END
expect_answer "12000 200 15000 52 15000 400 21000 121 15000 axle=22000" 0 <<'END'
Legal: 78000 lb in all
Group: axle 1 at 12000 lb
Group: axles 2-3 at 30000 lb
Group: axle 4 at 21000 lb
Group: axle 5 at 15000 lb
END
expect_answer "12000 200 15000 52 15000 400 21000 121 15000 axle:4-4=22000 bridge:7=99000" 0 <<'END'
Legal: 78000 lb in all
Group: axle 1 at 12000 lb
Group: axles 2-3 at 30000 lb
Group: axle 4 at 21000 lb
Group: axle 5 at 15000 lb
END
expect_answer "12000 220 14625 52 14625 380 14625 48 14625 210 14625 48 14625 380 14625 48 14625 gross=129000" 0 <<'END'
Legal: 129000 lb in all
Group: axle 1 at 12000 lb
Group: axles 2-3 at 29250 lb
Group: axles 4-5 at 29250 lb
Group: axles 6-7 at 29250 lb
Group: axles 8-9 at 29250 lb
END

# It leaves the others in force.
expect_answer "$tail_heavy group:2-3=36000 group:3=36000 bridge=99000" 1 <<'END'
Overweight: 77000 lb in all
Group: axle 1 at 12000 lb
Group: axles 2-3 at 30000 lb
Group: axles 4-5 at 35000 lb
Excess: axles 4-5 at 35000 lb, 1000 lb over the group limit of 34000 lb
Remedy: slide axles 4-5 back 18 in
  predicted: 12000 200 15673 52 15673 418 17327 48 16327
Remedy: move 1000 lb of cargo forward 450 in
  predicted: 12000 200 15500 52 15500 400 17500 48 16500
END

# An excess over a permit is measured from the permit's figure.
expect_answer "21000 200 20500 steer=21000 axle=20400" 1 <<'END'
Overweight: 41500 lb in all
Group: axle 1 at 21000 lb
Group: axle 2 at 20500 lb
Excess: axle 2 at 20500 lb, 100 lb over the permit's axle limit of 20400 lb
No slide or load shift was found.
END
expect_answer "12000 200 17000 52 17000 400 20000 48 20000 gross=90000 bridge:5=90000 bridge:2-5=74000 group=39000" 1 <<'END'
Overweight: 86000 lb in all
Group: axle 1 at 12000 lb
Group: axles 2-3 at 34000 lb
Group: axles 4-5 at 40000 lb
Excess: axles 4-5 at 40000 lb, 1000 lb over the permit's group limit of 39000 lb
Remedy: slide axles 4-5 back 12 in
  predicted: 12000 200 17519 52 17520 412 19481 48 19480
Remedy: move 1000 lb of cargo forward 450 in
  predicted: 12000 200 17500 52 17500 400 19500 48 19500
END

# Of two lines for one limit, the higher applies.
expect_answer "21000 steer=1 steer=2147483647" 0 <<'END'
Legal: 21000 lb in all
Group: axle 1 at 21000 lb
END

# Three axles within 96 inches have the tandem limit, which only a group line raises.
expect_answer "12000 200 16000 48 16000 48 16000 bridge=99000" 1 <<'END'
Overweight: 60000 lb in all
Group: axle 1 at 12000 lb
Group: axles 2-4 at 48000 lb
Excess: axles 2-4 at 48000 lb, 14000 lb over the group limit of 34000 lb
No slide or load shift was found.
END
expect_answer "12000 200 12000 48 12000 48 12000 group=40000" 0 <<'END'
Legal: 48000 lb in all
Group: axle 1 at 12000 lb
Group: axles 2-4 at 36000 lb
END

# A permit has to raise both the group limit and the bridge limit of a tridem, however long that is.
for inches in 48 54; do
  tridem="12000 200 15000 52 15000 400 20000 $inches 20000 $inches 20000 gross=110000 bridge=110000 group:2=40000"
  expect_excess "$tridem group:3=54000" "axles 4-6 at 60000 lb, 6000 lb over the permit's group limit of 54000 lb"
  expect_legal "$tridem group:3=60000"
done
expect_excess "$tridem" "axles 4-6 at 60000 lb, 17500 lb over the group limit of 42500 lb"

tridem="10000 200 13000 52 13000 400 14500 54 14500 54 14500"
expect_excess "$tridem" "axles 4-6 at 43500 lb, 1000 lb over the group limit of 42500 lb"
expect_excess "$tridem bridge:4-6=44000" "axles 4-6 at 43500 lb, 1000 lb over the group limit of 42500 lb"
expect_excess "$tridem group:4-6=44000" "axles 4-6 at 43500 lb, 1000 lb over the bridge limit of 42500 lb"
expect_legal "$tridem bridge:4-6=44000 group:4-6=44000"
