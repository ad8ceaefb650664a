# The groups and excesses of a truck with no permit.

# A truck that's exactly at its limits is legal.
expect_answer "12000 200 17000 52 17000 400 17000 48 17000" 0 <<'END'
Legal: 80000 lb in all
Group: axle 1 at 12000 lb
Group: axles 2-3 at 34000 lb
Group: axles 4-5 at 34000 lb
END

# An excess names its kind of limit.
expect_answer "21000 200 20500" 1 <<'END'
Overweight: 41500 lb in all
Group: axle 1 at 21000 lb
Group: axle 2 at 20500 lb
Excess: axle 1 at 21000 lb, 1000 lb over the steer limit of 20000 lb
Excess: axle 2 at 20500 lb, 500 lb over the axle limit of 20000 lb
No slide or load shift was found.
END
expect_answer "18000 150 17000 54 17000" 1 <<'END'
Overweight: 52000 lb in all
Group: axle 1 at 18000 lb
Group: axles 2-3 at 34000 lb
Excess: axles 1-3 at 52000 lb, 3500 lb over the bridge limit of 48500 lb
No slide or load shift was found.
END
expect_answer "13000 200 17000 52 17000 400 17000 48 17000" 1 <<'END'
Overweight: 81000 lb in all
Group: axle 1 at 13000 lb
Group: axles 2-3 at 34000 lb
Group: axles 4-5 at 34000 lb
Excess: axles 1-5 at 81000 lb, 1000 lb over the gross limit of 80000 lb
No slide or load shift was found.
END

# Every excess is stated.
expect_answer "12000 200 21000 52 21000" 1 <<'END'
Overweight: 54000 lb in all
Group: axle 1 at 12000 lb
Group: axles 2-3 at 42000 lb
Excess: axles 1-3 at 54000 lb, 2500 lb over the bridge limit of 51500 lb
Excess: axle 2 at 21000 lb, 1000 lb over the axle limit of 20000 lb
Excess: axles 2-3 at 42000 lb, 8000 lb over the group limit of 34000 lb
Excess: axle 3 at 21000 lb, 1000 lb over the axle limit of 20000 lb
No slide or load shift was found.
END

# The most that the tables can give is one for each of the 45 runs of nine axles.
expect_exit "$(even_truck 9 99 99000)" 1
sed -n 's/^Excess: \(.*\) at .*/\1/p' "$said" > "$scratch/runs.txt"
for first in $(seq 1 9); do
  echo "axle $first"
  for last in $(seq $((first + 1)) 9); do echo "axles $first-$last"; done
done | diff -u - "$scratch/runs.txt"

# The tables stop at nine axles.
expect_answer "$(even_truck 10 99 100)" 2 <<'END'
No verdict: the tables have no limit for axles 1-10
END
expect_answer "$(even_truck 10 100 9000) tractor=2/18000 kingpin=600/480" 2 <<'END'
No verdict: the tables have no limit for axles 1-10
END

# A span goes to the nearest foot, for the bridge formula and for two tandems.
expect_answer "12000 174 17000 48 17000 336 17000 48 17000" 0 <<'END'
Legal: 80000 lb in all
Group: axle 1 at 12000 lb
Group: axles 2-3 at 34000 lb
Group: axles 4-5 at 34000 lb
END
expect_answer "12000 173 17000 48 17000 336 17000 48 17000" 1 <<'END'
Overweight: 80000 lb in all
Group: axle 1 at 12000 lb
Group: axles 2-3 at 34000 lb
Group: axles 4-5 at 34000 lb
Excess: axles 1-5 at 80000 lb, 1000 lb over the bridge limit of 79000 lb
No slide or load shift was found.
END
expect_answer "12000 200 17000 48 17000 330 17000 48 17000" 0 <<'END'
Legal: 80000 lb in all
Group: axle 1 at 12000 lb
Group: axles 2-3 at 34000 lb
Group: axles 4-5 at 34000 lb
END
expect_answer "12000 200 17000 48 17000 329 17000 48 17000" 1 <<'END'
Overweight: 80000 lb in all
Group: axle 1 at 12000 lb
Group: axles 2-3 at 34000 lb
Group: axles 4-5 at 34000 lb
Excess: axles 2-5 at 68000 lb, 2500 lb over the bridge limit of 65500 lb
No slide or load shift was found.
END
expect_answer "12000 200 19500 102 19500" 0 <<'END'
Legal: 51000 lb in all
Group: axle 1 at 12000 lb
Group: axle 2 at 19500 lb
Group: axle 3 at 19500 lb
END
expect_answer "12000 200 19500 101 19500" 1 <<'END'
Overweight: 51000 lb in all
Group: axle 1 at 12000 lb
Group: axle 2 at 19500 lb
Group: axle 3 at 19500 lb
Excess: axles 2-3 at 39000 lb, 1000 lb over the bridge limit of 38000 lb
No slide or load shift was found.
END

# But a tandem ends at exactly 96 inches.
expect_answer "12000 200 19500 96 19500" 1 <<'END'
Overweight: 51000 lb in all
Group: axle 1 at 12000 lb
Group: axles 2-3 at 39000 lb
Excess: axles 2-3 at 39000 lb, 5000 lb over the group limit of 34000 lb
Remedy: move 5000 lb of cargo forward 248 in
  predicted: 17000 200 17000 96 17000
END

# A verdict that can't be written is no verdict, whether the truck is legal or not.
for pounds in 12000 21000; do
  status=0
  "$station" $pounds >&- 2> "$scratch/err.txt" || status=$?
  [ $status = 2 ] && grep -q "No verdict: can't write" "$scratch/err.txt" ||
    fail "exit code $status, though the output was lost, for: $pounds"
done
