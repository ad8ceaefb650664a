$ station 11400 200 17200 52 17200 400 17000 48 17000 tractor=3/19000 slider=6/8/8 fifth=2/6/6
Overweight: 79800 lb in all
Group: axle 1 at 11400 lb
Group: axles 2-3 at 34400 lb
Group: axles 4-5 at 34000 lb
Excess: axles 2-3 at 34400 lb, 400 lb over the group limit of 34000 lb
Plan: slide the fifth wheel forward 4 in
  predicted: 11874 200 16963 52 16963 396 17000 48 17000
exit 1
$ station 11400 200 17200 52 17200 400 17000 48 17000 tractor=3/19000 slider=6/8/8
Overweight: 79800 lb in all
Group: axle 1 at 11400 lb
Group: axles 2-3 at 34400 lb
Group: axles 4-5 at 34000 lb
Excess: axles 2-3 at 34400 lb, 400 lb over the group limit of 34000 lb
No plan was found.
exit 1
$ station 11400 200 16600 52 16600 400 17600 48 17600 tractor=3/19000 slider=6/8/8 fifth=2/6/6 piece=1500/540 piece=1500/540 piece=1500/492
Overweight: 79800 lb in all
Group: axle 1 at 11400 lb
Group: axles 2-3 at 33200 lb
Group: axles 4-5 at 35200 lb
Excess: axles 4-5 at 35200 lb, 1200 lb over the group limit of 34000 lb
Plan: slide axles 4-5 back 18 in
Plan: slide the fifth wheel forward 6 in
  predicted: 12116 200 16919 52 16919 412 16923 48 16923
exit 1
$ station 11400 200 16600 52 16600 400 17600 48 17600 tractor=3/19000 slider=6/8/8 fifth=2/2/6 piece=1500/540 piece=1500/540 piece=1500/492
Overweight: 79800 lb in all
Group: axle 1 at 11400 lb
Group: axles 2-3 at 33200 lb
Group: axles 4-5 at 35200 lb
Excess: axles 4-5 at 35200 lb, 1200 lb over the group limit of 34000 lb
Plan: take off 1 piece, 1500 lb
  predicted: 11400 200 16750 52 16750 400 16700 48 16700
exit 1
$ station 12000 200 17000 52 17000 400 18000 48 18000 tractor=3/19000 slider=6/8/8 fifth=2/6/6 piece=1500/540 piece=1500/540 piece=1500/492
Overweight: 82000 lb in all
Group: axle 1 at 12000 lb
Group: axles 2-3 at 34000 lb
Group: axles 4-5 at 36000 lb
Excess: axles 1-5 at 82000 lb, 2000 lb over the gross limit of 80000 lb
Excess: axles 4-5 at 36000 lb, 2000 lb over the group limit of 34000 lb
Plan: take off 2 pieces, 3000 lb
Plan: slide the fifth wheel forward 6 in
  predicted: 12733 200 16934 52 16933 394 16200 48 16200
exit 1
$ station 12000 200 17000 52 17000 400 18000 48 18000 tractor=3/19000 slider=6/8/8 fifth=2/6/6 piece=1500/540
Overweight: 82000 lb in all
Group: axle 1 at 12000 lb
Group: axles 2-3 at 34000 lb
Group: axles 4-5 at 36000 lb
Excess: axles 1-5 at 82000 lb, 2000 lb over the gross limit of 80000 lb
Excess: axles 4-5 at 36000 lb, 2000 lb over the group limit of 34000 lb
No plan was found.
exit 1
$ station 12000 200 17000 52 17000 400 18000 48 18000 tractor=3/19000 piece=1500/540 piece=1500/540 piece=1500/492
Overweight: 82000 lb in all
Group: axle 1 at 12000 lb
Group: axles 2-3 at 34000 lb
Group: axles 4-5 at 36000 lb
Excess: axles 1-5 at 82000 lb, 2000 lb over the gross limit of 80000 lb
Excess: axles 4-5 at 36000 lb, 2000 lb over the group limit of 34000 lb
No plan was found.
exit 1
$ station 12000 200 17000 52 17000 400 18000 48 18000 tractor=3/19000 slider=6/8/8 fifth=2/6/6 piece=1500/540 piece=1500/540 piece=1500/492 gross=81000
Overweight: 82000 lb in all
Group: axle 1 at 12000 lb
Group: axles 2-3 at 34000 lb
Group: axles 4-5 at 36000 lb
Excess: axles 1-5 at 82000 lb, 1000 lb over the permit's gross limit of 81000 lb
Excess: axles 4-5 at 36000 lb, 2000 lb over the group limit of 34000 lb
Plan: take off 1 piece, 1500 lb
Plan: slide axles 4-5 back 6 in
Plan: slide the fifth wheel forward 8 in
  predicted: 12982 200 16884 52 16884 398 16875 48 16875
exit 1
$ station 12982 200 16884 52 16884 398 16875 48 16875 gross=81000
Legal: 80500 lb in all
Group: axle 1 at 12982 lb
Group: axles 2-3 at 33768 lb
Group: axles 4-5 at 33750 lb
exit 0
$ station 12000 200 16900 48 16900 328 17000 48 17000 tractor=3/19000 slider=6/8/8 fifth=2/6/6
Overweight: 79800 lb in all
Group: axle 1 at 12000 lb
Group: axles 2-3 at 33800 lb
Group: axles 4-5 at 34000 lb
Excess: axles 2-5 at 67800 lb, 2300 lb over the bridge limit of 65500 lb
Plan: slide axles 4-5 back 6 in
Plan: slide the fifth wheel forward 4 in
  predicted: 12488 200 16923 48 16923 330 16733 48 16733
exit 1
$ station 12000 200 15000 52 15000 400 18000 48 17000 tractor=3/19000 slider=6/8/8 fifth=2/6/6
Overweight: 77000 lb in all
Group: axle 1 at 12000 lb
Group: axles 2-3 at 30000 lb
Group: axles 4-5 at 35000 lb
Excess: axles 4-5 at 35000 lb, 1000 lb over the group limit of 34000 lb
Plan: slide axles 4-5 back 18 in
  predicted: 12000 200 15673 52 15673 418 17327 48 16327
exit 1
$ station 12000 200 15000 52 15000 400 18000 48 17000 tractor=3/19000 slider=6/8/2 fifth=2/6/6
Overweight: 77000 lb in all
Group: axle 1 at 12000 lb
Group: axles 2-3 at 30000 lb
Group: axles 4-5 at 35000 lb
Excess: axles 4-5 at 35000 lb, 1000 lb over the group limit of 34000 lb
No plan was found.
exit 1
$ station 12000 200 15000 52 15000 400 18000 48 17000 tractor=3/19000 slider=6/8/8 fifth=2/6/6 group:4-5=36000
Legal: 77000 lb in all
Group: axle 1 at 12000 lb
Group: axles 2-3 at 30000 lb
Group: axles 4-5 at 35000 lb
exit 0
$ station 11000 150 18000 300 21000 tractor=2/15000 slider=6/8/8
Overweight: 50000 lb in all
Group: axle 1 at 11000 lb
Group: axle 2 at 18000 lb
Group: axle 3 at 21000 lb
Excess: axle 3 at 21000 lb, 1000 lb over the axle limit of 20000 lb
Plan: slide axle 3 back 18 in
  predicted: 11000 150 19189 318 19811
exit 1
$ station 12000 200 15000 52 15000 400 18000 48 17000 tractor=1/9000
No verdict: the rig line "tractor=1/9000" is refused.
A tractor needs two or more axles.
exit 2
$ station 12000 200 15000 52 15000 400 18000 48 17000 tractor=5/19000
No verdict: the rig line "tractor=5/19000" is refused.
The tractor leaves no axle for the trailer.
exit 2
$ station 12000 200 15000 52 15000 400 18000 48 17000 tractor=3/42001
No verdict: the rig line "tractor=3/42001" is refused.
The tractor weighs more than its axles do.
exit 2
$ station 12000 200 15000 52 15000 400 18000 48 17000 tractor=3
No verdict: the rig line "tractor=3" is refused.
Give AXLES/POUNDS in digits alone, with from 1 to 2147483647 pounds.
exit 2
$ station 12000 200 15000 52 15000 400 18000 48 17000 fifth=2/6/6
No verdict: the rig line "fifth=2/6/6" is refused.
A plan also needs the tractor, as in tractor=3/19000.
exit 2
$ station 12000 200 15000 52 15000 400 18000 48 17000 tractor=3/19000 slider=0/8/8
No verdict: the rig line "slider=0/8/8" is refused.
Give INCHES/FORWARD/BACK in digits alone, with from 1 to 2147483647 inches between holes, and up to 65535 holes each way.
exit 2
$ station 12000 200 15000 52 15000 400 18000 48 17000 tractor=3/19000 piece=1,500/540
No verdict: the rig line "piece=1,500/540" is refused.
Give POUNDS/INCHES in digits alone, with from 1 to 2147483647 pounds and up to 2147483647 inches.
exit 2
$ station 12000 200 15000 52 15000 400 18000 48 17000 tractor=3/19000 slider=6/8/8 fifth=2/6/6 fifth=2/6/6
No verdict: the rig line "fifth=2/6/6" is refused.
This slide has already been given.
exit 2
$ station 12000 200 15000 52 15000 400 18000 48 17000 tractor=3/19000 tractor=3/19000
No verdict: the rig line "tractor=3/19000" is refused.
The tractor has already been given.
exit 2
$ station 12000 200 15000 52 15000 400 18000 48 17000 tractor=3/42000
Overweight: 77000 lb in all
Group: axle 1 at 12000 lb
Group: axles 2-3 at 30000 lb
Group: axles 4-5 at 35000 lb
Excess: axles 4-5 at 35000 lb, 1000 lb over the group limit of 34000 lb
No plan was found.
exit 1
$ station 12000 200 15000 52 15000 400 16000 48 16000 tractor=3/19000 kingpin=480/480
Legal: 74000 lb in all
Group: axle 1 at 12000 lb
Group: axles 2-3 at 30000 lb
Group: axles 4-5 at 32000 lb
exit 0
$ station 12000 200 15000 52 15000 400 16000 48 16000 kingpin=481/480 tractor=3/19000
Overlength: 74000 lb in all
Group: axle 1 at 12000 lb
Group: axles 2-3 at 30000 lb
Group: axles 4-5 at 32000 lb
Kingpin: 481 in, 1 in over the limit of 480 in
No plan was found.
exit 1
$ station 12000 200 15000 52 15000 400 18000 48 17000 tractor=3/19000 kingpin=492/480
Overweight: 77000 lb in all
Group: axle 1 at 12000 lb
Group: axles 2-3 at 30000 lb
Group: axles 4-5 at 35000 lb
Excess: axles 4-5 at 35000 lb, 1000 lb over the group limit of 34000 lb
Kingpin: 492 in, 12 in over the limit of 480 in
No plan was found.
exit 1
$ station 12000 200 15000 52 15000 400 18000 48 17000 tractor=3/19000 kingpin=492/480 group:4-5=36000 gross=90000 bridge=90000
Overlength: 77000 lb in all
Group: axle 1 at 12000 lb
Group: axles 2-3 at 30000 lb
Group: axles 4-5 at 35000 lb
Kingpin: 492 in, 12 in over the limit of 480 in
No plan was found.
exit 1
$ station 12000 200 15000 52 15000 400 16000 48 16000 tractor=3/19000 kingpin=2147483647/100
Overlength: 74000 lb in all
Group: axle 1 at 12000 lb
Group: axles 2-3 at 30000 lb
Group: axles 4-5 at 32000 lb
Kingpin: 2147483647 in, 2147483547 in over the limit of 100 in
No plan was found.
exit 1
$ station 12000 200 15000 52 15000 400 16000 48 16000 tractor=3/19000 kingpin=100/2147483647
Legal: 74000 lb in all
Group: axle 1 at 12000 lb
Group: axles 2-3 at 30000 lb
Group: axles 4-5 at 32000 lb
exit 0
$ station 12000 200 15000 52 15000 400 16000 48 16000 tractor=3/19000 kingpin=492
No verdict: the rig line "kingpin=492" is refused.
Give INCHES/LIMIT in digits alone, each from 100 to 2147483647. Both are in inches, not feet.
exit 2
$ station 12000 200 15000 52 15000 400 16000 48 16000 tractor=3/19000 kingpin=492/480/6
No verdict: the rig line "kingpin=492/480/6" is refused.
Give INCHES/LIMIT in digits alone, each from 100 to 2147483647. Both are in inches, not feet.
exit 2
$ station 12000 200 15000 52 15000 400 16000 48 16000 tractor=3/19000 kingpin=0/480
No verdict: the rig line "kingpin=0/480" is refused.
Give INCHES/LIMIT in digits alone, each from 100 to 2147483647. Both are in inches, not feet.
exit 2
$ station 12000 200 15000 52 15000 400 16000 48 16000 tractor=3/19000 kingpin=492/0
No verdict: the rig line "kingpin=492/0" is refused.
Give INCHES/LIMIT in digits alone, each from 100 to 2147483647. Both are in inches, not feet.
exit 2
$ station 12000 200 15000 52 15000 400 16000 48 16000 tractor=3/19000 kingpin=492/2147483648
No verdict: the rig line "kingpin=492/2147483648" is refused.
Give INCHES/LIMIT in digits alone, each from 100 to 2147483647. Both are in inches, not feet.
exit 2
$ station 12000 200 15000 52 15000 400 16000 48 16000 tractor=3/19000 kingpin=41.5/40
No verdict: the rig line "kingpin=41.5/40" is refused.
Give INCHES/LIMIT in digits alone, each from 100 to 2147483647. Both are in inches, not feet.
exit 2
$ station 12000 200 15000 52 15000 400 16000 48 16000 tractor=3/19000 kingpin=474/480 kingpin=474/492
No verdict: the rig line "kingpin=474/492" is refused.
The kingpin distance has already been given.
exit 2
$ station 12000 200 15000 52 15000 400 16000 48 16000 kingpin=474/480
No verdict: the rig line "kingpin=474/480" is refused.
A plan also needs the tractor, as in tractor=3/19000.
exit 2
$ station 12000 200 15000 52 15000 400 16000 48 16000 tractor=3/19000 slider=6/8/8 fifth=2/6/6 kingpin=492/480
Overlength: 74000 lb in all
Group: axle 1 at 12000 lb
Group: axles 2-3 at 30000 lb
Group: axles 4-5 at 32000 lb
Kingpin: 492 in, 12 in over the limit of 480 in
Plan: slide axles 4-5 forward 12 in
  predicted: 12000 200 14562 52 14561 388 16438 48 16439
exit 1
$ station 12000 200 15000 52 15000 400 18000 48 17000 tractor=3/19000 slider=6/8/8 fifth=2/6/6 piece=1500/540 piece=1500/540 piece=1500/492 kingpin=462/480
Overweight: 77000 lb in all
Group: axle 1 at 12000 lb
Group: axles 2-3 at 30000 lb
Group: axles 4-5 at 35000 lb
Excess: axles 4-5 at 35000 lb, 1000 lb over the group limit of 34000 lb
Plan: slide axles 4-5 back 18 in
  predicted: 12000 200 15673 52 15673 418 17327 48 16327
exit 1
$ station 12000 200 15000 52 15000 400 18000 48 17000 tractor=3/19000 slider=6/8/8 fifth=2/6/6 piece=1500/540 piece=1500/540 piece=1500/492 kingpin=463/480
Overweight: 77000 lb in all
Group: axle 1 at 12000 lb
Group: axles 2-3 at 30000 lb
Group: axles 4-5 at 35000 lb
Excess: axles 4-5 at 35000 lb, 1000 lb over the group limit of 34000 lb
Plan: take off 1 piece, 1500 lb
  predicted: 12000 200 15150 52 15150 400 17100 48 16100
exit 1
$ station 12000 200 15000 52 15000 400 18000 48 17000 tractor=3/19000 slider=6/8/8 fifth=2/6/6 piece=1500/540 piece=1500/540 piece=1500/492 kingpin=492/480
Overweight: 77000 lb in all
Group: axle 1 at 12000 lb
Group: axles 2-3 at 30000 lb
Group: axles 4-5 at 35000 lb
Excess: axles 4-5 at 35000 lb, 1000 lb over the group limit of 34000 lb
Kingpin: 492 in, 12 in over the limit of 480 in
Plan: take off 2 pieces, 3000 lb
Plan: slide axles 4-5 forward 12 in
  predicted: 12000 200 14870 52 14870 388 16630 48 15630
exit 1
