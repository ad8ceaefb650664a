$ station 11400 200 17200 52 17200 400 17000 48 17000 tractor=3/19000 slider=6/8/8 fifth=2/6/6
Overweight: 79800 lb in all
Group: axle 1 at 11400 lb
Group: axles 2-3 at 34400 lb
Group: axles 4-5 at 34000 lb
Excess: axles 2-3 at 34400 lb, 400 lb over the group limit of 34000 lb
Plan: slide the fifth wheel forward 4 in
  predicted: 11874 200 16963 52 16963 396 17000 48 17000
exit 1
$ station 11400 200 17200 52 17200 400 17000 48 17000 tractor=3/19000 slider=6/8/8
Overweight: 79800 lb in all
Group: axle 1 at 11400 lb
Group: axles 2-3 at 34400 lb
Group: axles 4-5 at 34000 lb
Excess: axles 2-3 at 34400 lb, 400 lb over the group limit of 34000 lb
No plan was found.
exit 1
$ station 11400 200 16600 52 16600 400 17600 48 17600 tractor=3/19000 slider=6/8/8 fifth=2/6/6 piece=1500/540 piece=1500/540 piece=1500/492
Overweight: 79800 lb in all
Group: axle 1 at 11400 lb
Group: axles 2-3 at 33200 lb
Group: axles 4-5 at 35200 lb
Excess: axles 4-5 at 35200 lb, 1200 lb over the group limit of 34000 lb
Plan: slide axles 4-5 back 18 in
Plan: slide the fifth wheel forward 6 in
  predicted: 12116 200 16919 52 16919 412 16923 48 16923
exit 1
$ station 11400 200 16600 52 16600 400 17600 48 17600 tractor=3/19000 slider=6/8/8 fifth=2/2/6 piece=1500/540 piece=1500/540 piece=1500/492
Overweight: 79800 lb in all
Group: axle 1 at 11400 lb
Group: axles 2-3 at 33200 lb
Group: axles 4-5 at 35200 lb
Excess: axles 4-5 at 35200 lb, 1200 lb over the group limit of 34000 lb
Plan: take off 1 piece, 1500 lb
  predicted: 11400 200 16750 52 16750 400 16700 48 16700
exit 1
$ station 12000 200 17000 52 17000 400 18000 48 18000 tractor=3/19000 slider=6/8/8 fifth=2/6/6 piece=1500/540 piece=1500/540 piece=1500/492
Overweight: 82000 lb in all
Group: axle 1 at 12000 lb
Group: axles 2-3 at 34000 lb
Group: axles 4-5 at 36000 lb
Excess: axles 1-5 at 82000 lb, 2000 lb over the gross limit of 80000 lb
Excess: axles 4-5 at 36000 lb, 2000 lb over the group limit of 34000 lb
Plan: take off 2 pieces, 3000 lb
Plan: slide the fifth wheel forward 6 in
  predicted: 12733 200 16934 52 16933 394 16200 48 16200
exit 1
$ station 12000 200 17000 52 17000 400 18000 48 18000 tractor=3/19000 slider=6/8/8 fifth=2/6/6 piece=1500/540
Overweight: 82000 lb in all
Group: axle 1 at 12000 lb
Group: axles 2-3 at 34000 lb
Group: axles 4-5 at 36000 lb
Excess: axles 1-5 at 82000 lb, 2000 lb over the gross limit of 80000 lb
Excess: axles 4-5 at 36000 lb, 2000 lb over the group limit of 34000 lb
No plan was found.
exit 1
$ station 12000 200 17000 52 17000 400 18000 48 18000 tractor=3/19000 piece=1500/540 piece=1500/540 piece=1500/492
Overweight: 82000 lb in all
Group: axle 1 at 12000 lb
Group: axles 2-3 at 34000 lb
Group: axles 4-5 at 36000 lb
Excess: axles 1-5 at 82000 lb, 2000 lb over the gross limit of 80000 lb
Excess: axles 4-5 at 36000 lb, 2000 lb over the group limit of 34000 lb
No plan was found.
exit 1
$ station 12000 200 17000 52 17000 400 18000 48 18000 tractor=3/19000 slider=6/8/8 fifth=2/6/6 piece=1500/540 piece=1500/540 piece=1500/492 gross=81000
Overweight: 82000 lb in all
Group: axle 1 at 12000 lb
Group: axles 2-3 at 34000 lb
Group: axles 4-5 at 36000 lb
Excess: axles 1-5 at 82000 lb, 1000 lb over the permit's gross limit of 81000 lb
Excess: axles 4-5 at 36000 lb, 2000 lb over the group limit of 34000 lb
Plan: take off 1 piece, 1500 lb
Plan: slide axles 4-5 back 6 in
Plan: slide the fifth wheel forward 8 in
  predicted: 12982 200 16884 52 16884 398 16875 48 16875
exit 1
$ station 12982 200 16884 52 16884 398 16875 48 16875 gross=81000
Legal: 80500 lb in all
Group: axle 1 at 12982 lb
Group: axles 2-3 at 33768 lb
Group: axles 4-5 at 33750 lb
exit 0
$ station 12000 200 16900 48 16900 328 17000 48 17000 tractor=3/19000 slider=6/8/8 fifth=2/6/6
Overweight: 79800 lb in all
Group: axle 1 at 12000 lb
Group: axles 2-3 at 33800 lb
Group: axles 4-5 at 34000 lb
Excess: axles 2-5 at 67800 lb, 2300 lb over the bridge limit of 65500 lb
Plan: slide axles 4-5 back 6 in
Plan: slide the fifth wheel forward 4 in
  predicted: 12488 200 16923 48 16923 330 16733 48 16733
exit 1
$ station 12000 200 15000 52 15000 400 18000 48 17000 tractor=3/19000 slider=6/8/8 fifth=2/6/6
Overweight: 77000 lb in all
Group: axle 1 at 12000 lb
Group: axles 2-3 at 30000 lb
Group: axles 4-5 at 35000 lb
Excess: axles 4-5 at 35000 lb, 1000 lb over the group limit of 34000 lb
Plan: slide axles 4-5 back 18 in
  predicted: 12000 200 15673 52 15673 418 17327 48 16327
exit 1
$ station 12000 200 15000 52 15000 400 18000 48 17000 tractor=3/19000 slider=6/8/2 fifth=2/6/6
Overweight: 77000 lb in all
Group: axle 1 at 12000 lb
Group: axles 2-3 at 30000 lb
Group: axles 4-5 at 35000 lb
Excess: axles 4-5 at 35000 lb, 1000 lb over the group limit of 34000 lb
No plan was found.
exit 1
$ station 12000 200 15000 52 15000 400 18000 48 17000 tractor=3/19000 slider=6/8/8 fifth=2/6/6 group:4-5=36000
Legal: 77000 lb in all
Group: axle 1 at 12000 lb
Group: axles 2-3 at 30000 lb
Group: axles 4-5 at 35000 lb
exit 0
$ station 11000 150 18000 300 21000 tractor=2/15000 slider=6/8/8
Overweight: 50000 lb in all
Group: axle 1 at 11000 lb
Group: axle 2 at 18000 lb
Group: axle 3 at 21000 lb
Excess: axle 3 at 21000 lb, 1000 lb over the axle limit of 20000 lb
Plan: slide axle 3 back 18 in
  predicted: 11000 150 19189 318 19811
exit 1
