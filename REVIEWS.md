# Reviews

## 2027-01-07, at fdde6c1
**No bug was found.**

### What was tried
- 17,000 random trucks of three to nine axles went through the station, with permits, rigs and kingpin distances,
  2,000 of them under the C sanitizers. A separate model, written from NOTES.md, gave the same groups, excesses,
  `Kingpin:` lines, plans and exit codes. All 2,991 predicted trucks were legal when given again with their permits.
  Guessed remedies were checked only that way and for their totals, and not for being the smallest.
- The 3,398 rigs with no kingpin distance got the same output as from the build before that ticket.
- The ticket's cases, README.md's examples, malformed kingpin lines, zero and huge weights, and ten axles.
- From C: eight threads that mix good and stopped calls, kingpin distances and tractors out of range, the same body
  twice, and a bridge table that's reversed, doubled or in conflict.

### For the owner to decide
Each of these follows the rules as written, but could hurt a user. LIGHT is `12000 200 15000 52 15000 400 16000 48 16000`,
and HEAVY is `12000 200 15000 52 15000 400 18000 48 17000`.
1. **A kingpin distance in feet is taken as inches.** `LIGHT tractor=3/19000 kingpin=41/480` prints `Legal`, though
   the trailer's axles are 400 inches behind the drives and 41 feet is over the limit. With `slider=6/8/8 kingpin=43/40`,
   it plans a slide of 6 inches for a truck that's 36 over. Should a distance far from the spacings be refused?
2. **A hole in the caller's bridge table can pass an overweight truck.** README.md says to end a group limit with a row
   that allows `INT32_MAX`, and that row counts as a limit. `12000 300 17000 54 17000 54 17000` is 8,500 lb over on
   axles 2-4. Drop the federal bridge rows for three axles under 120 inches, and it's legal where it might have been
   refused. The example tables have no such hole. Should that row count as covering a run?
3. **Advice given without a kingpin distance can make a truck overlength, with no warning.** `HEAVY` is told to slide
   axles 4-5 back 18 inches, and so is `HEAVY tractor=3/19000 slider=6/8/8`. If it stood at 474 inches with a limit of
   480, it's then 12 over. Should a slide back say that the distance wasn't checked?
4. **Pieces come off only in the order given.** `HEAVY tractor=3/19000 piece=100/0 piece=1500/540` takes off both,
   though the second alone would do. The ticket asked for this, and it costs cargo only if the order isn't a real one.
5. **A plan can leave one pound on an axle,** as a remedy can. `HEAVY tractor=3/19000 piece=33998/450` predicts 1,001 lb
   and 1 lb on the trailer's axles, so a mistyped piece gives a plan that no trailer could follow.
6. **The federal tables stop at nine axles and 200 feet.** A ten-axle truck with `kingpin=600/480` gets no verdict, so
   nothing says that it's overlength. Nine axles 400 inches apart, with 20,000 lb on the first and 22,000 on the rest,
   and `axle=22000 gross=200000`, are cited for 11,500 lb over the bridge limit, though the formula allows their weight.

NOTES.md's open question stands too. `HEAVY tractor=3/19000 slider=6/8/8 piece=1500/540` loses its piece once
`kingpin=474/480` is added, since the slide that would cure it ends past the limit.

### Noticed, on input that no real truck has
- README.md's "under a second" for 30 pieces and 200 holes each way depends on the holes' spacing. With `fifth=1/200/200`,
  a search that found nothing took 0.6 s for `slider=1/200/200`, 3.4 s for `31/200/200` and 20 s for `401/200/200`.
  With 15 holes each way it took about 10 ms.
- The station dies of a segmentation fault with 130,000 permit lines. It handles 100,000.

## 2027-01-07, at bcb632a
**No bug was found.** This review looked where the last one didn't, and used the release build that README.md describes.

### What was tried
- 20,000 random calls from C, across all three functions, with made-up tables in shuffled order in place of the federal
  ones. They had up to 13 axles, up to four bodies, other group spacings, and weights from 12 pounds to a billion. A
  separate model with exact fractions gave the same groups, excesses, remedies, plans and kinds of refusal. That
  includes the smallest slide and shift, for guessed bodies too. 2,783 of the calls had a remedy or a plan.
- Known answers, through the station. 2,057 legal semis were made overweight by moving cargo, and each was told to move
  no more than that, apart from rounding. 1,727 were made overweight by adding pieces, and each got a plan.
  Lengthening one spacing never added to an excess, on 3,000 trucks.
- Memory stayed under 2 MB over 60,000 calls, a sixth of them stopped. Each of 1,505 heap limits gave the right plan or a
  stopped call. A thread with a 96 KB stack worked, and so did resubmitting a remedy after its inputs were freed.
- README.md's C example, and its times for remedies, which were within a factor of two. With 19 axles, 3,600 table rows,
  30 pieces and 15 holes each way, a search for a plan took 43 ms.
- Tridems, lift axles, doubles, and slips that an officer could make in typing.

### For the owner to decide
Each of these follows the rules as written, but could hurt a user. The last review's questions are still open,
and HEAVY is as it was there.
1. **A tridem can be over its permit's figure and still be legal.** `12000 200 15000 52 15000 400 20000 54 20000 54 20000`
   with `gross=110000 bridge=110000 group:2=40000 group:3=54000` prints `Legal`, with 60,000 lb on the tridem. With 48 in
   place of each 54, it's cited for 6,000 lb over that permit. A tridem longer than 96 inches has only a bridge limit,
   which `bridge=` lifts, so the `group:3` line is accepted and does nothing. Should the station say so?
2. **An axle that carries almost nothing raises the bridge limit.** `18000 170 17000 52 17000` is 2,000 lb over. Give its
   raised lift axle as the 20 lb that a scale might show, `18000 120 20 50 17000 52 17000`, and it's `Legal`. So it is
   with 1 lb. A weight of 0 is refused, but the message is `Where at src/truck.stet:4: the host's value isn't a valid
   Pounds (where 1 <= it <= 2_147_483_647)`, which names no axle and invites typing 1. Should it say to leave the axle
   out, and should an axle need a least weight to count?
3. **Weights with no spacings can be called legal.** `12000 17000 17000 20000 20000` is an 86,000 lb semi, but prints
   `Legal: 49000 lb in all`, since two of its weights are read as gaps of over a quarter of a mile. Should the station
   refuse such a spacing?
4. **A permit for a tridem doesn't cover the pairs in it.** `12000 200 15000 52 15000 400 18000 54 18000 54 18000` with
   `gross=100000 bridge=100000 group:4-6=60000` is cited for 2,000 lb on axles 4-5, and again on 5-6. Three equal axles
   can't carry more than 51,000 lb until the officer also raises the pairs, for which the permit may give no figure.
5. **A tractor may end in the middle of a tandem.** `HEAVY tractor=2/19000 slider=6/8/8`, with 2 typed for 3, plans to
   `slide axles 3-5 back 12 in`, which pulls the drive axles apart. Should a tractor that splits a group be refused?
6. **A shift doesn't say which trailer it's for.** The double `10000 150 17000 260 15000 110 21000 260 14000` is told to
   `move 1000 lb of cargo back 260 in`. Both trailers are that long, and only the second will do. The library returns
   the axles, but the station leaves them to be worked out from the `predicted:` line.

### Noticed, and harmless
- A weight or a spacing of 0 hides a bad tractor line. `12000 0 15000 52 17000 tractor=1/9000 group=0` quotes `group=0`,
  though NOTES.md says that the first bad line is quoted whatever the spacings. It still exits 2 with no verdict.
- hosts/c/federal.h has no `extern "C"`, so a C++ caller has to wrap it in order to link. The spec asks only for C.
