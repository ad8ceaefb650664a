# Reviews

## 2027-01-07, at fdde6c1
**No bug was found.**

### What was tried
- 17,000 random trucks of three to nine axles went through the station, with permits, rigs and kingpin distances,
  2,000 of them under the C sanitizers. A separate model, written from NOTES.md, gave the same groups, excesses,
  `Kingpin:` lines, plans and exit codes. All 2,991 predicted trucks were legal when given again with their permits.
  Guessed remedies were checked only that way and for their totals, and not for being the smallest.
- The 3,398 rigs with no kingpin distance got the same output as from the build before that ticket.
- The ticket's cases, README.md's examples, malformed kingpin lines, zero and huge weights, and ten axles.
- From C: eight threads that mix good and stopped calls, kingpin distances and tractors out of range, the same body
  twice, and a bridge table that's reversed, doubled or in conflict.

### For the owner to decide
Each of these follows the rules as written, but could hurt a user. LIGHT is `12000 200 15000 52 15000 400 16000 48 16000`,
and HEAVY is `12000 200 15000 52 15000 400 18000 48 17000`.
1. **A kingpin distance in feet is taken as inches.** `LIGHT tractor=3/19000 kingpin=41/480` prints `Legal`, though
   the trailer's axles are 400 inches behind the drives and 41 feet is over the limit. With `slider=6/8/8 kingpin=43/40`,
   it plans a slide of 6 inches for a truck that's 36 over. Should a distance far from the spacings be refused?
2. **A hole in the caller's bridge table can pass an overweight truck.** README.md says to end a group limit with a row
   that allows `INT32_MAX`, and that row counts as a limit. `12000 300 17000 54 17000 54 17000` is 8,500 lb over on
   axles 2-4. Drop the federal bridge rows for three axles under 120 inches, and it's legal where it might have been
   refused. The example tables have no such hole. Should that row count as covering a run?
3. **Advice given without a kingpin distance can make a truck overlength, with no warning.** `HEAVY` is told to slide
   axles 4-5 back 18 inches, and so is `HEAVY tractor=3/19000 slider=6/8/8`. If it stood at 474 inches with a limit of
   480, it's then 12 over. Should a slide back say that the distance wasn't checked?
4. **Pieces come off only in the order given.** `HEAVY tractor=3/19000 piece=100/0 piece=1500/540` takes off both,
   though the second alone would do. The ticket asked for this, and it costs cargo only if the order isn't a real one.
5. **A plan can leave one pound on an axle,** as a remedy can. `HEAVY tractor=3/19000 piece=33998/450` predicts 1,001 lb
   and 1 lb on the trailer's axles, so a mistyped piece gives a plan that no trailer could follow.
6. **The federal tables stop at nine axles and 200 feet.** A ten-axle truck with `kingpin=600/480` gets no verdict, so
   nothing says that it's overlength. Nine axles 400 inches apart, with 20,000 lb on the first and 22,000 on the rest,
   and `axle=22000 gross=200000`, are cited for 11,500 lb over the bridge limit, though the formula allows their weight.

NOTES.md's open question stands too. `HEAVY tractor=3/19000 slider=6/8/8 piece=1500/540` loses its piece once
`kingpin=474/480` is added, since the slide that would cure it ends past the limit.

### Noticed, on input that no real truck has
- README.md's "under a second" for 30 pieces and 200 holes each way depends on the holes' spacing. With `fifth=1/200/200`,
  a search that found nothing took 0.6 s for `slider=1/200/200`, 3.4 s for `31/200/200` and 20 s for `401/200/200`.
  With 15 holes each way it took about 10 ms.
- The station dies of a segmentation fault with 130,000 permit lines. It handles 100,000.
