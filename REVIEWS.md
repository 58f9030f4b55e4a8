# Reviews

## 2027-01-08, after withdrawing was added (31d6e0c)
**No bug found.** All of this was tried from a separate program that imports the package.

- The README's example and the demo.
- 24,000 lone riders at steady watts, with random grades, gears, handicaps, limits and cadences. Every brake settled to within 0.05 N m, and the automatic always settled as the README says.
- 2,100 groups of 2 to 12 at steady watts. The automatic settled in all of them. For the brake, see 1 below.
- 400 random courses, half of them of 1 to 3 m slopes at any grade. One more watt was always faster. On 120 of them the finishing time was compared with a finer floating-point model, and was within 1%.
- Withdrawing a leader, a follower, level riders, a rider under load on a climb, and bikes that aren't there.
- A dead heat of nine, 1 m laps at the top watts and handicap on both extreme grades, the longest course and ones just too long, and fields of up to 4,000.

### For the owner to decide
1. **In a bunch, the brake never quite settles.** NOTES.md says that under steady watts on a steady road it does. Take twelve riders on a long 6% descent, with limits of 100 N m and a chosen cadence of 85, at 190, 209, 200, 195, 201, 204, 210, 206, 205, 205, 201 and 199 W. Bike 3's command goes between 20.07 and 20.41 N m every few seconds, and still does after two hours. The most seen was 1.5 N m in 67, in gear 21 with a handicap of 389. It isn't counted as a bug, since the riders keep passing each other, and the command follows their shelter as the spec asks. Is the rule meant only for a rider whose shelter is steady?
2. **A rider with a cramp keeps the hill for some seconds.** At 300 W on 10% the brake is at 41.7 N m. Withdraw that rider, who drops to 20 W, and the motor takes 4.2 s to let go, while the pedals slow to 9 rpm. Lowering their limit to 10 N m instead leaves the motor above it for 3.2 s. Should the motor release faster than it tightens?
3. **One bad reading can stop the caller's program,** which leaves every real brake at its last command. An effort of 3001 W or -1 W panics, unless the caller has used `Watts.of`, as the README tells them to.
4. **The least load doesn't cap the cadence.** A finisher who jumps from 100 W to 1000 W reaches 199 rpm, and 700 W with a limit of 9 N m is 238 rpm, as the README says.
5. **A withdrawn rider's report can mislead on a screen.** In the ticket's case 2, the withdrawn rider's `laps.total` is 69 s and the winner's is 99 s. The README's example prints that field as each rider's time, so a caller who adds withdrawals to it has to check `finish`. A rider who withdraws close behind another also still shows shelter (27% when tried), which is the open question in NOTES.md.
6. **Withdrawals slow a very large field.** With 4,000 strung-out riders a tick takes 0.4 ms. Withdrawing the leading half takes 22 s in all, and each tick then takes 15 ms, which overruns its 10 ms. With 1,000 riders a tick stays under 2 ms.
