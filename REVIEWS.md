# Reviews

## 2027-01-08, after withdrawing was added (31d6e0c)
**No bug found.** All of this was tried from a separate program that imports the package.

- The README's example and the demo.
- 24,000 lone riders at steady watts, with random grades, gears, handicaps, limits and cadences. Every brake settled to within 0.05 N m, and the automatic always settled as the README says.
- 2,100 groups of 2 to 12 at steady watts. The automatic settled in all of them. For the brake, see 1 below.
- 400 random courses, half of them of 1 to 3 m slopes at any grade. One more watt was always faster. On 120 of them the finishing time was compared with a finer floating-point model, and was within 1%.
- Withdrawing a leader, a follower, level riders, a rider under load on a climb, and bikes that aren't there.
- A dead heat of nine, 1 m laps at the top watts and handicap on both extreme grades, the longest course and ones just too long, and fields of up to 4,000.

### For the owner to decide
1. **In a bunch, the brake never quite settles.** NOTES.md says that under steady watts on a steady road it does. Take twelve riders on a long 6% descent, with limits of 100 N m and a chosen cadence of 85, at 190, 209, 200, 195, 201, 204, 210, 206, 205, 205, 201 and 199 W. Bike 3's command goes between 20.07 and 20.41 N m every few seconds, and still does after two hours. The most seen was 1.5 N m in 67, in gear 21 with a handicap of 389. It isn't counted as a bug, since the riders keep passing each other, and the command follows their shelter as the spec asks. Is the rule meant only for a rider whose shelter is steady?
2. **A rider with a cramp keeps the hill for some seconds.** At 300 W on 10% the brake is at 41.7 N m. Withdraw that rider, who drops to 20 W, and the motor takes 4.2 s to let go, while the pedals slow to 9 rpm. Lowering their limit to 10 N m instead leaves the motor above it for 3.2 s. Should the motor release faster than it tightens?
3. **One bad reading can stop the caller's program,** which leaves every real brake at its last command. An effort of 3001 W or -1 W panics, unless the caller has used `Watts.of`, as the README tells them to.
4. **The least load doesn't cap the cadence.** A finisher who jumps from 100 W to 1000 W reaches 199 rpm, and 700 W with a limit of 9 N m is 238 rpm, as the README says.
5. **A withdrawn rider's report can mislead on a screen.** In the ticket's case 2, the withdrawn rider's `laps.total` is 69 s and the winner's is 99 s. The README's example prints that field as each rider's time, so a caller who adds withdrawals to it has to check `finish`. A rider who withdraws close behind another also still shows shelter (27% when tried), which is the open question in NOTES.md.
6. **Withdrawals slow a very large field.** With 4,000 strung-out riders a tick takes 0.4 ms. Withdrawing the leading half takes 22 s in all, and each tick then takes 15 ms, which overruns its 10 ms. With 1,000 riders a tick stays under 2 ms.

## 2027-01-08, a second look at the same code (b54af73)
**No bug found.** The review above mostly held the watts steady. This one changed them, and compared races that have to agree. All of it was tried from separate programs that import the package.

- 60,000 lone riders who first rode up to 30 s at other watts, and then 15 minutes at a steady 1 to 3000 W, on grades from -100% to 100%. No brake hunted and no automatic kept shifting.
- Watts as a sensor gives them: pulsing with each pedal stroke, 15% noise, and dropouts to 0. See 1 below.
- The automatic going from a descent straight into a climb. See 2 below.
- 1,500 races of 1 to 12 riders with changing watts and random withdrawals, each run four ways: in laps, as one long lap, cut into 1 m segments, and at half the watts with a handicap of 2000 beside a rider who withdrew at the line-up. Positions, places and finishes agreed in every tick. Changing a copy of a race left the original alone.
- The finishing tick, whose energy isn't proved. On 20,000 short, steep courses the finishing time was exactly that of the same lap with another to go.
- Whether more watts win in a bunch. See 3 below.
- A course of a million segments, which takes 17 ms to make and doesn't slow a tick.
- The README's example, released from a new project. A development build and an optimized one gave the same results. JavaScript and Wasm builds weren't tried.

### For the owner to decide
1. **The automatic can hunt when the watts pulse with the pedal stroke.** Take a rider on a long 10% climb, with a limit of 100 N m and a chosen cadence of 60, whose watts swing smoothly from 0 to 500 and back twice in each turn of the pedals. After two minutes to settle, it shifts 320 times in ten minutes, between gears 11 and 13. The cadence runs from 51 to 69 rpm and the command from 33 to 41 N m. Of 416 such rides, at averages of 100 to 400 W, 36 shifted more than once a minute. It isn't counted as a bug, since the automatic follows its ticket's rules, and settling is promised only for steady watts. But README.md asks for "watts at the pedals" every 10 ms. Should it tell callers to average them over a turn?
2. **A climb straight after a descent is a wall, even on the automatic.** Take 1500 m at -8% and then 10%, at 150 W, with a limit of 100 N m and a chosen cadence of 60. The rider arrives in gear 20, so the command jumps to the full 100 N m. The motor reaches 49 N m, though the climb settles at 20, and the pedals fall to 32 rpm and spend 6.5 s under 50. README.md says that the automatic comes down only once the cadence has fallen, and the limit is kept. Is that gentle enough for a beginner?
3. **On a steep descent the weakest rider can win.** Take twelve riders on 2000 m at -10%, at a steady 250, 200, 200, 170, 240, 170, 250, 170, 220, 220, 220 and 150 W. The one at 150 W wins, by 4 ms, and all finish within 7 ms. In 78 of 200 such races the winner wasn't one of the strongest. On the flat and on a 6% climb they always were. The places follow the exact finishes, and riders pass each other out of shelter, so it isn't counted as a bug. But a finish at the foot of a descent is partly luck. Should README.md warn those who design courses?
