# Notes

## Open questions about the spec
- Should the automatic wait longer after a shift, so that rule 16 holds under very hard pulses too? Its rules are exactly the ticket's, and they still let it hunt in a few rides at an average of about 500 W or more. On a 10% climb with a chosen cadence of 92, 900 W and 100 W by turns, for 24 ticks each, shift 20 times a minute among gears 13 to 15. It shifts in two looks running, which overshoots, and the average swings from 84 to 100 rpm. The ticket says that the other rules stay, so nothing was added. Whether waiting would cure it hasn't been tried.

## Rules that must always hold
1. My brake is never commanded above the limit that I chose, even if I lower it mid-race.
2. I get shelter only from riders who are really ahead of me, close by and still racing.
3. If I cross the line first, by however small a part of a tick, I'm placed first.
4. The number of the bike that I sit on changes nothing about my race.
5. The brake limit that I choose neither gains nor loses me time.
6. My lap times add up to my finishing time.
7. A tick never allocates, so it can't stall the brakes.
8. I pay for just the height that I climb, and get back just what I descend, wherever the ticks fall.
9. Whenever I pedal faster than 100 rpm, even after I've finished or withdrawn, my brake is commanded at least my least load, or my limit if that's lower.
10. The least load changes nobody's position, shelter, place or times.
11. My gear changes only when I change it, or when I've chosen a cadence and the automatic shifts toward it, by three gears at most in half a second.
12. No gear, and no shift, changes anybody's position, shelter, place or times, given the same watts.
13. In every gear, my brake keeps to my limit and my least load.
14. Once I've withdrawn, my position and my lap times never change, and I never finish.
15. Unless I've withdrawn, I'm placed ahead of everyone who has.
16. If I keep up the same pedaling on a steady road, the automatic settles on one gear, even though my watts pulse with each stroke. The open question above has the known exception.
17. The automatic never shifts me while my average over the last half second is less than 7 rpm from my chosen cadence.
18. Once I've withdrawn, I neither give shelter nor get any.

## Other rules
- The least load is 1 N m for each rpm over 100, by the unrounded cadence at the end of the tick. It's rounded up to 0.001 N m, and neither a handicap nor a gear scales it.
- There are 21 gears, from 25% to 250%, and the default is gear 13, which is 100%. A gear scales what the road asks, after the handicap and the easing below 40 rpm, rounded down to 0.001 N m.
- The command is the larger of that and the least load, cut at the rider's limit. Under steady watts on a steady road, and while the rider's shelter is steady too, it settles, and doesn't hunt.
- On a steep descent the brake can release fully, but only at 100 rpm or below. It never drives the pedals.
- A lowered limit cuts the command at once, and the motor follows at its one speed.
- A raised limit brings the least load at once. What the road asks waits for the next tick.
- A rider can choose a gear, shift by one, or choose a cadence from 60 to 95 rpm, at any time, even after they finish or withdraw. A cadence turns the automatic on, from the present gear. The others turn it off, even if the gear stays where it is, as it does at either end.
- A choice of gear or cadence shows at once in a fresh report, and changes the command only at the next tick.
- The automatic looks in every 50th tick of the race, whenever it was turned on. It goes by the rpm that the tick reports, and that tick's command is in the new gear.
- It shifts toward the chosen cadence by one gear for each whole 7 rpm of difference, three at most, and stops at gear 1 or 21.
- It shifts easier only if the average of the whole rpm that the last 50 ticks reported is also 7 or more below the chosen cadence, and harder only if it's 7 or more above. That average includes this tick and any in which the automatic was off, isn't rounded, and doesn't set the size of the shift.
- It doesn't shift easier if the rpm is higher than 50 ticks earlier, or harder if it's lower. That earlier rpm counts even if the automatic was off then, and is 0 at the start.
- It doesn't shift harder while the standing command is at the rider's limit, or is more than 1 N m above the motor.
- It doesn't shift for a rider who gave 0 W in that tick, who has withdrawn, or who has finished, even in that very tick.
- Watts move the virtual bike, and the brake doesn't.
- A virtual bike that has stopped stays where it is until it's pedaled, even on a descent, and never rolls backward.
- "Ahead" means ahead in the race. Shelter carries on across the lap line, but a lapped rider and the one who laps them don't shelter each other.
- A rider who has merely stopped is still racing, and gives and gets shelter.
- Shelter from riders who are nearly abreast adds up.
- A finisher stays on the line. The road asks nothing of their brake, so it's commanded just the least load. Ticks can go on after the race is over, and the least load holds in those too.
- A finisher's reported grade stays that of the slope where their last tick began.
- Finishes with exactly the same fraction share a place.
- The running order lists level riders as they last stood, which at the start is by bike number. Their places are equal.
- Only the caller withdraws a rider, at any time from the line-up on, and there's no way back. Withdrawing one who has finished or already withdrawn changes nothing, and isn't an error.
- A withdrawn rider's virtual bike stops where it is, and keeps its grade and laps. Their flywheel still answers the pedals. The road asks nothing of their brake, so it's commanded just the least load.
- Among withdrawn riders, whoever rode farther is placed first, and those who are exactly level share a place.
- A withdrawal shows at once in a fresh report and in the running order. That rider's shelter is 0 at once. Those behind lose that rider's shelter at once too, and their commands follow at the next tick.
- The race is over once every rider has finished or withdrawn, even if nobody finished.
- Times are rounded up to a microsecond, so two riders can show the same time and have different places.
- A handicap is fixed for the race.
- Withdrawals don't slow a tick, and each takes about as long as one.
- A dozen riders is the usual size, and no limit.
