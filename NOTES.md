# Notes

## Open questions about the spec
- **Should a raised limit bring the least load at once?** It's taken that it does, since the least load has to hold whenever a rider is above 100 rpm. What the road asks still waits for the next tick.

## Rules that must always hold
1. My brake is never commanded above the limit that I chose, even if I lower it mid-race.
2. I get shelter only from riders who are really ahead of me, close by and still racing.
3. If I cross the line first, by however small a part of a tick, I'm placed first.
4. The number of the bike that I sit on changes nothing about my race.
5. The brake limit that I choose neither gains nor loses me time.
6. My lap times add up to my finishing time.
7. A tick never allocates, so it can't stall the brakes.
8. I pay for just the height that I climb, and get back just what I descend, wherever the ticks fall.
9. Whenever I pedal faster than 100 rpm, before or after my finish, my brake is commanded at least my least load, or my limit if that's lower.
10. The least load changes nobody's position, shelter, place or times.

## Other rules
- The least load is 1 N m for each rpm over 100, by the unrounded cadence at the end of the tick. It's rounded up to 0.001 N m, and a handicap doesn't scale it.
- The command is the larger of what the road asks and the least load, cut at the rider's limit. Under steady watts on a steady road it settles, and doesn't hunt.
- On a steep descent the brake can release fully, but only at 100 rpm or below. It never drives the pedals.
- A lowered limit cuts the command at once, and the motor follows at its one speed.
- Watts move the virtual bike, and the brake doesn't.
- A virtual bike that has stopped stays where it is until it's pedaled, even on a descent, and never rolls backward.
- "Ahead" means ahead in the race. Shelter carries on across the lap line, but a lapped rider and the one who laps them don't shelter each other.
- A rider who has stopped is still racing, and gives shelter.
- Shelter from riders who are nearly abreast adds up.
- A finisher stays on the line. The road asks nothing of their brake, so it's commanded just the least load. Ticks can go on after the race is over, and the least load holds in those too.
- A finisher's reported grade stays that of the slope where their last tick began.
- Finishes with exactly the same fraction share a place.
- The running order lists level riders as they last stood, which at the start is by bike number. Their places are equal.
- A rider who gives up never finishes, so the caller decides when to end such a race.
- Times are rounded up to a microsecond, so two riders can show the same time and have different places.
- A handicap is fixed for the race.
- A dozen riders is the usual size, and no limit.
