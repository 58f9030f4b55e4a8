# Notes

## Open questions about the spec
- **Does a gentle brake limit change the race?** The spec doesn't say. If the flywheel's speed moved the virtual bike, the lowest limit would win every climb. So the virtual bike is moved by the rider's watts, and the limit changes only how the pedals feel.
- **Who is "ahead" on a circuit?** It's taken as ahead in the race. Shelter carries on across the lap line, but a rider and one whom they've lapped don't shelter each other, even where they share a stretch of road.
- **What if two finishes have exactly the same fraction?** Any tie-break would favor some bike, so they share the place.
- **Is a dozen a limit?** It's taken as the usual size. A race takes any number of riders from one up, but a tick's work can grow with the square of their number. It takes about 2 ms for 1,000 level riders, and more than its 10 ms for 4,000.
- **Should a lowered limit release the brake faster?** The command drops at once, but the motor follows at its usual rate. From 100 N m to a limit of 5 N m, the rider feels more than they chose for 9.5 seconds.
- **Should a brake ever release fully under a rider who is pedaling hard?** It does after the finish, and at the top of a steep descent. A rider who holds 250 W into a drop of 8% reaches 175 rpm. The alternative is a least load, within their limit.
- **Should a rider who has stopped give shelter?** They count as still racing, so someone who rides up to them gets up to 30% for about a second.
- **Should riders who are nearly abreast give shelter?** Each gives a little, and it adds up. The last of twelve who are all within 0.6 m gets the full 40%.

## Rules that must always hold
1. My brake is never commanded above the limit that I chose, even if I lower it mid-race.
2. I get shelter only from riders who are really ahead of me, close by and still racing.
3. If I cross the line first, by however small a part of a tick, I'm placed first.
4. The number of the bike that I sit on changes nothing about my race.
5. The brake limit that I choose neither gains nor loses me time.
6. My lap times add up to my finishing time.
7. A tick never allocates, so it can't stall the brakes.
8. I pay for just the height that I climb, and get back just what I descend, wherever the ticks fall.

## Other rules
- A virtual bike that has stopped stays where it is until it's pedaled, even on a descent, and never rolls backward.
- On a steep descent the brake can release fully. It never drives the pedals.
- A finisher stays on the line, and their brake is commanded to 0. Ticks can go on after the race is over.
- A finisher's reported grade stays that of the slope where their last tick began.
- The running order lists level riders as they last stood, which at the start is by bike number. Their places are equal.
- A rider who gives up never finishes, so the caller decides when to end such a race.
- Times are rounded up to a microsecond, so two riders can show the same time and have different places.
- A handicap is fixed for the race.
