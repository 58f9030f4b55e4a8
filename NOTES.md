# Notes

## Rules that must always hold
1. In every gear, my brake is never commanded above the limit that I chose, even if I lower it mid-race. Whenever I pedal faster than 100 rpm, even after I've finished or withdrawn, it's commanded at least my least load, or my limit if that's lower.
2. I get shelter only from riders who are really ahead of me, close by and still racing. Once I've withdrawn, I neither give shelter nor get any.
3. If I cross the line first, by however small a part of a tick, I'm placed first.
4. The number of the bike that I sit on changes nothing about my race.
5. Given the same watts, no brake limit, least load, gear or shift changes anybody's position, shelter, place or times.
6. My lap times add up to my finishing time.
7. A tick never allocates, so it can't stall the brakes.
8. I pay for just the height that I climb, and get back just what I descend, wherever the ticks fall.
9. My gear changes only when I change it, or when I've chosen a cadence and the automatic shifts toward it, by three gears at most in half a second.
10. The automatic never shifts me while my average over the last half second is less than 7 rpm from my chosen cadence.
11. If I keep up the same pedaling on a steady road, the automatic settles on one gear, even though my watts pulse with each stroke. The limit is very hard pulses, at an average of about 500 W or more, which can keep it shifting on some roads.
12. Once I've withdrawn, my position and my lap times never change, and I never finish.
13. Unless I've withdrawn, I'm placed ahead of everyone who has.

## Other rules
**Brakes**
- The least load goes by the cadence at the end of the tick, and is rounded up to 0.001 N m.
- On a steep descent the brake can release fully, at 100 rpm or below, but it never drives the pedals.

**The automatic**
- A shift that would pass gear 1 or 21 stops there.
- The rpm of 50 ticks earlier counts even if the automatic was off then, and is 0 at the start.
- The command that can hold back a harder gear is the one that stood as the tick began.

**Shelter**
- "Ahead" means ahead in the race. Shelter carries on across the lap line, but a lapped rider and the one who laps them don't shelter each other.
- A rider who has merely stopped still gives and gets shelter.
- Shelter adds up even from riders who are nearly abreast of each other.

**Finishes and places**
- A finisher stays on the line. Their reported grade stays that of the slope where their last tick began.
- The running order lists level riders as they last stood, which at the start is by bike number.

**Speed**
- Withdrawals don't slow the ticks after them.
