# Notes

## Open questions
- **What makes a tag one of "the closest"?** It's taken to mean the nearest to a miss: the foot that landed nearest the tip of the shadow. Of two that are equally near, the one that ended the longer chase comes first. Three are replayed. A shadow that's just one cell long is all tip, so nearly half of the replays are of a child who's caught at their own feet. The alternative is to rank those last.
- **May a child shelter for the whole round?** The spec doesn't say, but that would always win. So a kiosk's keeper turns a light on when a child loiters in the shade.
- **What if several children were it for the same, least time?** They share the win.
- **Must a tag be seen even in the demonstration behind the title?** It's taken not to be a round, since nothing in it counts, and the title's card covers about one tag in five. The alternative is a still picture behind the title.
- **On a terminal that can't keep up, is it the three minutes or the drawing that gives way?** Every tick is drawn, so the round takes longer by the wall clock. The alternative is to keep time, and allow tags on ticks that nobody saw.

## What must always hold
1. I'm only tagged on a cell that's drawn as my shadow on that tick, and if I'm it and step on someone's shadow, it counts.
2. Exactly one child is it at all times.
3. No computer child is faster than I am, and nobody walks through things.
4. A computer chaser goes for the shadow that's the shortest walk away, and never for one that it can't reach.
5. The round lasts three minutes, and whoever was it for the least time wins.
6. Ducking never makes my shadow bigger, and where no light reaches me I have none.
7. A replay shows what really happened.

## Other rules
- A tick is 50 ms. A cell is two characters wide, and steps go up, down, left or right.
- The first child to be it is chosen at random. Whoever becomes it stands and counts for two seconds, which count as time being it.
- Children can run through each other. Touching a child isn't a tag, but a lit child's shadow begins at their feet, so they can be caught there.
- When a child stands on someone else's shadow, the right half of the cell shows that shadow. In a crowd, the left half shows the child who has just made a tag, or else the chaser, or else the player.
- Where shadows overlap, the cell belongs to the nearer child, and only that child can be tagged on it. If they're equally near, it goes to whoever comes sooner after the chaser on the scoreboard, going round. The chaser's own shadow never covers another.
- Hedges and water stop feet but not light, so a shadow on them is out of reach. Only kiosks block light. A lit child's shadow may stretch past the end of the light's reach.
- A computer chaser goes by the shadows of the last tick that was drawn. With none in reach, it walks toward the nearest child.
- Computer runners sometimes lead the chaser toward whoever is winning.
- A kiosk's keeper gives a warning after three seconds of loitering by anyone but the chaser, and the light comes on a second and a half later. It stays on until the shade has been empty for three seconds. The warning always shows in the kiosk's window, but on the status line, news of a tag comes first.
- A player who's tagged while ducking stands up. A duck that's asked for during the count begins when the count ends.
- The clock stops while the game is paused, or the terminal is too small or hasn't yet taken the last frame. In those last two cases, the keys still work.
- The last tick is drawn like any other, and the results come up one tick later.
- A replay shows the two and a half seconds up to a tag at half speed, and holds the tag for two seconds.
- A round with fewer than three tags has fewer replays.
