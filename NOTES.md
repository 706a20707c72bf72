# Notes

## What must always hold
These hold in all three squares.

1. I'm only tagged on a cell that's drawn as my shadow on that tick, and if I'm it and step on someone's shadow, it counts.
2. Exactly one child is it at all times.
3. No computer child is faster than I am, and nobody walks through things.
4. A computer chaser goes for the shadow that's the shortest walk away, and never for one that it can't reach.
5. A round lasts three minutes, and whoever was it for the least time wins it.
6. Ducking never makes my shadow bigger, and where no light reaches me I have none.
7. A replay shows what really happened, with each lamp as it was.
8. On any terminal, I can see who is it, whose shadow is whose, and where the light reaches.
9. A tag at a child's own feet is never replayed ahead of any other tag, or in its place.
10. No computer runner stays on one cell, with another child there too, for more than ten ticks in a row. That holds whichever came first, and in the shade as well.
11. Each total is exactly the sum of that child's times in this evening's finished rounds, each counted once, and the least total wins the evening.
12. A lamp that's out casts no shadow.
13. All paving can be walked to, and nobody can shelter for a whole round.
14. The arrow never misleads me: if I step on the next tick, and have pressed no key since it was drawn, I step onto its cell.
15. The arrow only changes the picture: the same keys on the same ticks give the same moves, tags and times as without it.
16. While I can see a countdown or round running, Q alone never ends it, however often it repeats, and going on loses nothing.
17. Ducking or standing up never changes where I'm heading.

## Other rules
- A tick is 50 ms. A cell is two characters wide, and steps go up, down, left or right.
- An evening is a round in each of Fountain Square, the Market and the Canal, in that order. They have the same size, roads and starting cells. Each round has its own scoreboard, winner and replays.
- In round 1 and in a single round, the first child to be it is chosen at random. In later rounds it's the child with the least total, and of equals, the leftmost on the scoreboard.
- Every round follows a countdown of three seconds, which shows the whole square with the first chaser marked. Nobody moves, and no time is charged. P pauses it, Enter doesn't skip it, and it waits for the terminal as a round does. The first chaser's count comes after it.
- Steering and ducking keys that are pressed in the countdown take effect when the round begins. Of several directions, the last one counts, as it does during a chaser's count.
- An arrow marks the cell of the player's next step, in the countdown, the round and a pause, ducking or not. It follows a key at once. There's none without a direction or while the way is blocked, nor on the title, in a replay or behind a results card, and computer children never have one.
- Of two quick turns, the arrow shows the one that will be taken first. That's the second if the first is blocked, or if they were typed in the countdown or the player's count.
- The arrow replaces the right half of its cell, even a child's or a shadow's, and keeps that half's background. It's white on dark colors and black on pale ones, and on the chaser it has the color of the letters. It gives way for the tick of a tag on its cell.
- Whoever becomes it stands and counts for two seconds, which count as time being it. They blink meanwhile, in play and in replays. In any pause, they're marked as it wherever they're drawn. On the tick of a tag at their own feet, that's only on the scoreboard, since their cell shows the tag.
- Children can run through each other. Touching a child isn't a tag, but a lit child's shadow begins at their feet, so they can be caught there.
- When a child stands on someone else's shadow, the right half of the cell shows that shadow, unless the arrow is there. In a crowd, the left half shows the child who has just made a tag, or else the chaser, or else the player.
- With 16 or 256 colors, every dot differs in color from its paving, and no paving, hedge or water has the chaser's color or any child's. In 16, paving is only red in the brief glow round a tag.
- There's one 16-color picture, whatever the terminal is called. It shows every dot, the arrow, each child's letters, who is it and whose shadow is whose, even where bright backgrounds, or all bright colors, appear as their plain ones. There, a child may share a color with scenery.
- Where shadows overlap, the cell belongs to the nearer child, and only that child can be tagged on it. If they're equally near, it goes to whoever comes sooner after the chaser on the scoreboard, going round. The chaser's own shadow never covers another.
- Hedges and water stop feet but not light, so a shadow on them is out of reach. Only kiosks block light. A lit child's shadow may stretch past the end of the light's reach.
- A computer chaser goes by the shadows of the last tick that was drawn. With none in reach, it walks toward the nearest child. It always goes for the nearest shadow, so dodging to and fro, or swapping cells with it, can hold it off for a whole round.
- Computer runners sometimes lead the chaser toward whoever is winning the round, and stop within two steps of them, on a cell of their own. A runner whose spot is taken picks another.
- Children who were it for the same, least time share the win, of a round or of the evening.
- In an evening, the results card has the round's headline, and each child's time in every round so far with their total. The least total is first, and equals are in scoreboard order. The least time in each column is highlighted. After round 3, it also names the evening's winners. A single round's card has no totals.
- 1, 2 and 3 work on the title, and on the results that follow the replays of a single round or of round 3. Elsewhere they do nothing, even while the card is up before the replays. Enter acts at once, even on the last card. Nothing is saved on quitting.
- At the Canal, one lamp goes out at 20 seconds, the next at 40, and so on up to 160, clockwise from the top left. It stays out for five seconds, lighting nothing, and still blocks feet. It shows `!!` for the second and a half before, while it still shines, and `xx` while it's out.
- A kiosk's keeper minds only the shade that's there with every lamp on. The keeper gives a warning after three seconds of loitering by anyone but the chaser, and the light comes on a second and a half later. It stays on until the shade has been empty for three seconds. The warning always shows in the kiosk's window, but on the status line, news of a tag comes first.
- A player who's tagged while ducking stands up. A duck that's asked for during the count begins when the count ends. Each repeat of a held Space counts as a press.
- The clock stops while the game is paused, or the terminal is too small or hasn't yet taken the last frame. In those last two cases, the keys still work. So every tick is drawn, and a slow terminal makes the round longer.
- Q in a running countdown or round begins a pause that asks `Quit this game?`. Only Y, P and Enter do anything there, and Y does nothing anywhere else. Q quits at once on every other screen, in a pause begun by P, and whenever the terminal is too small. If the terminal shrinks under the question, Y still answers it.
- The demonstration behind the title is in Fountain Square, and the title's card may cover its tags. The title says "red" even with no colors.
- The last tick is drawn like any other, and the results come up one tick later.
- The three closest tags are replayed. A tag on the caught child's own cell ranks after every other. Within each of those two groups, the one with fewer cells to the tip comes first, then the one that ended the longer chase, then the earlier.
- A shadow's tip is its last cell, even where the square's edge or a kiosk cuts it short. The caption of a tag on the caught child's own cell ends "at your feet" or "at Vi's feet", and doesn't speak of the tip.
- A replay shows the two and a half seconds up to a tag at half speed, and holds the tag for two seconds.
- A round with fewer than three tags has fewer replays.
