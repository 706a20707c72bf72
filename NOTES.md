# Notes

## What must always hold
These hold in all three squares.

1. I'm only tagged on a cell that's drawn as my shadow on that tick, and if I'm it and step on someone's shadow, it counts.
2. Exactly one child is it at all times.
3. No computer child is faster than I am, and nobody walks through things.
4. A computer chaser goes for the shadow that's the shortest walk away, and never for one that it can't reach.
5. A round lasts three minutes, and whoever was it for the least time wins it.
6. Ducking never makes my shadow bigger. A lamp that's out casts none, and where no light reaches me I have none.
7. A replay shows what really happened, with each lamp as it was.
8. On any terminal, I can see who is it, whose shadow is whose, and where the light reaches.
9. A tag at a child's own feet is never replayed ahead of any other tag, or in its place. Otherwise, the tag with fewer cells to the shadow's tip comes first, then the one that ended the longer chase, and then the earlier.
10. No computer runner stays on one cell, with another child there too, for more than ten ticks in a row. That holds whichever came first, and in the shade as well.
11. Each total is exactly the sum of that child's times in this evening's finished rounds, each counted once, and the least total wins the evening.
12. All paving can be walked to, and nobody can shelter for a whole round.
13. The arrow never misleads me: if I step on the next tick, and have pressed no key since it was drawn, I step onto its cell. It only changes the picture, and never a move, a tag or a time.
14. While I can see a countdown or round running, Q alone never ends it, however often it repeats, and going on loses nothing.
15. Ducking or standing up never changes where I'm heading.

## Other rules

### Rounds and evenings
- The three squares have the same size, roads and starting cells. The demonstration behind the title is in Fountain Square, and the title's card may cover its tags.
- The countdown shows the whole square, with the first chaser marked, whose count comes after it. Steering and ducking keys that are pressed in it, or in the player's count, take effect when it ends. Of several directions, the last one counts.
- The clock and the countdown stop while the game is paused, or the terminal is too small or hasn't yet taken the last frame. In those last two cases, the keys still work. So every tick is drawn, including the last, and the results come up one tick after that.
- Each round has its own scoreboard, winner and replays, which follow its card by themselves. In an evening, its card also has each child's time in every round so far, with their total. The least total is first, equals are in scoreboard order, and the least time in each column is highlighted. A single round's card has no totals.
- 1, 2 and 3 work on the title, and on the results that follow the replays of a single round or of round 3. Elsewhere they do nothing, even while the card is up before the replays.
- While the game asks `Quit this game?`, only Y, P and Enter do anything, and Y does nothing anywhere else. Q quits at once outside a countdown or round, in a pause begun by P, and whenever the terminal is too small. Nothing is saved on quitting.

### Children and shadows
- Children can run through each other. Touching a child isn't a tag, but a lit child's shadow begins at their feet, so they can be caught there.
- A new chaser's count adds to their time as it. A player who's tagged while ducking stands up.
- Where shadows overlap, the cell belongs to the nearer child, and only that child can be tagged on it. If they're equally near, it goes to whoever comes sooner after the chaser on the scoreboard, going round. The chaser's own shadow never covers another.
- Hedges and water stop feet but not light, so a shadow on them is out of reach. Only kiosks block light. A lit child's shadow may stretch past the end of the light's reach. Its tip is its last cell, even where the square's edge or a kiosk cuts it short.
- A computer chaser goes by the shadows of the last tick that was drawn, and doesn't duck.
- Computer runners sometimes lead the chaser toward whoever is winning the round, and stop within two steps of them, on a cell of their own. A runner whose spot is taken picks another.

### Lights
- The Canal's lamps go out clockwise from the top left. Each shows `!!` for the second and a half before, while it still shines. A lamp that's out still blocks feet.
- A kiosk's keeper minds only the shade that's there with every lamp on. The keeper gives a warning after three seconds of loitering by anyone but the chaser, and the light comes on a second and a half later. It stays on until the shade has been empty for three seconds. The warning always shows in the kiosk's window, but on the status line, news of a tag comes first.

### The picture
- When a child stands on someone else's shadow, the right half of the cell shows that shadow. In a crowd, the left half shows the child who has just made a tag, or else the chaser, or else the player.
- A chaser who's counting blinks, in play and in replays. In a pause, they're marked as it wherever they're drawn. On the tick of a tag at their own feet, that's only on the scoreboard, since their cell shows the tag.
- Only the player has an arrow, and it stays through a pause. Of two quick turns, it shows the one that will be taken first, which is the second if the first is blocked or the player has to wait. It replaces the right half of its cell, even a child's or a shadow's. It's white on dark colors and black on pale ones, and on the chaser it has the color of the letters.
- There's one 16-color picture, whatever the terminal is called. Where bright colors appear as their plain ones, it still shows every dot, the arrow and each child's letters, but a child may share a color with scenery, and a hedge with no shadow on it is solid green.
- A replay shows the two and a half seconds up to a tag, and holds the tag for two seconds. The caption of a tag on the caught child's own cell ends "at your feet" or "at Vi's feet", and doesn't speak of the tip.
