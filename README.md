# Shadow Tag at Dusk
Play tag with four computer children in a lamplit square, where only shadows can be caught. Each lamp casts its own shadow, and passing headlights throw long ones. After three minutes, whoever was it for the least time wins, and the closest tags are replayed.

An evening is three such rounds: in Fountain Square, among the Market's four kiosks, and at the Canal, where the lamps fail in turn. The least total time as it wins the evening.

    stet build
    tmp/main

It needs a terminal of at least 80 by 24. It looks best in 24-bit color (`COLORTERM=truecolor`), and can be played with fewer colors or none. In 24-bit color it sends about 140 KB a second, and a terminal that can't keep up slows the game down.

You are `ME`, and the child in red is it. Shadows are `░░`, in their owner's color. With no colors, yours is `░░`, Bo's is `//`, Jo's is `\\`, Al's is `++` and Vi's is `**`, and the child in reverse video is it.

The small arrow beside you, `←`, `→`, `↑` or `↓`, is on the cell that your next step will take you to, even while you wait in the countdown or count as it. There's none when you've stopped or your way is blocked. If someone is tagged on that cell, the arrow gives way for that tick, so that you can see the shadow.

| Key | What it does |
|-|-|
| Arrows or WASD | Run that way, until you turn or stop |
| X | Stop |
| Space | Duck or stand up. Ducking shortens your shadows, and halves your speed |
| P | Pause |
| Enter | Begin an evening or its next round, or skip the replays |
| 1, 2 or 3 | Play a single round in that square, from the title or the last results |
| R | Watch the replays again |
| Q | Quit |

Run away from a lamp, and your shadow goes safely ahead of you. Behind a kiosk, where the paving has no dots, you have no shadow at all, until a car comes by or the keeper wakes up. At the Canal, shadows cross the water, but you need a bridge. A lamp that shows `!!` is about to go out, and one that shows `xx` casts no shadow.

## What's proved
All of this holds in all three squares.

- **Tags.** Someone else becomes it exactly when the chaser, having finished counting, is on a cell that holds their shadow. If any other child throws a shadow there, someone who does is caught. Each tag starts the count, which then runs down.
- **Shadows.** The shadows on the ground are just those that the children throw on that tick, from every streetlamp that isn't out, every passing car and every lit kiosk. None is missing, unless another child's lies over it. The nearer child's shows, and the chaser's never hides another. A lit child's shadow begins at their feet, a child whom no light reaches has none, and ducking never adds a cell to it. Where each light reaches, and the shape of what it throws, are only tested.
- **Failing lamps.** Only the Canal's lamps fail, one every 20 seconds up to 160, for five seconds each. A lamp is drawn as `xx` just when it gives no light and casts no shadow, in a round or a replay. Which lamp stands where, and drawing the `!!`, are only tested.
- **The picture.** A cell of paving is drawn with the shadow that it holds, unless that shadow's owner is the only one standing there, or it's the arrow's cell. It's never drawn with a shadow that it doesn't hold. On the tick of a tag, its cell shows the chaser and the caught child's shadow, and no arrow. The player is only ever hidden by the chaser, or by a child who has just made a tag. Bare paving is blank just where a child would have no shadow. Neither the title nor the results card is drawn during a countdown, a round or a replay. Putting the cells on the screen, that every tick gets there, and that each child's shadow looks different are only tested.
- **The arrow.** If you step on the next tick and have pressed no key, you step onto the arrow's cell. It's drawn there unless a tag has just been made on that cell, and on no other. It only replaces the cell's right-hand character, and keeps its background. There's none on the title, in a replay or behind the results. Drawing can't change the game, since it only reads it. That the arrow is also right about a step that's more than a tick away, that it follows a key at once, that its color is easy to see, and putting it on the screen are only tested.
- **Fewer colors.** With 16 or 256 colors, every dot differs in color from its paving, under any light and at any time. No paving, hedge or water has the chaser's color or any child's, and each shadow on the paving has its owner's color and nobody else's. In 16 colors, paving is only red within three steps of a tag, for less than a second. That the colors are far enough apart to be easy to tell is only tested, with xterm's usual ones.
- **Time.** One child is it, since the game has room for just one name there. Each tick adds to that child's time and nobody else's. A round starts from zero and ends after three minutes' worth of ticks, and its result then stays as it is until the next round. That a tick comes every 50 ms is only tested.
- **Getting ready.** Every round follows a countdown of 60 ticks, in which nothing in the square changes and no time is charged. It stands still in a pause, and Enter doesn't shorten it. The first chaser alone is marked in the square, and still has the whole count to do afterward. The status line, steering meanwhile, and waiting for the terminal are only tested.
- **The winner.** The results only come once the round is over, and the card's headline is made from exactly the children with the least time as it. Its wording, and the list of times, are only tested.
- **The evening.** It starts with no times, and goes through the three squares in order. Each round's times are added once, as its results come up, and a child's total is their sum. Replays and pauses don't change them, and a single round can't be begun in the middle. In rounds 2 and 3, the first chaser is the leftmost of those with the least total. After round 3, and on no other card, there's a verdict on the evening, made from exactly the children with the least total. Its wording, and the table on the card, are only tested.
- **Speed.** Every child has the same speed limit, of one step in three ticks, and only ever stands on open paving. Each makes just the move that it asked for, as soon as the limit allows, except a chaser who's counting. The last turn that the player typed is never lost, unless they stop, and waits for one step at most. Which key does what is only tested.
- **Chasing.** If another child's shadow can be walked to, a computer chaser's next step is on a shortest walk to the nearest one. If none can, it's on a shortest walk to the nearest child. It doesn't duck.
- **Making room.** In a round, whatever the player does, no computer runner stays on one cell with another child for more than ten ticks in a row. That runners still lead the chaser to the winner, and stop near them, is only tested.
- **Replays.** The clips are of the round's three closest tags, or of all if there were fewer, with the closest first and none twice. A tag on the caught child's own cell is never replayed ahead of any other tag, or in its place. Each holds the very ticks that led up to its tag, with none left out. A replay draws them in order at half speed, and then holds the tag. If there was a tag, the replays follow the announcement of the winner by themselves. How long that lasts, the captions, and getting the picture to the screen are only tested.

These proofs are about calls that return. No index, sum or contract in the game's own code can fail. That it never reaches one of its six explicit `panic` calls, or a panic in a library, is only tested, as is that the search for a walk ends.

## What's only tested
Besides what's named above: the layout of the squares, when cars come and keepers wake, who's it first in round 1 or a single round, how the other children flee, pausing, and the rest of the screen.

In each square, every light is compared with a plain model on every cell, and all paving is checked to be within walking reach. So that nobody can shelter for a whole round, a child is left on each cell of shade until a keeper lights it, and no two keepers' shade may touch. Tests also add up a whole evening, play whole rounds and check each tag against the screen, compare each frame of the replays with what was on the screen at the time, less the arrow, and read the results off the card. Others run the whole program on terminals that lag, stall or lack colors, and read back what it drew. `slow/evening.py tmp/main` checks that each round of an evening takes three minutes of real time.

## The code
| In src/ | What it has |
|-|-|
| square, walking | The three maps, and shortest walks across them |
| light, lamps, shadows, traffic, keeper | The lights, and what they cast |
| proofs/shadows | Lemmas about the shadows on the ground |
| child, game | The speed limit, and the rules of a round |
| computer, chaser, runner, controls | How the computer and the player choose their moves |
| evening | The times of an evening's rounds, and their totals |
| replay, app | The closest tags, and the way from title to results |
| picture, hud, view, main | The screen, the keys and the terminal |
| swatch, legibility.tests | The colors for terminals that have 16 or 256, and checks that they can be told apart |
| pacing | Whether the terminal is keeping up |
