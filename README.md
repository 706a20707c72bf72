# Shadow Tag at Dusk
Play tag with four computer children in a lamplit square, where only shadows can be caught. Each lamp casts its own shadow, and passing headlights throw long ones. After three minutes, whoever was it for the least time wins, and the closest tags are replayed.

An evening is three such rounds: in Fountain Square, among the Market's four kiosks, and at the Canal, where the lamps fail in turn. The least total time as it wins the evening.

    stet build
    tmp/main

It needs a terminal of at least 80 by 24. It looks best in 24-bit color (`COLORTERM=truecolor`), and can be played with fewer colors or none. In 24-bit color it sends about 140 KB a second, and a terminal that can't keep up slows the game down.

A terminal whose `TERM` begins with `vt` and a digit, or ends in `-m` or `-mono`, gets no colors, whatever `COLORTERM` says. On any other terminal that has none, set `NO_COLOR=1`. The 16-color picture also works where bright colors appear as their plain ones, as backgrounds do on the Linux console.

There are two limits. A frozen terminal may miss a moment of play, since the game only waits once the terminal's buffer is full. And an arrow key that a poor connection splits in two may be read as a letter, so that Left turns you right, as D does.

You are `ME`, and the child in red is it. Shadows are `░░`, in their owner's color. With no colors, yours is `░░`, Bo's is `//`, Jo's is `\\`, Al's is `++` and Vi's is `**`, and the child in reverse video is it.

The small arrow beside you, `←`, `→`, `↑` or `↓`, is on the cell that your next step will take you to, even while you wait in the countdown or count as it. There's none when you've stopped or your way is blocked. If someone is tagged on that cell, the arrow gives way for that tick, so that you can see the shadow.

| Key | What it does |
|-|-|
| Arrows or WASD | Run that way, until you turn or stop |
| X | Stop |
| Space | Duck or stand up. Ducking shortens your shadows, and halves your speed |
| P | Pause |
| Enter | Begin an evening or its next round, or skip the replays |
| 1, 2 or 3 | Play a single round in that square, from the title or the last results |
| R | Watch the replays again |
| Q | Quit. In a running countdown or round, it pauses and asks first: Y quits, and P or Enter goes on |

Run away from a lamp, and your shadow goes safely ahead of you. Behind a kiosk, where the paving has no dots, you have no shadow at all, until a car comes by or the keeper wakes up. At the Canal, shadows cross the water, but you need a bridge. A lamp that shows `!!` is about to go out, and one that shows `xx` casts no shadow.

## What's proved
All of this holds in all three squares. The game moves in ticks, 20 to a second. The chaser is the child who's it, and a new chaser stands and counts before giving chase.

The proofs stop short of the terminal. So for every rule below, it's only tested that each key does its job, that a tick comes every 50 ms, and that each tick's picture gets onto the screen.

- **Tags.** Someone else becomes it exactly when the chaser, having finished counting, is on a cell that holds their shadow. If several other children's shadows fall there, one of those children is caught. Each tag starts the count, which then runs down.
- **Shadows.** The shadows on the ground are just those that the children throw on that tick, from every streetlamp that isn't out, every passing car and every lit kiosk. Where two overlap, the nearer child's shows, except that the chaser's never hides another. A lit child's shadow begins at their feet, and ducking never adds a cell to it. A child whom no light reaches has none. Where each light reaches, and the shape of each shadow, are only tested.
- **Failing lamps.** Only the Canal's lamps fail. One goes out every 20 seconds, for five seconds, and the last at 160. A lamp is drawn as `xx` just when it gives no light and casts no shadow, in a round or a replay. Drawing the `!!` is only tested.
- **Shadows in the picture.** Paving is never drawn with a shadow that it doesn't hold. It always shows the one that it does hold, unless the shadow's owner stands there alone, or the arrow is there. Bare paving has no dot just where a child would have no shadow. No card covers the square during a countdown, a round or a replay.
- **Children in the picture.** On the tick of a tag, its cell shows the child who made it and the caught child's shadow. You are only ever hidden by the chaser, or by a child who has just made a tag. In a pause, a child who has the left half of a cell is marked as it just if they're the chaser. That each child is drawn with their own letters, that the mark is red, and the chaser's mark and blink in play and in replays are only tested.
- **The arrow.** If you step on the next tick and have pressed no key, you step onto the arrow's cell. The arrow is drawn there and nowhere else, unless it gives way to a tag on that cell. It only replaces the cell's right-hand character, and keeps its background. There's none on the title, in a replay or behind the results. Drawing it can't change the game. It's only tested that there's none when you've stopped, that it's right about a step that's more than a tick away, and that it follows a key at once.
- **Fewer colors.** With 16 or 256 colors, every dot differs in color from its paving, under any light and at any time. No paving, hedge or water has the chaser's color or any child's, and each shadow on the paving has its owner's color and nobody else's. In 16 colors, paving is only red within three steps of a tag, for less than a second on the round's clock. And even if each bright one of the 16 appears as its plain one, each dot, arrow, letter and shadow on the paving differs in color from its background, and no shadow has another child's color or the chaser's.
- **Time.** Exactly one child is it. Each tick adds to that child's time and nobody else's. A round starts from zero and ends after three minutes' worth of ticks, and its result then stays as it is until the next round.
- **Getting ready.** Every round follows a countdown of three seconds, in which nothing in the square changes and nobody's time grows. It stands still in a pause, and can't be skipped. The first chaser alone is marked in the square, and still has the whole count to do afterward.
- **The winner.** The results only come once the round is over, and the winners are exactly the children with the least time as it. The words that name them, and the card's list of times, are only tested.
- **The evening.** It starts with no times, and goes through the three squares in order. Each round's times are added once, as its results come up, and a child's total is their sum. Replays and pauses don't change them, and a single round can't be begun in the middle. In rounds 2 and 3, the child with the least total is it first, and of equals, the leftmost on the scoreboard. The evening's winners are announced after round 3 and no sooner, and are exactly the children with the least total. The words that name them, and the card's table, are only tested.
- **Speed.** Every child has the same speed limit, of one step in three ticks, and only ever stands on open paving. Each makes just the move that it asked for, as soon as the limit allows, except a chaser who's counting.
- **Quick turns.** If you turn several times between two steps, the last turn is kept, and waits for one step at most. That it's also kept through the countdown and your count is only tested. A turn that's typed in a pause is ignored.
- **Ducking.** Space never changes your direction, a turn that's waiting, or the way that the arrow points. That they're also kept when a tag makes you stand up is only tested.
- **A stray Q.** On a terminal that's large enough, Q pauses a running countdown or round. After that, Ctrl-C aside, no keys but Y, P and Enter end the game or the pause, however many you press. P or Enter goes on with the children, the clocks, your steering and the evening's times as they were. Judging the terminal's size, the words of the question, and the ways that do quit are only tested.
- **Chasing.** If another child's shadow can be walked to, a computer chaser's next step is on a shortest walk to the nearest one. If none can, it's on a shortest walk to the nearest child. It doesn't duck.
- **Making room.** In a round, whatever you do, no computer child but the chaser stays on one cell with another child for more than ten ticks in a row.
- **Replays.** The round's three closest tags are replayed, or all if there were fewer, with the closest first and none twice. A tag is closer if it's nearer the shadow's tip, but one on the caught child's own cell ranks after all the rest. A replay draws the ticks that led up to its tag, in order, at half speed and with none left out, and then holds the tag. The replays follow the announcement of the winner by themselves. How long that announcement lasts, how far back a replay begins, and the captions are only tested.

The proofs assume that the program doesn't crash or hang. No index, sum or contract in the game's own code can fail. That it never reaches one of its six explicit `panic` calls, or a panic in a library, is only tested, as is that the search for a walk ends.

## What's only tested
Besides what's named above:

- the layout of the squares, and when cars come and keepers wake
- who's it first in round 1 or a single round
- how the other children flee, and how they lead the chaser to whoever is winning
- pausing, and waiting for a terminal that's too small or too slow
- that the colors, the arrow and each child's shadow are easy to tell apart, with xterm's usual colors, or without its bright ones
- which terminals get no colors
- the scoreboard, the status line and the rest of the screen

In each square, every light is compared with a plain model on every cell, and all paving is checked to be within walking reach. So that nobody can shelter for a whole round, a child is left on each cell of shade until a keeper lights it, and no two keepers' shade may touch. Tests also add up a whole evening, play whole rounds and check each tag against the screen, compare each frame of the replays with what was on the screen at the time, less the arrow, and read the results off the card. Others run the whole program on terminals that lag, stall or lack colors, and read back what it drew. `slow/evening.py tmp/main` checks that each round of an evening takes three minutes of real time.

## The code
| In src/ | What it has |
|-|-|
| square, walking | The three maps, and shortest walks across them |
| light, lamps, shadows, traffic, keeper | The lights, and what they cast |
| proofs/shadows | Lemmas about the shadows on the ground |
| child, game | The speed limit, and the rules of a round |
| computer, chaser, runner, controls | How the computer and the player choose their moves |
| evening | The times of an evening's rounds, and their totals |
| replay, app | The closest tags, and the way from title to results |
| picture, hud, view, main | The screen, the keys and the terminal |
| swatch, legibility.tests | The colors for terminals that have 16 or 256, and checks that they can be told apart |
| pacing | Whether the terminal is keeping up |
