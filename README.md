# Shadow Tag at Dusk
This is a game of tag for the terminal. You play with four computer children in a lamplit square, where only shadows can be caught. Each lamp casts its own shadow, and passing headlights throw long ones. After three minutes, whoever was it for the least time wins, and the closest tags are replayed.

## Starting
You need Stet, and a terminal of at least 80 columns by 24 rows. Build the game and run it from this folder:

    stet build
    tmp/main

For a first try, press 1 on the title. The bottom line says `Fountain Square. Ready in 3`, and you are the `ME` below the fountain. Press the right arrow key, and a `→` appears beside you. You run that way when the countdown ends, or two seconds later if you're it. To leave, press Q and then Y.

## Playing
The child in red is it, and is called the chaser. Shadows are drawn as `░░`, in their owner's color. When the chaser steps on someone else's shadow, its owner becomes it, and has to stand and count for two seconds before giving chase. The scoreboard at the top shows the time left, and how long each child has been it.

| Key | What it does |
|-|-|
| Arrows or WASD | You run that way, until you turn or stop. |
| X | You stop. |
| Space | You duck or stand up. Ducking shortens your shadows, and halves your speed. |
| P | It pauses the game, or goes on. You can't steer in a pause. |
| Enter | It begins an evening or its next round, or skips the replays. |
| 1, 2 or 3 | It begins a single round in that square, from the title or the last results. |
| R | It shows the replays again, from the results. |
| Q | It quits. In a running countdown or round, it pauses and asks first. Then Y quits, and P or Enter goes on. |

The small arrow beside you is on the cell that your next step will take you to, even while you wait in the countdown or count as it. There's none when you've stopped or your way is blocked.

Run away from a lamp, and your shadow goes safely ahead of you. Behind a kiosk, where the paving has no dots, you have no shadow at all, until a car comes by or the keeper wakes up and puts a light on.

An evening is three rounds. The first is in Fountain Square, the second is among the Market's four kiosks, and the third is at the Canal. There, shadows cross the water, but you need a bridge, and the lamps fail in turn. A lamp that shows `!!` is about to go out, and one that shows `xx` casts no shadow.

Chance decides who is it first in round 1, or in a single round. In later rounds it's the child with the least total time as it, and of equals, the leftmost on the scoreboard. The least total wins the evening. Children who tie share the win, of a round or of the evening.

## Terminals
The game looks best in 24-bit color (`COLORTERM=truecolor`), where it sends about 140 KB a second. A terminal that can't keep up slows it down. It can also be played with 256 colors, with 16 or with none. The 16-color picture works even where bright colors appear as their plain ones, as backgrounds do on the Linux console.

A terminal whose `TERM` begins with `vt` and a digit, or ends in `-m` or `-mono`, gets no colors, whatever `COLORTERM` says. On any other terminal that has none, set `NO_COLOR=1`. With no colors, the child in reverse video is it. Your shadow is `░░`, Bo's is `//`, Jo's is `\\`, Al's is `++` and Vi's is `**`.

There are two limits. A frozen terminal may miss a moment of play, since the game only waits once the terminal's buffer is full. And an arrow key that a poor connection splits in two may be read as a letter, so that Left turns you right, as D does.

## What's proved
`stet prove` proves these rules in all three squares. The game moves in ticks, 20 to a second. A cell is two characters wide, and a step goes one cell up, down, left or right. The proofs stop short of the terminal, and assume that the program doesn't crash or hang.

- **Tags.** Someone else becomes it exactly when the chaser, having finished counting, is on a cell that holds their shadow. On that tick, the cell shows the child who made the tag and the caught child's shadow.
- **Shadows.** The shadows on the ground are just those that the children throw on that tick, from every light that's on. Where two overlap, the nearer child's shows, except that the chaser's never hides another. Ducking never adds a cell to a shadow, and a child whom no light reaches has none.
- **Lamps.** Only the Canal's lamps fail. One goes out every 20 seconds, for five seconds, and the last at 160. A lamp is drawn as `xx` just when it gives no light.
- **Time.** Exactly one child is it, and each tick adds to that child's time alone. A round lasts three minutes' worth of ticks. It follows a countdown of three seconds, in which nobody moves, and which can't be skipped.
- **Winners.** A round's winners are exactly the children with the least time as it. An evening goes through the squares in order, and counts each round once. Its winners, who have the least total, are announced after round 3 and no sooner.
- **Speed.** Every child has the same limit of one step in three ticks, and only ever stands on open paving.
- **Computer children.** A computer chaser's next step is on a shortest walk to the nearest shadow of another child that it can reach, or if there's none, to the nearest child. In a round, no computer runner stays on one cell with another child for more than ten ticks in a row.
- **Steering.** The last of several quick turns is kept, and waits for one step at most. Space never changes your direction, a turn that's waiting, or the arrow.
- **The arrow.** If you step on the next tick and have pressed no key, you step onto the arrow's cell. It's drawn there and nowhere else, unless it gives way to a tag on that cell. It changes only one character, and keeps its background. There's none on the title, in a replay or behind the results.
- **The picture.** Paving never shows a shadow that it doesn't hold. It shows the one that it does hold, unless its owner or the arrow is there. Bare paving lacks a dot just where a child would have no shadow. Only the chaser, or a child who has just made a tag, can hide you. In a pause, a child in the left half of a cell is marked as it just if they're the chaser. No card covers a countdown, a round or a replay.
- **Fewer colors.** With 16 or 256 colors, each dot differs in color from its paving, and no paving, hedge or water has the chaser's color or any child's. Each shadow on the paving has its owner's color and nobody else's. With 16, paving is only red in the brief glow round a tag. Even without the bright ones, every mark on the paving differs from its background, and no shadow has another child's color or the chaser's.
- **A stray Q.** On a terminal that's large enough, Q pauses a running countdown or round. After that, Ctrl-C aside, no keys but Y, P and Enter end the game or the pause. P or Enter goes on with the children, the clocks, your steering and the evening's times as they were.
- **Replays.** The three closest tags are replayed, or all if there were fewer, with the closest first. A tag is closer if it's nearer the shadow's tip, but one at the caught child's feet ranks after all the rest. A replay shows the ticks that really led up to its tag, in order and at half speed.
- **Arithmetic.** No index, sum or contract in the game's own code can fail.

## What's only tested
`stet test --scripts` runs the tests. They alone check these things:

- Each key does its job, including pausing and quitting. A tick comes every 50 ms, and its picture reaches the screen. The game waits for a terminal that's too small or too slow, and knows which terminals get no colors.
- Each light reaches the right cells, as a plain model says, and each shadow has the right shape. Cars come and keepers wake when they should. All paving can be walked to, and nobody can shelter for a whole round.
- Any child may be it first. The computer's runners flee, and lead the chaser to whoever is winning.
- Your last turn is kept through the countdown and your count, and when a tag makes you stand up.
- The arrow follows a key at once, goes when you stop, and is right about a step that's more than a tick away.
- Each child is drawn with their own letters. The chaser is red, and blinks while counting. A failing lamp shows `!!`.
- The colors, the arrow and each child's shadow are easy to tell apart, with xterm's usual colors or without its bright ones.
- The scoreboard, the status line, the cards and the replays' captions have the right words and times. The winner is shown for four seconds, and a replay begins as far back as it should.
- The game never reaches one of its six explicit `panic` calls, or a panic in a library, and the search for a walk ends.

`slow/evening.py tmp/main` is run by hand, and checks that each round of an evening takes three minutes of real time.

## The code
NOTES.md has the rules that must always hold, and the finer ones that this page leaves out. A module's own tests are beside it, in a `.tests` file of the same name.

| In src/ | What it has |
|-|-|
| square, walking | The three maps, and shortest walks across them |
| light, lamps, shadows, traffic, keeper | The lights, and what they cast |
| child, game | The speed limit, and the rules of a round |
| computer, chaser, runner, controls | How the computer and the player choose their moves |
| evening | The times of an evening's rounds, and their totals |
| replay, app | The closest tags, and the way from title to results |
| picture | What each half of a cell shows: a child, a shadow, the arrow or the ground |
| scenery | The ground, the lamps, the kiosks and the roads |
| lighting, styles | The blend of light on each cell, and the picture's colors for each kind of terminal |
| hud | The words of the scoreboard, the status line and the cards |
| view | Which state and card are shown, and what each key does |
| main, pacing | The terminal, and whether it's keeping up |
| proofs/ | Rules about shadows, app, picture and view that are only there to be proved |
| sittings/ | Tests that play by the keys and read the screen, with a file for each subject |
| legibility.tests | Tests that the colors can be told apart |
| staging.tests, reading.tests, view.tests | The tests' helpers, which set up a round, read the screen and press keys |

The scripts in test/ run the built program.
