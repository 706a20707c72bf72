# Shadow Tag at Dusk
Play tag with four computer children in a lamplit square, where only shadows can be caught. Each lamp casts its own shadow, and passing headlights throw long ones. After three minutes, whoever was it for the least time wins, and the closest tags are replayed.

    stet build
    tmp/main

It needs a terminal of at least 80 by 24. It looks best in 24-bit color (`COLORTERM=truecolor`), and can be played with fewer colors or none.

You are `ME`, and the child in red is it. Shadows are `░░`, in their owner's color.

| Key | What it does |
|-|-|
| Arrows or WASD | Run that way, until you turn or stop |
| X | Stop |
| Space | Duck or stand up. Ducking shortens your shadows, and halves your speed |
| P | Pause |
| Enter | Start a round, or skip the replays |
| R | Watch the replays again |
| Q | Quit |

Run away from a lamp, and your shadow goes safely ahead of you. Behind a kiosk you have no shadow at all, until a car comes by or the keeper wakes up.

## What's proved
- Someone else becomes it exactly when the chaser, having finished counting, is on a cell that holds their shadow. That tick's picture of the cell has their shadow in it. Putting the cells on the screen is only tested.
- One child is it, since the game has room for just one name there. Each tick adds to that child's time and nobody else's, and the winners are exactly those with the least.
- Every child has the same speed limit, of one step in three ticks, and only ever stands on open paving.
- If another child's shadow can be walked to, a computer chaser's next step is on a shortest walk to the nearest one. It doesn't duck, and takes that step as soon as the limit allows.
- Every shadow on the ground is one that its owner casts from some light. A light that doesn't reach a child casts none, and ducking never adds a cell to what a light casts.

## What's only tested
The layout of the square, where light reaches, the shapes of shadows and which one shows where they overlap, cars, kiosk keepers, how the other children flee, the choice and playback of replays, the keys, and the screen. Tests also play whole rounds, and check each tag against the screen. `slow/round.py tmp/main` checks that a round takes three minutes of real time.

## The code
| In src/ | What it has |
|-|-|
| square, walking | The map, and shortest walks across it |
| light, shadows, traffic, keeper | The lights, and what they cast |
| child, game | The speed limit, and the rules of a round |
| computer, chaser, runner, controls | How the computer and the player choose their moves |
| replay, app | The closest tags, and the way from title to results |
| picture, hud, view, main | The screen, the keys and the terminal |
