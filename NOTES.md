# Notes

## Open questions
- **What makes a tag one of "the closest"?** It's taken to mean the nearest to a miss: the foot that landed nearest the tip of the shadow. Of two that are equally near, the one that ended the longer chase comes first. Three are replayed.
- **May a child shelter for the whole round?** The spec doesn't say, but that would always win. So a kiosk's keeper turns a light on when a child loiters in the shade.
- **What if several children were it for the same, least time?** They share the win.

## What must always hold
1. I'm only tagged on a cell that's drawn as my shadow on that tick, and if I'm it and step on someone's shadow, it counts.
2. Exactly one child is it at all times.
3. No computer child is faster than I am, and nobody walks through things.
4. A computer chaser goes for the shadow that's the shortest walk away, and never for one that it can't reach.
5. The round lasts three minutes, and whoever was it for the least time wins.
6. Ducking never makes my shadow bigger, and where no light reaches me I have none.
7. A replay shows what really happened.
