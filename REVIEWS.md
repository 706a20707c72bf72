# Reviews

## 2027-01-08, at c37013a
**No bug found.**

### What I tried
- **Whole evenings.** I ran the built program through four in real time, in 24-bit, 256, 16 and no colors, with bursts of random keys, and read back every frame. All 43,200 ticks were drawn, each with one child marked as it on the scoreboard. All 33 tags were on a drawn shadow. Each of 5,912 steps with no key just before it went onto the arrow, and no arrow showed outside a round or its countdown. Rounds took 180 to 181 s. The totals and shared wins were right, and watching the replays again didn't change the card.
- **The terminal.** Sizes from 0 by 0 to 900 by 300 in mid-round, 65 keys a second, a paste, invalid UTF-8, a dumb or unset `TERM`, no terminal, a hang-up, stopping and continuing, Ctrl-C and SIGTERM.
- **Ways to play.** About 200 simulated rounds over the three squares, with a player who stood still, crouched, wandered or dodged to and fro. None panicked.

### For the owner to decide
All of these keep to SPEC.md and NOTES.md.

1. **Dodging to and fro can hold a computer chaser for most of a round.** I changed between Left and Right on every step, and chased when I was it. In one Market round, I went between (35, 13) and (36, 13) while Al went between (36, 13) and (36, 14), always to where my shadow had just been. Al was it for the last 171 s. Six of 12 Market rounds had a chase of over a minute, and one of 12 did when my timing was uneven. Should a chaser learn to wait, or try someone else?
2. **One Enter too many loses the evening's result.** After round 3, three presses go from "Time's up!" past the replays and the last card into a new evening, and the card can't be brought back. Should it ignore Enter for a moment?
3. **A direction that's pressed in a pause is ignored,** though the arrow shows there. After Right, P, Left, P, I still head right. A test asks for this, but the ticket says that the arrow shows in a pause and "follows a key at once". Should I be able to aim while paused?
4. **News of a tag can hide the keeper's whole warning on the status line,** even if the tag is between two other children. In several rounds, "Kiosk light coming on!" never showed while I was being warned. The kiosk's window still says `HEY!`.
5. **A frozen terminal stops the game only once its buffer is full.** When I stopped reading for 20 s, the round ran on unseen for about 0.7 s in 24-bit color, and 2.5 s with no colors. That's long enough to be tagged.

NOTES.md's open question, of the arrow giving way to a tag, came up on at most six ticks of a round, and in most rounds on none.

### What's called proved
In a scratch copy, `stet prove` still passed with all of these slips, so README.md no longer calls them proved. The program has none of them.

- Space forgets the player's direction, though README.md said that the last turn is never lost. **`stet test` passes with this one too,** so it needs a test or a claim.
- An arrow shows after X, and before any direction is chosen.
- Every child is drawn with Bo's letters.
- The chaser isn't marked in the square once the countdown is over.
- A replay holds only the tick of the tag, and nothing that led up to it.
