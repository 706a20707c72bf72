# Reviews

## 2027-01-08, at c37013a
**No bug found.**

### What I tried
- **Whole evenings.** I ran the built program through four in real time, in 24-bit, 256, 16 and no colors, with bursts of random keys, and read back every frame. All 43,200 ticks were drawn, each with one child marked as it on the scoreboard. All 33 tags were on a drawn shadow. Each of 5,912 steps with no key just before it went onto the arrow, and no arrow showed outside a round or its countdown. Rounds took 180 to 181 s. The totals and shared wins were right, and watching the replays again didn't change the card.
- **The terminal.** Sizes from 0 by 0 to 900 by 300 in mid-round, 65 keys a second, a paste, invalid UTF-8, a dumb or unset `TERM`, no terminal, a hang-up, stopping and continuing, Ctrl-C and SIGTERM.
- **Ways to play.** About 200 simulated rounds over the three squares, with a player who stood still, crouched, wandered or dodged to and fro. None panicked.

### For the owner to decide
All of these keep to SPEC.md and NOTES.md.

1. **Dodging to and fro can hold a computer chaser for most of a round.** I changed between Left and Right on every step, and chased when I was it. In one Market round, I went between (35, 13) and (36, 13) while Al went between (36, 13) and (36, 14), always to where my shadow had just been. Al was it for the last 171 s. Six of 12 Market rounds had a chase of over a minute, and one of 12 did when my timing was uneven. Should a chaser learn to wait, or try someone else?
2. **One Enter too many loses the evening's result.** After round 3, three presses go from "Time's up!" past the replays and the last card into a new evening, and the card can't be brought back. Should it ignore Enter for a moment?
3. **A direction that's pressed in a pause is ignored,** though the arrow shows there. After Right, P, Left, P, I still head right. A test asks for this, but the ticket says that the arrow shows in a pause and "follows a key at once". Should I be able to aim while paused?
4. **News of a tag can hide the keeper's whole warning on the status line,** even if the tag is between two other children. In several rounds, "Kiosk light coming on!" never showed while I was being warned. The kiosk's window still says `HEY!`.
5. **A frozen terminal stops the game only once its buffer is full.** When I stopped reading for 20 s, the round ran on unseen for about 0.7 s in 24-bit color, and 2.5 s with no colors. That's long enough to be tagged.

NOTES.md's open question, of the arrow giving way to a tag, came up on at most six ticks of a round, and in most rounds on none.

### What's called proved
In a scratch copy, `stet prove` still passed with all of these slips, so README.md no longer calls them proved. The program has none of them.

- Space forgets the player's direction, though README.md said that the last turn is never lost. **`stet test` passes with this one too,** so it needs a test or a claim.
- An arrow shows after X, and before any direction is chosen.
- Every child is drawn with Bo's letters.
- The chaser isn't marked in the square once the countdown is over.
- A replay holds only the tick of the tag, and nothing that led up to it.

## 2027-01-08, at 4cfc4aa
**Two bugs found, both on terminals with fewer than 16 colors.** I found none in the rules of the game.

### Bugs
Both break rule 8 of NOTES.md: "On any terminal, I can see who is it, whose shadow is whose, and where the light reaches." `NO_COLOR=1` avoids both, but README.md doesn't mention it.

1. **On the Linux console, lit paving looks just like shade.**
   - **Input:** `env -u COLORTERM -u NO_COLOR TERM=linux tmp/main`, then 1 and P.
   - **Right answer:** the dots on lit paving can be seen. README.md says that paving with no dots is where I have no shadow.
   - **What it did:** it sent all 648 dots as black on bright black (`ESC[0;30;100m`). That console has no bright backgrounds, and takes 100 as 40 (`man console_codes`). So the dots are black on black, and the whole square looks like shelter.
   - **How I saw it:** I had no real console, so I read the bytes. I also ran the game with `TERM=screen` inside tmux, attached from `TERM=linux` and from `TERM=xterm`. Each time, tmux drew all 648 dots black on black.
2. **On a monochrome terminal, all five children's shadows look the same.**
   - **Input:** the same, with `TERM=vt100` or `TERM=xterm-mono`, neither of which has colors.
   - **Right answer:** README.md says that with no colors, mine is `░░`, and the others are `//`, `\\`, `++` and `**`. They are with `TERM=dumb`.
   - **What it did:** it sent every shadow as `░░`, with only color codes to tell them apart.

### What I tried
- **Every hiding place.** I simulated 2,169 rounds, one for each paving cell of each square. The player crouched there, and chased when it. The player was it at some time in every round, and won 46. No chase lasted over 41 s, and each child was it first about equally often.
- **The arrow only changes the picture.** I gave the same random turns, ducks, pauses, Enters, Rs and digits to the game's code from before the arrow (264616a) and from now. Over 1.2 million ticks and 250 finished rounds, the moves, chasers and times were the same.
- **A shell in tmux.** Ctrl-Z with `fg` and `bg`, Ctrl-S, function keys, arguments and pipes.
- **Keys and stalls.** Held keys, 500 arrows a second, other forms of the arrow keys, and unfinished escapes. During a stall, I tried resizing, Ctrl-Z, Ctrl-L and P.
- **Ten minutes on the title.** The demonstration restarted every three minutes, and memory stayed at 3 MB.

### For the owner to decide
1. **A slip from W or A onto Q ends the evening.** Q is next to both, and quits at once in mid-round, leaving no scores. Should it ask first?
2. **A Left arrow that arrives in two pieces turns me right.** With 80 ms between its bytes, as a poor connection might give, its last byte is read as the key D. That happened on all 40 tries, and never with a gap of 40 ms.
3. **Holding Space ducks and stands up by turns,** once for each repeat of the key, so I may end up either way. The title only says "Space ducks". Should repeats be ignored?
4. **A pause during the count can leave nobody marked as it in the square.** The chaser blinks while counting, and five of eight pauses froze the blink while it was off. The scoreboard still marks them.
5. **With no colors, the title still says "The child in red is it".** The word "red" is in reverse video, as the chaser is.
