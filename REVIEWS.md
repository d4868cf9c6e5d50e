# Reviews

## 2027-01-09, at 4bdf4f5

I played the page in Chromium with a real clock, mouse and keys, in a wide window, and looked at a
phone's width. Places are in the scene's pixels, and the day is dry.

### Bugs, worst first

**1. "Rub on sleeve" soaks a comb that's in front of a glass under the stream.**

- **Input:** On a new page, open the faucet to 60% and stand blue at 500. Drag the comb down to
  (210, 790), and then across to (500, 790), in front of blue. It stays dry there, as it should.
  Press "Rub on sleeve".
- **Right answer:** The comb is charged, and ends dry at (210, 425). README.md says that the button
  "charges it for you" and leaves it there, and that it brings a comb "safely across". The way that
  the comb came in is still dry.
- **What it did:** Four seconds later the comb read "Wet, with no pull", and the coach said "The comb
  got wet". That happened 5 times out of 5: with the comb at 10%, 17% and 100%, with amber in place of
  blue, and by the key R. So it isn't just the stated limit about drops that fly to a charged comb.

**2. Sliding a glass finishes "Bend the stream", with a comb that has never been charged.**

- **Input:** On a new page, open the faucet to 60%, stand blue at 500 and wait five seconds. Pause,
  and drag blue to 400. Don't touch the comb.
- **Right answer:** The lesson isn't done, since the stream has only ever fallen straight down.
  Bending it with the comb is what SPEC.md is about. README.md lists this under Limits, but no owner
  would want it.
- **What it did:** It marked the lesson done while the comb read "No charge", 3 times out of 3. With
  no pause, a quick drag to 350 did it 3 times out of 4. Once the comb was charged, the coach went
  straight to "Scatter the drops", so the player is never shown how to bend the stream.

### Stated gaps, for the owner to decide

- **"Rub on sleeve" can soak a full comb at the coach's own sign.** At 60% with the quickest beat,
  from (365, 170), it did so once in 3 tries. It didn't in 12 tries at other flows and places. It also
  did once from (600, 700), on the right of the stream, though not in 170 tries from that side on the
  kitchen's rules alone.
- **The coach sends a comb that's on the right through the stream.** With a full comb at (690, 425) at
  60%, it says "Bend the stream". Dragging straight to its sign soaks the comb.
- **A fresh count can disagree with a glass.** Fill amber under the spout and press C. Two seconds
  later amber reads "100% full", and "Landed" reads 581,756 = 0 + 0 + 581,756. With the faucet open,
  the count also starts at 673,844 and not at 0. These are README.md's two open questions.

### What else I tried, and found right

- **On the page:** C with a slider, the switch or a disabled "Give up" in focus, as a capital, after
  the help, during a challenge and during a pause. Restarting a challenge, winning it twice, and
  swapping one for another while paused. Dragging a glass or its slider past the other, and letting go
  over the panel. Running over, and standing full with no loupe. Every sum that I read added up.
- **On the kitchen's rules,** by tests that I didn't commit:
  - 480 random sessions of 40 moves had no panic, and in the 120 whose figures I read, no water ran
    wild or was left hanging. One drop there ended up just outside the wall of the glass that it had
    been in, which I didn't reproduce on the page.
  - The strobe held the beads to within 3 pixels at 355 of 357 mixes of flow, beat and comb, and to
    within about 5 at the other two.
  - In 292 tries, a full comb in front of a glass was never wet by the drops inside, and held none up.
  - A full comb stayed dry for three minutes at (210, 425) and at (325, 220), at five flows.

## 2027-01-09, a second look, at 61fbff9

The code is the same as above, so those two bugs are still open. This time I went across the whole
range of beats, stood the glasses on the edge of the stream, and watched the panel's layout. I played
the built page in Chromium with a real clock. The day is dry, and the faucet is 60% open unless I say
otherwise.

### Bugs, worst first

**3. A beat of three taps a second or slower makes two large drops to a tap and no little ones, so
two of the challenges can't be won by following their hints.**

- **Input:** On a new page, open the faucet and press "Rub on sleeve". Click the spout five times,
  half a second apart. Put the comb at (325, 220), wait eight seconds, stand blue at 340 and amber at
  450, and start "Little ones only".
- **Right answer:** One large drop for each tap, as both the coach and README.md say. README.md
  promises a little one between only at a middling beat. But the hint is just "Keep a beat and hold
  the comb high", so either that should work or the coach should ask for a quicker beat. The same
  steps at 3.5 taps a second win in 5.9 s.
- **What it did:** After 60 seconds and 125 taps, blue read "0 little, 0 large" and amber "0 little,
  251 large". The picture had no little drop to aim for. The coach kept its hint, and added only "A
  wrong drop! Empty the amber glass." It was the same at 2.5 taps a second, and "Sort them" caught no
  little drop in a minute at 2.8.
- **How widely:** With no charge and blue at 500, ten seconds at 2.1 taps a second give "0 little, 42
  large". On the kitchen's rules, with the comb at (325, 220), no little drop comes down at 10 of the
  slider's 17 beats: all those from 3.0 down. With no charge, there were two large drops to a tap at
  each of the five beats that I tried from 2.8 down, at all seven flows.

**4. A straight stream on a glass's wall is sorted by size, or goes through the wall, and wins
challenges with a comb that has never been charged.**

- **Input:** On a new page, open the faucet and set Spacing to 3.3 taps a second. Drag blue to 450,
  and push amber up against it, at 550. Wait six seconds and start "Sort them". Don't touch the comb.
- **Right answer:** It isn't won, since large and little drops fall in one file, down the same line.
  The two glasses touch, so between them they catch it all.
- **What it did:** "Won in 6.2 s", with blue at "0 little, 22 large", amber at "23 little, 0 large"
  and the comb at "No charge". It was won 8 times out of 8 at 3.3, 3.9 and 4.2 taps a second, in as
  little as 5.0 s. With just blue at 450, "Little ones only" was won 3 times out of 3 at 4.2.
- **The water is lost too.** At 2.6 taps a second, both glasses stayed at 0% for 12 seconds while
  "Landed" reached 2,301,130 = 0 + 0 + 2,301,130, 3 times out of 3. With no beat, two fifths drained.
- **How widely:** It needs a wall at exactly 500. On the kitchen's rules, "Little ones only" was won
  this way at 56 of 340 mixes of flow and beat.

**5. The panel's controls jump 40 pixels when the comb gets wet or dries, so a click lands on the
wrong one.**

- **Input:** Use a desktop window where the panel has a scroll bar that takes up room, as at 1366 by
  650 or 1920 by 950. Click the wall at (450, 300) to wet the comb, and then at (210, 425). Rest the
  pointer on "Tap the faucet" until the comb has dried by itself, and click.
- **Right answer:** The faucet gets one tap. That button is for clicking in rhythm while watching the
  stream, so it has to stay put.
- **What it did:** Everything from the weather switch down had moved 40 pixels. The click landed on
  the Spacing slider, and started the spoon at 3.7 taps a second, 3 times out of 3. When the comb gets
  wet they move back up, and a click on the button's lower half chose "Naked eye", at all four window
  sizes that I tried. Other fonts may fit differently.

### Stated gaps, for the owner to decide

- **"Back away first" doesn't go for a comb on the right.** Bending to the right counts, as from
  (670, 220). But after eight seconds at (700, 600), well clear of the stream, that sign still stood,
  and README.md gives it two. Limits says only that the signs are for a comb on the left.
- **Water that runs over a glass doesn't wet the comb.** Fill blue at 500, and hold a full comb at
  (500, 790). The overflow is drawn down the outside of the glass and across the comb, which stays at
  100%. README.md says both that the comb stays dry in front of a glass and that any touch wets it.

### What else I tried, and found right

- **On the page:** Going away and coming back, and reloading, with the sliders still matching the
  kitchen. The keys with Ctrl, Alt or Meta held, and an arrow after using a slider and then the comb.
  A double click on "Give up". Winning a challenge, counting afresh and opening the help by touch, on a
  phone that's set to a light theme, and then turning it on its side. Nothing raised an error.
- **On the kitchen's rules,** by tests that I didn't commit:
  - The ticket's case 4 was won in 5.8 to 6.1 seconds, from each of the 144 ticks of a beat.
  - Ten minutes with no charge, at five flows, left every drop within a thousandth of a pixel of the
    spout's line.
  - Shutting and opening the faucet ten times, at 201 mixes of pace and flow, left no water hanging.
  - A full comb at x = 300, 330 or 350 stayed dry for 20 seconds at 718 of 720 mixes of place, flow and
    beat. The other two were at 350, below the rims, at 5% with no beat.
