# Reviews

## 2027-01-09, at 4bdf4f5

I played the page in Chromium with a real clock, mouse and keys, in a wide window, and looked at a
phone's width. Places are in the scene's pixels, and the day is dry.

### Bugs, worst first

**1. "Rub on sleeve" soaks a comb that's in front of a glass under the stream.**

- **Input:** On a new page, open the faucet to 60% and stand blue at 500. Drag the comb down to
  (210, 790), and then across to (500, 790), in front of blue. It stays dry there, as it should.
  Press "Rub on sleeve".
- **Right answer:** The comb is charged, and ends dry at (210, 425). README.md says that the button
  "charges it for you" and leaves it there, and that it brings a comb "safely across". The way that
  the comb came in is still dry.
- **What it did:** Four seconds later the comb read "Wet, with no pull", and the coach said "The comb
  got wet". That happened 5 times out of 5: with the comb at 10%, 17% and 100%, with amber in place of
  blue, and by the key R. So it isn't just the stated limit about drops that fly to a charged comb.

**2. Sliding a glass finishes "Bend the stream", with a comb that has never been charged.**

- **Input:** On a new page, open the faucet to 60%, stand blue at 500 and wait five seconds. Pause,
  and drag blue to 400. Don't touch the comb.
- **Right answer:** The lesson isn't done, since the stream has only ever fallen straight down.
  Bending it with the comb is what SPEC.md is about. README.md lists this under Limits, but no owner
  would want it.
- **What it did:** It marked the lesson done while the comb read "No charge", 3 times out of 3. With
  no pause, a quick drag to 350 did it 3 times out of 4. Once the comb was charged, the coach went
  straight to "Scatter the drops", so the player is never shown how to bend the stream.

### Stated gaps, for the owner to decide

- **"Rub on sleeve" can soak a full comb at the coach's own sign.** At 60% with the quickest beat,
  from (365, 170), it did so once in 3 tries. It didn't in 12 tries at other flows and places. It also
  did once from (600, 700), on the right of the stream, though not in 170 tries from that side on the
  kitchen's rules alone.
- **The coach sends a comb that's on the right through the stream.** With a full comb at (690, 425) at
  60%, it says "Bend the stream". Dragging straight to its sign soaks the comb.
- **A fresh count can disagree with a glass.** Fill amber under the spout and press C. Two seconds
  later amber reads "100% full", and "Landed" reads 581,756 = 0 + 0 + 581,756. With the faucet open,
  the count also starts at 673,844 and not at 0. These are README.md's two open questions.

### What else I tried, and found right

- **On the page:** C with a slider, the switch or a disabled "Give up" in focus, as a capital, after
  the help, during a challenge and during a pause. Restarting a challenge, winning it twice, and
  swapping one for another while paused. Dragging a glass or its slider past the other, and letting go
  over the panel. Running over, and standing full with no loupe. Every sum that I read added up.
- **On the kitchen's rules,** by tests that I didn't commit:
  - 480 random sessions of 40 moves had no panic, and in the 120 whose figures I read, no water ran
    wild or was left hanging. One drop there ended up just outside the wall of the glass that it had
    been in, which I didn't reproduce on the page.
  - The strobe held the beads to within 3 pixels at 355 of 357 mixes of flow, beat and comb, and to
    within about 5 at the other two.
  - In 292 tries, a full comb in front of a glass was never wet by the drops inside, and held none up.
  - A full comb stayed dry for three minutes at (210, 425) and at (325, 220), at five flows.
