# Teasing a Thread of Water

This web page is a kitchen experiment for anyone who could never get it to work on a damp day. You
bend a thin stream with a charged comb, and watch it bead, break and scatter into drops that repel
each other. The beading isn't scripted, but comes from the water's surface tension.

## Run it and bend a stream

Run `stet run --watch`, and open http://127.0.0.1:8080. If the water starts out paused, press Play.

1. Click the faucet's lever. The panel reads "60% open".
2. Press "Rub on sleeve", and wait three seconds. The comb reads "100% charged".
3. Click the dot of the sign that says "Hold it here". The comb goes there and the stream bends to
   the left. Within five seconds, the coach at the top of the panel says "Scatter the drops".

The coach has eight lessons, and then offers three challenges. The ⓘ button lists the lessons and the
keys, and explains the physics.

`stet prove` checks the proofs, and `stet test` runs the tests, which need Chromium. Stet's pages are
experimental, and this one has been tried in no other browser.

## Words used below

- Places are in the scene's pixels, with the spout at (500, 150).
- The water moves in steps called **ticks**, 500 to each second of its own time.
- Water and charge are counted in whole **units**, and the panel's **books** add them up.
- A **thread** is an unbroken length of water, which is a stack of thin **slices**. It **pinches** in
  two at a neck, and a short piece becomes a drop.
- A drop is **large** if its radius is over 6 pixels, and otherwise it's **little**.
- A **mark** is a note that a piece of water carries. One mark says which glass it's in, and another
  says whether a glass has carried it aside.
- A **beat** is a steady tapping of the faucet, which a spoon keeps up for you. The **strobe** is a
  view that flashes once for each tap.

## What is proved, and what is only tested

A proof covers every input, while a test tries only some. The experiment's three main rules are
proved.

- **A pinch loses nothing.** The two pieces hold exactly the thread's water and charge, and share the
  neck's equally, to within a unit. "Last pinch" records them. Every unit from the faucet is in the
  air or has landed.
- **The stream breaks only where it's thinnest,** and only once that slice is thin enough to snap.
  Such a neck does break when it's checked, unless it's an end or ties with another. Neither the comb
  nor a sliding glass cuts a thread.
- **A comb that gets wet loses its pull.** It's wet if it overlaps any water outside the glasses,
  whichever of them moved, and it can't jump over such water. However it's rubbed, a wet comb has no
  charge and no pull, and draws no charge into the water. Drying doesn't bring the charge back.

Three things are only tested, here and in every rule below.

- **The page.** Tests use the mouse, fingers and keys to see that the controls call the rules, and
  read back the picture, the panel and the coach.
- **The motion.** Tests cover how the water falls, ripples, bends and scatters. Ripples grow within 6%
  of the rate that the theory of slender jets gives, at three wavelengths.
- **Which water is in a glass.** The proofs go by its mark. It's only tested that this mark is kept up
  to date, handed on as pieces form or merge, and read correctly. On a thread, it's right to within
  two slices.

## The finer rules

### The water

It's proved that only the thread that hangs from the faucet trades charge with the pipes, and that a
piece that has let go never hangs again. Moving, being pulled and bouncing change no piece's charge,
and drops that merge add theirs up.

The rest is only tested.

- The faucet pours at the right rate, and the hanging thread gets the right charge.
- Every thread is checked for a neck as it falls. A thin tip can't hide one, and no slice turns inside
  out.
- Only the sink and the glasses take water from a thread's end, and a merge leaves other drops alone.
- Clicking the spout in rhythm sets the beat, and the stream then repeats itself with each tap. At a
  middling beat a tap makes a large drop and a little one, but at a slow beat both can be large.

### The comb

These rules are proved.

- The comb reads 0% only when it has no charge.
- Its clock doesn't drift, as long as no frame takes over 50 milliseconds. The air dries it as much in
  two short frames as in one long one.
- "Rub on sleeve" never plans to leave it further right than x = 350. For a dry comb that isn't
  already on its way somewhere, the route ends where it was. If that was further right, the route ends
  where the comb starts out, at (210, 425).

These are only tested.

- Dragging the comb to and fro charges it on the sleeve, and dries it on the towel. A soaked comb also
  dries by itself in 15 seconds, at five frame rates. On a "Damp day", its charge soon leaks away.
- A comb that reads 100% is full. A dry, charged comb pulls, and the water feels just that pull. Near
  the spout it bends the stream far enough to fill a glass, and beside the break it scatters the drops.
- A click on the kitchen's wall brings the comb there, but a dry one has to be dragged to cross the
  stream.
- A touch goes by the right size for a drop, and the right place for a slice. Drops stick to the comb,
  none is removed before it can touch, and a near miss leaves the comb dry.
- The comb passes in front of both glasses and stays dry, even while water falls inside one or runs
  over it.
- "Rub on sleeve" follows its route and charges the comb. It crosses over the faucet, or along the sink
  from in front of a glass that's under the spout. The comb stays dry from beside a straight stream,
  and from in front of a glass that's catching one.

### The glasses

These rules are proved.

- The glasses stay between x = 250 and 700, at least 100 apart and in order. Sliding one changes no
  level or count, and neither the drained water nor the amount in the air.
- Water is marked as in a glass just when it comes down over the rim, on or between the walls. So a
  wall belongs to its glass, and to blue if both walls are there. No slide scoops up a drop.
- No drop is counted twice, since the counts rise by no more than the drops that leave the air.
- "Empty it" or starting a challenge leaves a glass with no water, no counts and no drop inside.
  "Empty it" also tips out any loose thread that's wholly inside, and leaves other drops, the other
  glass and the comb alone. Just what the glass held and what's tipped out is drained.
- A glass keeps all that fits, and spills the rest. It runs over only while it's full, until it's
  emptied or one second of the water's time has passed since its last spill.
- A glass reads 100% only when it's full, and 0% only when it's empty.

These are only tested.

- Blue starts at 368, and amber at 650. Each follows its slider or a drag, though a press takes the
  comb where that covers the glass.
- Only water that's marked as in a glass lands in it, and a comb can't pull a drop out through a wall.
  A drop is inside once its middle is below the rim. What's already that low falls behind a glass
  that's slid across it.
- With the glasses still, a straight stream all goes to one place, whatever the size of its drops.
- A drop that's inside goes along with a glass, and so does a thread that's wholly inside. Starting a
  challenge tips such a thread out too. One that's only partly in stays where it is, and falls on.
- Each drop counts at its right size as it lands, even in a full glass. Water that lands as a thread
  raises the level but neither count, down to the last of that thread.
- The level is otherwise rounded down. A spill is noted at the right time, so a glass runs over with
  no break between drops, and afterward stands full to the brim.

### The coach

The coach gives the first warning that applies, and otherwise talks of the challenge or the next
lesson. Its warnings are about a pause, a wet comb, a shut faucet, a damp day, a lost charge, a slow
beat and a glass that's too close. The order of the first four is only tested, and these rules are
proved.

- Until the comb reads 100%, the coach gives no advice on bending, scattering, filling or a challenge,
  and no sign by the stream. It says "Charge the comb again" only then.
- During "Little ones only" or "Sort them", it says "Tap a little faster" just when the beat is 3.1
  taps a second or slower, which makes few little drops or none. It never gives their hints then.
- A glass is too close once it gets water while it's less than 130 from the spout's line. Emptying
  clears that, and sliding doesn't. The coach says "Too close to the spout" just when filling is next
  and there's no challenge.
- Bending needs a drop that's 60 pixels to either side of the spout, and scattering needs five drops.
  None of those may be marked as carried. Even the shortest slide marks every drop that it moves, and
  the mark is handed on as water pinches, becomes a drop or merges.

These are only tested.

- A lesson stays done, and one that's met during a challenge still counts.
- Bending needs a large drop, with a beat or without, and its sign stands closer while there's a beat.
  In a stream's first four seconds it takes two, since the drop at the tip flies far wider than the rest.
- Scattering needs five large drops in the air that broke off close to the comb. With no beat, they
  also have to span 100 pixels from left to right.
- "Back away first" stays up until the comb has been well to the left of the stream for two seconds of
  the water's time. "Now down here" then points beside the break.
- A slide marks a thread that it moves, and nothing clears that mark. A marked drop adds nothing to the
  count or the width of the others, while water in a glass that hasn't moved counts as any other does.
- Filling needs either glass to be full and not too close. Its sign follows the blue one.
- Going from sign to sign finishes bending and scattering with a dry comb. That's tried at three flows,
  three beats and four paces, and at one pace for four flows at every beat. At 60% with no beat, the
  middle four fifths of the large drops then fan out over at least 100 pixels.

### The challenges

A challenge can be started from the panel at any time, and only one runs at once.

| Challenge | It's won when | The coach asks for a glass to be emptied when |
|-|-|-|
| Little ones only | One glass has at least 20 little drops and no large one. | It has a large drop, unless the other glass has more little ones. |
| Sort them | One has at least 20 little and no large, and the other at least 20 large and no little. | It has both sizes. If both have only the same size, it names the one with fewer. |
| Both sides | Each has at least 10 large. | It never asks. |

These rules are proved.

- Starting or restarting a challenge starts its clock, and it ends as soon as it's won. Its time runs
  from start to win, and the best is the shortest so far. "Give up" ends it and changes no time.
- "Both sides" locks the glasses at 440 and 560 until it ends.
- If wrong drops rule out a win, a glass is picked to be emptied.

These are only tested.

- The challenges go by the table above, and a real stream can get those counts. At 60%, following the
  hint wins either of the first two within 7 seconds, at any beat that's quicker than 3.1 taps a second.
- Starting one leaves the faucet, comb, beat and view as they are.
- The coach shows the goal, a hint and the counts in place of its lesson and that lesson's sign. A
  warning replaces the goal, the hint and "A wrong drop!". Being asked to tap faster stops neither the
  clock nor a win.
- The clock goes by the water's time in every view, and shows whole tenths of a second. Emptying a
  glass doesn't reset it. The best times last until a reload.

### The books

"Count afresh", or the key C, makes "Since the start" and "Landed" begin again, and the first then
reads "Since the fresh count". These rules are proved.

- Every unit that has landed is in blue, in amber or drained, even while the strobe holds the picture.
- Counting afresh leaves the water, faucet, glasses, comb, clock, best times, view, lessons and "Last
  pinch" exactly as they were.
- A fresh count leaves out for good the water and charge that had landed, and counts what's still
  falling. So it starts at N = 0 + N, or with every figure at 0 if nothing is falling. Until the first
  one, nothing is left out.
- Its sums add up, no figure is negative, and no glass is said to have more than it holds.

These are only tested.

- Water is booked to the glass that it fell into, after a fresh count too. Drained is whatever missed,
  ran over, stuck to the comb or was emptied out.
- Counting afresh works at once, as often as you like, in any view and during a pause or a challenge.
  Everything else then goes on as if it had never been pressed.
- Water that was already in a glass isn't counted as drained when it's emptied out, and until then the
  books can show less than that glass holds. New water that runs over it is drained.
- The books never go back to an older picture, which the proofs take as given.

### The picture and the panel

It's proved that during a pause, the picture is of the water as it is. The rest is only tested.

- Clicking or dragging the lever opens the faucet.
- Pause stops the water and shows it sharply, in any view. The comb still moves, gets wet and dries,
  and the glasses still slide.
- Strobe holds a tapped stream's beads still, and mistiming its flashes makes them climb or sink. The
  picture is held between flashes, so the screen doesn't blink.
- A magnifying loupe follows the break. It and its ring are put away under "Naked eye", and while the
  picture has no water in the air.
- In a window that's at least 320 pixels wide, no control moves because the comb, the coach's words or
  a reading has changed. Choosing a view, and starting or ending a challenge, can move them. Tests
  check that, and that the coach's words fit, through every lesson and warning at twelve widths. They
  use one font, and a narrower window stands in for a scroll bar.

### What the proofs take for granted

The proofs don't rule out a panic, as from an overflow or a bad index, which is checked at run time.
They assume that the page's state behaves as Stet's model of it says. They allow for rounding, within
limits that are far beyond anything seen in play.

- An overlap has to be a thousandth of a pixel deep, within 10,000 pixels of the scene's corner, and
  with water whose radius is at most 1,000.
- A slice's radius fits its water to a thousandth of a unit, if it's 0.01 to 1,000 pixels high and
  holds up to a billion units.
- A route's end may be a hundredth of a pixel past 350.
- The comb's clock is right to about half a millisecond, for its first 30 years.

## Limits

- Even a speck wets the comb, and specks are a matter of chance. A comb can get wet if it's held closer
  than the signs, or doesn't back away when it's told to. A thin stream can even wet a full one at
  x = 350, below the rims.
- Drops that are already flying toward a charged comb can catch it on its way to the sleeve. From the
  signs, that often happens with a quick beat or a thin stream, unless the charge has mostly gone. It
  has also happened from the right of the stream.
- The signs are for a comb on the left of the stream. Dragging one straight to a sign from the right
  soaks it, and "Back away first" stays up while it's there. "Rub on sleeve" brings it across.
- For some seconds after the comb loses its charge, the stream is still slightly bent, and can miss a
  glass's wall that's right under the spout.
- Scattered drops fan out over only about 50 pixels at full flow. Some beats make every drop so alike
  that they stay in one curving file, which still counts as scattering.
- At a few mixes of flow, beat and comb, the strobe's beads waver by up to about 5 pixels.
- The books go by the picture, so under the strobe they can be one flash behind a glass's reading. A
  fresh count begins at the flash that's showing.
- In a narrow panel, the coach's longest titles run under its progress beads.

## Where it isn't true to life

- Gravity is weak, and drops push each other less along the fall than across it, so that a long fall
  fits in the picture. "Naked eye" is six times as fast as slow motion, and not a real speed.
- The spoon silences the pipe's own tremor, and dry air leaks no charge. Both keep the strobe steady.
- A thread slips through the comb's teeth unbroken. Water passes in front of the arm and the towel,
  and a thread doesn't collide with drops or with the side of a glass. It can leave through the side,
  but never gets in that way.
- A glass slides without sloshing, and runs over just as hard for a speck as for a stream.
- For touching the comb, a drop or a slice counts as the square around it. So one can wet a corner of
  the comb from a few pixels away.

## The code

The code is in site/src, and only the last two of these parts have vars or views.

| Part | Files |
|-|-|
| The water | `load` counts units, `thread` has the pinch, `motion` has surface tension, `drop` has collisions and repulsion, and `stream` accounts for it all. |
| The kitchen | `kitchen` puts together `faucet`, `comb`, `glass` and `challenges`, with places from `layout` and `vector`. |
| Playing and watching | These are `hand`, `lever`, `rhythm`, `stopwatch`, `camera`, `loupe`, `meter`, `lens` and `outline`. |
| Coaching | `lessons` judges the lessons, `advice` picks the warning or other topic, `signs` places the signs, and `backing` times "Back away first". |
| The page's state and input | `bench` holds the state, and `pointers` and `keys` work it. |
| Views | These are `app`, `stage`, `panel`, `coach`, `books`, `cheers` and `help`, with the drawing in paint/. |

Tests are beside the file that they try, and most of the kitchen's are in kitchen_faucet.tests,
kitchen_comb.tests and kitchen_glasses.tests. Tests of the rules share setups.tests, and tests of the
page share player.tests.

The page uses Stet's look, icons, dialog, shortcuts and toasts. It leaves out extra/data_table, since
the books are five equations with nothing to sort or filter, and extra/zoomable, since a drag carries
the comb and the loupe follows the break by itself. It leaves out widgets/range_slider too, since each
glass has its own slider beside its own reading, and the two have to stay 100 apart.
