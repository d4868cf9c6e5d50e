# Teasing a Thread of Water

A kitchen experiment in a web page. Bend a thin stream with a charged comb, and watch it bead, break
and scatter into drops that repel each other. The beading isn't scripted: surface tension acts on a
stack of thin slices of water, and the ripples, necks and little drops come from that.

    stet run --watch    # serves it at http://127.0.0.1:8080
    stet test           # needs Chromium, since the page tests read the canvas
    stet prove

It's written in Stet, whose pages are experimental. It has only been tried in Chromium.

## How to use it

A coach suggests eight things to try. The ⓘ button lists them and the keys, and explains the physics.
Places here are in the scene's pixels, with the spout at (500, 150).

- **Click or drag the lever** to open the faucet.
- **Drag the comb** to and fro on the sleeve to charge it. Near the spout it bends the stream, far
  enough to fill a glass. Beside the break it scatters the drops. If it gets wet, use the towel.
  A click on the wall brings the comb there, but a dry one has to be dragged to cross the stream.
- **Rub on sleeve** charges it for you, and puts it back. If its middle was further right than
  x = 350, it's left where it starts out, at (210, 425). It crosses the stream over the faucet, or
  along the sink if it's in front of a glass that's under the spout.
- **Drag a glass** along the sink, or use its slider. A press on a glass takes it, unless the comb
  covers that spot.
- **Click the spout** in rhythm to set the beads' spacing. A spoon then keeps your beat.
- **Choose Strobe** to hold the beads still, or mistime its flashes to make them climb. The picture
  is held between flashes, so the screen doesn't blink.
- **Choose Damp day** to see why it never worked at home.
- **Pause** stops the water and shows it sharply, in any view. The comb still moves, gets wet and
  dries, and the glasses still slide.
- **Count afresh,** or the key C, makes the books begin again.
- **The loupe** follows the break. It and its ring are put away while the picture has no water in
  the air, and under "Naked eye".
- **The controls stay put.** In a window that's at least 320 pixels wide, none moves because the comb,
  the coach's words or a reading has changed. Choosing a view, and starting or ending a challenge, can
  move them.

## The glasses

- **They slide** between x = 250 and 700, stop 100 apart and never pass. Blue starts at 368, and
  amber at 650.
- **Water gets in only over the rim.** What's already below the rims when a glass is slid across it
  falls behind that glass. A drop that's inside goes along, and so does a piece of thread that's
  wholly inside. A thread that's only partly in stays where it is.
- **A wall belongs to its glass.** A stream that falls straight down onto one all goes into that glass,
  and into blue if both walls are there.
- **The comb passes in front of both and stays dry.** Water inside a glass leaves it dry, even while
  that water is still falling. It also stays dry while that glass runs over.
- **A drop counts as it lands,** even in a full glass. Water that lands as a thread raises the level
  but neither count, down to the last of that thread.
- **Emptying** a glass, by "Empty it" or by starting a challenge, clears all three. It also tips out
  any drop that's inside, and any loose piece of thread that's wholly inside. That water is drained,
  and raises no count. A drop is inside once its middle is below the rim.
- **A full glass runs over** until one second of the water's time after its last spill, and then
  stands full to the brim.
- **The level** is rounded down, but any water reads at least 1%.

## The books

- **The landed water** is split into blue + amber + drained. Drained is whatever missed, ran over,
  stuck to the comb or was emptied out.
- **Counting afresh** makes "Since the start" and "Landed" begin again, and the first then reads
  "Since the fresh count". It works at once, in any view, during a pause or a challenge, and as often
  as you like. It changes nothing else, not even "Last pinch".
- **What had landed drops out for good,** along with its charge. So water that's already in a glass
  doesn't belong to a fresh count, and isn't counted as drained when it's emptied out. Until then, the
  books can show less for that glass than it holds. New water that runs over a full glass is drained.
- **Falling water belongs to a fresh count,** along with its charge, and is counted as it lands. So
  with the faucet open, the count starts at N = 0 + N and not at 0 = 0 + 0.

## The coach

- **Charging again.** Before bending, scattering or filling, and during a challenge, it asks for a
  comb that reads under 100% to be charged again. Its advice about a pause, a wet comb, a shut faucet
  and a damp day comes first, in that order.
- **Bending** counts once a large drop is 60 pixels to either side of the spout, with a beat or
  without. The sign stands closer while there's a beat. A large drop has a radius of over 6 pixels.
  In a stream's first four seconds it takes two such drops, since the one at its tip flies far wider
  than the rest.
- **Scattering** has two signs. "Back away first" stays until the comb has been well to the left of
  the stream for two seconds of the water's time, and "Now down here" then points beside the break. It
  counts once five large drops that broke off close to the comb are in the air. With no beat, they
  also have to span 100 pixels from left to right.
- **Water that a glass has carried aside** counts toward neither bending nor scattering, however short
  the slide. Water in a glass that hasn't moved counts as any other does.
- **Filling** takes either glass, and its sign follows the blue one. If water lands in a glass that's
  less than 130 from the spout's line, that glass doesn't count until it's emptied. While this lesson
  is next, the coach then says "Too close to the spout", after all its other warnings.

## The challenges

They start from the panel at any time, one at a time, and the coach offers them after its lessons.

| Challenge | Won when | The coach asks for a glass to be emptied when |
|-|-|-|
| Little ones only | One glass has at least 20 little drops and no large one. | It has a large drop, unless the other glass has more little ones. |
| Sort them | One has at least 20 little and no large, and the other at least 20 large and no little. | It has both sizes. If both have only the same size, it names the one with fewer. |
| Both sides | Each has at least 10 large. The glasses are locked at 440 and 560 until it ends. | Never. |

- **Starting** or restarting one empties both glasses and starts its clock. The faucet, comb, beat
  and view stay as they are.
- **The coach** shows the goal, a hint and the counts in place of its lesson, that lesson's sign and
  "Too close to the spout". Its other warnings come first, and lessons met along the way still count.
- **A slow beat** makes few little drops, or none. During "Little ones only" or "Sort them", while the
  spoon keeps 3.1 taps a second or slower, the coach says "Tap a little faster" in place of the goal,
  the hint and "A wrong drop!". That comes after its other warnings, and stops neither the clock nor
  a win.
- **The clock** goes by the water's time, and emptying a glass doesn't reset it. It's shown in whole
  tenths of a second.
- **A win** ends it at the moment that the last drop lands. The panel keeps each one's best time
  until a reload. "Give up" ends it with no time.

## The rules

Each rule says which part of it is proved, and which is only tested. A thread is a stack of thin
slices, and the water moves in ticks, 500 to each second of its own time.

Three things are only tested throughout:

- **The page.** That the controls call these rules, and that the picture, the panel and the coach show
  what they say.
- **The motion.** How the water falls, ripples, bends and scatters, and when the loupe is put away.
- **Which water is in a glass.** The proofs go by a mark on each drop and slice. It's only tested that
  the mark is kept up to date, is handed on when pieces form or merge, and is read correctly. On a
  thread, it's right to within two slices.

### The water

| Rule | Proved | Only tested |
|-|-|-|
| A pinch loses nothing | The two pieces hold exactly the water and charge that the thread did, and "Last pinch" records them. They share the neck's equally, to within a unit. Every unit from the faucet is in the air or has landed. | That the faucet pours at the right rate. |
| The stream breaks only where it's thinnest | A thread pinches only at its thinnest slice, and only once that's thin enough to snap. Such a neck does break when it's checked, unless it's an end or ties with another. Neither the comb nor a sliding glass cuts a thread. | That every thread is checked as it falls, and that a thin tip can't hide a neck. That only the sink and the glasses take water from its end, and that no slice turns inside out. |
| A piece that has broken off keeps its charge | Only the thread that hangs from the faucet trades charge with the pipes, and a piece that has let go never hangs again. Moving, being pulled and bouncing change no piece's charge. Drops that merge add theirs up. | That the hanging thread gets the right amount, and that a merge leaves the other drops alone. |

### The comb

| Rule | Proved | Only tested |
|-|-|-|
| Water that touches the comb wets it | A comb that overlaps any water outside the glasses is wet, whichever of them moved. It can't jump over such water, however fast it goes. | That it stays dry after a near miss, or in front of a glass, even one that's running over. That drops stick, and that none is removed before it can touch. A drop's size and a slice's place. |
| A wet comb loses its pull | A wet comb has no charge and no pull, and draws no charge into the water, however it's rubbed. Drying doesn't bring the charge back. | That a dry, charged comb does pull, and that the water feels just that pull. |
| The comb keeps real time | Its clock doesn't drift, as long as no frame takes over 50 milliseconds. The air dries it as much in two short frames as in one long one. | That a soaked comb takes 15 seconds to dry, at five frame rates and on the page. |
| "Rub on sleeve" doesn't leave the comb by the stream | Its route never ends further right than x = 350. For a dry comb that isn't already on its way somewhere, the route ends where the comb was, or at (210, 425) if it was further right than that. | That the comb follows the route, and that it stays dry from beside a straight stream or from in front of a glass that's catching one. It doesn't always from elsewhere: see Limits. |

### The coach

| Rule | Proved | Only tested |
|-|-|-|
| The coach sends only a full comb to the stream | Until the comb reads 100%, the coach gives no advice on bending, scattering, filling or a challenge, and no sign by the stream. It says "Charge the comb again" only then, and after its other warnings. The comb reads 0% only when it has no charge. | That a comb that reads 100% really is full, and that a lesson stays done. |
| Following the coach's signs keeps the comb dry | Nothing. | Going from sign to sign finishes bending and scattering with a dry comb. That's tried at three flows, three beats and four paces, and at one pace for four flows at every beat. At 60% untapped, the middle four fifths of the large drops then fan out over at least 100 pixels. |
| Water that a glass has carried aside never finishes bending or scattering | A slide marks every drop that it moves. A thread's mark is handed on as it pinches or becomes a drop, and a drop's as it merges. Bending needs an unmarked drop that's 60 pixels out, and scattering needs five unmarked drops. | That a slide marks a thread that it moves, and that nothing clears a mark. That a marked drop adds nothing to the count or the width of the others. |
| A glass that's too close doesn't count | A glass is too close once it gets water between x = 370 and 630. Emptying clears that, and sliding doesn't. The coach warns of it just when filling is next, with no challenge and no other warning. | That the lesson waits for a full glass that isn't too close. |
| The coach gives no hint for little drops at a slow beat | During "Little ones only" or "Sort them", it gives a warning and not the hint while the beat is 3.1 taps a second or slower. It says "Tap a little faster" just then, once no other warning applies. | That following the hint wins both within 7 seconds at every quicker beat, with the faucet at 60%. |

### The glasses and the challenges

| Rule | Proved | Only tested |
|-|-|-|
| Water gets in only over the rim | Water is marked as in a glass only if it came down on or between that glass's walls. A slide, however far, scoops up no drop. | That only such water lands in a glass, and that a comb can't pull a drop back out through a wall. |
| With the glasses standing still, a straight stream all goes to one place | Where water is marked as going depends only on where it passes the rims. On or between a glass's walls it's that glass, and on both glasses' walls it's blue. | That all of a straight stream passes at the same place, whatever the size of its drops. |
| Sliding a glass changes nothing that it holds | The levels, the counts, the drained water and the amount in the air all stay the same. The glasses stay from 250 to 700, at least 100 apart and in order. | That what's inside goes along. |
| No drop is counted twice | As water lands, the counts rise by no more than the number of drops that leave the air. | That each drop is counted, at the right size, and that a thread isn't. |
| An emptied glass never counts a drop that was inside it | After "Empty it" or the start of a challenge, that glass has no water, no counts and no drop inside. "Empty it" also tips out any loose thread that's wholly inside, and leaves other drops, the other glass and the comb alone. | That starting a challenge tips out such a thread too, and that a thread that's partly inside falls on. |
| A glass runs over for a second after a spill | A glass keeps all that fits, and spills the rest. It runs over only while it's full, and stops one second after its last spill, or when it's emptied. It reads 100% only when it's full, and 0% only when it's empty. | That a spill is noted at the right time, and that there's no break between drops. |
| A challenge is timed fairly | Starting one empties both glasses, and it ends as soon as it's won. Its time runs from start to win, and the best is the shortest so far. Giving up changes no time. "Both sides" keeps the glasses at 440 and 560. If wrong drops rule out a win, a glass is picked to be emptied. | Which counts win, and that a real stream can get them. That the clock goes by the water's time in every view. |

### The books

| Rule | Proved | Only tested |
|-|-|-|
| Every unit that has landed is in blue, in amber or drained | The three add up to the landed water at all times, even while the strobe holds the picture. Emptying drains just what the glass held and what's tipped out. During a pause, the picture is of the water as it is. | That water goes to the glass that it fell into. |
| Counting afresh changes only the books | It leaves the water, faucet, glasses, comb, clock, best times, view and lessons exactly as they were. | That they then go on as if it had never been pressed. |
| A fresh count adds up | It starts with nothing landed, and with every figure at 0 if nothing is falling. From then on, it counts as landed just what has landed since. Its sums add up, no figure is negative, and no glass is said to have more than it holds. Until the first one, nothing is left out. | How the newer water is split between blue, amber and drained. That the books never go back to an older picture, which the proof takes as given. |

### What the proofs take for granted

They don't rule out a panic, as from an overflow or a bad index, which is checked at run time. They
assume that the page's state behaves as Stet's model of it says. They allow for rounding, and have
limits that are far beyond anything seen in play:

- An overlap has to be a thousandth of a pixel deep, within 10,000 pixels of the scene's corner, and
  with water whose radius is at most 1,000.
- A slice's radius fits its water to a thousandth of a unit, if it's 0.01 to 1,000 pixels high and
  holds up to a billion units.
- A route's end may be a hundredth of a pixel past 350.
- The comb's clock is right to about half a millisecond, for its first 30 years.

### How the motion and the page are tested

Ripples grow within 6% of the rate that the theory of slender jets gives, at three wavelengths. A
tapped stream repeats itself with each tap, and the strobe holds it still. At a middling beat, a tap
makes one large drop and a little one, but at a slow beat both can be large. Page tests use the mouse,
fingers and keys, and read back the figures and the canvas's pixels. They check that no control moves,
and that the coach's words fit, through every lesson and warning at twelve widths. That's in one font,
and a narrower window stands in for a scroll bar.

## Limits

- Any touch wets the comb, even a speck's, and specks are a matter of chance. A comb that's held
  closer than the signs, or that doesn't back away when it's told to, can get wet.
- Drops that are already flying toward a charged comb can catch it on its way to the sleeve. From the
  signs, that often happens with a quick beat or a thin stream, unless the charge has mostly gone.
  It has also happened from the right of the stream.
- A full comb isn't always safe at x = 350. Below the rims, a thin stream can wet it there.
- The signs are for a comb on the left of the stream. Dragging one straight to a sign from the right
  soaks it, and "Back away first" stays up while it's there. "Rub on sleeve" brings it across.
- For some seconds after the comb loses its charge, the stream is still slightly bent, and can miss a
  wall that's right under the spout.
- At a few mixes of flow, beat and comb, the strobe's beads waver by up to about 5 pixels.
- The fan is only about 50 pixels wide at full flow. Some beats make every drop so alike that they
  stay in one curving file, which still counts as scattering.
- The books go by the picture, so under the strobe they can be one flash behind a glass's reading. A
  fresh count begins at the flash that's showing.
- In a narrow panel, the coach's longest titles run under its progress beads.

## Where it isn't true to life

- Gravity is weak, and drops push each other less along the fall than across it, so that a long
  fall fits in the picture. "Naked eye" is six times slow motion, and not a real speed.
- The spoon silences the pipe's own tremor, and dry air leaks no charge. Both keep the strobe steady.
- A thread slips through the comb's teeth unbroken. Water passes in front of the arm and the towel,
  and a thread doesn't collide with drops or with the side of a glass. It can leave through the
  side, but never gets in that way.
- A glass slides without sloshing, and runs over just as hard for a speck as for a stream.
- For touching the comb, a drop or a slice counts as the square around it. So one can wet a corner
  of the comb from a few pixels away.

## The code

Everything is in site/src.

| Part | Files |
|-|-|
| The water | `load` counts units, `thread` has the pinch, `motion` has surface tension, `drop` has collisions and repulsion, and `stream` keeps the books |
| The kitchen | `faucet`, `comb`, `glass`, `challenges` and `layout`, which `kitchen` puts together |
| Playing and watching | `hand`, `lever`, `rhythm`, `stopwatch`, `camera`, `loupe`, `meter`, `lessons`, `lens` and `outline` |
| The page's state and input | `bench`, `pointers` and `keys` |
| Views | `app`, `stage`, `panel`, `coach`, `books`, `cheers` and `help`, with the drawing in paint/ |

The first three parts have no vars or views. The page uses Stet's look, icons, dialog, shortcuts
and toasts. It leaves out extra/data_table, since the books are five equations with nothing to sort
or filter, and extra/zoomable, since a drag carries the comb and the loupe follows the break by
itself. It leaves out widgets/range_slider too, since each glass has its own slider beside its own
reading, and the two have to stay 100 apart.
