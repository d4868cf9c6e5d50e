# Teasing a Thread of Water

A kitchen experiment in a web page. Bend a thin stream with a charged comb, and watch it bead, break
and scatter into drops that repel each other. The beading isn't scripted: surface tension acts on a
stack of thin slices of water, and the ripples, necks and little drops come from that.

    stet run --watch    # serves it at http://127.0.0.1:8080
    stet test           # needs Chromium, since the page tests read the canvas
    stet prove

It's written in Stet, whose pages are experimental. It has only been tried in Chromium.

## How to use it

A coach suggests eight things to try, and the ⓘ button explains the physics and lists the keys.

- **Click or drag the lever** to open the faucet.
- **Drag the comb** to and fro on the sleeve to charge it. Near the spout it bends the stream, far
  enough to fill the glass. Beside the break it scatters the drops. If it gets wet, use the towel.
- **Click the spout** in rhythm to set the beads' spacing. A spoon then keeps your beat.
- **Choose Strobe** to hold the beads still, or mistime its flashes to make them climb. The picture
  is held between flashes, so the screen doesn't blink.
- **Choose Damp day** to see why it never worked at home.

## The rules

| Rule | Proved | Only tested |
|-|-|-|
| A pinch loses nothing | The two pieces hold exactly the whole units of water and charge that the thread did, and the upper one gains just half of the neck's water. Every unit that has come from the faucet is in a thread, is in a drop or has landed. | That the panel shows those sums. |
| The stream breaks only where it's thinnest | A thread pinches only at a slice that's thin enough to snap, when no slice of that thread is thinner. A slice between its ends that's thin enough, and thinner than all the rest, does break at the next check. There are never more pieces than the faucet's starts and the pinches account for. | That a slice's radius is worked out rightly, and that the comb doesn't cut the thread. |
| A wet comb loses its pull | A wet comb has no charge, draws none into the water and gives it no pull, however it's rubbed. Drying doesn't bring the charge back. | That touching water wets it, and that a dry, charged comb does pull. |

It's also proved that the glass never holds more than fits, or more than has landed. The proofs
assume that the page's vars behave as Stet's model of them says.

All the motion and the picture are only tested. Ripples grow within 6% of the rate that the theory of
slender jets gives, at three wavelengths. A tapped stream makes one large drop for each tap, with a
little one between at a middling beat, and the strobe holds it still. Page tests use the mouse,
fingers and keys, and read back the figures and the canvas's pixels.

## Where it isn't true to life

- Gravity is weak, and drops push each other less along the fall than across it, so that a long
  fall fits in the picture. "Naked eye" is six times slow motion, and not a real speed.
- The spoon silences the pipe's own tremor, and dry air leaks no charge. Both keep the strobe steady.
- A thread slips through the comb's teeth unbroken. Water passes in front of the arm and the towel,
  and a drop doesn't collide with a thread.

## The code

Everything is in site/src.

| Part | Files |
|-|-|
| The water | `load` counts units, `thread` has the pinch, `motion` has surface tension, `drop` has collisions and repulsion, and `stream` keeps the books |
| The kitchen | `faucet`, `comb`, `glass` and `layout`, which `kitchen` puts together |
| Playing and watching | `hand`, `lever`, `rhythm`, `camera`, `loupe`, `lessons`, `lens` and `outline` |
| The page's state and input | `bench`, `pointers` and `keys` |
| Views | `app`, `stage`, `panel`, `coach`, `books` and `help`, with the drawing in paint/ |

The first three parts have no vars or views. The page uses Stet's look, icons, dialog and shortcuts.
It leaves out extra/data_table, since the books are four equations with nothing to sort or filter,
and extra/zoomable, since a drag carries the comb and the loupe follows the break by itself.
