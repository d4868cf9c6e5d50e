// How water gets into the glasses, goes along with them and is emptied out.
import ./challenges { Challenge }
import ./comb { Comb }
import ./drop { Drop }
import ./faucet { Beat, Percent }
import ./glass { Glasses, Place, Tint }
import ./kitchen { Kitchen, arranged, soak_comb, ticks_per_push, with_comb }
import ./layout
import ./load { Load }
import ./setups {
  drop_water, from_the_top, hold, lone_drop, lone_thread, opened, running, settling_ticks,
  stand_glasses, tease, teased,
}
import ./stream
import ./vector { Vector }

test "a straight stream misses the glass, and a bent one fills it to the brim and no further" {
  expect running(55).glasses.blue.water == 0
  var kitchen = teased(375.0, 220.0)
  expect 0 < kitchen.glasses.blue.percent_full() < 100
  kitchen.flow(5 * settling_ticks)
  expect kitchen.glasses.blue.water == glass.capacity
  kitchen.empty_glass(:blue)
  expect kitchen.glasses.blue.water == 0
}

test "no drop gets into the glass through its side" {
  var kitchen = teased(each(330.0, 345.0, 360.0), each(220.0, 430.0))
  kitchen.faucet.beat = none
  inside = kitchen.glasses.blue.area().grown(0.0, -4.0)
  for _ in 0..1500 {
    before = copy kitchen.stream.drops
    kitchen.flow(ticks_per_push)
    for drop in kitchen.stream.drops.filter(drop => inside.has(drop.at)) {
      was = before.min_by(other => other.at.distance_to(drop.at)) else panic("it came from nowhere")
      expect inside.left <= was.at.x <= inside.right
    }
  }
}

test "a drop bounces off either side of the glass, and one from above falls to its bottom" {
  (x, speed, caught) = each((290.0, 100.0, 0), (446.0, -100.0, 0), (368.0, 0.0, drop_water))
  var kitchen = lone_drop(layout.comb_rest, Vector { x, y: 720.0 }, Vector { x: speed, y: 100.0 })
  kitchen.flow(450)
  expect kitchen.stream.drops.size == 1
  kitchen.flow(450)
  expect kitchen.stream.drops.is_empty() and kitchen.glasses.blue.water == caught
}

test "a drop lands in the glass that it's over, and otherwise drains away" {
  (x, split) =
    each((368.0, (drop_water, 0, 0)), (650.0, (0, drop_water, 0)), (500.0, (0, 0, drop_water)))
  var kitchen = lone_drop(layout.comb_rest, Vector { x, y: 720.0 }, Vector { y: 200.0 })
  kitchen.flow(500)
  expect (kitchen.glasses.blue.water, kitchen.glasses.amber.water, kitchen.glasses.drained) == split
}

test "water that lands as a thread raises the level but neither count, down to the last of it" {
  slices = each(24, 30, 40)
  var kitchen = lone_thread(368.0, slices)
  kitchen.flow(1000)
  blue = kitchen.glasses.blue
  expect kitchen.stream.pinches == 0 and blue.water == 3393 * slices
  expect blue.little == 0 and blue.large == 0
}

test "a short piece that rounds off before it lands counts as one drop" {
  var kitchen = lone_thread(368.0, 10)
  kitchen.flow(1000)
  expect (kitchen.glasses.blue.water, kitchen.glasses.blue.large) == (33_930, 1)
}

// One drop that has just fallen past the rims, and is at about y = 780.
fn sunken_drop(x: F64, comb_at: Vector = layout.comb_rest) -> Kitchen {
  var kitchen = lone_drop(comb_at, Vector { x, y: 700.0 }, Vector { y: 200.0 })
  while kitchen.stream.drops[0].at.y < 780.0 { kitchen.flow(1) }
  kitchen
}

fn slide_by_steps(edit kitchen: Kitchen, tint: Tint, to: Place, step: Int) {
  while kitchen.glasses.get(tint).place != to {
    from: Int = kitchen.glasses.get(tint).place
    kitchen.slide_glass(tint, from + (to - from).clamp(-step, step))
  }
}

test "a glass that's slid across a drop below the rims never gets it, slowly or in one jump" {
  var kitchen = sunken_drop(500.0)
  slide_by_steps(edit kitchen, each(:blue, :amber), 500, each(1, 500))
  kitchen.flow(500)
  expect kitchen.glasses.blue.water == 0 and kitchen.glasses.amber.water == 0
  expect kitchen.glasses.drained == drop_water
}

test "the last drop falls behind a half-full glass that's slid across it, and drains" {
  var kitchen = Kitchen(60)
  kitchen.slide_glass(:blue, 500)
  while kitchen.glasses.blue.percent_full() < 50 { kitchen.flow(1) }
  kitchen.slide_glass(:blue, 368)
  kitchen.faucet.opening = 0
  while not kitchen.stream.threads.is_empty() or from_the_top(kitchen)[0].at.y < 780.0 {
    kitchen.flow(1)
  }

  last = from_the_top(kitchen)[0]
  expect last.at.distance_to(Vector { x: 500.0, y: 780.0 }) < 1.0
  (before, falling) = (copy kitchen.glasses, kitchen.stream.falling().water)
  slide_by_steps(edit kitchen, :blue, 500, each(1, 500))

  // It goes on past the level of the water.
  kitchen.flow(75)
  expect from_the_top(kitchen)[0].at.y > kitchen.glasses.blue.surface() + 20.0
  kitchen.flow(500)
  blue = kitchen.glasses.blue
  expect (blue.water, blue.little, blue.large)
    == (before.blue.water, before.blue.little, before.blue.large)
  expect kitchen.stream.drops.is_empty() and kitchen.glasses.drained == before.drained + falling
}

test "a drop that's inside a glass goes along with it, and lands in it once" {
  var kitchen = sunken_drop(368.0)
  slide_by_steps(edit kitchen, :blue, 268, each(1, 500))
  expect kitchen.stream.drops.map(drop => drop.at.x) == [268.0]
  kitchen.flow(500)
  blue = kitchen.glasses.blue
  expect (blue.water, blue.little, blue.large, kitchen.glasses.drained) == (drop_water, 0, 1, 0)
}

test "to the tick, a drop goes by where the glass stood as it passed the rim" {
  (from, to) = each((368, 500), (500, 368))
  var kitchen = lone_drop(layout.comb_rest, Vector { x: 500.0, y: 725.0 }, Vector { y: 200.0 })
  kitchen.slide_glass(:blue, from)
  kitchen.flow(each(0..16))
  stood_at = if kitchen.stream.drops[0].at.y > 728.0 { from } else { to }
  kitchen.slide_glass(:blue, to)
  kitchen.flow(500)
  expect kitchen.glasses.blue.large == if stood_at == 500 { 1 } else { 0 }
}

test "a drop that's behind a glass can't get in by merging with one that's inside" {
  drops = [368.0, 500.0].map(x => Drop {
    load: Load { water: drop_water },
    at: Vector { x, y: 727.0 },
    velocity: Vector { y: 200.0 },
  })

  var kitchen = arranged(water: stream.holding(drops))
  kitchen.flow(100)
  kitchen.slide_glass(:blue, 500)
  expect kitchen.stream.drops[0].at == kitchen.stream.drops[1].at
  kitchen.flow(500)
  expect kitchen.glasses.blue.water == drop_water and kitchen.glasses.drained == drop_water
}

test "a glass that's slid across a thread gets just the part that was still above its rim" {
  var kitchen = lone_thread(500.0, 40)
  kitchen.flow(100)
  piece = copy kitchen.stream.threads[0]
  kitchen.slide_glass(:blue, 500)
  expect kitchen.stream.threads.map(thread => thread.slices) == [piece.slices]
  above = List
    .filled_by(piece.slices.size, slice => slice)
    .filter(slice => piece.joints[slice + 1].at.y <= 728.0)
    .sum(slice => Int(piece.slices[slice].water))
  kitchen.flow(1000)
  expect 0 < above < piece.load().water

  // As the piece shortens, the slices at the rim are joined to the ones that are behind the glass.
  expect above - 2 * 3393 <= kitchen.glasses.blue.water <= above
}

test "a piece of thread goes along with a glass if it's wholly inside, and otherwise stays put" {
  (ticks, x, caught) = each((40, 368.0, 0), (130, 268.0, 24 * 3393))
  var kitchen = lone_thread(368.0, 24)
  kitchen.flow(ticks)
  kitchen.slide_glass(:blue, 268)
  expect kitchen.stream.threads.size == 1
  expect kitchen.stream.threads[0].joints.all(joint => joint.at.x == x)
  kitchen.flow(1000)
  expect kitchen.glasses.blue.water == caught
}

test "the comb stays dry in front of a glass, as water falls in it or is carried past" {
  in_front = Vector { x: 368.0, y: 790.0 }
  var kitchen = sunken_drop(368.0, in_front)
  kitchen.slide_glass(:blue, 550)
  kitchen.slide_glass(:blue, 368)
  hold(edit kitchen, 200.0, 790.0)
  hold(edit kitchen, in_front.x, in_front.y)
  kitchen.flow(500)
  expect not kitchen.comb.is_wet() and kitchen.glasses.blue.large == 1
}

test "a full comb stays dry in front of a glass that's running over" {
  var kitchen = Kitchen(0)
  tease(edit kitchen, 500.0, 790.0)
  kitchen.slide_glass(:blue, 500)
  kitchen.faucet.opening = 60
  kitchen.flow(4 * settling_ticks)
  expect kitchen.glasses.blue.is_running_over(kitchen.ticks)
    and kitchen.comb.percent_charged() == 100
}

test "a thread wets the comb as soon as the glass that was between them is slid away" {
  var kitchen = with_comb(lone_thread(368.0, 40), Comb(Vector { x: 368.0, y: 790.0 }))
  kitchen.flow(110)
  expect not kitchen.comb.is_wet()
  kitchen.slide_glass(:blue, 250)
  expect kitchen.comb.is_wet()
}

test "a glass under the spout gets every unit of a burst, however much of it is still thread" {
  var kitchen = Kitchen(each(5, 60, 100))
  kitchen.faucet.beat = each(none, some(14), some(30))
  kitchen.slide_glass(:blue, 500)
  kitchen.flow(each(200, 700, 1200, 2500))
  kitchen.faucet.opening = 0
  kitchen.flow(settling_ticks)
  blue = kitchen.glasses.blue
  expect blue.water == kitchen.stream.water_poured and kitchen.glasses.drained == 0
  expect blue.little + blue.large <= kitchen.stream.pinches + 1
}

test "no part of a long, fast thread goes through the bottom of a glass" {
  var kitchen = lone_thread(368.0, each(50, 60, 80, 100))
  kitchen.flow(1500)
  expect kitchen.glasses.blue.water == kitchen.stream.water_poured
}

test "emptying a glass tips out the drop that's inside it, and so does starting a challenge" {
  (tint, x) = each((Tint.blue, 368.0), (Tint.amber, 650.0))
  var kitchen = sunken_drop(x)
  match each(none, some(Challenge.sort), some(Challenge.both_sides)) {
    none => kitchen.empty_glass(tint)
    some(challenge) => kitchen.start(challenge)
  }

  expect kitchen.stream.drops.is_empty() and kitchen.glasses.drained == drop_water
  kitchen.flow(500)
  tumbler = kitchen.glasses.get(tint)
  expect (tumbler.water, tumbler.little, tumbler.large) == (0, 0, 0)
}

test "to the tick, a drop is tipped out once it has passed the rim" {
  var kitchen = lone_drop(layout.comb_rest, Vector { x: 368.0, y: 725.0 }, Vector { y: 200.0 })
  kitchen.flow(each(0..16))
  was_inside = kitchen.stream.drops[0].at.y > 728.0
  kitchen.empty_glass(:blue)
  kitchen.flow(500)
  expect (kitchen.glasses.blue.large, kitchen.glasses.drained)
    == if was_inside { (0, drop_water) } else { (1, 0) }
}

test "emptying a glass leaves a drop that's behind it, or in the other one" {
  var kitchen = sunken_drop(each(500.0, 650.0))
  kitchen.slide_glass(:blue, 500)
  before = copy kitchen
  kitchen.empty_glass(:blue)
  expect kitchen.stream == before.stream and kitchen.glasses == before.glasses
}

test "a piece of thread is tipped out if it's wholly inside, and otherwise falls on" {
  (ticks, caught) = each((40, 24 * 3393), (130, 0))
  var kitchen = lone_thread(368.0, 24)
  kitchen.flow(ticks)
  expect kitchen.stream.threads.size == 1
  if each(false, true) { kitchen.start(:sort) } else { kitchen.empty_glass(:blue) }
  expect kitchen.glasses.drained == 24 * 3393 - caught
  kitchen.flow(1000)
  blue = kitchen.glasses.blue
  expect (blue.water, blue.little, blue.large) == (caught, 0, 0)
}

test "a full glass runs over with no break between drops, and stops a second after the last" {
  var kitchen = Kitchen(100)
  kitchen.slide_glass(:amber, 500)
  while not kitchen.glasses.amber.is_full() { kitchen.flow(1) }
  kitchen.faucet.opening = each(5, 60)
  kitchen.faucet.beat = each(none, some(30))
  for _ in 0..10_000 {
    expect kitchen.glasses.amber.is_running_over(kitchen.ticks)
    kitchen.flow(1)
  }

  kitchen.faucet.opening = 0
  while kitchen.stream.falling().water > 0 { kitchen.flow(1) }
  kitchen.flow(498)
  expect kitchen.glasses.amber.is_running_over(kitchen.ticks)
  kitchen.flow(1)
  expect kitchen.glasses.amber.is_full()
    and not kitchen.glasses.amber.is_running_over(kitchen.ticks)
}

test "at any flow and beat, a straight stream all goes to one place, however close a wall is" (
  opening: Percent,
  beat: Beat?,
  was_bent: Bool,
) {
  set_time_limit(120s)
  var ready = opened(opening, beat)
  if was_bent {
    tease(edit ready, 340.0, 220.0)
    ready.flow(1000)
    soak_comb(edit ready)
  }

  ready.flow(settling_ticks)
  stands: List<(Place, Place, Tint?)> = [
    (449, 551, none),
    (449, 550, :amber),
    (450, 550, :blue),
    (550, 650, :blue),
    (551, 651, none),
    (350, 450, :amber),
  ]

  for (blue, amber, catcher) in stands {
    var kitchen = copy ready
    stand_glasses(edit kitchen, blue, amber)

    // What was already below the rims has landed by then.
    kitchen.flow(500)
    kitchen.start(:sort)
    before = copy kitchen.stream.landed.water
    kitchen.flow(1500)
    landed = kitchen.stream.landed.water - before
    for tint in Tint.all {
      expect kitchen.glasses.get(tint).water == if tint == catcher { landed } else { 0 }
    }
  }
}

type Inset = Int where 0 <= it <= 50

test "a drop that has got into a glass can't be pulled out through its wall" (
  inset: Inset,
  charge: u8,
) {
  (tint, toward) = (each(Tint.blue, Tint.amber), each(-1, 1))
  for gap in [0, inset] {
    falling = Drop {
      load: Load { water: 2000, charge },
      at: Vector { x: 500.0, y: 729.0 },
      velocity: Vector { y: 200.0 },
    }

    var glasses = Glasses(), held = Comb(Vector { x: F64(500 + 150 * toward), y: 790.0 })
    glasses.slide(tint, 500 - toward * (50 - gap))
    held.rub_on_wool(1000, :dry)
    var kitchen = arranged(water: stream.holding([falling]), held: held, glasses: glasses)
    kitchen.flow(500)
    expect kitchen.glasses.get(tint).water == 2000
  }
}
