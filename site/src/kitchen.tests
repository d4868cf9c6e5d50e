import ./drop { Drop }
import ./faucet { Beat }
import ./load { Load }
import ./setups {
  drop_water, from_the_top, hold, is_bead, lone_drop, lone_thread, opened, stand_glasses, tease,
  rub, running, settling_ticks, teased,
}
import ./thread { Thread }

// A kitchen whose faucet is shut, with these things in it. It's here, and not in setups.tests,
// since only this file may set a kitchen's parts directly.
pub fn arranged(
  water: Stream = Stream(),
  held: Comb = Comb(layout.comb_rest),
  glasses: Glasses = Glasses(),
) -> Kitchen {
  Kitchen { faucet: Faucet(0), stream: water, comb: held, glasses }
}

// The time between the two lowest large drops, in slices. A slow beat leaves room for middling
// drops too, so this goes by the largest that there is.
fn spacing(kitchen: Kitchen) -> F64 {
  drops = from_the_top(kitchen)
  most = drops.map(drop => drop.load.water).max() else 0
  large = drops.filter(drop => drop.load.water > most * 9 / 10)
  [.., upper, lower] = large[..] else panic("too few drops")
  speed = (upper.velocity.y + lower.velocity.y) / 2.0
  (lower.at.y - upper.at.y) / speed / faucet.slice_seconds
}

test "a shut faucet gives no water" { expect running(0).stream.water_poured == 0 }

test "at any opening, the stream breaks into drops well above the sink" {
  var kitchen = running(each(1, 25, 50, 75, 100))
  for _ in 0..20 {
    kitchen.flow(100)
    expect 250.0 < kitchen.stream.threads[0].bottom().at.y < 720.0
    expect kitchen.stream.drops.size >= 2
  }

  expect kitchen.stream.starts == 1
}

test "no neck of any thread is left to get much thinner than where it should snap" {
  var kitchen = running(each(5, 60, 100)), most_threads = 0
  for _ in 0..3000 {
    kitchen.flow(1)
    most_threads = max(most_threads, kitchen.stream.threads.size)
    expect kitchen.stream.threads.all(thread => thread.radius(thread.thinnest()) > 0.8)
  }

  expect most_threads >= 2
}

test "an untapped stream makes little drops as well as large ones" {
  var kitchen = running(55), little = 0, beads = 0
  for _ in 0..10 {
    kitchen.flow(1000)
    little += kitchen.stream.drops.count(drop => drop.radius() < 6.0)
    beads += kitchen.stream.drops.count(is_bead)
  }

  expect beads >= 40 and little >= beads / 3
}

test "a tapped stream has one little drop between each two large ones" {
  sizes = from_the_top(running(55, beat: 18)).map(is_bead)
  expect sizes.size >= 10
  expect every i in 1..sizes.size { sizes[i] != sizes[i - 1] }
}

test "the largest drops come one to a tap" {
  beat: Beat = each(14, 18, 22, 30)
  expect spacing(running(70, beat: beat)).is_near(F64(beat), 0.5)
}

test "one tap makes one ripple, and the faucet then goes quiet" {
  var tapped = Faucet(50), quiet = Faucet(50)
  tapped.tap()
  var shaken = 0
  for _ in 0..100 {
    if tapped.next_slice() != quiet.next_slice() { shaken += 1 }
  }

  expect 15 <= shaken <= 20
}

test "when the faucet is shut, all that it poured ends up in the sink" {
  var kitchen = running(each(1, 100))
  kitchen.faucet.opening = 0
  kitchen.flow(settling_ticks)
  expect kitchen.stream.threads.is_empty() and kitchen.stream.drops.is_empty()
  expect kitchen.stream.landed.water == kitchen.stream.water_poured > 0
}

test "a tapped stream looks the same after each beat" {
  beat: Beat = each(14, 19, 30)
  var kitchen = running(each(10, 55, 100), beat: beat)
  kitchen.flow(settling_ticks)
  before = from_the_top(kitchen)
  kitchen.flow(beat * ticks_per_slice)
  after = from_the_top(kitchen)
  expect after.size == before.size >= 4
  expect every i in 0..after.size { after[i].at.distance_to(before[i].at) < 0.5 }
}

// How far to the left of the spout the large drops are headed, at the level of the sink. It goes by
// the lowest one that's still clear of the glass.
fn deflection(kitchen: Kitchen) -> F64 {
  clear = from_the_top(kitchen).filter(drop => drop.at.y < layout.rim_level)
  lowest = clear.last_where(is_bead) else panic("there are no drops")
  lip.x - lowest.at.x - lowest.velocity.x / lowest.velocity.y * (layout.sink_level - lowest.at.y)
}

test "an uncharged comb leaves the stream straight" {
  var kitchen = running(55, beat: 18)
  hold(edit kitchen, 370.0, 230.0)
  kitchen.flow(settling_ticks)
  expect deflection(kitchen).abs() < 0.001 and kitchen.stream.charge_drawn == 0
}

test "a charged comb bends the stream, and bends it more from nearby" {
  near = deflection(teased(360.0, 230.0))
  far = deflection(teased(290.0, 230.0))
  expect near > 100.0 and 10.0 < far < near / 2.0
}

// How widely the large drops are spread as they near the sink, over ten seconds.
fn fan_width(edit kitchen: Kitchen) -> F64 {
  var places = List<F64>()
  for _ in 0..50 {
    kitchen.flow(100)
    low = kitchen.stream.drops.filter(drop => is_bead(drop) and 720.0 < drop.at.y < 780.0)
    places.extend(low.map(drop => drop.at.x))
  }

  places.sort()
  places[places.size * 9 / 10] - places[places.size / 10]
}

test "beside the break the comb fans the drops out, and near the spout it keeps them together" {
  var high = teased(340.0, 220.0), low = teased(340.0, 430.0)
  high.faucet.beat = none
  low.faucet.beat = none
  expect fan_width(edit high) < 45.0 and fan_width(edit low) > 80.0
  expect not high.comb.is_wet() and not low.comb.is_wet()
}

test "held on the other side, the comb bends the stream the other way" {
  var kitchen = running(0, beat: 18)
  tease(edit kitchen, 640.0, 230.0)
  kitchen.faucet.opening = 55
  kitchen.flow(settling_ticks)
  expect deflection(kitchen) < -100.0
}

test "a thread that has let go of the faucet keeps its charge, wherever the comb goes next" {
  var kitchen = teased(340.0, 220.0)
  kitchen.faucet.opening = 0

  // This goes by where the thread is, and not by what the stream says of it.
  while kitchen.stream.threads[0].top().at.y < lip.y { kitchen.flow(1) }
  (drawn, held) = (kitchen.stream.charge_drawn, kitchen.stream.threads[0].load().charge)
  expect held > 0
  hold(edit kitchen, each(100.0, 340.0), 300.0)
  kitchen.flow(ticks_per_push)
  expect kitchen.stream.threads[0].load().charge == held
  kitchen.flow(settling_ticks)
  expect kitchen.stream.charge_drawn == drawn and kitchen.stream.landed.charge == drawn
}

test "when the faucet is opened again, the new thread takes charge and the old one doesn't" {
  var kitchen = running(55)
  tease(edit kitchen, 100.0, 400.0)
  kitchen.faucet.opening = 0
  while kitchen.stream.threads[0].top().at.y < lip.y { kitchen.flow(1) }
  kitchen.faucet.opening = 55
  hold(edit kitchen, 360.0, 200.0)
  held = kitchen.stream.threads[0].load().charge
  kitchen.flow(2 * ticks_per_slice)
  [new, former, ..] = kitchen.stream.threads[..] else panic("there should be two")
  expect new.is_hanging and new.load().charge > 0
  expect not former.is_hanging and former.load().charge == held
}

test "a comb that touches the stream loses its pull, and doesn't cut the thread" {
  var kitchen = teased(360.0, 230.0)
  hold(edit kitchen, 480.0, 230.0)
  expect kitchen.comb.is_wet() and kitchen.comb.charge == 0
  kitchen.flow(2 * settling_ticks)
  expect kitchen.stream.threads[0].bottom().at.y > 300.0
  expect deflection(kitchen).abs() < 0.001 and kitchen.stream.falling().charge == 0
}

test "a stream that starts above the comb slips through its teeth, and beads below it" {
  var kitchen = running(0)
  hold(edit kitchen, 500.0, 230.0)
  kitchen.faucet.opening = 60
  kitchen.flow(settling_ticks)
  expect kitchen.comb.is_wet()
  expect kitchen.stream.threads[0].bottom().at.y > 300.0 and kitchen.stream.drops.size >= 2
}

test "a drop that falls on the comb wets it as soon as it touches, and sticks" {
  var kitchen =
    lone_drop(Vector { x: 500.0, y: 489.0 }, Vector { x: 500.0, y: 439.0 }, Vector { y: 200.0 })

  // The comb's top is at 470, and the drop falls 0.4 pixels in a tick.
  kitchen.flow(56)
  expect kitchen.comb.percent_charged() == 100
  kitchen.flow(1)
  expect kitchen.comb.is_wet() and kitchen.comb.charge == 0
  kitchen.flow(25)
  expect kitchen.stream.drops.is_empty() and kitchen.stream.landed.water == drop_water
  expect kitchen.glasses.drained == drop_water
}

test "a drop that grazes either end of the comb wets it, and one that just misses doesn't" {
  (aside, is_wet) = each((-88.5, false), (-87.5, true), (87.5, true), (88.5, false))
  var kitchen = lone_drop(
    Vector { x: 600.0, y: 489.0 },
    Vector { x: 600.0 + aside, y: 439.0 },
    Vector { y: 200.0 },
  )
  kitchen.flow(300)
  expect kitchen.comb.is_wet() == is_wet and kitchen.stream.drops.size == 1
}

test "a comb that's held among the drops below the break gets wet" {
  var kitchen = running(0)
  tease(edit kitchen, 500.0, 780.0)
  kitchen.faucet.opening = 25
  while not kitchen.comb.is_wet() and kitchen.ticks < 2 * settling_ticks { kitchen.flow(1) }
  expect kitchen.comb.is_wet()
  expect kitchen.stream.threads.all(thread => thread.bottom().at.y < 740.0)
}

test "beside charged water, a wet comb does just what an uncharged one does from far away" {
  var near = teased(340.0, 220.0)
  expect near.stream.drops.count(drop => drop.load.charge > 0) >= 5
  var far = Kitchen { ..near, comb: Comb(Vector { x: -5000.0 }) }
  near.comb.soak()
  near.flow(500)
  far.flow(500)
  expect near.stream == far.stream
}

test "the comb can't be flicked across the stream and stay dry" {
  var kitchen = running(55)
  hold(edit kitchen, each(200.0, 290.0, 380.0), 230.0)
  hold(edit kitchen, 700.0, 230.0)
  expect kitchen.comb.is_wet()
}

test "the comb can't be flicked up or down over a drop and stay dry" {
  (from, to) = each((489.0, 369.0), (379.0, 499.0))
  var kitchen = lone_drop(Vector { x: 500.0, y: from }, Vector { x: 500.0, y: 439.0 })
  kitchen.carry_comb(Vector { x: 500.0, y: to }, 16)
  expect kitchen.comb.at.y == to and kitchen.comb.is_wet() and kitchen.comb.charge == 0
  expect kitchen.stream.drops.is_empty()
}

test "on a slanting flick, a drop wets the comb if its corner clips it, and not if it passes by" {
  // The comb's upper right corner goes from (380, 381) to (460, 461).
  (x, y, is_wet) = each((427.0, 414.0, true), (429.0, 412.0, false))
  var kitchen = lone_drop(Vector { x: 300.0, y: 400.0 }, Vector { x, y })
  expect not kitchen.comb.touches(Vector { x, y }, 8.0)
  kitchen.carry_comb(Vector { x: 380.0, y: 480.0 }, 16)
  expect not kitchen.comb.touches(Vector { x, y }, 8.0) and kitchen.comb.is_wet() == is_wet
}

test "the sleeve doesn't dry the comb, and the towel doesn't charge it" {
  var kitchen = teased(480.0, 230.0)
  hold(edit kitchen, 200.0, 420.0)
  rub(edit kitchen, layout.sleeve)
  expect kitchen.comb.is_wet()
  rub(edit kitchen, layout.towel)
  expect not kitchen.comb.is_wet() and kitchen.comb.charge == 0
}

test "the kitchen's weather decides how much a rub gives, and how much the air takes" {
  (weather, rubbed, kept) = each((Weather.dry, 110_000, 110_000), (Weather.damp, 22_000, 21_267))
  var kitchen = Kitchen { faucet: Faucet(0), weather, comb: Comb(Vector { x: 80.0, y: 570.0 }) }
  kitchen.carry_comb(Vector { x: 180.0, y: 570.0 }, 0)
  expect kitchen.comb.charge == rubbed
  kitchen.carry_comb(Vector { x: 180.0, y: 570.0 }, 100)
  expect kitchen.comb.charge == kept
}

test "a slow rub charges the comb at 240 frames a second" {
  var kitchen = Kitchen { faucet: Faucet(0), comb: Comb(Vector { x: 80.0, y: 570.0 }) }
  for frame in 1..=250 {
    kitchen.carry_comb(Vector { x: 80.0 + 0.4 * F64(frame), y: 570.0 }, 4)
  }

  expect kitchen.comb.percent_charged() == 11
}

type Frames = Int where 1 <= it <= 1000

test "a stroke does as much to the comb in many frames as in one" (frames: Frames) {
  (level, is_wet) = each((570.0, false), (200.0, true))
  var held = Comb(Vector { x: 80.0, y: level })
  if is_wet { held.soak() }
  var quick = Kitchen { faucet: Faucet(0), comb: held }, slow = copy quick
  quick.carry_comb(Vector { x: 180.0, y: level }, 0)
  for frame in 1..=frames {
    slow.carry_comb(Vector { x: 80.0 + 100.0 * F64(frame) / F64(frames), y: level }, 0)
  }

  // Each frame may round by half a unit.
  expect quick.comb.charge > 0 or quick.comb.wetness < comb.soaked
  expect 2 * (slow.comb.charge - quick.comb.charge).abs() <= frames
  expect 2 * (slow.comb.wetness - quick.comb.wetness).abs() <= frames
}

test "a comb that rests on the sleeve gains nothing" {
  var kitchen = Kitchen(0)
  hold(edit kitchen, 120.0, 570.0)
  before = kitchen.comb.charge
  hold(edit kitchen, 120.0, 570.0)
  expect kitchen.comb.charge == before
}

test "a straight stream misses the glass, and a bent one fills it to the brim and no further" {
  expect running(55).glasses.blue.water == 0
  var kitchen = teased(375.0, 220.0)
  expect 0 < kitchen.glasses.blue.percent_full() < 100
  kitchen.flow(5 * settling_ticks)
  expect kitchen.glasses.blue.water == glass.capacity
  kitchen.empty_glass(:blue)
  expect kitchen.glasses.blue.water == 0
}

test "no drop gets into the glass through its side" {
  var kitchen = teased(each(330.0, 345.0, 360.0), each(220.0, 430.0))
  kitchen.faucet.beat = none
  inside = kitchen.glasses.blue.area().grown(0.0, -4.0)
  for _ in 0..1500 {
    before = copy kitchen.stream.drops
    kitchen.flow(ticks_per_push)
    for drop in kitchen.stream.drops.filter(drop => inside.has(drop.at)) {
      was = before.min_by(other => other.at.distance_to(drop.at)) else panic("it came from nowhere")
      expect inside.left <= was.at.x <= inside.right
    }
  }
}

test "a drop bounces off either side of the glass, and one from above falls to its bottom" {
  (x, speed, caught) = each((290.0, 100.0, 0), (446.0, -100.0, 0), (368.0, 0.0, drop_water))
  var kitchen = lone_drop(layout.comb_rest, Vector { x, y: 720.0 }, Vector { x: speed, y: 100.0 })
  kitchen.flow(450)
  expect kitchen.stream.drops.size == 1
  kitchen.flow(450)
  expect kitchen.stream.drops.is_empty() and kitchen.glasses.blue.water == caught
}

type Pixel = Int where 0 <= it <= 900

type Move =
  | open(Percent)
  | keep(Beat?)
  | tap
  | charge
  | dry
  | hold(Pixel, Pixel)
  | wait(u8)
  | slide(Tint, Place)
  | empty(Tint)
  | start(Challenge)

fn is_sound(thread: Thread) -> Bool {
  thread.joints.all(joint => joint.at.length() < 3000.0 and joint.velocity.length() < 1500.0)
    and thread.is_hanging == (thread.top().at.y < lip.y)
    and every slice in 0..thread.slices.size { 0.0 < thread.radius(slice) < 40.0 }
}

test "whatever is done to it, the water stays calm and accounted for" (moves: List<Move>) {
  var kitchen = Kitchen(55)
  for move in moves[..min(moves.size, 24)] {
    match move {
      :open(opening) => kitchen.faucet.opening = opening
      :keep(beat) => kitchen.faucet.beat = beat
      :tap => kitchen.faucet.tap()
      :charge => rub(edit kitchen, layout.sleeve)
      :dry => rub(edit kitchen, layout.towel)
      :hold(x, y) => hold(edit kitchen, F64(x), F64(y))
      :wait(ticks) => kitchen.flow(4 * Int(ticks))
      :slide(tint, place) => kitchen.slide_glass(tint, place)
      :empty(tint) => kitchen.empty_glass(tint)
      :start(challenge) => kitchen.start(challenge)
    }

    kitchen.flow(40)
    stream = kitchen.stream
    expect stream.falling().water + stream.landed.water == stream.water_poured
    Glasses { blue, amber, drained } = kitchen.glasses
    expect blue.water + amber.water + drained == stream.landed.water
    expect stream.threads.all(is_sound) and stream.drops.size < 150
    expect stream.drops.all(drop => drop.velocity.length() < 1500.0)
  }
}

type Level = Int where 140 <= it <= 700

test "wherever an uncharged comb is put in the stream, the threads fall as they would without it" (
  level: Level,
  opening: Percent,
  head_start: u8,
) {
  var clear = Kitchen(opening)
  clear.flow(4 * Int(head_start))
  var combed = copy clear
  hold(edit combed, lip.x, F64(level))
  for _ in 0..10 {
    clear.flow(100)
    combed.flow(100)
    expect combed.stream.threads == clear.stream.threads
  }
}

test "a drop lands in the glass that it's over, and otherwise drains away" {
  (x, split) =
    each((368.0, (drop_water, 0, 0)), (650.0, (0, drop_water, 0)), (500.0, (0, 0, drop_water)))
  var kitchen = lone_drop(layout.comb_rest, Vector { x, y: 720.0 }, Vector { y: 200.0 })
  kitchen.flow(500)
  expect (kitchen.glasses.blue.water, kitchen.glasses.amber.water, kitchen.glasses.drained) == split
}

test "water that lands as a thread raises the level but neither count, down to the last of it" {
  slices = each(24, 30, 40)
  var kitchen = lone_thread(368.0, slices)
  kitchen.flow(1000)
  blue = kitchen.glasses.blue
  expect kitchen.stream.pinches == 0 and blue.water == 3393 * slices
  expect blue.little == 0 and blue.large == 0
}

test "a short piece that rounds off before it lands counts as one drop" {
  var kitchen = lone_thread(368.0, 10)
  kitchen.flow(1000)
  expect (kitchen.glasses.blue.water, kitchen.glasses.blue.large) == (33_930, 1)
}

// One drop that has just fallen past the rims, and is at about y = 780.
fn sunken_drop(x: F64, comb_at: Vector = layout.comb_rest) -> Kitchen {
  var kitchen = lone_drop(comb_at, Vector { x, y: 700.0 }, Vector { y: 200.0 })
  while kitchen.stream.drops[0].at.y < 780.0 { kitchen.flow(1) }
  kitchen
}

fn slide_by_steps(edit kitchen: Kitchen, tint: Tint, to: Place, step: Int) {
  while kitchen.glasses.get(tint).place != to {
    from: Int = kitchen.glasses.get(tint).place
    kitchen.slide_glass(tint, from + (to - from).clamp(-step, step))
  }
}

test "a glass that's slid across a drop below the rims never gets it, slowly or in one jump" {
  var kitchen = sunken_drop(500.0)
  slide_by_steps(edit kitchen, each(:blue, :amber), 500, each(1, 500))
  kitchen.flow(500)
  expect kitchen.glasses.blue.water == 0 and kitchen.glasses.amber.water == 0
  expect kitchen.glasses.drained == drop_water
}

test "the last drop falls behind a half-full glass that's slid across it, and drains" {
  var kitchen = Kitchen(60)
  kitchen.slide_glass(:blue, 500)
  while kitchen.glasses.blue.percent_full() < 50 { kitchen.flow(1) }
  kitchen.slide_glass(:blue, 368)
  kitchen.faucet.opening = 0
  while not kitchen.stream.threads.is_empty() or from_the_top(kitchen)[0].at.y < 780.0 {
    kitchen.flow(1)
  }

  last = from_the_top(kitchen)[0]
  expect last.at.distance_to(Vector { x: 500.0, y: 780.0 }) < 1.0
  (before, falling) = (copy kitchen.glasses, kitchen.stream.falling().water)
  slide_by_steps(edit kitchen, :blue, 500, each(1, 500))

  // It goes on past the level of the water.
  kitchen.flow(75)
  expect from_the_top(kitchen)[0].at.y > kitchen.glasses.blue.surface() + 20.0
  kitchen.flow(500)
  blue = kitchen.glasses.blue
  expect (blue.water, blue.little, blue.large)
    == (before.blue.water, before.blue.little, before.blue.large)
  expect kitchen.stream.drops.is_empty() and kitchen.glasses.drained == before.drained + falling
}

test "a drop that's inside a glass goes along with it, and lands in it once" {
  var kitchen = sunken_drop(368.0)
  slide_by_steps(edit kitchen, :blue, 268, each(1, 500))
  expect kitchen.stream.drops.map(drop => drop.at.x) == [268.0]
  kitchen.flow(500)
  blue = kitchen.glasses.blue
  expect (blue.water, blue.little, blue.large, kitchen.glasses.drained) == (drop_water, 0, 1, 0)
}

test "to the tick, a drop goes by where the glass stood as it passed the rim" {
  (from, to) = each((368, 500), (500, 368))
  var kitchen = lone_drop(layout.comb_rest, Vector { x: 500.0, y: 725.0 }, Vector { y: 200.0 })
  kitchen.slide_glass(:blue, from)
  kitchen.flow(each(0..16))
  stood_at = if kitchen.stream.drops[0].at.y > 728.0 { from } else { to }
  kitchen.slide_glass(:blue, to)
  kitchen.flow(500)
  expect kitchen.glasses.blue.large == if stood_at == 500 { 1 } else { 0 }
}

test "a drop that's behind a glass can't get in by merging with one that's inside" {
  drops = [368.0, 500.0].map(x => Drop {
    load: Load { water: drop_water },
    at: Vector { x, y: 727.0 },
    velocity: Vector { y: 200.0 },
  })

  var kitchen = Kitchen { faucet: Faucet(0), stream: stream.holding(drops) }
  kitchen.flow(100)
  kitchen.slide_glass(:blue, 500)
  expect kitchen.stream.drops[0].at == kitchen.stream.drops[1].at
  kitchen.flow(500)
  expect kitchen.glasses.blue.water == drop_water and kitchen.glasses.drained == drop_water
}

test "a glass that's slid across a thread gets just the part that was still above its rim" {
  var kitchen = lone_thread(500.0, 40)
  kitchen.flow(100)
  piece = copy kitchen.stream.threads[0]
  kitchen.slide_glass(:blue, 500)
  expect kitchen.stream.threads.map(thread => thread.slices) == [piece.slices]
  above = List
    .filled_by(piece.slices.size, slice => slice)
    .filter(slice => piece.joints[slice + 1].at.y <= 728.0)
    .sum(slice => Int(piece.slices[slice].water))
  kitchen.flow(1000)
  expect 0 < above < piece.load().water

  // As the piece shortens, the slices at the rim are joined to the ones that are behind the glass.
  expect above - 2 * 3393 <= kitchen.glasses.blue.water <= above
}

test "a piece of thread goes along with a glass if it's wholly inside, and otherwise stays put" {
  (ticks, x, caught) = each((40, 368.0, 0), (130, 268.0, 24 * 3393))
  var kitchen = lone_thread(368.0, 24)
  kitchen.flow(ticks)
  kitchen.slide_glass(:blue, 268)
  expect kitchen.stream.threads.size == 1
  expect kitchen.stream.threads[0].joints.all(joint => joint.at.x == x)
  kitchen.flow(1000)
  expect kitchen.glasses.blue.water == caught
}

test "the comb stays dry in front of a glass, as water falls in it or is carried past" {
  in_front = Vector { x: 368.0, y: 790.0 }
  var kitchen = sunken_drop(368.0, in_front)
  kitchen.slide_glass(:blue, 550)
  kitchen.slide_glass(:blue, 368)
  hold(edit kitchen, 200.0, 790.0)
  hold(edit kitchen, in_front.x, in_front.y)
  kitchen.flow(500)
  expect not kitchen.comb.is_wet() and kitchen.glasses.blue.large == 1
}

test "a full comb stays dry in front of a glass that's running over" {
  var kitchen = Kitchen(0)
  tease(edit kitchen, 500.0, 790.0)
  kitchen.slide_glass(:blue, 500)
  kitchen.faucet.opening = 60
  kitchen.flow(4 * settling_ticks)
  expect kitchen.glasses.blue.is_running_over(kitchen.ticks)
    and kitchen.comb.percent_charged() == 100
}

test "a thread wets the comb as soon as the glass that was between them is slid away" {
  var kitchen = Kitchen { ..lone_thread(368.0, 40), comb: Comb(Vector { x: 368.0, y: 790.0 }) }
  kitchen.flow(110)
  expect not kitchen.comb.is_wet()
  kitchen.slide_glass(:blue, 250)
  expect kitchen.comb.is_wet()
}

test "a glass under the spout gets every unit of a burst, however much of it is still thread" {
  var kitchen = Kitchen(each(5, 60, 100))
  kitchen.faucet.beat = each(none, some(14), some(30))
  kitchen.slide_glass(:blue, 500)
  kitchen.flow(each(200, 700, 1200, 2500))
  kitchen.faucet.opening = 0
  kitchen.flow(settling_ticks)
  blue = kitchen.glasses.blue
  expect blue.water == kitchen.stream.water_poured and kitchen.glasses.drained == 0
  expect blue.little + blue.large <= kitchen.stream.pinches + 1
}

test "no part of a long, fast thread goes through the bottom of a glass" {
  var kitchen = lone_thread(368.0, each(50, 60, 80, 100))
  kitchen.flow(1500)
  expect kitchen.glasses.blue.water == kitchen.stream.water_poured
}

test "emptying a glass tips out the drop that's inside it, and so does starting a challenge" {
  (tint, x) = each((Tint.blue, 368.0), (Tint.amber, 650.0))
  var kitchen = sunken_drop(x)
  match each(none, some(Challenge.sort), some(Challenge.both_sides)) {
    none => kitchen.empty_glass(tint)
    some(challenge) => kitchen.start(challenge)
  }

  expect kitchen.stream.drops.is_empty() and kitchen.glasses.drained == drop_water
  kitchen.flow(500)
  tumbler = kitchen.glasses.get(tint)
  expect (tumbler.water, tumbler.little, tumbler.large) == (0, 0, 0)
}

test "to the tick, a drop is tipped out once it has passed the rim" {
  var kitchen = lone_drop(layout.comb_rest, Vector { x: 368.0, y: 725.0 }, Vector { y: 200.0 })
  kitchen.flow(each(0..16))
  was_inside = kitchen.stream.drops[0].at.y > 728.0
  kitchen.empty_glass(:blue)
  kitchen.flow(500)
  expect (kitchen.glasses.blue.large, kitchen.glasses.drained)
    == if was_inside { (0, drop_water) } else { (1, 0) }
}

test "emptying a glass leaves a drop that's behind it, or in the other one" {
  var kitchen = sunken_drop(each(500.0, 650.0))
  kitchen.slide_glass(:blue, 500)
  before = copy kitchen
  kitchen.empty_glass(:blue)
  expect kitchen.stream == before.stream and kitchen.glasses == before.glasses
}

test "a piece of thread is tipped out if it's wholly inside, and otherwise falls on" {
  (ticks, caught) = each((40, 24 * 3393), (130, 0))
  var kitchen = lone_thread(368.0, 24)
  kitchen.flow(ticks)
  expect kitchen.stream.threads.size == 1
  if each(false, true) { kitchen.start(:sort) } else { kitchen.empty_glass(:blue) }
  expect kitchen.glasses.drained == 24 * 3393 - caught
  kitchen.flow(1000)
  blue = kitchen.glasses.blue
  expect (blue.water, blue.little, blue.large) == (caught, 0, 0)
}

test "a full glass runs over with no break between drops, and stops a second after the last" {
  var kitchen = Kitchen(100)
  kitchen.slide_glass(:amber, 500)
  while not kitchen.glasses.amber.is_full() { kitchen.flow(1) }
  kitchen.faucet.opening = each(5, 60)
  kitchen.faucet.beat = each(none, some(30))
  for _ in 0..10_000 {
    expect kitchen.glasses.amber.is_running_over(kitchen.ticks)
    kitchen.flow(1)
  }

  kitchen.faucet.opening = 0
  while kitchen.stream.falling().water > 0 { kitchen.flow(1) }
  kitchen.flow(498)
  expect kitchen.glasses.amber.is_running_over(kitchen.ticks)
  kitchen.flow(1)
  expect kitchen.glasses.amber.is_full()
    and not kitchen.glasses.amber.is_running_over(kitchen.ticks)
}

test "at any flow and beat, a straight stream all goes to one place, however close a wall is" (
  opening: Percent,
  beat: Beat?,
  was_bent: Bool,
) {
  set_time_limit(120s)
  var ready = opened(opening, beat)
  if was_bent {
    tease(edit ready, 340.0, 220.0)
    ready.flow(1000)
    ready.comb.soak()
  }

  ready.flow(settling_ticks)
  stands: List<(Place, Place, Tint?)> = [
    (449, 551, none),
    (449, 550, :amber),
    (450, 550, :blue),
    (550, 650, :blue),
    (551, 651, none),
    (350, 450, :amber),
  ]

  for (blue, amber, catcher) in stands {
    var kitchen = copy ready
    stand_glasses(edit kitchen, blue, amber)

    // What was already below the rims has landed by then.
    kitchen.flow(500)
    kitchen.start(:sort)
    before = copy kitchen.stream.landed.water
    kitchen.flow(1500)
    landed = kitchen.stream.landed.water - before
    for tint in Tint.all {
      expect kitchen.glasses.get(tint).water == if tint == catcher { landed } else { 0 }
    }
  }
}

type Inset = Int where 0 <= it <= 50

test "a drop that has got into a glass can't be pulled out through its wall" (
  inset: Inset,
  charge: u8,
) {
  (tint, toward) = (each(Tint.blue, Tint.amber), each(-1, 1))
  for gap in [0, inset] {
    falling = Drop {
      load: Load { water: 2000, charge },
      at: Vector { x: 500.0, y: 729.0 },
      velocity: Vector { y: 200.0 },
    }

    var glasses = Glasses(), held = Comb(Vector { x: F64(500 + 150 * toward), y: 790.0 })
    glasses.slide(tint, 500 - toward * (50 - gap))
    held.rub_on_wool(1000, :dry)
    var kitchen = Kitchen {
      faucet: Faucet(0),
      comb: held,
      glasses,
      stream: stream.holding([falling]),
    }

    kitchen.flow(500)
    expect kitchen.glasses.get(tint).water == 2000
  }
}
