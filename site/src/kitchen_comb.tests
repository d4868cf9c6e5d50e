// What the comb does to the water, and what the water and the cloths do to the comb.
import ./comb { Comb, Weather }
import ./faucet { Percent, ticks_per_slice }
import ./kitchen { Kitchen, arranged, soak_comb, ticks_per_push, with_comb }
import ./layout { lip }
import ./setups {
  drop_water, from_the_top, hold, is_bead, lone_drop, rub, running, settling_ticks, tease, teased,
}
import ./vector { Vector }

// How far to the left of the spout the large drops are headed, at the level of the sink. It goes by
// the lowest one that's still clear of the glass.
fn deflection(kitchen: Kitchen) -> F64 {
  clear = from_the_top(kitchen).filter(drop => drop.at.y < layout.rim_level)
  lowest = clear.last_where(is_bead) else panic("there are no drops")
  lip.x - lowest.at.x - lowest.velocity.x / lowest.velocity.y * (layout.sink_level - lowest.at.y)
}

test "an uncharged comb leaves the stream straight" {
  var kitchen = running(55, beat: 18)
  hold(edit kitchen, 370.0, 230.0)
  kitchen.flow(settling_ticks)
  expect deflection(kitchen).abs() < 0.001 and kitchen.stream.charge_drawn == 0
}

test "a charged comb bends the stream, and bends it more from nearby" {
  near = deflection(teased(360.0, 230.0))
  far = deflection(teased(290.0, 230.0))
  expect near > 100.0 and 10.0 < far < near / 2.0
}

// How widely the large drops are spread as they near the sink, over ten seconds.
fn fan_width(edit kitchen: Kitchen) -> F64 {
  var places = List<F64>()
  for _ in 0..50 {
    kitchen.flow(100)
    low = kitchen.stream.drops.filter(drop => is_bead(drop) and 720.0 < drop.at.y < 780.0)
    places.extend(low.map(drop => drop.at.x))
  }

  places.sort()
  places[places.size * 9 / 10] - places[places.size / 10]
}

test "beside the break the comb fans the drops out, and near the spout it keeps them together" {
  var high = teased(340.0, 220.0), low = teased(340.0, 430.0)
  high.faucet.beat = none
  low.faucet.beat = none
  expect fan_width(edit high) < 45.0 and fan_width(edit low) > 80.0
  expect not high.comb.is_wet() and not low.comb.is_wet()
}

test "held on the other side, the comb bends the stream the other way" {
  var kitchen = running(0, beat: 18)
  tease(edit kitchen, 640.0, 230.0)
  kitchen.faucet.opening = 55
  kitchen.flow(settling_ticks)
  expect deflection(kitchen) < -100.0
}

test "a thread that has let go of the faucet keeps its charge, wherever the comb goes next" {
  var kitchen = teased(340.0, 220.0)
  kitchen.faucet.opening = 0

  // This goes by where the thread is, and not by what the stream says of it.
  while kitchen.stream.threads[0].top().at.y < lip.y { kitchen.flow(1) }
  (drawn, held) = (kitchen.stream.charge_drawn, kitchen.stream.threads[0].load().charge)
  expect held > 0
  hold(edit kitchen, each(100.0, 340.0), 300.0)
  kitchen.flow(ticks_per_push)
  expect kitchen.stream.threads[0].load().charge == held
  kitchen.flow(settling_ticks)
  expect kitchen.stream.charge_drawn == drawn and kitchen.stream.landed.charge == drawn
}

test "when the faucet is opened again, the new thread takes charge and the old one doesn't" {
  var kitchen = running(55)
  tease(edit kitchen, 100.0, 400.0)
  kitchen.faucet.opening = 0
  while kitchen.stream.threads[0].top().at.y < lip.y { kitchen.flow(1) }
  kitchen.faucet.opening = 55
  hold(edit kitchen, 360.0, 200.0)
  held = kitchen.stream.threads[0].load().charge
  kitchen.flow(2 * ticks_per_slice)
  [new, former, ..] = kitchen.stream.threads[..] else panic("there should be two")
  expect new.is_hanging and new.load().charge > 0
  expect not former.is_hanging and former.load().charge == held
}

test "a comb that touches the stream loses its pull, and doesn't cut the thread" {
  var kitchen = teased(360.0, 230.0)
  hold(edit kitchen, 480.0, 230.0)
  expect kitchen.comb.is_wet() and kitchen.comb.charge == 0
  kitchen.flow(2 * settling_ticks)
  expect kitchen.stream.threads[0].bottom().at.y > 300.0
  expect deflection(kitchen).abs() < 0.001 and kitchen.stream.falling().charge == 0
}

test "a stream that starts above the comb slips through its teeth, and beads below it" {
  var kitchen = running(0)
  hold(edit kitchen, 500.0, 230.0)
  kitchen.faucet.opening = 60
  kitchen.flow(settling_ticks)
  expect kitchen.comb.is_wet()
  expect kitchen.stream.threads[0].bottom().at.y > 300.0 and kitchen.stream.drops.size >= 2
}

test "a drop that falls on the comb wets it as soon as it touches, and sticks" {
  var kitchen =
    lone_drop(Vector { x: 500.0, y: 489.0 }, Vector { x: 500.0, y: 439.0 }, Vector { y: 200.0 })

  // The comb's top is at 470, and the drop falls 0.4 pixels in a tick.
  kitchen.flow(56)
  expect kitchen.comb.percent_charged() == 100
  kitchen.flow(1)
  expect kitchen.comb.is_wet() and kitchen.comb.charge == 0
  kitchen.flow(25)
  expect kitchen.stream.drops.is_empty() and kitchen.stream.landed.water == drop_water
  expect kitchen.glasses.drained == drop_water
}

test "a drop that grazes either end of the comb wets it, and one that just misses doesn't" {
  (aside, is_wet) = each((-88.5, false), (-87.5, true), (87.5, true), (88.5, false))
  var kitchen = lone_drop(
    Vector { x: 600.0, y: 489.0 },
    Vector { x: 600.0 + aside, y: 439.0 },
    Vector { y: 200.0 },
  )
  kitchen.flow(300)
  expect kitchen.comb.is_wet() == is_wet and kitchen.stream.drops.size == 1
}

test "a comb that's held among the drops below the break gets wet" {
  var kitchen = running(0)
  tease(edit kitchen, 500.0, 780.0)
  kitchen.faucet.opening = 25
  while not kitchen.comb.is_wet() and kitchen.ticks < 2 * settling_ticks { kitchen.flow(1) }
  expect kitchen.comb.is_wet()
  expect kitchen.stream.threads.all(thread => thread.bottom().at.y < 740.0)
}

test "beside charged water, a wet comb does just what an uncharged one does from far away" {
  var near = teased(340.0, 220.0)
  expect near.stream.drops.count(drop => drop.load.charge > 0) >= 5
  var far = with_comb(near, Comb(Vector { x: -5000.0 }))
  soak_comb(edit near)
  near.flow(500)
  far.flow(500)
  expect near.stream == far.stream
}

test "the comb can't be flicked across the stream and stay dry" {
  var kitchen = running(55)
  hold(edit kitchen, each(200.0, 290.0, 380.0), 230.0)
  hold(edit kitchen, 700.0, 230.0)
  expect kitchen.comb.is_wet()
}

test "the comb can't be flicked up or down over a drop and stay dry" {
  (from, to) = each((489.0, 369.0), (379.0, 499.0))
  var kitchen = lone_drop(Vector { x: 500.0, y: from }, Vector { x: 500.0, y: 439.0 })
  kitchen.carry_comb(Vector { x: 500.0, y: to }, 16)
  expect kitchen.comb.at.y == to and kitchen.comb.is_wet() and kitchen.comb.charge == 0
  expect kitchen.stream.drops.is_empty()
}

test "on a slanting flick, a drop wets the comb if its corner clips it, and not if it passes by" {
  // The comb's upper right corner goes from (380, 381) to (460, 461).
  (x, y, is_wet) = each((427.0, 414.0, true), (429.0, 412.0, false))
  var kitchen = lone_drop(Vector { x: 300.0, y: 400.0 }, Vector { x, y })
  expect not kitchen.comb.touches(Vector { x, y }, 8.0)
  kitchen.carry_comb(Vector { x: 380.0, y: 480.0 }, 16)
  expect not kitchen.comb.touches(Vector { x, y }, 8.0) and kitchen.comb.is_wet() == is_wet
}

test "the sleeve doesn't dry the comb, and the towel doesn't charge it" {
  var kitchen = teased(480.0, 230.0)
  hold(edit kitchen, 200.0, 420.0)
  rub(edit kitchen, layout.sleeve)
  expect kitchen.comb.is_wet()
  rub(edit kitchen, layout.towel)
  expect not kitchen.comb.is_wet() and kitchen.comb.charge == 0
}

test "the kitchen's weather decides how much a rub gives, and how much the air takes" {
  (weather, rubbed, kept) = each((Weather.dry, 110_000, 110_000), (Weather.damp, 22_000, 21_267))
  var kitchen = arranged(held: Comb(Vector { x: 80.0, y: 570.0 }))
  kitchen.weather = weather
  kitchen.carry_comb(Vector { x: 180.0, y: 570.0 }, 0)
  expect kitchen.comb.charge == rubbed
  kitchen.carry_comb(Vector { x: 180.0, y: 570.0 }, 100)
  expect kitchen.comb.charge == kept
}

test "a slow rub charges the comb at 240 frames a second" {
  var kitchen = arranged(held: Comb(Vector { x: 80.0, y: 570.0 }))
  for frame in 1..=250 {
    kitchen.carry_comb(Vector { x: 80.0 + 0.4 * F64(frame), y: 570.0 }, 4)
  }

  expect kitchen.comb.percent_charged() == 11
}

type Frames = Int where 1 <= it <= 1000

test "a stroke does as much to the comb in many frames as in one" (frames: Frames) {
  (level, is_wet) = each((570.0, false), (200.0, true))
  var held = Comb(Vector { x: 80.0, y: level })
  if is_wet { held.soak() }
  var quick = arranged(held: held), slow = copy quick
  quick.carry_comb(Vector { x: 180.0, y: level }, 0)
  for frame in 1..=frames {
    slow.carry_comb(Vector { x: 80.0 + 100.0 * F64(frame) / F64(frames), y: level }, 0)
  }

  // Each frame may round by half a unit.
  expect quick.comb.charge > 0 or quick.comb.wetness < comb.soaked
  expect 2 * (slow.comb.charge - quick.comb.charge).abs() <= frames
  expect 2 * (slow.comb.wetness - quick.comb.wetness).abs() <= frames
}

test "a comb that rests on the sleeve gains nothing" {
  var kitchen = Kitchen(0)
  hold(edit kitchen, 120.0, 570.0)
  before = kitchen.comb.charge
  hold(edit kitchen, 120.0, 570.0)
  expect kitchen.comb.charge == before
}

type Level = Int where 140 <= it <= 700

test "wherever an uncharged comb is put in the stream, the threads fall as they would without it" (
  level: Level,
  opening: Percent,
  head_start: u8,
) {
  var clear = Kitchen(opening)
  clear.flow(4 * Int(head_start))
  var combed = copy clear
  hold(edit combed, lip.x, F64(level))
  for _ in 0..10 {
    clear.flow(100)
    combed.flow(100)
    expect combed.stream.threads == clear.stream.threads
  }
}
