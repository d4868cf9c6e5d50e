import math

const lip = 0.0

// Pours for a number of slices at 200 pixels a second, with a wobble in every 20 of them.
fn pour_for(edit stream: Stream, slices: Int) {
  for slice in 0..slices {
    speed = 200.0 + 6.0 * (F64(slice) * 0.1 * math.pi).sin()
    stream.pour(Joint { at: Vector { y: -6.0 }, velocity: Vector { y: speed } }, 7.0, lip)
    for _ in 0..8 { stream.advance(lip) }
  }
}

pub fn drop_at(y: F64, speed: F64, water: Int, charge: Int) -> Drop {
  Drop { load: Load { water, charge }, at: Vector { y }, velocity: Vector { y: speed } }
}

pub fn holding(drops: List<Drop>) -> Stream {
  water_poured = drops.sum(water_in_drop)
  Stream { drops, water_poured, charge_drawn: drops.sum(charge_in_drop), starts: drops.size }
}

pub fn of_thread(piece: Thread) -> Stream {
  Stream { threads: [piece], water_poured: piece.load().water, starts: 1 }
}

test "a wobbling thread pinches into one large drop for each wobble" {
  var stream = Stream()
  pour_for(edit stream, 300)

  // Twenty slices with a radius of 7 and a height of 3.2 hold 98,520 units.
  large = stream.drops.filter(drop => drop.at.y < 500.0 and drop.load.water > 20_000)
  expect large.size >= 5 and large.all(drop => 90_000 < drop.load.water <= 98_520)
  expect stream.falling().water == stream.water_poured
  expect stream.starts == 1 and stream.is_attached()
}

test "drops that meet hard become one, which has their water, charge and momentum" {
  var stream = holding([
    drop_at(100.0, 200.0, 90_000, 30),
    drop_at(160.0, 200.0, 90_000, 1),
    drop_at(110.0, 50.0, 10_000, 7),
  ])
  stream.collide()
  expect stream.drops.map(drop => (drop.load.water, drop.load.charge))
    == [(100_000, 37), (90_000, 1)]
  expect stream.drops[0].velocity.y == 185.0
}

test "drops that meet gently bounce apart, and keep their momentum" {
  var stream = holding([drop_at(100.0, 200.0, 90_000, 0), drop_at(116.0, 180.0, 10_000, 0)])
  stream.collide()
  [large, little] = stream.drops[..] else panic("they merged")
  expect little.velocity.y > large.velocity.y
  expect (0.9 * large.velocity.y + 0.1 * little.velocity.y).is_near(198.0, 0.000001)
}

test "only what has reached the floor lands" {
  var stream = holding([drop_at(100.0, 0.0, 500, 3), drop_at(300.0, 0.0, 70, 2)])
  expect stream.land_drops_and_ends((at, _) => at.y > 200.0) == Catch { water: 70, little: 1 }
  expect stream.landed == Load { water: 70, charge: 2 }
  expect stream.falling() == Load { water: 500, charge: 3 }
}

test "something in the middle of a thread takes no water from it" {
  var stream = Stream()
  pour_for(edit stream, 30)
  expect stream.land_drops_and_ends((at, _) => 20.0 < at.y < 40.0) == Catch {}
  expect stream.land_drops_and_ends((at, _) => at.y > 20.0).water > 0
  expect stream.threads.size == 1
}

test "charged drops push each other apart, and the little one gives way more" {
  var stream = holding([drop_at(100.0, 0.0, 90_000, 900), drop_at(150.0, 0.0, 10_000, 300)])
  stream.repel(0.1)
  [large, little] = stream.drops[..] else panic("there are two")
  expect large.velocity.y < 0.0 and little.velocity.y.is_near(-9.0 * large.velocity.y, 0.000001)
}

test "an uncharged drop isn't pushed" {
  var stream = holding([drop_at(100.0, 0.0, 90_000, 0), drop_at(150.0, 0.0, 10_000, 300)])
  stream.repel(0.1)
  expect stream.drops.all(drop => drop.velocity == Vector {})
}

test "a drop is large once its radius is over 6, which takes 9,048 units" {
  var stream = holding([9047, 9048, 50_000].map(water => drop_at(300.0, 0.0, water, 0)))
  expect stream.land_drops_and_ends((at, _) => at.y > 200.0)
    == Catch { water: 68_095, little: 1, large: 2 }
  expect stream.land_drops_and_ends((at, _) => at.y > 200.0) == Catch {}
}
