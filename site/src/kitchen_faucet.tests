// The stream that the faucet pours, with no comb near it.
import ./faucet { Beat, Faucet, ticks_per_slice }
import ./kitchen { Kitchen }
import ./setups { from_the_top, is_bead, running, settling_ticks }

// The time between the two lowest large drops, in slices. A slow beat leaves room for middling
// drops too, so this goes by the largest that there is.
fn spacing(kitchen: Kitchen) -> F64 {
  drops = from_the_top(kitchen)
  most = drops.map(drop => drop.load.water).max() else 0
  large = drops.filter(drop => drop.load.water > most * 9 / 10)
  [.., upper, lower] = large[..] else panic("too few drops")
  speed = (upper.velocity.y + lower.velocity.y) / 2.0
  (lower.at.y - upper.at.y) / speed / faucet.slice_seconds
}

test "a shut faucet gives no water" { expect running(0).stream.water_poured == 0 }

test "at any opening, the stream breaks into drops well above the sink" {
  var kitchen = running(each(1, 25, 50, 75, 100))
  for _ in 0..20 {
    kitchen.flow(100)
    expect 250.0 < kitchen.stream.threads[0].bottom().at.y < 720.0
    expect kitchen.stream.drops.size >= 2
  }

  expect kitchen.stream.starts == 1
}

test "no neck of any thread is left to get much thinner than where it should snap" {
  var kitchen = running(each(5, 60, 100)), most_threads = 0
  for _ in 0..3000 {
    kitchen.flow(1)
    most_threads = max(most_threads, kitchen.stream.threads.size)
    expect kitchen.stream.threads.all(thread => thread.radius(thread.thinnest()) > 0.8)
  }

  expect most_threads >= 2
}

test "an untapped stream makes little drops as well as large ones" {
  var kitchen = running(55), little = 0, beads = 0
  for _ in 0..10 {
    kitchen.flow(1000)
    little += kitchen.stream.drops.count(drop => drop.radius() < 6.0)
    beads += kitchen.stream.drops.count(is_bead)
  }

  expect beads >= 40 and little >= beads / 3
}

test "a tapped stream has one little drop between each two large ones" {
  sizes = from_the_top(running(55, beat: 18)).map(is_bead)
  expect sizes.size >= 10
  expect every i in 1..sizes.size { sizes[i] != sizes[i - 1] }
}

test "the largest drops come one to a tap" {
  beat: Beat = each(14, 18, 22, 30)
  expect spacing(running(70, beat: beat)).is_near(F64(beat), 0.5)
}

test "one tap makes one ripple, and the faucet then goes quiet" {
  var tapped = Faucet(50), quiet = Faucet(50)
  tapped.tap()
  var shaken = 0
  for _ in 0..100 {
    if tapped.next_slice() != quiet.next_slice() { shaken += 1 }
  }

  expect 15 <= shaken <= 20
}

test "when the faucet is shut, all that it poured ends up in the sink" {
  var kitchen = running(each(1, 100))
  kitchen.faucet.opening = 0
  kitchen.flow(settling_ticks)
  expect kitchen.stream.threads.is_empty() and kitchen.stream.drops.is_empty()
  expect kitchen.stream.landed.water == kitchen.stream.water_poured > 0
}

test "a tapped stream looks the same after each beat" {
  beat: Beat = each(14, 19, 30)
  var kitchen = running(each(10, 55, 100), beat: beat)
  kitchen.flow(settling_ticks)
  before = from_the_top(kitchen)
  kitchen.flow(beat * ticks_per_slice)
  after = from_the_top(kitchen)
  expect after.size == before.size >= 4
  expect every i in 0..after.size { after[i].at.distance_to(before[i].at) < 0.5 }
}
