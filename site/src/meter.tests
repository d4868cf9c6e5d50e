import ./camera { Camera }
import ./challenges { Challenge }
import ./faucet { Percent }
import ./glass { Tint }
import ./kitchen { Kitchen }
import ./layout
import ./setups

fn picture(scene: Kitchen) -> Exposure { Camera(scene).latest() }

fn split(meter: Meter, scene: Kitchen) -> (Int, Int, Int, Int) {
  shown = meter.figures(picture(scene))
  (shown.water.landed, shown.blue, shown.amber, shown.drained)
}

// Runs the faucet for this many ticks, waits for all of it to land and returns how much it was.
fn burst(edit scene: Kitchen, ticks: Int) -> Int {
  before = scene.stream.water_poured
  scene.faucet.opening = 60
  scene.flow(ticks)
  scene.faucet.opening = 0
  scene.flow(setups.settling_ticks)
  scene.stream.water_poured - before
}

test "an earlier try that's still in a glass drops out, and emptying doesn't bring it back" {
  var scene = Kitchen(0)
  scene.slide_glass(:blue, 500)
  earlier = burst(edit scene, 1000)
  meter = afresh(picture(scene))
  expect split(meter, scene) == (0, 0, 0, 0)
  later = burst(edit scene, 500)
  expect split(meter, scene) == (later, later, 0, 0) and scene.glasses.blue.water == earlier + later
  scene.empty_glass(:blue)
  expect split(meter, scene) == (later, 0, 0, later)
  last = burst(edit scene, 2000)
  expect split(meter, scene) == (later + last, last, 0, later)
}

test "new water that runs over a glass of old water has drained" {
  var scene = Kitchen(0)
  scene.slide_glass(:amber, 500)
  room = 2_500_000 - burst(edit scene, 6000)
  meter = afresh(picture(scene))
  later = burst(edit scene, 2000)
  expect 0 < room < later and split(meter, scene) == (later, 0, room, later - room)
}

test "what's falling is carried over, so no figure is negative when the thread gives back charge" {
  var scene = setups.teased(340.0, 220.0)
  (meter, falling) = (afresh(picture(scene)), scene.stream.falling())
  shown = meter.figures(picture(scene))
  expect shown.water == Account { total: falling.water, landed: 0, falling: falling.water }
  expect shown.charge == Account { total: falling.charge, landed: 0, falling: falling.charge }
  setups.hold(edit scene, 0.0, 400.0)
  scene.flow(4)
  expect 0 < meter.figures(picture(scene)).charge.total < falling.charge
}

// The glasses stand under the straight stream or the bent one, or clear of both.
type Step =
  | count
  | open(Percent)
  | wait(u8)
  | bend(Bool)
  | sweep
  | slide(Tint, Bool)
  | empty(Tint)
  | start(Challenge)

// The model writes each change down as it happens, and tears the page out at a fresh count.
test "the meter agrees with books that are kept by hand" (steps: List<Step>) {
  var scene = Kitchen(100), meter = Meter(), blue = 0, amber = 0, drained = 0, charge = 0
  setups.rub(edit scene, layout.sleeve)
  scene.slide_glass(:blue, 500)
  for step in [Step.wait(255)] + steps[..min(steps.size, 16)] {
    before = copy scene
    match step {
      :count => meter = afresh(picture(scene))
      :open(opening) => scene.faucet.opening = opening
      :wait(ticks) => scene.flow(6 * Int(ticks))
      :bend(is_near) => setups.hold(edit scene, if is_near { 325.0 } else { 100.0 }, 220.0)
      :sweep => setups.hold(edit scene, 500.0, 650.0)
      :slide(tint, is_left) => scene.slide_glass(tint, if is_left { 380 } else { 500 })
      :empty(tint) => scene.empty_glass(tint)
      :start(challenge) => scene.start(challenge)
    }

    var arrived = scene.stream.landed.water - before.stream.landed.water
    charge += scene.stream.landed.charge - before.stream.landed.charge
    for tint in Tint.all {
      edit held = if tint == :blue { blue } else { amber }
      if step == :empty(tint) or step is :start(_) {
        drained += held
        held = 0
      } else {
        rise = scene.glasses.get(tint).water - before.glasses.get(tint).water
        held += rise
        arrived -= rise
      }
    }

    drained += arrived
    if step == :count { (blue, amber, drained, charge) = (0, 0, 0, 0) }
    (landed, falling) = (blue + amber + drained, scene.stream.falling())
    expect meter.figures(picture(scene)) == Figures {
      water: Account { total: landed + falling.water, landed, falling: falling.water },
      charge: Account { total: charge + falling.charge, landed: charge, falling: falling.charge },
      blue,
      amber,
      drained,
    }
  }
}
