import ./camera { Camera, Sight }
import ./faucet { Beat, Percent }
import ./glass { Tint }
import ./kitchen { Kitchen }
import ./setups { guide_comb }

// Has the hand tend the comb, at 60 frames a second, until the comb has come to rest again.
fn run_errand(edit scene: Kitchen, edit hand: Hand) {
  hand.tend(scene.comb)
  for _ in 0..240 {
    guide_comb(edit scene, edit hand)
    scene.flow(8)
  }
}

// The comb is there before the water is, so that it needn't cross the stream.
fn holding_at(x: F64, y: F64) -> Kitchen {
  var scene = Kitchen(0)
  setups.hold(edit scene, x, y)
  scene.faucet.opening = 55
  scene.flow(2000)
  scene
}

test "an errand charges a dry comb, and brings it back to where it was" {
  var scene = holding_at(300.0, 250.0), hand = Hand()
  run_errand(edit scene, edit hand)
  expect hand.route.is_empty() and scene.comb.percent_charged() == 100
  expect scene.comb.at.distance_to(Vector { x: 300.0, y: 250.0 }) < 0.1
}

test "an errand from beyond the stream or above it keeps the comb dry" {
  (x, y) = each((650.0, 230.0), (650.0, 600.0), (490.0, 70.0))
  var scene = holding_at(x, y), hand = Hand()
  run_errand(edit scene, edit hand)
  expect not scene.comb.is_wet() and scene.comb.percent_charged() == 100
}

test "an errand dries a wet comb, and doesn't put it back in the water" {
  var scene = holding_at(480.0, 250.0), hand = Hand()
  expect scene.comb.is_wet()
  run_errand(edit scene, edit hand)
  expect not scene.comb.is_wet() and scene.comb.at.distance_to(layout.comb_rest) < 0.1
}

test "an errand ends even if the window has shrunk, and left its way home out of reach" {
  var scene = holding_at(-200.0, 250.0), hand = Hand()
  run_errand(edit scene, edit hand)
  expect hand.route.is_empty() and scene.comb.at.x.is_near(comb.half_length, 0.1)
}

test "asking again during an errand changes nothing" {
  var hand = Hand()
  hand.tend(Comb(layout.comb_rest))
  before = copy hand
  hand.tend(Comb(Vector { x: 150.0, y: 570.0 }))
  expect hand == before
}

test "at any moment of an errand, asking for what the comb then needs gets it done" (frames: u8) {
  var scene = holding_at(each(300.0, 480.0), 250.0), hand = Hand()
  hand.tend(scene.comb)
  for _ in 0..frames { guide_comb(edit scene, edit hand) }
  was_wet = scene.comb.is_wet()
  run_errand(edit scene, edit hand)
  expect not scene.comb.is_wet() and (was_wet or scene.comb.percent_charged() == 100)
}

test "asking again on the way back still brings the comb to where it first was" {
  var scene = holding_at(300.0, 250.0), hand = Hand()
  hand.tend(scene.comb)
  while hand.route.size > 1 { guide_comb(edit scene, edit hand) }
  run_errand(edit scene, edit hand)
  expect scene.comb.at.distance_to(Vector { x: 300.0, y: 250.0 }) < 0.1
}

type Column = Int where 80 <= it <= 700
type Row = Int where 60 <= it <= 840

test "an errand ends where it began, unless that was further right than 350" (x: Column, y: Row) {
  for start in [F64(x), 350.0, 350.1] {
    var scene = Kitchen(0), hand = Hand()
    setups.hold(edit scene, start, F64(y))
    hand.tend(scene.comb)
    for _ in 0..300 { guide_comb(edit scene, edit hand) }
    end = if start > 350.0 { Vector { x: 210.0, y: 425.0 } } else { Vector { x: start, y: F64(y) } }
    expect scene.comb.at.distance_to(end) < 0.1 and scene.comb.percent_charged() == 100
  }
}

type Catching = Int where 450 <= it <= 550
type Along = Int where 351 <= it <= 700
type Low = Int where 770 <= it <= 840
type Frame = u16 where 4 <= it <= 50

test "from anywhere in front of a glass that's catching a straight stream, an errand stays dry" (
  tint: Tint,
  place: Catching,
  x: Along,
  y: Low,
  opening: Percent,
  beat: Beat?,
  sight: Sight,
  frame_ms: Frame,
) {
  set_time_limit(120s)
  var scene = Kitchen(0), hand = Hand()

  // A charged comb leaves the stream straight only while it's right under it.
  if each(false, true) {
    if not (430 <= x <= 570) { return }
    setups.rub(edit scene, layout.sleeve)
  }

  setups.hold(edit scene, F64(x), F64(y))
  scene.slide_glass(tint, place)
  scene.faucet.opening = opening
  scene.faucet.beat = beat
  scene.flow(2000)
  var watcher = Camera(scene)
  watcher.switch_to(sight)
  hand.tend(scene.comb)
  while not hand.route.is_empty() {
    guide_comb(edit scene, edit hand, ms: frame_ms)
    watcher.watch(edit scene, F64(frame_ms), 18)
    expect not scene.comb.is_wet()
  }

  expect scene.comb.percent_charged() == 100 and hand.target == Vector { x: 210.0, y: 425.0 }
}
