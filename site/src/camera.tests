import ./layout
import ./setups
import ./vector { Vector }

const beat = 18

// A tapped stream that curves past a full comb.
fn curving() -> Kitchen {
  var scene = setups.opened(60, beat)
  setups.tease(edit scene, 350.0, 220.0)
  scene.flow(6000)
  scene
}

// The frames are uneven, as a browser's are.
fn film(edit camera: Camera, edit scene: Kitchen, frames: Int) {
  for frame in 0..frames {
    scene.carry_comb(copy scene.comb.at, 16)
    camera.watch(edit scene, if frame % 3 == 0 { 21.3 } else { 14.35 }, beat)
  }
}

// The bead in the picture that's nearest to this level.
fn bead_near(camera: Camera, y: F64) -> Vector {
  beads = camera.latest().stream.drops.filter(setups.is_bead)
  (beads.min_by(drop => (drop.at.y - y).abs()) else panic("there are no beads")).at
}

// How far down a bead seems to move in 12 frames.
fn creep(drift: Drift) -> F64 {
  var scene = curving(), camera = Camera(scene)
  camera.switch_to(:strobe)
  camera.drift = drift
  film(edit camera, edit scene, 6)
  before = bead_near(camera, 600.0)
  film(edit camera, edit scene, 12)
  bead_near(camera, before.y).y - before.y
}

test "the strobe holds a curving string of beads still, while the water pours on" {
  var scene = curving(), camera = Camera(scene)
  camera.switch_to(:strobe)
  film(edit camera, edit scene, 6)
  (before, poured) = (bead_near(camera, 700.0), scene.stream.water_poured)
  expect before.x < layout.lip.x - 50.0
  for _ in 0..30 {
    film(edit camera, edit scene, 4)
    expect bead_near(camera, before.y).distance_to(before) < 0.5
  }

  expect scene.stream.water_poured > poured + 1_000_000
}

test "pausing under the strobe leaves the beads where they were, and then stops the water" {
  var scene = curving(), camera = Camera(scene)
  camera.switch_to(:strobe)
  film(edit camera, edit scene, each(6, 7, 8))
  before = bead_near(camera, 700.0)
  camera.hold(edit scene, beat)
  expect bead_near(camera, before.y).distance_to(before) < 0.5
  ticks = scene.ticks
  camera.hold(edit scene, beat)
  expect scene.ticks == ticks
}

test "late flashes make the beads sink, and early ones make them climb" {
  // There are three or four flashes, and a bead falls about 4 pixels in 8 ticks.
  expect 10.0 < creep(8) < 20.0
  expect -20.0 < creep(-8) < -10.0
}

test "in slow motion a second is 500 ticks, and every frame shows the water as it is" {
  var scene = curving(), camera = Camera(scene)
  camera.switch_to(:eye)
  film(edit camera, edit scene, 7)
  expect camera.exposures.size == glimpses
  camera.switch_to(:slow)
  expect camera.exposures.size == 1
  start = scene.ticks
  for _ in 0..60 {
    film(edit camera, edit scene, 1)
    expect camera.exposures.size == 1 and camera.latest().stream == scene.stream
  }

  // Each of those frames took 21.3 milliseconds.
  expect 638 <= scene.ticks - start <= 640
}
