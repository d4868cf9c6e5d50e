import ./loupe
import ./vector { Vector }

fn hold(edit scene: Kitchen, x: F64, y: F64) {
  for _ in 0..10 { scene.carry_comb(Vector { x, y }, 0) }
}

// Watches for this many seconds, and returns the lesson that's then next.
fn watch(
  edit progress: Progress,
  edit scene: Kitchen,
  edit watcher: Camera,
  seconds: Int,
) -> Lesson? {
  for _ in 0..seconds * 50 {
    watcher.watch(edit scene, 20.0, 18)
    progress.note(scene, watcher)
  }

  progress.next()
}

test "following each lesson's advice finishes that lesson, and no other" {
  var scene = Kitchen(10), watcher = Camera(scene), progress = Progress()
  expect watch(edit progress, edit scene, edit watcher, 5) == :open
  scene.faucet.opening = 60
  expect watch(edit progress, edit scene, edit watcher, 5) == :charge
  for stroke in 0..10 { hold(edit scene, 90.0 + 100.0 * F64(stroke % 2), 570.0) }
  expect watch(edit progress, edit scene, edit watcher, 5) == :bend
  hold(edit scene, 350.0, 215.0)
  expect watch(edit progress, edit scene, edit watcher, 10) == :scatter
  hold(edit scene, 330.0, 440.0)
  expect watch(edit progress, edit scene, edit watcher, 6) == :tap
  hold(edit scene, 200.0, 400.0)
  scene.faucet.beat = 18
  expect watch(edit progress, edit scene, edit watcher, 1) == :strobe
  watcher.switch_to(:strobe)
  watcher.drift = 3
  expect watch(edit progress, edit scene, edit watcher, 1) == :climb
  watcher.drift = -3
  expect watch(edit progress, edit scene, edit watcher, 1) == :fill
  hold(edit scene, 372.0, 215.0)
  expect watch(edit progress, edit scene, edit watcher, 5) is none
}

test "the drops scatter when the comb is where its sign points, whatever the flow and the beat" {
  var scene = Kitchen(each(25, 60, 100)), watcher = Camera(scene), progress = Progress()
  scene.faucet.beat = each(none, some(14), some(30))

  // The sign stands a little above the place that the loupe has settled on.
  var follower = loupe.Loupe()
  for _ in 0..500 {
    scene.flow(10)
    follower.follow(scene.stream, 20.0)
  }

  for stroke in 0..12 { hold(edit scene, 90.0 + 100.0 * F64(stroke % 2), 570.0) }
  hold(edit scene, 330.0, follower.focus.y - 30.0)
  _ = watch(edit progress, edit scene, edit watcher, 10)
  expect progress.has_done(:scatter)
}
