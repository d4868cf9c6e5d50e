import ./kitchen { Kitchen }

test "the stream breaks at the necks that the loupe points out, and the loupe keeps them in view" {
  var scene = Kitchen(each(10, 60)), watcher = Loupe(), pinches = 0, foreseen = 0, in_view = 0
  scene.faucet.beat = 18
  for tick in 0..5000 {
    (marked, count) = (necks(scene.stream), scene.stream.pinches)
    scene.flow(1)
    watcher.follow(scene.stream, 2.0)
    if tick < 2500 or scene.stream.pinches == count { continue }
    at = (scene.stream.last_pinch else panic("it has just pinched")).at
    pinches += 1
    if marked.any(neck => neck.distance_to(at) < 6.0) { foreseen += 1 }
    if watcher.enlarged(at).distance_to(center) < radius { in_view += 1 }
  }

  expect pinches >= 17 and foreseen == pinches and in_view == pinches
}
