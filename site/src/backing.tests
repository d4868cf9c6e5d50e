import ./setups

test "a comb by the stream starts the wait, unless it has come in low after bending" {
  (x, y, has_bent, is_waiting) = each(
    (280.0, 220.0, true, false),
    (281.0, 220.0, true, true),
    (281.0, 269.0, true, true),
    (281.0, 270.0, true, false),
    (281.0, 270.0, false, true),
  )

  var scene = Kitchen(0), backing = Backing()
  setups.hold(edit scene, x, y)
  backing.note(scene, has_bent)
  expect backing.is_over(scene) != is_waiting
}

test "a comb that comes in low a tick too soon has to wait two more seconds" {
  (ticks, is_too_soon) = each((999, true), (1000, false))
  var scene = Kitchen(0), backing = Backing()
  setups.hold(edit scene, 325.0, 220.0)
  backing.note(scene, true)
  scene.flow(ticks)
  setups.hold(edit scene, 325.0, 460.0)
  backing.note(scene, true)
  scene.flow(999)
  expect backing.is_over(scene) != is_too_soon
  scene.flow(1)
  expect backing.is_over(scene)
}
