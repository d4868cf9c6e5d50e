import ./kitchen
import ./load

// The volume of the cones between the ribs, in units of water.
fn water_inside(ribs: [Rib]) -> F64 {
  var volume = 0.0
  for i in 1..ribs.size {
    (a, b) = (ribs[i - 1].reach.length(), ribs[i].reach.length())
    volume += pi * (a * a + a * b + b * b) / 3.0 * ribs[i - 1].at.distance_to(ribs[i].at)
  }

  volume / load.unit_volume
}

test "an outline is as large as the water that it stands for" {
  var scene = kitchen.Kitchen(55)
  scene.flow(2500)
  thread = scene.stream.threads[0]
  expect (water_inside(of_thread(thread)) / F64(thread.load().water)).is_near(1.0, 0.02)
  expect scene.stream.drops.size >= 3
  for drop in scene.stream.drops {
    expect (water_inside(of_drop(drop)) / F64(drop.load.water)).is_near(1.0, 0.03)
  }
}
