fn ball(water: Int, y: F64, speed: F64 = 0.0) -> Drop {
  Drop { load: Load { water }, at: Vector { y }, velocity: Vector { y: speed } }
}

// A piece of thread with a radius of 6, in slices that are 3 pixels high.
fn stub(slices: Int) -> Thread { thread.stack(List.filled(slices, (3393, 2))) }

test "a short piece of thread becomes a drop at its middle, and a long one doesn't yet" {
  // Five slices are 15 pixels tall, and would make a ball of 14.8. Eight are 24, against 17.3.
  made = from_thread(stub(5)) else panic("it's round enough")
  expect made.load == Load { water: 16_965, charge: 10 } and made.at.y.is_near(7.5, 0.000001)
  expect from_thread(stub(8)) is none
}

test "even the largest drops touch as soon as their skins meet" {
  // Each has a radius of 20, which is more than the slowest beat makes at full flow.
  expect ball(335_103, 0.0).touches(ball(335_103, 39.9))
  expect not ball(335_103, 0.0).touches(ball(335_103, 40.1))
}

test "a speck that's inside a drop joins it, however gently it came" {
  expect ball(90_000, 100.0).would_merge(ball(500, 105.0))
  expect not ball(90_000, 100.0).would_merge(ball(500, 113.0))
}

test "two drops merge at their center of mass" {
  expect ball(90_000, 100.0).merged_with(ball(10_000, 110.0)).at.y.is_near(101.0, 0.000001)
}
