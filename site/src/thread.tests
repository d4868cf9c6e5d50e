// A thread that hangs straight down from the origin, in slices that are 3 pixels high. Such a slice
// is thin enough to snap if it has 76 units of water or fewer.
pub fn stack(loads: [(Int, Int)]) -> Thread {
  require not loads.is_empty(), loads.all(((units, held)) => units >= 1 and held >= 0)

  Thread {
    slices: loads.map(((units, held)) => Load { water: units, charge: held }),
    joints: List.filled_by(loads.size + 1, i => Joint { at: Vector { y: 3.0 * F64(i) } }),
    is_hanging: true,
  }
}

// A piece that has let go, and is falling at 300 pixels a second. Its radius is 6.
pub fn falling(bottom: Vector, slices: Int) -> Thread {
  Thread {
    slices: List.filled(slices, Load { water: 3393 }),
    joints: List.filled_by(slices + 1, i => Joint {
      at: bottom - Vector { y: 3.0 * F64(slices - i) },
      velocity: Vector { y: 300.0 },
    }),
    is_hanging: false,
  }
}

pub fn contents(thread: Thread) -> List<(Int, Int)> {
  thread.slices.map(slice => (Int(slice.water), Int(slice.charge)))
}

test "a pinch shares the neck between the pieces, odd units and all" {
  var upper = stack([(900, 4), (500, 2), (51, 7), (400, 0), (800, 1)])
  lower = upper.pinch() else panic("it should have broken")
  expect contents(upper) == [(900, 4), (525, 5)]
  expect contents(lower) == [(426, 4), (800, 1)]
  expect upper.bottom().at.y == 6.0 and lower.top().at.y == 9.0
}

test "of two thin necks, the thinner goes first" {
  var upper = stack([(900, 0), (60, 0), (900, 0), (40, 0), (700, 0)])
  lower = upper.pinch() else panic("it should have broken")
  expect contents(upper) == [(900, 0), (60, 0), (920, 0)]
  expect contents(lower) == [(720, 0)]
}

test "of two equal necks, only one goes at a time" {
  var upper = stack([(900, 0), (40, 0), (900, 0), (40, 0), (700, 0)])
  lower = upper.pinch() else panic("it should have broken")
  expect contents(upper) == [(920, 0)]
  expect contents(lower) == [(920, 0), (40, 0), (700, 0)]
}

test "a neck holds until it's thin enough" {
  var thick = stack([(900, 0), (77, 0), (900, 0)]), thin = stack([(900, 0), (76, 0), (900, 0)])
  expect thick.pinch() is none
  expect thin.pinch() is not none
}

test "thinness is a slice's radius, and not how little water it has" {
  var upper = stack([(900, 0), (50, 0), (900, 0), (70, 0), (900, 0)])
  upper.joints[4].at.y = 14.0
  expect upper.pinch() is not none
  expect upper.slices.size == 3
}

test "a thin tip has nothing beyond it to break off" {
  var thread = stack([(900, 0), (900, 0), (10, 0)])
  expect thread.pinch() is none
}

test "a thin tip is drawn in, so it can't keep a neck from breaking" {
  var upper = stack([(900, 0), (900, 0), (40, 0), (900, 0), (900, 0), (10, 0)])
  expect upper.pinch() is none
  upper.reslice()
  lower = upper.pinch() else panic("it should have broken")
  expect contents(upper) == [(900, 0), (920, 0)] and contents(lower) == [(920, 0), (910, 0)]
}

test "a slice's middle is halfway between its joints" {
  expect stack([(900, 0), (900, 0)]).middle(1) == Vector { y: 4.5 }
}
