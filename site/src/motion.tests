import math { tau }
import ./thread { Thread }

const radius = 7.0
const no_spout = -1000.0

// A long thread at rest with no gravity, whose radius has a ripple of the given depth.
fn rippled(wavelength: F64, depth: F64) -> Thread {
  var made: Thread? = none
  for index in reverse 0..400 {
    y = 3.0 * F64(index)
    local = radius * (1.0 + depth * (tau * (y + 1.5) / wavelength).cos())
    slice = Load { ..load.cylinder(local, 3.0), charge: 3 }
    top = Joint { at: Vector { y } }
    if edit made is some(thread) {
      thread.feed(top, slice)
    } else {
      made = Thread(top, slice, Joint { at: Vector { y: y + 3.0 } })
    }
  }

  made else panic("it has slices")
}

// Half the difference between the widest and the thinnest radius, well away from the ends.
fn ripple_depth(thread: Thread) -> F64 {
  var least = 99.0, most = 0.0
  for slice in 0..thread.slices.size {
    if 450.0 < thread.middle(slice).y < 750.0 {
      (least, most) = (min(least, thread.radius(slice)), max(most, thread.radius(slice)))
    }
  }

  (most - least) / 2.0
}

fn run(edit thread: Thread, ticks: Int) {
  for _ in 0..ticks { thread.advance(no_spout) }
}

test "a long ripple grows at the rate that the theory of slender jets gives" {
  wavelength = each(54.0, 63.0, 90.0)
  var thread = rippled(wavelength, 0.004)

  // It starts from rest, and takes a while to reach its full rate.
  run(edit thread, 450)
  before = ripple_depth(thread)
  run(edit thread, 125)
  measured = (ripple_depth(thread) / before).ln() / (125.0 * tick_seconds)

  // This is the growth rate in Eggers and Dupont, "Drop formation in a one-dimensional
  // approximation of the Navier-Stokes equation" (1994).
  k = tau / wavelength
  drive = surface_tension * k * k * (1.0 - k * k * radius * radius) / (2.0 * radius)
  drag = 1.5 * viscosity * k * k
  expected = (drive + drag * drag).sqrt() - drag
  expect measured.is_near(expected, 0.06 * expected)
}

test "a ripple that's shorter than the thread's circumference dies away" {
  var thread = rippled(30.0, 0.03)
  before = ripple_depth(thread)
  run(edit thread, 750)
  expect ripple_depth(thread) < before / 3.0
}

test "a thread that beads up keeps its water, its charge and its momentum" {
  var thread = rippled(63.0, 0.1)
  before = thread.load()
  run(edit thread, 250)
  expect thread.slices.size != 400
  expect thread.load() == before
  expect center_of_mass(thread.joints, thread.slices).velocity.length() < 0.000001
}

test "water that's still in the spout keeps its speed" {
  var thread = rippled(63.0, 0.1)
  for _ in 0..100 { thread.advance(30.0) }
  expect thread.top() == Joint { at: Vector {} }
  expect thread.bottom().velocity.y < -10.0
}

test "joints that rush at each other can't pass, so no slice is turned inside out" {
  var joints = [
    Joint { at: Vector {}, velocity: Vector { y: 5000.0 } },
    Joint { at: Vector { y: 3.0 }, velocity: Vector { y: -5000.0 } },
  ]

  advance(edit joints, [load.cylinder(radius, 3.0)], no_spout)
  expect joints[1].at.y > joints[0].at.y
}

test "a sideways kink is evened out" {
  var joints = List.filled_by(5, i => Joint { at: Vector { y: 3.0 * F64(i) } })
  joints[2].at.x = 2.0
  for _ in 0..30 {
    advance(edit joints, List.filled(4, load.cylinder(radius, 3.0)), no_spout)
  }

  expect joints.all(joint => joint.at.x.abs() < 0.2)
}
