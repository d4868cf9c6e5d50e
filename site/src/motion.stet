// How surface tension and viscosity move the joints of a thread.
//
// The skin pulls each joint whichever way makes the surface smaller. Nothing here knows about
// ripples or beads: long ripples have less surface than a smooth thread, so they grow by
// themselves.
import math { pi }
import ./load { Load }
import ./thread { Joint }
import ./vector { Vector }

// Lengths are in pixels of the scene, times are in seconds of slow motion, and water's density
// is 1.
pub const tick_seconds = 0.002
pub const surface_tension = 18000.0
const viscosity = 14.0

// Joints never come closer than this, so a slice can't be turned inside out.
const least_height = 0.25

// How quickly a kink is evened out, in square pixels a second.
const straightening = 500.0

// The shape of one slice. Beyond each end of a thread there's one with no size.
data Disc { radius: F64 = 0.0, height: F64 = 0.0 }

fn disc(joints: [Joint], slices: [Load], slice: Int) -> Disc {
  if slice >= slices.size { return Disc {} }
  height = joints[slice + 1].at.y - joints[slice].at.y
  Disc { radius: (slices[slice].volume() / (pi * height)).sqrt(), height }
}

// The skin between the middles of two slices has an area of pi * hypot(wall, ledge), where the wall
// is its upright part and the ledge is its level part. This is how much that area grows for each
// pixel that `own` is stretched, which also makes `own` thinner.
fn skin_growth(own: Disc, neighbor: Disc) -> F64 {
  wall = own.radius * own.height + neighbor.radius * neighbor.height
  ledge = own.radius * own.radius - neighbor.radius * neighbor.radius
  wall_growth = own.radius / 2.0
  ledge_growth = -own.radius * own.radius / own.height
  pi * (wall * wall_growth + ledge * ledge_growth) / (wall * wall + ledge * ledge).sqrt()
}

// How hard a slice pulls its two joints together.
fn tension(above: Disc, own: Disc, below: Disc, stretching: F64) -> F64 {
  skin = surface_tension * (skin_growth(own, above) + skin_growth(own, below))
  skin + 3.0 * viscosity * pi * own.radius * own.radius * stretching / own.height
}

// A joint carries half of each slice that it touches.
pub fn joint_mass(slices: [Load], joint: Int) -> F64 {
  above = if joint > 0 { slices[joint - 1].volume() } else { 0.0 }
  below = if joint < slices.size { slices[joint].volume() } else { 0.0 }
  (above + below) / 2.0
}

// Moves a thread's joints on by one tick. Those above `lip` are in the spout, and keep their speed.
pub fn advance(edit joints: [Joint], slices: [Load], lip: F64) {
  apply_tension(edit joints, slices, lip)
  for edit joint in joints { joint.at += joint.velocity * tick_seconds }
  for joint in 1..joints.size {
    joints[joint].at.y = max(joints[joint].at.y, joints[joint - 1].at.y + least_height)
  }

  straighten(edit joints, lip)
}

fn apply_tension(edit joints: [Joint], slices: [Load], lip: F64) {
  var above = Disc {}, own = disc(joints, slices, 0), upward = 0.0
  for joint in 0..joints.size {
    below = disc(joints, slices, joint + 1)
    var downward = 0.0
    if joint < slices.size {
      stretching = joints[joint + 1].velocity.y - joints[joint].velocity.y
      downward = tension(above, own, below, stretching)
    }

    if joints[joint].at.y >= lip {
      joints[joint].velocity.y += (downward - upward) / joint_mass(slices, joint) * tick_seconds
    }

    (above, own, upward) = (own, below, downward)
  }
}

// Draws each joint a little toward the line between its neighbors, so that the water in one bead
// moves sideways together.
fn straighten(edit joints: [Joint], lip: F64) {
  for index in 1..joints.size - 1 {
    (above, own, below) = (joints[index - 1].at, joints[index].at, joints[index + 1].at)
    if own.y < lip { continue }
    (up, down) = (own.y - above.y, below.y - own.y)
    along = up / (up + down)
    share = min(2.0 * straightening * tick_seconds / (up * down), 0.5)
    drift = joints[index - 1].velocity.toward(joints[index + 1].velocity, along).x
    joints[index].velocity.x += (drift - joints[index].velocity.x) * share
    joints[index].at.x += (above.toward(below, along).x - own.x) * share
  }
}

pub fn center_of_mass(joints: [Joint], slices: [Load]) -> Joint {
  var moment = Vector {}, momentum = Vector {}, total = 0.0
  for index, joint in joints {
    mass = joint_mass(slices, index)
    moment += joint.at * mass
    momentum += joint.velocity * mass
    total += mass
  }

  // A glass's wall can stand right under the spout, so rounding mustn't put the drops of a straight
  // stream to either side of it. A margin wouldn't do, since each bounce makes the error larger.
  // `Glass.spans` has the whole rule.
  var at = moment / total
  if joints.all(joint => joint.at.x == joints[0].at.x) { at.x = joints[0].at.x }
  Joint { at, velocity: momentum / total }
}

// Before the slices on either side of a joint are made into one, this hands its momentum to the
// joints that will carry its water.
pub fn hand_over(edit joints: [Joint], slices: [Load], joint: Int) {
  velocity = joints[joint].velocity
  for (heir, slice) in [(joint - 1, joint), (joint + 1, joint - 1)] {
    gained = slices[slice].volume() / 2.0
    share = gained / (gained + joint_mass(slices, heir))
    joints[heir].velocity = joints[heir].velocity.toward(velocity, share)
  }
}
