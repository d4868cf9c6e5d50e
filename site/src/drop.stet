// A piece of the stream that has pulled itself into a ball.
import math { pi }
import ./glass { Side, Tint }
import ./layout { Area }
import ./load { Load }
import ./motion { surface_tension, tick_seconds }
import ./thread { Thread, charge_in, water_in }
import ./vector { Vector }

// A piece of thread counts as a drop once it's no more than this many times as tall as a ball.
const roundness = 1.3

// How quickly a drop stops quivering, as a share of its quiver in each second.
const settling = 3.0

// Drops that meet more gently than this bounce off the film of air between them, as Rayleigh saw in
// fountains. That's what keeps the little ones from being swallowed.
const merging_speed = 110.0
const bounciness = 0.55

// Even a speck turns back this far from a glass's wall. Walls are only checked every few ticks, and
// a fast one could otherwise step right through.
const least_wall_gap = 5.0

const repulsion = 7000.0

// The push between two drops levels off within this distance, so that specks aren't shot away.
const repulsion_core = 55.0

// The picture squeezes a long fall into a short one, so a push along the fall counts for less.
const foreshortening = 0.1

// `stretch` is how much taller than a ball it is. It swings to and fro as the drop quivers.
pub data Drop {
  load: Load,
  at: Vector,
  velocity: Vector,
  stretch: F64 = 0.0,
  stretching: F64 = 0.0,
  side: Side = :above,
  // A thread's remnant gets short enough to be a ball, but isn't counted as a drop.
  is_remnant: Bool = false,
  // Whether a glass has moved any of its water, so that its place isn't the comb's doing.
  was_carried: Bool = false,
}

pub fn water_in_drop(drop: Drop) -> Int { drop.load.water }
pub fn charge_in_drop(drop: Drop) -> Int { drop.load.charge }

fn ball_radius(load: Load) -> F64 { (load.volume() * 0.75 / pi).cbrt() }

pub fn Drop.radius(self) -> F64 { ball_radius(@load) }

pub fn Drop.is_large(self) -> Bool { @radius() > 6.0 }

// The drop that a piece of thread has become, or none if it's still too long.
pub fn from_thread(piece: Thread) -> Drop? {
  claim if result is some(drop) {
    drop.load.water == water_in(piece) and drop.load.charge == charge_in(piece)
  }

  claim if result is some(drop) { drop.was_carried == piece.was_carried }

  load = piece.load()
  tallness = (piece.bottom().at.y - piece.top().at.y) / (2.0 * ball_radius(load))
  if piece.slices.size > 2 and tallness > roundness { return none }
  center = motion.center_of_mass(piece.joints, piece.slices)
  stretch = tallness.clamp(1.0, roundness) - 1.0
  Drop {
    load,
    at: center.at,
    velocity: center.velocity,
    stretch,
    side: piece.bottom().side,
    is_remnant: piece.bottom().is_remnant,
    was_carried: piece.was_carried,
  }
}

pub fn Drop.advance(edit self) {
  claim @load == old @load

  @at += @velocity * tick_seconds

  // This is Rayleigh's rate for a quivering drop, with a limit that keeps specks from buzzing.
  stiffness = min(8.0 * surface_tension / (@load.volume() * 0.75 / pi), 900.0)
  @stretching -= (stiffness * @stretch + settling * @stretching) * tick_seconds
  @stretch += @stretching * tick_seconds
}

// Bounces the drop off either side of a glass's walls, if it's about to hit one.
pub fn Drop.bounce_off(edit self, tint: Tint, walls: Area) {
  claim @load == old @load

  for (wall, outward) in [(walls.left, -1.0), (walls.right, 1.0)] {
    gap = wall - @at.x

    // A drop that has come down on the wall itself is on the inner side of it. See `Glass.spans`.
    way_to_wall = if gap == 0.0 and @side == :inside(tint) { outward } else { gap }
    is_closing = way_to_wall * @velocity.x > 0.0
    if @at.y > walls.top and is_closing and gap.abs() < max(@radius(), least_wall_gap) {
      @velocity.x *= -bounciness
    }
  }
}

// The force on this drop from the other's charge.
pub fn Drop.repulsion_from(self, other: Drop) -> Vector {
  apart = @at - other.at
  square = apart.dot(apart) + repulsion_core * repulsion_core
  Vector { x: apart.x, y: apart.y * foreshortening }
    * (repulsion * F64(@load.charge) * F64(other.load.charge) / (square * square.sqrt()))
}

pub fn Drop.touches(self, other: Drop) -> Bool {
  // Most drops are far apart, and this saves working out their sizes.
  if (@at.y - other.at.y).abs() > 60.0 { return false }
  if @side.is_walled_off_from(other.side) { return false }
  @at.distance_to(other.at) < @radius() + other.radius()
}

// This is negative if they're moving apart.
fn Drop.closing_speed(self, other: Drop) -> F64 {
  (@velocity - other.velocity).dot((other.at - @at).direction())
}

pub fn Drop.would_merge(self, other: Drop) -> Bool {
  is_swallowed = @at.distance_to(other.at) < 0.7 * max(@radius(), other.radius())
  is_swallowed or @closing_speed(other) > merging_speed
}

// The change in this drop's velocity as it bounces off the other.
pub fn Drop.rebound(self, other: Drop) -> Vector {
  share = other.load.volume() / (@load.volume() + other.load.volume())
  (@at - other.at).direction() * (max(@closing_speed(other), 0.0) * (1.0 + bounciness) * share)
}

pub fn Drop.merged_with(self, other: Drop) -> Drop {
  claim result.load.water == @load.water + other.load.water
  claim result.load.charge == @load.charge + other.load.charge
  claim result.was_carried == (@was_carried or other.was_carried)

  load = @load.plus(other.load)
  share = other.load.volume() / load.volume()
  evenness = min(share, 1.0 - share)
  Drop {
    load,
    at: @at.toward(other.at, share),
    velocity: @velocity.toward(other.velocity, share),
    stretch: min(@stretch + (other.stretch - @stretch) * share + 0.8 * evenness, 0.4),
    stretching: @stretching + (other.stretching - @stretching) * share,
    side: if @side == :above { other.side } else { @side },
    is_remnant: @is_remnant and other.is_remnant,
    was_carried: @was_carried or other.was_carried,
  }
}
