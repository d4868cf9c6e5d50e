// An unbroken length of water, and the rule for where it breaks.
import math { pi }
import ./glass { Side }
import ./load { Load, Units, charge, total, water }
import ./motion
import ./vector { Vector }

// A neck gives way once its radius is less than this.
pub const snapping_radius = 0.9

// Slices are kept between these heights: fine enough for a neck, and not so fine that they jitter.
const shortest_slice = 1.2
const tallest_slice = 3.0

// The boundary between two slices, or one end of a thread.
pub data Joint {
  at: Vector,
  velocity: Vector = Vector {},
  // This goes for the slice above it too.
  side: Side = :above,
  // Whether it's the lower end of a remnant: what's left of a thread once some of it has landed.
  is_remnant: Bool = false,
}

// A stack of round slices, from the top down. Slice i lies between joints i and i + 1, and keeps
// its water as they move, so it gets thinner as they draw apart.
pub type Thread {
  pub readonly slices: List<Load>,
  pub readonly joints: List<Joint>,
  // Whether it's still joined to the faucet. One that has let go never joins it again.
  pub readonly is_hanging: Bool,
  // Whether a glass has moved it, or the thread that it broke from.
  pub readonly was_carried: Bool = false,
}
  claim @slices.size >= 1 and @joints.size == @slices.size + 1
  claim every slice in @slices { slice.water >= 1 }

// Every thread starts out in the spout.
pub fn Thread.new(top: Joint, slice: Load, bottom: Joint) -> Thread {
  require slice.water >= 1
  claim result.slices == [slice] and result.is_hanging

  Thread { slices: [slice], joints: [top, bottom], is_hanging: true }
}

pub spec fn water_in(thread: Thread) -> Int { thread.slices.sum(water) }
pub spec fn charge_in(thread: Thread) -> Int { thread.slices.sum(charge) }

pub fn Thread.load(self) -> Load {
  claim result.water == water_in(self) and result.charge == charge_in(self)

  total(@slices)
}

pub fn Thread.top(self) -> Joint { @joints[0] }
pub fn Thread.bottom(self) -> Joint { @joints[@slices.size] }

pub fn Thread.height(self, slice: Int) -> F64 {
  require 0 <= slice < @slices.size

  @joints[slice + 1].at.y - @joints[slice].at.y
}

pub fn Thread.middle(self, slice: Int) -> Vector {
  require 0 <= slice < @slices.size

  @joints[slice].at.toward(@joints[slice + 1].at, 0.5)
}

pub fn Thread.radius(self, slice: Int) -> F64 {
  require 0 <= slice < @slices.size

  (@slices[slice].volume() / (pi * @height(slice))).sqrt()
}

// Thinness means what it should: a cylinder of a slice's radius and height holds just its water.
pub proof fn radius_fits_water(thread: Thread, slice: Int) {
  require 0 <= slice < thread.slices.size, thread.slices[slice].water <= 1_000_000_000
  require 0.01 <= thread.height(slice) <= 1000.0

  spec radius = thread.radius(slice)
  spec units = pi * radius * radius * thread.height(slice) / load.unit_volume
  claim radius > 0.0 and (units - F64(thread.slices[slice].water)).abs() <= 0.001
}

pub fn Thread.is_in_glass(self, slice: Int) -> Bool {
  require 0 <= slice < @slices.size

  @joints[slice + 1].side.is_in_glass()
}

// Whether `is_touched` is true of any slice that isn't in a glass, given its middle and its radius.
pub fn Thread.touches(self, is_touched: fn(Vector, F64) -> Bool) -> Bool {
  claim result == any slice in 0..@slices.size {
    is_touched(@middle(slice), @radius(slice)) and not @is_in_glass(slice)
  }

  for slice in 0..@slices.size {
    if is_touched(@middle(slice), @radius(slice)) and not @is_in_glass(slice) { return true }
  }

  false
}

// Adds a slice above the others, as the faucet does.
pub fn Thread.feed(edit self, top: Joint, slice: Load) {
  require slice.water >= 1
  proved require @is_hanging
  claim water_in(self) == water_in(old self) + slice.water
  claim charge_in(self) == charge_in(old self) + slice.charge

  @slices.insert(0, slice)
  @joints.insert(0, top)
}

// This is how a thread lands, in a glass or in the sink.
pub fn Thread.take_lowest_slice(edit self) -> Load {
  require @slices.size > 1
  claim water_in(self) + result.water == water_in(old self)
  claim charge_in(self) + result.charge == charge_in(old self)
  claim @slices + [result] == old @slices

  @joints.truncate(@slices.size)
  @joints[@slices.size - 1].is_remnant = true
  @slices.remove(@slices.size - 1)
}

// Gives each slice the charge that `wanted` asks for, from its middle, its radius and its height.
pub fn Thread.recharge(edit self, wanted: fn(Vector, F64, F64) -> Units) {
  // Charge comes through the pipes, so it can't reach a piece that has broken off.
  proved require @is_hanging
  claim water_in(self) == water_in(old self)
  claim every i, slice in @slices {
    slice.charge == wanted((old self).middle(i), (old self).radius(i), (old self).height(i))
  }

  for slice in 0..@slices.size {
    @slices[slice].charge = wanted(@middle(slice), @radius(slice), @height(slice))
  }
}

// Speeds up the part that's below `lip`. `acceleration` is given a place, and the water there.
pub fn Thread.accelerate(
  edit self,
  seconds: F64,
  lip: F64,
  acceleration: fn(Vector, Load) -> Vector,
) {
  claim @slices == old @slices

  for joint in 0..@joints.size {
    at = @joints[joint].at
    if at.y < lip { continue }
    around = @slices[max(joint - 1, 0)].plus(@slices[min(joint, @slices.size - 1)])
    @joints[joint].velocity += acceleration(at, around) * seconds
  }
}

// `side_of` is given each joint's place, and the side that it was on.
pub fn Thread.locate(edit self, side_of: fn(Vector, Side) -> Side) {
  claim @slices == old @slices

  for joint in 0..@joints.size {
    @joints[joint].side = side_of(@joints[joint].at, @joints[joint].side)
  }
}

// `is_there` is given each joint's place, and the side that it was on.
pub fn Thread.is_wholly(self, is_there: fn(Vector, Side) -> Bool) -> Bool {
  @joints.all(joint => is_there(joint.at, joint.side))
}

// Moves it sideways if all of it is on that side. Moving just a part would tear it.
pub fn Thread.carry(edit self, side: Side, distance: F64) {
  claim @slices == old @slices
  claim @was_carried or identical(self, old self)

  if not @joints.all(joint => joint.side == side) { return }
  @was_carried = true
  for joint in 0..@joints.size { @joints[joint].at.x += distance }
}

// Moves the thread on by one tick. The part that's above `lip` is still in the spout.
pub fn Thread.advance(edit self, lip: F64) {
  claim water_in(self) == water_in(old self) and charge_in(self) == charge_in(old self)
  claim @is_hanging == (old @is_hanging and @top().at.y < lip)

  motion.advance(edit @joints, @slices, lip)
  @reslice()
  @is_hanging = @is_hanging and @top().at.y < lip
}

fn Thread.reslice(edit self) {
  claim water_in(self) == water_in(old self) and charge_in(self) == charge_in(old self)

  var slice = 0
  while slice < @slices.size {
    if @slices.size > 1 and @is_sliver(slice) {
      @join_at(@joint_to_remove(slice))
    } else if @height(slice) > tallest_slice and @slices[slice].water >= 2 {
      @subdivide(slice)
    }

    slice += 1
  }
}

// A very thin tip is drawn back into the thread, so that it can't hide a neck from `pinch`.
fn Thread.is_sliver(self, slice: Int) -> Bool {
  require 0 <= slice < @slices.size

  is_tip = slice == 0 or slice == @slices.size - 1
  @height(slice) < shortest_slice or (is_tip and @radius(slice) < snapping_radius)
}

// A sliver joins its shorter neighbor.
fn Thread.joint_to_remove(self, slice: Int) -> Int {
  require @slices.size > 1, 0 <= slice < @slices.size

  if slice == 0 { return 1 }
  if slice == @slices.size - 1 or @height(slice - 1) < @height(slice + 1) {
    slice
  } else {
    slice + 1
  }
}

fn Thread.join_at(edit self, joint: Int) {
  require 0 < joint < @slices.size
  claim water_in(self) == water_in(old self) and charge_in(self) == charge_in(old self)

  motion.hand_over(edit @joints, @slices, joint)
  _ = @joints.remove(joint)
  lower = @slices.remove(joint)
  @slices[joint - 1] = @slices[joint - 1].plus(lower)
}

fn Thread.subdivide(edit self, slice: Int) {
  require 0 <= slice < @slices.size, @slices[slice].water >= 2
  claim water_in(self) == water_in(old self) and charge_in(self) == charge_in(old self)

  // Where the thread tapers, the half at the thin end is the taller one.
  widening = @radius(min(slice + 1, @slices.size - 1)) - @radius(max(slice - 1, 0))
  share = 0.5 + (widening / (8.0 * @radius(slice))).clamp(-0.12, 0.12)
  (top, bottom) = (@joints[slice], @joints[slice + 1])
  (upper, lower) = @slices[slice].halves()
  between = Joint {
    at: top.at.toward(bottom.at, share),
    velocity: top.velocity.toward(bottom.velocity, upper.volume() / @slices[slice].volume()),
    side: bottom.side,
  }

  @joints.insert(slice + 1, between)
  @slices[slice] = upper
  @slices.insert(slice + 1, lower)
}

spec fn is_thinnest(thread: Thread, slice: Int) -> Bool {
  0 <= slice < thread.slices.size
    and not (any other in 0..thread.slices.size { thread.radius(other) < thread.radius(slice) })
}

pub fn Thread.thinnest(self) -> Int {
  claim is_thinnest(self, result)

  var best = 0, least = @radius(0)
  for slice in 1..@slices.size {
    invariant 0 <= best < slice and identical(least, @radius(best))

    // None of the slices so far is thinner than the best one.
    invariant every other in 0..slice { not (@radius(other) < least) }

    radius = @radius(slice)
    if radius < least { (best, least) = (slice, radius) }
  }

  best
}

// Breaks the thread at its thinnest slice, if that's a neck that is ready to give way. This keeps
// the upper piece and returns the lower one, and each gets half of what the neck held.
pub fn Thread.pinch(edit self) -> Thread? {
  // The pieces hold all the water and charge that the thread did.
  claim if result is some(lower) {
    water_in(self) + water_in(lower) == water_in(old self)
      and charge_in(self) + charge_in(lower) == charge_in(old self)
  }

  // It breaks just below the slices that it keeps, and nowhere was thinner than that.
  claim if result is not none {
    is_thinnest(old self, @slices.size) and (old self).radius(@slices.size) < snapping_radius
  }

  // No water jumps from one place to another: the upper piece gains only its half of the neck.
  claim if result is not none {
    water_in(self)
      == (old @slices)[..@slices.size].sum(water) + (old @slices)[@slices.size].water / 2
  }

  // Nor does any charge.
  claim if result is not none {
    charge_in(self)
      == (old @slices)[..@slices.size].sum(charge) + (old @slices)[@slices.size].charge / 2
  }

  // The break is a gap where the neck was, and nothing else moves.
  claim if result is some(lower) { identical(@joints + lower.joints, old @joints) }

  // Only the two slices beside the neck change.
  claim if result is some(lower) {
    @slices[..@slices.size - 1] == (old @slices)[..@slices.size - 1]
      and lower.slices[1..] == (old @slices)[@slices.size + 2..]
  }

  // The lower piece is cut off from the faucet.
  claim @is_hanging == old @is_hanging
  claim if result is some(lower) { not lower.is_hanging }

  // If a glass has carried the thread, it has carried both pieces.
  claim @was_carried == old @was_carried
  claim if result is some(lower) { lower.was_carried == @was_carried }

  claim if result is none { identical(self, old self) }

  // A neck that's thin enough, and thinner than all the rest, does break.
  claim every slice in 1..(old @slices).size - 1 {
    if is_only_neck(old self, slice) { result is not none }
  }

  neck = @thinnest()
  is_between_others = 0 < neck < @slices.size - 1
  if not (is_between_others and @radius(neck) < snapping_radius) { return none }

  (upper_half, lower_half) = @slices[neck].halves()
  var lower = Thread {
    slices: @slices[neck + 1..],
    joints: @joints[neck + 1..],
    is_hanging: false,
    was_carried: @was_carried,
  }

  lower.slices[0] = lower.slices[0].plus(lower_half)
  @slices.truncate(neck)
  @joints.truncate(neck + 1)
  @slices[neck - 1] = @slices[neck - 1].plus(upper_half)
  lower
}

spec fn is_only_neck(thread: Thread, slice: Int) -> Bool {
  0 <= slice < thread.slices.size
    and thread.radius(slice) < snapping_radius
    and every other in 0..thread.slices.size {
      other == slice or thread.radius(slice) < thread.radius(other)
    }
}
