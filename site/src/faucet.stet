// The faucet, which lets out one thin slice of water at a time.
import math { tau }
import random
import ./layout
import ./motion { tick_seconds }
import ./thread { Joint }
import ./vector { Vector }

pub const ticks_per_slice = 8
pub const slice_seconds = F64(ticks_per_slice) * tick_seconds
pub const exit_speed = 200.0

// New slices start this far up inside the spout.
const inlet_depth = 6.0

const thinnest_stream = 3.8
const thickest_stream = 6.6

// How much the stream's radius can change from one slice to the next, as the valve turns.
const valve_speed = 0.12

// How much the water's speed trembles by itself, and how much a tap shakes it.
const tremble = 1.2
const tap_strength = 5.5

// A tap that has no beat to follow shakes the faucet for this many slices.
const lone_tap = 20

// By this many slices after a stream starts, its tip has reached the sink.
const first_fall = 250

pub type Percent = Int where 0 <= it <= 100

// The time from one tap to the next, in slices. A whole number makes every beat pour alike.
pub const quickest_beat = 14
pub const slowest_beat = 30
pub type Beat = Int where quickest_beat <= it <= slowest_beat

pub fn taps_a_second(beat: Beat) -> F64 { 1.0 / (F64(beat) * slice_seconds) }

pub type Faucet {
  pub opening: Percent,
  // While there's a beat, a spoon keeps tapping the faucet in time to it.
  pub beat: Beat? = none,
  pub readonly radius: F64 = 0.0,
  pub readonly since_tap: Int = slowest_beat,
  since_start: Int = first_fall,
  tremor: F64 = 0.0,
  noise: random.Rng = random.new(1),
}

pub fn Faucet.new(opening: Percent) -> Faucet { Faucet { opening } }

// Whether it's open to more than a trickle.
pub fn Faucet.is_well_open(self) -> Bool { @opening >= 25 }

// Whether the tip of a new stream may still be in the air.
pub fn Faucet.has_just_started(self) -> Bool { @since_start < first_fall }

pub fn Faucet.tap(edit self) { @since_tap = 0 }

// The top of the next slice, or none if the faucet is shut.
pub fn Faucet.next_slice(edit self) -> Joint? {
  @since_start = if @radius == 0.0 and @opening > 0 { 0 } else { min(@since_start + 1, first_fall) }
  @turn_valve()
  @since_tap = min(@since_tap + 1, slowest_beat)
  if @beat is some(beat) and @since_tap >= beat { @tap() }
  if @radius == 0.0 { return none }
  Joint {
    at: Vector { x: layout.lip.x, y: layout.lip.y - inlet_depth },
    velocity: Vector { y: exit_speed + @shake() + @trembling() },
  }
}

fn Faucet.turn_valve(edit self) {
  if @opening == 0 and @radius <= thinnest_stream {
    @radius = 0.0
    return
  }

  wanted = thinnest_stream + (thickest_stream - thinnest_stream) * F64(@opening) / 100.0
  @radius = max(wanted.clamp(@radius - valve_speed, @radius + valve_speed), thinnest_stream)
}

// Each tap speeds the water up and then slows it down, which makes one ripple.
fn Faucet.shake(self) -> F64 {
  length: Int = @beat else lone_tap
  if @since_tap >= length { return 0.0 }
  tap_strength * (tau * F64(@since_tap) / F64(length)).sin()
}

// The spoon steadies the pipe as well as tapping it, so that each beat pours the same as the last.
// The tremor changes gradually, which keeps the thread smooth until its ripples have grown.
fn Faucet.trembling(edit self) -> F64 {
  @tremor = if @beat is none { 0.7 * @tremor + @noise.normal() * tremble } else { 0.0 }
  @tremor
}
