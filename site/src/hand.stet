// The unseen hand that holds the comb. It goes where the player points, or runs an errand.
import ./comb { Comb }
import ./layout { Area, lip }
import ./vector { Vector }

// The comb trails a little behind the pointer, which smooths out a shaky hand.
const lag_ms = 30.0

// In pixels a millisecond.
const errand_speed = 1.15

const strokes = 14
const stroke_length = 100.0

// At this height the comb clears the spout, and can cross to the other side without getting wet.
const over_the_faucet_y = 70.0

// At this depth the comb is well below the rims, and crosses the stream in front of a glass.
const along_the_sink_y = 840.0

// Further right than this, a charged comb may be drawing drops past the glass that it would cross.
const under_the_stream_x = 570.0

// From here on, the comb's end clears even the largest drops.
const clear_of_the_stream_x = 620.0

// Any further right than x = 350, a full comb may draw the water onto itself. The extra hundredth
// is for a comb that was put just there, and is still easing in from the right.
const furthest_home_x = 350.01

// The comb's middle stays this far inside the picture, so that it never sinks below the sink's near
// edge. That still lets it reach both of the heights at which it crosses.
const top_and_bottom_margin = 60.0

pub type Hand { pub readonly target: Vector = layout.comb_rest, route: List<Vector> = [] }

pub fn Hand.new() -> Hand { Hand {} }

// One stop alone could be just where the comb is to be left.
fn Hand.has_strokes_on(self, cloth: Area) -> Bool { @route.count(stop => cloth.has(stop)) > 1 }

// This calls off any errand.
pub fn Hand.point_to(edit self, target: Vector) {
  @target = target
  @route.clear()
}

// Takes a wet comb to the towel, or a dry one to the sleeve and back to somewhere safe.
pub fn Hand.tend(edit self, held: Comb) {
  // Whatever it was doing, it now has strokes to make on the cloth that the comb needs.
  claim @has_strokes_on(if held.is_wet() { layout.towel } else { layout.sleeve })

  // No errand is set going that would leave the comb close to the stream.
  claim identical(self, old self) or (@route.last() is some(end) and not (end.x > furthest_home_x))

  // A dry comb goes back to where it was if that's safe, and otherwise to where it starts out.
  claim if (old @route).is_empty() and not held.is_wet() {
    @route.last() is some(end)
      and identical(end, if held.at.x > furthest_home_x { layout.comb_rest } else { held.at })
  }

  if held.is_wet() { @start_drying(held.at) } else { @start_charging(held.at) }
}

// A wet comb has nothing to lose, so it goes straight to the towel.
fn Hand.start_drying(edit self, from: Vector) {
  if @has_strokes_on(layout.towel) { return }
  @point_to(from)
  @add_strokes_on(layout.towel)
  @route.push(layout.comb_rest)
}

fn Hand.start_charging(edit self, from: Vector) {
  if @has_strokes_on(layout.sleeve) { return }

  // A comb that's on its way somewhere belongs where it was going.
  home = copy (@route.last() else from)
  @point_to(from)
  if from.x + comb.half_length > lip.x { @route = way_across(from) }
  @add_strokes_on(layout.sleeve)
  @route.push(if home.x > furthest_home_x { layout.comb_rest } else { home })
}

fn Hand.add_strokes_on(edit self, cloth: Area) {
  for stroke in 0..strokes {
    @route.push(Vector { x: cloth.right - stroke_length * F64(stroke % 2), y: cloth.center().y })
  }
}

// The stops that take the comb to the left of the stream. Below the rims, a glass may be all that's
// keeping it dry, so it can't just be lifted.
fn way_across(from: Vector) -> List<Vector> {
  is_low = from.y > layout.rim_level
  if is_low and from.x <= under_the_stream_x { return crossing(from.x, along_the_sink_y) }

  // It's too far right to cross along the sink, but its left end would still be lifted into the
  // drops. So it steps clear of them first.
  if is_low and from.x < clear_of_the_stream_x {
    return [Vector { ..from, x: clear_of_the_stream_x }]
      + crossing(clear_of_the_stream_x, over_the_faucet_y)
  }

  crossing(from.x, over_the_faucet_y)
}

fn crossing(x: F64, level: F64) -> List<Vector> {
  [Vector { x, y: level }, Vector { x: layout.comb_rest.x, y: level }]
}

// Where the comb should be after this much time. It's kept within `reach`.
pub fn Hand.guide(edit self, from: Vector, ms: F64, reach: Area) -> Vector {
  @follow_route(errand_speed * ms)
  inside = reach.grown(-comb.half_length, -top_and_bottom_margin)
  for edit stop in @route { stop = inside.nearest(stop) }
  @target = inside.nearest(@target)
  from.toward(@target, 1.0 - (-ms / lag_ms).exp())
}

fn Hand.follow_route(edit self, distance: F64) {
  next = @route.first() else return
  if @target.distance_to(next) > distance {
    @target += (next - @target).limited_to(distance)
  } else {
    @target = @route.remove(0)
  }
}
