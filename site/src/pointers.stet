// What each finger, or the mouse, has hold of. One can hold the comb while another works the
// faucet.
import ./bench
import ./glass { Tint }
import ./layout
import ./lens
import ./lever
import ./vector { Vector }

// The comb can be picked up from this far outside its edge, without jumping to the pointer.
const grabbing_margin = 26.0

// A press on the lever that moves less than this is a click.
const click_distance = 8.0

data CombHold { pointer: Int, offset: Vector }
data LeverHold { pointer: Int, pressed_at: Vector, has_moved: Bool = false }
data GlassHold { pointer: Int, tint: Tint, offset: F64 }

var comb_hold: CombHold? = none
var lever_hold: LeverHold? = none
var glass_holds: List<GlassHold> = []

pub type Thing = comb | lever | spout | glass(Tint) | nothing

// What the mouse is over, which decides how its cursor looks.
pub var hovered = Thing.nothing

pub live is_holding =
  @comb_hold is not none or @lever_hold is not none or not @glass_holds.is_empty()

fn place_of(event: PointerEvent) -> Vector {
  lens.fit(event.width, event.height).to_scene(Vector { x: event.x, y: event.y })
}

fn thing_at(at: Vector) -> Thing {
  if bench.kitchen.comb.touches(at, 0.0) { return :comb }
  if lever.is_near(at) { return :lever }
  if layout.spout.has(at) { return :spout }
  if Tint.all.first_where(tint => is_on_glass(at, tint)) is some(tint) { return :glass(tint) }
  if bench.kitchen.comb.touches(at, grabbing_margin) { :comb } else { :nothing }
}

// As it's painted, a glass has a rim above its area and a base below.
fn is_on_glass(at: Vector, tint: Tint) -> Bool {
  bench.kitchen.glasses.get(tint).area().grown(0.0, 8.0).has(at)
}

pub fn press(event: PointerEvent) {
  if event.button != 0 { return }
  at = place_of(event)
  match thing_at(at) {
    :comb => pick_up_comb(event.id, at, bench.kitchen.comb.at - at)
    :lever => @lever_hold = LeverHold { pointer: event.id, pressed_at: at }
    :spout => bench.tap(event.time_stamp)
    :glass(tint) => pick_up_glass(event.id, at, tint)
    :nothing => if can_bring_comb_to(at) { pick_up_comb(event.id, at, Vector {}) }
  }
}

// A press on the wall brings the comb in a straight line, so one that just misses the faucet would
// soak it on the way.
fn can_bring_comb_to(at: Vector) -> Bool {
  held = bench.kitchen.comb
  held.is_wet() or (held.at.x > layout.lip.x) == (at.x > layout.lip.x)
}

fn pick_up_comb(pointer: Int, at: Vector, offset: Vector) {
  // A second finger that misses the faucet shouldn't snatch the comb from the first.
  if @comb_hold is some(hold) and hold.pointer != pointer { return }
  @comb_hold = CombHold { pointer, offset }
  bench.point_comb_to(at + offset)
}

fn pick_up_glass(pointer: Int, at: Vector, tint: Tint) {
  @glass_holds.retain(hold => hold.pointer != pointer)
  if @glass_holds.any(hold => hold.tint == tint) { return }
  offset = F64(bench.kitchen.glasses.get(tint).place) - at.x
  @glass_holds.push(GlassHold { pointer, tint, offset })
}

pub fn move(event: PointerEvent) {
  at = place_of(event)
  @hovered = thing_at(at)
  if @comb_hold is some(hold) and hold.pointer == event.id { bench.point_comb_to(at + hold.offset) }
  if @glass_holds.first_where(held => held.pointer == event.id) is some(hold) {
    place = (at.x + hold.offset).round().to_int_clamped(glass.leftmost, glass.rightmost)
    bench.slide_glass(hold.tint, place)
  }

  if @lever_hold is some(hold) and hold.pointer == event.id {
    if not hold.has_moved and at.distance_to(hold.pressed_at) < click_distance { return }
    @lever_hold = LeverHold { ..hold, has_moved: true }
    bench.set_opening(lever.opening_toward(at))
  }
}

pub fn release(event: PointerEvent) {
  if @lever_hold is some(hold) and hold.pointer == event.id and not hold.has_moved {
    bench.toggle_faucet()
  }

  let_go(event)
}

pub fn let_go(event: PointerEvent) {
  if @comb_hold?.pointer == event.id { @comb_hold = none }
  if @lever_hold?.pointer == event.id { @lever_hold = none }
  @glass_holds.retain(hold => hold.pointer != event.id)
}
