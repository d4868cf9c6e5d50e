// What the tests of the rules share: kitchens that are ready to try, and ways to work them.
import ./comb { Comb }
import ./drop { Drop }
import ./faucet { Beat, Percent }
import ./glass { Glasses, Place }
import ./hand { Hand }
import ./kitchen { Kitchen }
import ./layout { Area }
import ./load { Load }
import ./stream
import ./thread
import ./vector { Vector }

// It takes a little under 1,500 ticks for water to fall from the spout to the sink.
pub const settling_ticks = 2500

// The water in a drop whose radius is 8.
pub const drop_water = 21_447

// Carries the comb somewhere in no time.
pub fn hold(edit scene: Kitchen, x: F64, y: F64) {
  for _ in 0..10 { scene.carry_comb(Vector { x, y }, 0) }
}

pub fn rub(edit scene: Kitchen, cloth: Area) {
  for stroke in 0..14 {
    hold(edit scene, 90.0 + 100.0 * F64(stroke % 2), cloth.center().y)
  }
}

// Charges the comb and holds it at a place, in no time.
pub fn tease(edit scene: Kitchen, x: F64, y: F64) {
  rub(edit scene, layout.sleeve)
  hold(edit scene, x, y)
}

// Lets the hand move the comb for one frame, as `bench.advance` does. The water stands still.
pub fn guide_comb(edit scene: Kitchen, edit hand: Hand, ms: u16 = 16) {
  scene.carry_comb(hand.guide(scene.comb.at, F64(ms), layout.scene), ms)
}

// The glasses can't pass each other, so amber may stop blue short until it has moved itself.
pub fn stand_glasses(edit scene: Kitchen, blue: Place, amber: Place) {
  scene.slide_glass(:blue, blue)
  scene.slide_glass(:amber, amber)
  scene.slide_glass(:blue, blue)
}

// A kitchen whose faucet has been set, but hasn't poured anything yet.
pub fn opened(opening: Percent, beat: Beat?) -> Kitchen {
  var scene = Kitchen(opening)
  scene.faucet.beat = beat
  scene
}

// A straight stream that has settled.
pub fn running(opening: Percent, beat: Beat? = none) -> Kitchen {
  var scene = opened(opening, beat)
  scene.flow(settling_ticks)
  scene
}

// A stream that had settled before the glasses were stood and a full comb was held at this place.
// It has run for `ticks` since.
pub fn teased(
  x: F64,
  y: F64,
  opening: Percent = 55,
  beat: Beat = 18,
  blue: Place = 368,
  amber: Place = 650,
  ticks: Int = settling_ticks,
) -> Kitchen {
  var scene = running(opening, beat: beat)
  stand_glasses(edit scene, blue, amber)
  tease(edit scene, x, y)
  scene.flow(ticks)
  scene
}

// A full comb and one drop, with the faucet shut.
pub fn lone_drop(comb_at: Vector, drop_at: Vector, velocity: Vector = Vector {}) -> Kitchen {
  var held = Comb(comb_at)
  held.rub_on_wool(1000, :dry)
  falling = Drop { load: Load { water: drop_water }, at: drop_at, velocity }
  kitchen.arranged(water: stream.holding([falling]), held: held)
}

// The faucet is shut, and the blue glass was there before the drops.
pub fn with_drops(drops: List<Drop>, blue: Place) -> Kitchen {
  var glasses = Glasses()
  glasses.slide(:blue, blue)
  kitchen.arranged(water: stream.holding(drops), glasses: glasses)
}

// One piece of thread that's just above the rims, with the faucet shut.
pub fn lone_thread(x: F64, slices: Int) -> Kitchen {
  kitchen.arranged(water: stream.of_thread(thread.falling(Vector { x, y: 726.0 }, slices)))
}

pub fn from_the_top(scene: Kitchen) -> List<Drop> {
  scene.stream.drops.sorted_by(drop => drop.at.y)
}

// A bead is what a whole ripple makes. The program calls middling drops large too.
pub fn is_bead(drop: Drop) -> Bool { drop.radius() > 8.0 }
