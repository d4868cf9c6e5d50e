// What the tests of the rules share: kitchens that are ready to try, and ways to work them.
import ./comb { Comb }
import ./drop { Drop }
import ./faucet { Beat, Percent }
import ./glass { Glasses, Place }
import ./kitchen { Kitchen }
import ./layout { Area }
import ./load { Load }
import ./stream
import ./thread
import ./vector { Vector }

// It takes a little under 1,500 ticks for water to fall from the spout to the sink.
pub const settling_ticks = 2500

// The water in a drop whose radius is 8.
pub const drop_water = 21_447

// Carries the comb somewhere in no time.
pub fn hold(edit scene: Kitchen, x: F64, y: F64) {
  for _ in 0..10 { scene.carry_comb(Vector { x, y }, 0) }
}

pub fn rub(edit scene: Kitchen, cloth: Area) {
  for stroke in 0..14 {
    hold(edit scene, 90.0 + 100.0 * F64(stroke % 2), cloth.center().y)
  }
}

pub fn running(opening: Percent, beat: Beat? = none) -> Kitchen {
  var scene = Kitchen(opening)
  scene.faucet.beat = beat
  scene.flow(settling_ticks)
  scene
}

// A tapped stream, with a full comb that has been held at this place for a while.
pub fn teased(x: F64, y: F64) -> Kitchen {
  var scene = running(55, beat: 18)
  rub(edit scene, layout.sleeve)
  hold(edit scene, x, y)
  scene.flow(settling_ticks)
  scene
}

// A full comb and one drop, with the faucet shut.
pub fn lone_drop(comb_at: Vector, drop_at: Vector, velocity: Vector = Vector {}) -> Kitchen {
  var held = Comb(comb_at)
  held.rub_on_wool(1000, :dry)
  falling = Drop { load: Load { water: drop_water }, at: drop_at, velocity }
  kitchen.arranged(water: stream.holding([falling]), held: held)
}

// The faucet is shut, and the blue glass was there before the drops.
pub fn with_drops(drops: List<Drop>, blue: Place) -> Kitchen {
  var glasses = Glasses()
  glasses.slide(:blue, blue)
  kitchen.arranged(water: stream.holding(drops), glasses: glasses)
}

// One piece of thread that's just above the rims, with the faucet shut.
pub fn lone_thread(x: F64, slices: Int) -> Kitchen {
  kitchen.arranged(water: stream.of_thread(thread.falling(Vector { x, y: 726.0 }, slices)))
}

pub fn from_the_top(scene: Kitchen) -> List<Drop> { scene.stream.drops.sorted_by(drop => drop.at.y) }

// A bead is what a whole ripple makes. This leaves out middling drops, which the program calls large.
pub fn is_bead(drop: Drop) -> Bool { drop.radius() > 8.0 }
