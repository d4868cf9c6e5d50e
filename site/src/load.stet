// Water and charge are counted in whole units, so that rounding can never make or lose any.
import math { pi }

// The room that one unit of water takes up, in cubic pixels of the scene.
pub const unit_volume = 0.1

pub type Units = Int where it >= 0

// What a slice of a thread or a drop carries.
pub data Load { water: Units = 0, charge: Units = 0 }

pub fn water(load: Load) -> Int { load.water }
pub fn charge(load: Load) -> Int { load.charge }

pub fn Load.volume(self) -> F64 { F64(@water) * unit_volume }

// Enough uncharged water to fill a cylinder, to the nearest unit.
pub fn cylinder(radius: F64, height: F64) -> Load {
  claim result.water >= 1 and result.charge == 0

  Load { water: (pi * radius * radius * height / unit_volume).round().to_int_clamped(low: 1) }
}

pub fn Load.plus(self, other: Load) -> Load {
  Load { water: @water + other.water, charge: @charge + other.charge }
}

// An odd unit can't be shared, so it goes to the second half.
pub fn Load.halves(self) -> (Load, Load) {
  claim result.0.water + result.1.water == @water
  claim result.0.charge + result.1.charge == @charge
  claim 0 <= result.1.water - result.0.water <= 1
  claim 0 <= result.1.charge - result.0.charge <= 1

  first = Load { water: @water / 2, charge: @charge / 2 }
  (first, Load { water: @water - first.water, charge: @charge - first.charge })
}

pub fn total(loads: [Load]) -> Load {
  claim result.water == loads.sum(water) and result.charge == loads.sum(charge)

  var sum = Load {}
  for load in loads { sum = sum.plus(load) }
  sum
}
