// Two glasses that stand in the sink, and the water that they hold.
import ./layout { Area }
import ./load { Units }
import ./vector { Vector }

pub const capacity = 2_500_000
pub const width = 100

// A full glass has its surface this far below the rim.
const headroom = 9.0

pub table Tint | label: Str {
  blue         | "Blue"
  amber        | "Amber"
}

// Where a glass's middle is.
pub const leftmost = 250
pub const rightmost = 700
pub type Place = Int where leftmost <= it <= rightmost

// Some water that has landed, and how many drops of each size were part of it.
pub data Catch { water: Units = 0, little: Units = 0, large: Units = 0 }

pub type Glass {
  pub readonly place: Place,
  pub readonly water: Int = 0,
  pub readonly little: Units = 0,
  pub readonly large: Units = 0,
}
  claim 0 <= @water <= capacity

// Returns what didn't fit, and has run over. Its drops count all the same.
fn Glass.fill(edit self, caught: Catch) -> Int {
  claim @water == min(old @water + caught.water, capacity)
  claim @water + result == old @water + caught.water
  claim @little == old @little + caught.little and @large == old @large + caught.large

  kept = min(caught.water, capacity - @water)
  @water += kept
  @little += caught.little
  @large += caught.large
  caught.water - kept
}

pub fn Glass.is_full(self) -> Bool { @water == capacity }

// Only a full glass reads as 100, and only an empty one as 0.
pub fn Glass.percent_full(self) -> Int {
  claim 0 <= result <= 100 and (result == 100) == (@water == capacity)
  claim (result == 0) == (@water == 0)

  if @water == 0 { 0 } else { max(@water * 100 / capacity, 1) }
}

pub fn Glass.area(self) -> Area {
  Area {
    left: F64(@place - width / 2),
    top: layout.rim_level,
    right: F64(@place + width / 2),
    bottom: layout.glass_bottom,
  }
}

pub fn Glass.surface(self) -> F64 {
  depth = layout.glass_bottom - layout.rim_level - headroom
  layout.glass_bottom - depth * F64(@water) / F64(capacity)
}

pub fn Glass.catches(self, at: Vector) -> Bool {
  @area().left < at.x < @area().right and at.y > @surface()
}

pub type Glasses {
  pub readonly blue: Glass = Glass { place: 368 },
  pub readonly amber: Glass = Glass { place: 650 },
  // The water that has missed them, run over, stuck to the comb or been emptied out.
  pub readonly drained: Int = 0,
}
  // They never overlap or pass each other.
  claim @amber.place - @blue.place >= width
  claim @drained >= 0

pub fn Glasses.new() -> Glasses { Glasses {} }

pub fn Glasses.get(self, tint: Tint) -> read Glass {
  if tint == :blue { @blue } else { @amber }
}

// Only this file may change a glass, so that the claims above hold.
fn Glasses.own(self, tint: Tint) -> edit Glass {
  if tint == :blue { @blue } else { @amber }
}

// All the water that they've been told of.
pub spec fn Glasses.total(self) -> Int { @blue.water + @amber.water + @drained }

pub fn Glasses.fill(edit self, tint: Tint, caught: Catch) {
  claim @total() == (old self).total() + caught.water

  spilled = @own(tint).fill(caught)
  @drained += spilled
}

pub fn Glasses.drain(edit self, amount: Int) {
  require amount >= 0
  claim identical(self, Glasses { ..old self, drained: old @drained + amount })

  @drained += amount
}

pub fn Glasses.empty(edit self, tint: Tint) {
  claim @get(tint) == Glass { place: (old self).get(tint).place }
  claim @drained == old @drained + (old self).get(tint).water
  claim every other: Tint { other == tint or @get(other) == (old self).get(other) }

  @drained += @get(tint).water
  edit emptied = @own(tint)
  emptied = Glass { place: emptied.place }
}
