// Two glasses that stand in the sink, and the water that they hold.
import ./layout { Area }
import ./load { Units }
import ./motion
import ./vector { Vector }

pub const capacity = 2_500_000
pub const width = 100

// A full glass has its surface this far below the rim.
const headroom = 9.0

// It goes on running over for this long after a spill, which is longer than the gap between drops.
const overflow_ticks = 500

expect F64(overflow_ticks) * motion.tick_seconds == 1.0

// A glass that's nearer than this to the spout's line can be filled without much of a bend.
const fair_distance = 130.0

pub table Tint | label: Str {
  blue         | "Blue"
  amber        | "Amber"
}

pub fn Tint.other(self) -> Tint {
  if self == :blue { :amber } else { :blue }
}

// Where a glass's middle is.
pub const leftmost = 250
pub const rightmost = 700
pub type Place = Int where leftmost <= it <= rightmost

// Which side of the glasses' walls some water is on. Its position can't say, since a glass may have
// been slid in front of it.
pub type Side = above | outside | inside(Tint)

pub fn Side.is_in_glass(self) -> Bool { self is :inside(_) }

pub fn Side.is_walled_off_from(self, other: Side) -> Bool {
  self != :above and other != :above and self != other
}

// Some water that has landed, and how many drops of each size were part of it.
pub data Catch { water: Units = 0, little: Units = 0, large: Units = 0 }

pub type Glass {
  pub readonly place: Place,
  pub readonly water: Int = 0,
  pub readonly little: Units = 0,
  pub readonly large: Units = 0,
  // Whether any of its water was caught close to the spout, wherever it stands now.
  pub readonly was_too_close: Bool = false,
  // The tick of its last spill since it was emptied.
  spilled_at: Int? = none,
  // All the water that has ever been emptied out of it.
  emptied_out: Units = 0,
}
  claim 0 <= @water <= capacity
  claim @spilled_at is none or @water == capacity

// Returns what didn't fit, and has run over. Its drops count all the same.
fn Glass.fill(edit self, caught: Catch, now: Int) -> Int {
  claim @water == min(old @water + caught.water, capacity)
  claim @water + result == old @water + caught.water
  claim @little == old @little + caught.little and @large == old @large + caught.large
  claim @was_too_close == (old @was_too_close or (caught.water > 0 and 370 < @place < 630))
  claim @spilled_at == if result > 0 { some(now) } else { old @spilled_at }

  if caught.water > 0 and (F64(@place) - layout.lip.x).abs() < fair_distance {
    @was_too_close = true
  }

  kept = min(caught.water, capacity - @water)
  @water += kept
  @little += caught.little
  @large += caught.large
  if kept < caught.water { @spilled_at = now }
  caught.water - kept
}

// All the water that it has ever held. Emptying doesn't wind this back.
pub fn Glass.taken_in(self) -> Int { @emptied_out + @water }

pub fn Glass.is_full(self) -> Bool { @water == capacity }

pub fn Glass.is_running_over(self, now: Int) -> Bool {
  claim result == (@spilled_at is some(spill) and now < spill + 500)
  claim if result { @water == capacity }

  @spilled_at is some(tick) and now - tick < overflow_ticks
}

// Only a full glass reads as 100, and only an empty one as 0.
pub fn Glass.percent_full(self) -> Int {
  claim 0 <= result <= 100 and (result == 100) == (@water == capacity)
  claim (result == 0) == (@water == 0)

  if @water == 0 { 0 } else { max(@water * 100 / capacity, 1) }
}

pub fn Glass.counts_in_words(self) -> Text {
  "{@little.with_commas()} little, {@large.with_commas()} large"
}

pub fn Glass.area(self) -> Area {
  Area {
    left: F64(@place - width / 2),
    top: layout.rim_level,
    right: F64(@place + width / 2),
    bottom: layout.glass_bottom,
  }
}

pub fn Glass.surface(self) -> F64 {
  depth = layout.glass_bottom - layout.rim_level - headroom
  layout.glass_bottom - depth * F64(@water) / F64(capacity)
}

// A wall belongs to its glass, so a straight stream that falls onto one all goes in. That takes
// four things:
// - Here, the walls count as part of the glass.
// - `Glasses.side_of` gives blue the water that falls where two walls meet.
// - `motion.center_of_mass` keeps a straight stream's drops exactly on its line.
// - `Drop.bounce_off` turns a drop that's right on a wall back into its glass.
fn Glass.spans(self, x: F64) -> Bool { @area().left <= x <= @area().right }

pub type Glasses {
  pub readonly blue: Glass = Glass { place: 368 },
  pub readonly amber: Glass = Glass { place: 650 },
  // The water that has missed them, run over, stuck to the comb or been emptied out.
  pub readonly drained: Int = 0,
}
  // They never overlap or pass each other.
  claim @amber.place - @blue.place >= width
  claim @drained >= 0

pub fn Glasses.new() -> Glasses { Glasses {} }

pub fn Glasses.get(self, tint: Tint) -> read Glass {
  if tint == :blue { @blue } else { @amber }
}

// Only this file may change a glass, so that the claims above hold.
fn Glasses.own(self, tint: Tint) -> edit Glass {
  if tint == :blue { @blue } else { @amber }
}

// The side that water is on, now that it has moved to `at`.
pub fn Glasses.side_of(self, at: Vector, was: Side) -> Side {
  // It can only have got into a glass from above that glass's rim.
  claim if result is :inside(tint) {
    (was == :above or was == result)
      and F64(@get(tint).place - 50) <= at.x <= F64(@get(tint).place + 50)
  }

  // Water that's in a glass stays in while it's on or between the walls.
  claim if was is :inside(tint) and at.y > layout.rim_level and @get(tint).spans(at.x) {
    result == was
  }

  // Water that comes down on or between a glass's walls gets in, and blue gets it if both glasses
  // have a wall there.
  claim if was == :above and at.y > layout.rim_level {
    if F64(@blue.place - 50) <= at.x <= F64(@blue.place + 50) {
      result == :inside(:blue)
    } else if F64(@amber.place - 50) <= at.x <= F64(@amber.place + 50) {
      result == :inside(:amber)
    } else {
      result == :outside
    }
  }

  // Water that's below the rims is never left free to get in later.
  claim (result == :above) == not (at.y > layout.rim_level)

  if not (at.y > layout.rim_level) { return :above }

  // Blue is asked first, so a wall that both glasses span is blue's. See `Glass.spans`.
  if was is :above | :inside(:blue) and @blue.spans(at.x) { return :inside(:blue) }
  if was is :above | :inside(:amber) and @amber.spans(at.x) { return :inside(:amber) }
  :outside
}

// Moves a glass as near to `toward` as the other one allows.
pub fn Glasses.slide(edit self, tint: Tint, toward: Place) {
  claim match tint {
    :blue => @blue.place == min(toward, @amber.place - 100) and @amber == old @amber
    :amber => @amber.place == max(toward, @blue.place + 100) and @blue == old @blue
  }

  claim holds_the_same(self, old self)

  match tint {
    :blue => @blue.place = min(toward, @amber.place - width)
    :amber => @amber.place = max(toward, @blue.place + width)
  }
}

// The two differ in nothing but where the glasses stand.
pub spec fn holds_the_same(one: Glasses, other: Glasses) -> Bool {
  one.blue == Glass { ..other.blue, place: one.blue.place }
    and one.amber == Glass { ..other.amber, place: one.amber.place }
    and one.drained == other.drained
}

// Neither glass has taken in less than it had, and nor has less water passed them by.
pub spec fn Glasses.have_only_gained_since(self, earlier: Glasses) -> Bool {
  blue = @blue.emptied_out + @blue.water - earlier.blue.emptied_out - earlier.blue.water
  amber = @amber.emptied_out + @amber.water - earlier.amber.emptied_out - earlier.amber.water
  blue >= 0 and amber >= 0 and @total() - earlier.total() >= blue + amber
}

// All the water that they've been told of.
pub spec fn Glasses.total(self) -> Int { @blue.water + @amber.water + @drained }

pub fn Glasses.fill(edit self, tint: Tint, caught: Catch, now: Int) {
  claim @total() == (old self).total() + caught.water
  claim @get(tint.other()) == (old self).get(tint.other())

  spilled = @own(tint).fill(caught, now)
  @drained += spilled
}

// Books water that has landed, but that neither glass has.
pub fn Glasses.drain(edit self, amount: Int) {
  require amount >= 0
  claim identical(self, Glasses { ..old self, drained: old @drained + amount })

  @drained += amount
}

pub fn Glasses.empty(edit self, tint: Tint) {
  spec was = (old self).get(tint)
  claim @get(tint) == Glass { place: was.place, emptied_out: was.taken_in() }
  claim @drained == old @drained + was.water
  claim every other: Tint { other == tint or @get(other) == (old self).get(other) }

  @drained += @get(tint).water
  edit emptied = @own(tint)
  emptied = Glass { place: emptied.place, emptied_out: emptied.taken_in() }
}
