// The comb: how it's charged, how it gets wet, and how it pulls on water.
import ./load { Load, Units }
import ./vector { Vector }

pub const half_length = 80.0
pub const half_height = 19.0

pub const full_charge = 1_000_000
pub type Charge = Int where 0 <= it <= full_charge

// Wetness is the number of milliseconds that the comb needs to dry by itself on a damp day.
pub const soaked = 45_000
pub type Wetness = Int where 0 <= it <= soaked

const wetness_wiped_per_pixel = 84.0

// Where the comb passes closer to water than this, rounding decides whether they touched.
const rounding = 0.001

// The charge is spread over the comb's thickness, so its field levels off within this distance.
const core = 40.0

// How much charge the comb draws into the water, and how hard it then pulls on that charge.
const induction = 84.0
const pull_strength = 68_000.0

// A neck is sheltered by the beads on either side, so it takes less charge than its skin would
// suggest. Otherwise specks would fly to the comb from across the room.
const shelter = 40.0

// Damp air lets charge creep away. `leak` is the share that goes in each millisecond, in
// millionths. Dry air takes none, since even a slow leak would make the strobe's picture twitch.
pub table Weather | label: Str | charge_per_pixel: F64 | leak: Size | drying_per_ms: Size {
  dry             | "Dry day"  | 1100.0                | 0          | 3
  damp            | "Damp day" | 220.0                 | 333        | 1
}

pub type Comb { pub at: Vector, pub readonly charge: Charge = 0, pub readonly wetness: Wetness = 0 }
  // A wet comb holds no charge.
  claim @wetness == 0 or @charge == 0

pub fn Comb.new(at: Vector) -> Comb { Comb { at } }

pub fn Comb.is_wet(self) -> Bool { @wetness > 0 }

// This rounds up, so that a comb with any charge doesn't read as having none.
pub fn Comb.percent_charged(self) -> Int {
  claim 0 <= result <= 100 and (result == 0) == (@charge == 0)

  (@charge * 100).ceil_div(full_charge)
}

pub fn Comb.rub_on_wool(edit self, pixels: F64, weather: Weather) {
  claim @wetness == old @wetness and @charge >= old @charge

  // Rubbing a dry comb always gets somewhere, whatever the weather.
  claim if pixels >= 0.01 and not @is_wet() { @charge > old @charge or @charge == full_charge }

  if @is_wet() { return }
  @charge += (pixels * weather.charge_per_pixel).round().to_int_clamped(0, full_charge - @charge)
}

pub fn Comb.wipe(edit self, pixels: F64) {
  claim @charge == old @charge and @wetness <= old @wetness

  @wetness -= (pixels * wetness_wiped_per_pixel).round().to_int_clamped(0, @wetness)
}

pub fn Comb.soak(edit self) {
  claim @is_wet()

  @charge = 0
  @wetness = soaked
}

// Left in the air, the comb loses charge and dries. Drying doesn't bring its charge back.
pub fn Comb.air(edit self, ms: u16, weather: Weather) {
  claim @charge <= old @charge and @wetness <= old @wetness

  @charge = max(@charge - (@charge * Int(ms) * weather.leak).ceil_div(1_000_000), 0)
  @wetness = max(@wetness - Int(ms) * weather.drying_per_ms, 0)
}

// A comb dries at the same pace however the time is cut into frames.
pub proof fn drying_adds_up(held: Comb, first: u16, second: u16, weather: Weather) {
  require first <= 1000, second <= 1000
  claim aired(aired(held, first, weather), second, weather).wetness
    == aired(held, first + second, weather).wetness
}

spec fn aired(held: Comb, ms: u16, weather: Weather) -> Comb {
  var after = held
  after.air(ms, weather)
  after
}

// Whether water with this middle and radius is touching the comb.
pub fn Comb.touches(self, at: Vector, radius: F64) -> Bool {
  (at.x - @at.x).abs() < half_length + radius and (at.y - @at.y).abs() < half_height + radius
}

// Round water that covers any point of the comb is touching it.
pub proof fn overlap_is_a_touch(held: Comb, point: Vector, at: Vector, radius: F64) {
  require is_nearby(held.at), is_nearby(point), is_nearby(at), radius <= 1000.0
  require (point.x - held.at.x).abs() <= half_length, (point.y - held.at.y).abs() <= half_height
  require point.distance_to(at) <= radius - rounding
  claim held.touches(at, radius)

  leg_is_shorter((at - point).x, (at - point).y)
}

proof fn leg_is_shorter(x: F64, y: F64) {
  require x.abs() <= 1e5, y.abs() <= 1e5
  claim x.abs() <= (x * x + y * y).sqrt() + 0.0001 and y.abs() <= (x * x + y * y).sqrt() + 0.0001
}

// Whether it touched that water anywhere on its way here, in a straight line from `start`.
pub fn Comb.touched_since(self, start: Vector, at: Vector, radius: F64) -> Bool {
  @touches(at, radius) or is_in_path(@at - start, at - start, radius)
}

// As a comb takes a step from the origin, it sweeps out a shape with six sides. Four are upright or
// level, and two run along the step.
fn is_in_path(step: Vector, at: Vector, radius: F64) -> Bool {
  (across, down) = (half_length + radius, half_height + radius)
  min(step.x, 0.0) - across < at.x < max(step.x, 0.0) + across
    and min(step.y, 0.0) - down < at.y < max(step.y, 0.0) + down
    and (at.x * step.y - at.y * step.x).abs()
      <= across * step.y.abs() + down * step.x.abs() + rounding
}

// This is more than ten times the size of the scene.
spec fn is_nearby(at: Vector) -> Bool { at.x.abs() <= 1e4 and at.y.abs() <= 1e4 }

// The comb can't jump over water. If the two overlap at any point of its way, that's a touch.
pub proof fn nothing_is_jumped(held: Comb, start: Vector, share: F64, at: Vector, radius: F64) {
  require is_nearby(held.at), is_nearby(start), is_nearby(at)
  require 0.0 <= share <= 1.0, 0.0 <= radius <= 1000.0
  require (at.x - start.toward(held.at, share).x).abs() <= half_length + radius - rounding
  require (at.y - start.toward(held.at, share).y).abs() <= half_height + radius - rounding
  claim held.touched_since(start, at, radius)

  (step, offset) = (held.at - start, at - start)
  (across, down) = (half_length + radius, half_height + radius)
  gap = offset - step * share
  prove gap.x.abs() <= across - 0.0005 and gap.y.abs() <= down - 0.0005
  is_between_ends(step.x, share, offset.x, across)
  is_between_ends(step.y, share, offset.y, down)

  // How far the water is to one side of the step doesn't depend on where along it one looks from.
  aside = offset.x * step.y - offset.y * step.x
  prove (aside - (gap.x * step.y - gap.y * step.x)).abs() <= 0.0001
  prove (gap.x * step.y).abs() <= across * step.y.abs() + 0.0001
  prove (gap.y * step.x).abs() <= down * step.x.abs() + 0.0001
  prove aside.abs() <= across * step.y.abs() + down * step.x.abs() + rounding
}

proof fn is_between_ends(step: F64, share: F64, at: F64, reach: F64) {
  require step.abs() <= 1e5, at.abs() <= 1e5, 0.0 <= share <= 1.0, 0.0 <= reach <= 1e5
  require (at - step * share).abs() <= reach - 0.0005
  claim min(step, 0.0) - reach < at < max(step, 0.0) + reach
}

// From a place to the nearest point on the comb's spine.
pub fn Comb.offset_from(self, at: Vector) -> Vector {
  reach = half_length - 10.0
  Vector { x: at.x.clamp(@at.x - reach, @at.x + reach), y: @at.y } - at
}

fn Comb.strength(self) -> F64 { F64(@charge) / F64(full_charge) }

// This is 1 on the comb's spine, and falls off as one over the distance.
fn nearness(offset: Vector) -> F64 { core / (core * core + offset.dot(offset)).sqrt() }

// The charge that the comb draws through the faucet into one slice of the stream.
pub fn Comb.induced_charge(self, at: Vector, radius: F64, height: F64) -> Units {
  claim if @is_wet() { result == 0 }

  if @charge == 0 { return 0 }
  potential = @strength() * nearness(@offset_from(at))
  exposure = radius / (radius + shelter)
  (induction * potential * exposure * radius * height).round().to_int_clamped(low: 0)
}

// The acceleration that the comb gives to some water.
pub fn Comb.pull(self, at: Vector, water: Load) -> Vector {
  claim if @is_wet() { result == Vector {} }

  if @charge == 0 { return Vector {} }
  offset = @offset_from(at)
  near = nearness(offset)
  field = offset * (@strength() * near * near * near / (core * core))
  field * (pull_strength * F64(water.charge) / water.volume())
}
