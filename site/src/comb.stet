// The comb: how it's charged, how it gets wet, and how it pulls on water.
import ./load { Load, Units }
import ./vector { Vector }

pub const half_length = 80.0
pub const half_height = 19.0

pub const full_charge = 1_000_000
pub type Charge = Int where 0 <= it <= full_charge

// Wetness is the number of milliseconds that the comb needs to dry by itself on a dry day.
pub const soaked = 15_000
pub type Wetness = Int where 0 <= it <= soaked

const wetness_wiped_per_pixel = 28

// The charge is spread over the comb's thickness, so its field levels off within this distance.
const core = 40.0

// How much charge the comb draws into the water, and how hard it then pulls on that charge.
const induction = 84.0
const pull_strength = 68_000.0

// A neck is sheltered by the beads on either side, so it takes less charge than its skin would
// suggest. Otherwise specks would fly to the comb from across the room.
const shelter = 40.0

// Damp air lets charge creep away. `leak` is the share that goes in each millisecond, in
// millionths. Dry air takes none, since even a slow leak would make the strobe's picture twitch.
pub table Weather | label: Str | charge_per_pixel: Size | leak: Size | drying_delay: Size {
  dry             | "Dry day"  | 1100                   | 0          | 1
  damp            | "Damp day" | 220                    | 333        | 3
}

pub type Comb { pub at: Vector, pub readonly charge: Charge = 0, pub readonly wetness: Wetness = 0 }
  // A wet comb holds no charge.
  claim @wetness == 0 or @charge == 0

pub fn Comb.new(at: Vector) -> Comb { Comb { at } }

pub fn Comb.is_wet(self) -> Bool { @wetness > 0 }

// This rounds up, so that a comb with any charge doesn't read as having none.
pub fn Comb.percent_charged(self) -> Int { (@charge * 100).ceil_div(full_charge) }

pub fn Comb.rub_on_wool(edit self, pixels: u16, weather: Weather) {
  claim @wetness == old @wetness and @charge >= old @charge

  // Rubbing a dry comb always gets somewhere, whatever the weather.
  claim if pixels > 0 and not @is_wet() { @charge > old @charge or @charge == full_charge }

  if @is_wet() { return }
  @charge = min(@charge + Int(pixels) * weather.charge_per_pixel, full_charge)
}

pub fn Comb.wipe(edit self, pixels: u16) {
  claim @charge == old @charge and @wetness <= old @wetness

  @wetness = max(@wetness - Int(pixels) * wetness_wiped_per_pixel, 0)
}

pub fn Comb.soak(edit self) {
  claim @is_wet()

  @charge = 0
  @wetness = soaked
}

// Left in the air, the comb loses charge and dries. Drying doesn't bring its charge back.
pub fn Comb.air(edit self, ms: u16, weather: Weather) {
  claim @charge <= old @charge and @wetness <= old @wetness

  @charge = max(@charge - (@charge * Int(ms) * weather.leak).ceil_div(1_000_000), 0)
  @wetness = max(@wetness - Int(ms).ceil_div(weather.drying_delay), 0)
}

// Whether water with this middle and radius is touching the comb.
pub fn Comb.touches(self, at: Vector, radius: F64) -> Bool {
  (at.x - @at.x).abs() < half_length + radius and (at.y - @at.y).abs() < half_height + radius
}

// From a place to the nearest point on the comb's spine.
pub fn Comb.offset_from(self, at: Vector) -> Vector {
  reach = half_length - 10.0
  Vector { x: at.x.clamp(@at.x - reach, @at.x + reach), y: @at.y } - at
}

fn Comb.strength(self) -> F64 { F64(@charge) / F64(full_charge) }

// This is 1 on the comb's spine, and falls off as one over the distance.
fn nearness(offset: Vector) -> F64 { core / (core * core + offset.dot(offset)).sqrt() }

// The charge that the comb draws through the faucet into one slice of the stream.
pub fn Comb.induced_charge(self, at: Vector, radius: F64, height: F64) -> Units {
  claim if @is_wet() { result == 0 }

  if @charge == 0 { return 0 }
  potential = @strength() * nearness(@offset_from(at))
  exposure = radius / (radius + shelter)
  (induction * potential * exposure * radius * height).round().to_int_clamped(low: 0)
}

// The acceleration that the comb gives to some water.
pub fn Comb.pull(self, at: Vector, water: Load) -> Vector {
  claim if @is_wet() { result == Vector {} }

  if @charge == 0 { return Vector {} }
  offset = @offset_from(at)
  near = nearness(offset)
  field = offset * (@strength() * near * near * near / (core * core))
  field * (pull_strength * F64(water.charge) / water.volume())
}
