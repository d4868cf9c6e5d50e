// A trip meter for the books. It only reads the camera's pictures, so it can't disturb the kitchen.
import ./camera { Exposure }
import ./glass { Glass }
import ./kitchen
import ./load { Load }

// A figure in the books, and the two that it's made of.
pub data Account { total: Int, landed: Int, falling: Int }

// `blue`, `amber` and `drained` are where the landed water is.
pub data Figures { water: Account, charge: Account, blue: Int, amber: Int, drained: Int }

// What had landed when the count began, and how much of that water each glass had taken in.
pub type Meter {
  pub readonly is_fresh: Bool = false,
  landed: Load = Load {},
  blue: Int = 0,
  amber: Int = 0,
}

// This one counts from the start.
pub fn Meter.new() -> Meter { Meter {} }

// This one leaves out all that has landed in the picture. What's still falling there is counted.
pub fn afresh(seen: Exposure) -> Meter {
  spec shown = result.figures(seen)
  claim shown.water.landed == 0 and shown.charge.landed == 0
  claim shown.blue == 0 and shown.amber == 0 and shown.drained == 0
  claim if seen.stream.is_empty() { shown.water.total == 0 and shown.charge.total == 0 }

  Meter {
    is_fresh: true,
    landed: seen.stream.landed,
    blue: seen.glasses.blue.taken_in(),
    amber: seen.glasses.amber.taken_in(),
  }
}

pub fn Meter.figures(self, seen: Exposure) -> Figures {
  // Every sum adds up, and what's said to be falling is all that's in the air.
  claim result.water.total == result.water.landed + result.water.falling
  claim result.charge.total == result.charge.landed + result.charge.falling
  claim result.water.landed == result.blue + result.amber + result.drained
  claim result.water.falling == seen.stream.water_poured - seen.stream.landed.water
  claim result.charge.falling == seen.stream.charge_drawn - seen.stream.landed.charge

  // No glass is said to have more than it holds.
  claim result.blue <= seen.glasses.blue.water and result.amber <= seen.glasses.amber.water

  // Until the first fresh count, nothing is left out.
  claim if self == Meter() {
    result.water.landed == seen.stream.landed.water
      and result.charge.landed == seen.stream.landed.charge
      and result.blue == seen.glasses.blue.water
      and result.amber == seen.glasses.amber.water
      and result.drained == seen.glasses.drained
  }

  Exposure { stream, glasses, .. } = seen
  falling = stream.falling()
  water = account(stream.water_poured, stream.landed.water, falling.water, @landed.water)
  charge = account(stream.charge_drawn, stream.landed.charge, falling.charge, @landed.charge)
  (blue, amber) = (newer_water(glasses.blue, @blue), newer_water(glasses.amber, @amber))
  Figures { water, charge, blue, amber, drained: water.landed - blue - amber }
}

fn account(total: Int, landed: Int, falling: Int, left_out: Int) -> Account {
  Account { total: total - left_out, landed: landed - left_out, falling }
}

// A glass holds all that it has taken in since then, unless it has been emptied. If it has, all
// that it holds is newer.
fn newer_water(tumbler: Glass, taken_in_then: Int) -> Int {
  min(tumbler.taken_in() - taken_in_then, tumbler.water)
}

// However the kitchen is used after a fresh count, no earlier try comes back, and none is taken off
// a later one.
pub proof fn counts_only_what_follows(first: Exposure, later: Exposure) {
  require kitchen.totals_have_not_fallen(later.stream, later.glasses, first.stream, first.glasses)

  spec shown = afresh(first).figures(later)
  claim shown.water.landed == later.stream.landed.water - first.stream.landed.water >= 0
  claim shown.charge.landed == later.stream.landed.charge - first.stream.landed.charge >= 0
  claim shown.blue >= 0 and shown.amber >= 0 and shown.drained >= 0
  claim shown.water.falling >= 0 and shown.charge.falling >= 0
}
