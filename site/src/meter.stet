// A trip meter for the books. It only reads the camera's pictures, so it can't disturb the kitchen.
import ./camera { Exposure }
import ./glass { Glass }
import ./load { Load }

// A figure in the books, and the two that it's made of.
pub data Account { total: Int, landed: Int, falling: Int }

// `blue`, `amber` and `drained` are where the landed water is.
pub data Figures { water: Account, charge: Account, blue: Int, amber: Int, drained: Int }

// What had landed when the count began, and how much of that water each glass had taken in.
pub type Meter {
  pub readonly is_fresh: Bool = false,
  landed: Load = Load {},
  blue: Int = 0,
  amber: Int = 0,
}

// This one counts from the start.
pub fn Meter.new() -> Meter { Meter {} }

// This one leaves out all that has landed in the picture. What's still falling there is counted.
pub fn afresh(seen: Exposure) -> Meter {
  Meter {
    is_fresh: true,
    landed: seen.stream.landed,
    blue: seen.glasses.blue.taken_in(),
    amber: seen.glasses.amber.taken_in(),
  }
}

pub fn Meter.figures(self, seen: Exposure) -> Figures {
  Exposure { stream, glasses, .. } = seen
  falling = stream.falling()
  water = account(stream.water_poured, stream.landed.water, falling.water, @landed.water)
  charge = account(stream.charge_drawn, stream.landed.charge, falling.charge, @landed.charge)
  (blue, amber) = (newer_water(glasses.blue, @blue), newer_water(glasses.amber, @amber))
  Figures { water, charge, blue, amber, drained: water.landed - blue - amber }
}

fn account(total: Int, landed: Int, falling: Int, left_out: Int) -> Account {
  Account { total: total - left_out, landed: landed - left_out, falling }
}

// A glass holds all that it has taken in since then, unless it has been emptied. If it has, all
// that it holds is newer.
fn newer_water(tumbler: Glass, taken_in_then: Int) -> Int {
  min(tumbler.taken_in() - taken_in_then, tumbler.water)
}
