const beside = Vector { x: 130.0 }
const water = Load { water: 5000, charge: 200 }

fn charged() -> Comb { Comb { at: Vector {}, charge: full_charge } }

test "wool charges a comb five times as fast on a dry day as on a damp one" {
  var dry = Comb(Vector {}), damp = Comb(Vector {})
  dry.rub_on_wool(500, :dry)
  damp.rub_on_wool(500, :damp)
  expect dry.percent_charged() == 55 and damp.percent_charged() == 11
}

test "ten seconds of damp air take nearly all the charge, and dry air none" {
  var dry = charged(), damp = charged()
  for _ in 0..625 {
    dry.air(16, :dry)
    damp.air(16, :damp)
  }

  expect dry.charge == full_charge and damp.percent_charged() == 4
}

test "a wet comb takes no charge until it's been dried" {
  var comb = charged()
  comb.soak()
  comb.wipe(500)
  comb.rub_on_wool(500, :dry)
  expect comb.is_wet() and comb.charge == 0
  comb.wipe(50)
  expect not comb.is_wet() and comb.charge == 0
  comb.rub_on_wool(500, :dry)
  expect comb.percent_charged() == 55
}

test "a soaked comb dries by itself in 15 seconds, or 45 on a damp day" {
  (weather, seconds) = each((Weather.dry, 15), (Weather.damp, 45))
  var comb = charged()
  comb.soak()
  for _ in 1..seconds { comb.air(1000, weather) }
  expect comb.is_wet()
  comb.air(1000, weather)
  expect not comb.is_wet() and comb.charge == 0
}

test "on a damp day a comb takes 45 seconds to dry, at 240 frames a second too" {
  var comb = charged()
  comb.soak()
  for _ in 0..44 * 250 { comb.air(4, :damp) }
  expect comb.is_wet()
}

test "half the charge draws half as much into the water, and pulls on it half as hard" {
  half = Comb { at: Vector {}, charge: full_charge / 2 }
  drawn = charged().induced_charge(beside, 6.0, 3.0)
  expect drawn > 50 and (2 * half.induced_charge(beside, 6.0, 3.0) - drawn).abs() <= 1
  expect half.pull(beside, water) * 2.0 == charged().pull(beside, water)
}

test "it doesn't pull on water that has no charge" {
  expect charged().pull(beside, Load { water: 5000 }) == Vector {}
}

test "it pulls charged water straight toward itself, and harder from nearby" {
  near = charged().pull(beside, water)
  far = charged().pull(beside * 2.0, water)
  expect near.x < far.x < 0.0 and near.y == 0.0
  expect charged().pull(-beside, water) == -near
  expect charged().pull(Vector { y: 60.0 }, water).y < 0.0
}

test "it touches water that reaches its edge" {
  expect charged().touches(Vector { x: 84.0 }, 5.0)
  expect not charged().touches(Vector { x: 86.0 }, 5.0)
  expect not charged().touches(Vector { y: -25.0 }, 5.0)
}

type Offset = Int where -130 <= it <= 130

// Carries a comb from the origin in steps of under a tenth of a pixel, and looks after each.
fn touches_when_eased(to: Vector, at: Vector, radius: F64) -> Bool {
  any step in 0..=2000 { Comb(to * (F64(step) / 2000.0)).touches(at, radius) }
}

test "one long step touches the same water as many tiny ones" (x: Offset, y: Offset) {
  to = Vector { x: F64(x), y: F64(y) }
  for column in -11..=11 {
    for row in -8..=8 {
      at = Vector { x: 19.7 * F64(column), y: 19.3 * F64(row) }
      if Comb(to).touched_since(Vector {}, at, 4.0) {
        expect touches_when_eased(to, at, 4.1)
      } else {
        expect not touches_when_eased(to, at, 3.999)
      }
    }
  }
}
