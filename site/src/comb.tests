const beside = Vector { x: 130.0 }
const water = Load { water: 5000, charge: 200 }

fn charged() -> Comb { Comb { at: Vector {}, charge: full_charge } }

test "wool charges a comb five times as fast on a dry day as on a damp one" {
  var dry = Comb(Vector {}), damp = Comb(Vector {})
  dry.rub_on_wool(500, :dry)
  damp.rub_on_wool(500, :damp)
  expect dry.percent_charged() == 55 and damp.percent_charged() == 11
}

test "ten seconds of damp air take nearly all the charge, and dry air none" {
  var dry = charged(), damp = charged()
  for _ in 0..625 {
    dry.air(16, :dry)
    damp.air(16, :damp)
  }

  expect dry.charge == full_charge and damp.percent_charged() == 4
}

test "a wet comb takes no charge until it's been dried" {
  var comb = charged()
  comb.soak()
  comb.wipe(500)
  comb.rub_on_wool(500, :dry)
  expect comb.is_wet() and comb.charge == 0
  comb.wipe(50)
  expect not comb.is_wet() and comb.charge == 0
  comb.rub_on_wool(500, :dry)
  expect comb.percent_charged() == 55
}

test "it pulls charged water straight toward itself, and harder from nearby" {
  near = charged().pull(beside, water)
  far = charged().pull(beside * 2.0, water)
  expect near.x < far.x < 0.0 and near.y == 0.0
  expect charged().pull(-beside, water) == -near
  expect charged().pull(Vector { y: 60.0 }, water).y < 0.0
}

test "it touches water that reaches its edge" {
  expect charged().touches(Vector { x: 84.0 }, 5.0)
  expect not charged().touches(Vector { x: 86.0 }, 5.0)
  expect not charged().touches(Vector { y: -25.0 }, 5.0)
}
