test "a glass reads 1% from its first unit, and is otherwise rounded down" {
  (water, percent) =
    each((0, 0), (1, 1), (49_999, 1), (50_000, 2), (2_499_999, 99), (2_500_000, 100))
  var glasses = Glasses()
  glasses.fill(:amber, Catch { water }, 0)
  expect glasses.amber.percent_full() == percent and glasses.blue.percent_full() == 0
}

test "what runs over or is emptied out has drained" {
  var glasses = Glasses()
  glasses.fill(:blue, Catch { water: 2_500_070 }, 0)
  glasses.fill(:amber, Catch { water: 300 }, 0)
  expect (glasses.blue.water, glasses.amber.water, glasses.drained) == (2_500_000, 300, 70)
  glasses.empty(:blue)
  expect (glasses.blue.water, glasses.amber.water, glasses.drained) == (0, 300, 2_500_070)
}

test "drops count even in a full glass, and emptying clears that glass's counts alone" {
  var glasses = Glasses()
  glasses.fill(:blue, Catch { water: capacity, little: 1, large: 40 }, 0)
  glasses.fill(:blue, Catch { water: 70_000, little: 2, large: 1 }, 0)
  glasses.fill(:amber, Catch { water: 300, little: 1 }, 0)
  expect (glasses.blue.little, glasses.blue.large) == (3, 41)
  glasses.empty(:blue)
  expect (glasses.blue.little, glasses.blue.large, glasses.amber.little) == (0, 0, 1)
}

test "the glasses stop against each other" {
  var glasses = Glasses()
  glasses.slide(:blue, 700)
  expect (glasses.blue.place, glasses.amber.place) == (550, 650)
  glasses.slide(:blue, 250)
  glasses.slide(:amber, 250)
  expect (glasses.blue.place, glasses.amber.place) == (250, 350)
}

test "a glass runs over for a second after its last spill, or until it's emptied" {
  var glasses = Glasses()
  glasses.fill(:amber, Catch { water: capacity }, 100)
  expect glasses.amber.is_full() and not glasses.amber.is_running_over(100)
  glasses.fill(:amber, Catch { water: 1 }, 200)
  glasses.fill(:amber, Catch { water: 1 }, 300)
  glasses.fill(:amber, Catch {}, 400)
  expect [400, 799, 800].map(now => glasses.amber.is_running_over(now)) == [true, true, false]
  expect not glasses.blue.is_running_over(400)
  glasses.empty(:amber)
  expect not glasses.amber.is_running_over(400)
}
