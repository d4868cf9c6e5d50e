test "a glass reads 1% from its first unit, and is otherwise rounded down" {
  (water, percent) =
    each((0, 0), (1, 1), (49_999, 1), (50_000, 2), (2_499_999, 99), (2_500_000, 100))
  var glasses = Glasses()
  glasses.fill(:amber, water)
  expect glasses.amber.percent_full() == percent and glasses.blue.percent_full() == 0
}

test "what runs over or is emptied out has drained" {
  var glasses = Glasses()
  glasses.fill(:blue, 2_500_070)
  glasses.fill(:amber, 300)
  expect (glasses.blue.water, glasses.amber.water, glasses.drained) == (2_500_000, 300, 70)
  glasses.empty(:blue)
  expect (glasses.blue.water, glasses.amber.water, glasses.drained) == (0, 300, 2_500_070)
}
