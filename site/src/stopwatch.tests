import ./layout
import ./setups

test "a soaked comb takes 15 seconds to dry, at any frame rate" {
  rate = each(60, 30, 75, 144, 240)
  var scene = setups.running(60), watch = Stopwatch()
  setups.hold(edit scene, 480.0, 250.0)
  setups.hold(edit scene, layout.comb_rest.x, layout.comb_rest.y)
  for frame in 0..=16 * rate {
    seconds = F64(frame) / F64(rate)
    scene.carry_comb(layout.comb_rest, watch.lap(1234.5 + 1000.0 * seconds))
    if seconds <= 14.9 { expect scene.comb.is_wet() }
    if seconds >= 15.1 { expect not scene.comb.is_wet() }
  }
}

type Microseconds = Int where 0 <= it <= 49_000

test "however uneven the frames, they add up to the time that has passed" (
  gaps: List<Microseconds>,
) {
  var watch = Stopwatch(), now = 0.0, counted = Int(watch.lap(now))
  for gap in gaps {
    now += F64(gap) / 1000.0
    counted += watch.lap(now)
    expect F64(counted).is_near(now, 0.5)
  }
}
