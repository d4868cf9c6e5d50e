import ./layout
import ./setups
import ./signs

test "a comb that has lost its charge is sent to the sleeve, but only by a lesson that needs it" {
  done = each(0..=8)
  progress = lessons.after_first(done)
  var scene = Kitchen(60)
  setups.hold(edit scene, 0.0, 425.0)
  setups.hold(edit scene, 0.0, 575.0)

  // A stroke adds about 1%. Bending, scattering and filling come after 2, 3 and 7 lessons.
  for stroke in 0..110 {
    is_asking = done is 2 | 3 | 7 and scene.comb.percent_charged() < 100
    expect snag(progress, scene, false) == if is_asking { some(Snag.uncharged) } else { none }
    if is_asking {
      expect signs.showing(progress, scene, false, 450.0) == signs.sleeve_sign
    }

    setups.hold(edit scene, 9.0 * F64(stroke % 2), 575.0)
  }

  expect scene.comb.percent_charged() == 100
}

test "a glass that only stands near the spout, or is slid past it, still counts" {
  var scene = Kitchen(0)
  scene.slide_glass(:blue, 500)
  scene.flow(100)
  expect glasses_too_close(scene).is_empty()
}

test "a glass that's too close is pointed out only before filling, and after every other snag" {
  var scene = Kitchen(60)
  scene.slide_glass(:blue, 500)
  scene.flow(2000)
  progress = lessons.after_first(7)
  expect snag(progress, scene, false) == :uncharged
  setups.rub(edit scene, layout.sleeve)
  expect snag(progress, scene, true) == :paused
  done = each(0..=8)
  expect snag(lessons.after_first(done), scene, false)
    == if done == 7 { some(Snag.too_close) } else { none }
}

test "a challenge needs a full comb whichever lesson is next, and has no lesson's sign or warning" {
  progress = lessons.after_first(each(0..=8))
  var scene = Kitchen(60)
  scene.slide_glass(:blue, 500)
  scene.start(:little_only)
  scene.flow(2000)
  expect snag(progress, scene, false) == :uncharged and glasses_too_close(scene) == [:blue]
  setups.rub(edit scene, layout.sleeve)
  expect snag(progress, scene, false) is none
    and signs.showing(progress, scene, false, 450.0) is none
  setups.hold(edit scene, 480.0, 230.0)
  expect snag(progress, scene, false) == :wet
}

test "the coach talks of a snag, or else a challenge, or else the next lesson that's left" {
  var scene = Kitchen(60)
  setups.rub(edit scene, layout.sleeve)
  expect topic(lessons.after_first(2), scene, false) == :lesson(:bend)
  expect topic(lessons.after_first(8), scene, false) == :free_play
  scene.start(:sort)
  progress = lessons.after_first(each(2, 8))
  expect topic(progress, scene, false) == :challenge(:sort)
  expect topic(progress, scene, true) == :snag(:paused)
}
