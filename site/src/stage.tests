import test_tabs { BrowserTab, becomes_true, css, open_blank_tab, wait }
import ./drop { Drop }
import ./kitchen { Kitchen }
import ./player { charge_comb, hold_comb_at, open_flowing_page, open_page, reading, scene }
import ./setups

with test_tabs

test "the picture is described as it changes" {
  tab = open_page()
  expect tab.name_of(scene()) == "A stream that falls straight down, and breaks into drops"
  charge_comb(tab)
  hold_comb_at(tab, 335.0, 200.0)
  wait(1500ms)
  expect tab.name_of(scene()) == "A stream that bends to the left, and breaks into drops"
  tab.type("Faucet", "0")
  wait(500ms)
  expect tab.name_of(scene()) == "A faucet that isn't running"
}

test "a comb that's carried over the faucet stays dry, and bends the stream to the right" {
  set_time_limit(120s)
  tab = open_flowing_page()
  charge_comb(tab)
  player.drag_comb_by(tab, [(210, 60), (665, 60), (665, 200)])
  wait(3s)
  expect reading(tab, "comb-words") == "100% charged"
  expect tab.name_of(scene()) == "A stream that bends to the right, and breaks into drops"
}

test "on a phone it fits, a finger reaches the lever, and the picture stays above the controls" {
  tab = open_blank_tab()
  tab.add_touch_screen()
  tab.resize(390, 800, pixel_ratio: 2.0)
  tab.set_frame_rate(10)
  tab.visit("/")
  expect not tab.overflows_horizontally(css("html"))

  // The scene is at half its size here.
  tab.finger_down(scene(), 355.0, 62.0)
  tab.finger_up()
  expect reading(tab, "opening-words") == "60% open"
  tab.tap("Strobe")
  picture = tab.bounding_box(scene())
  expect picture.y == 0.0 and picture.height == 450.0
  expect not picture.overlaps(tab.bounding_box("Strobe"))
}

test "zoomed in four times, the picture still shows and the comb stays where it was" {
  tab = open_page()
  tab.resize(320, 256)
  wait(500ms)
  expect tab.bounding_box(scene()).width > 100.0
  tab.resize(1140, 900)
  wait(500ms)
  expect reading(tab, "comb-words") == "No charge" and player.is_comb_at(tab, 210, 425)
}

test "in a window of any shape, the picture has room and nothing is cut off at the side" {
  set_time_limit(120s)
  tab = open_page()
  for width in [320, 400, 540, 568, 820, 821, 2000] {
    for height in [256, 390, 560, 1200] {
      tab.resize(width, height)
      picture = tab.bounding_box(scene())
      expect picture.width >= 150.0 and picture.height >= 150.0
      panel = tab.bounding_box(css(".panel"))
      expect panel.x + panel.width <= F64(width)
    }
  }
}

test "for someone who asks for less motion, it waits to be played" {
  tab = open_blank_tab()
  tab.set_reduced_motion(true)
  tab.visit("/")
  expect tab.is_visible("Play") and tab.is_visible("The water is paused")
}

test "the water doesn't leap ahead after the tab has been hidden" {
  tab = open_page()
  wait(100ms)
  tab.click("Rub on sleeve")
  tab.hide()
  wait(10m)
  tab.show()
  wait(100ms)
  poured = tab.texts(css("#totals b"))[0].replace(",", "").to_int() else 0

  // It starts with three seconds of a trickle, which pours 105,000 units a second.
  expect 315_000 < poured < 360_000
}

// A test's frames come on whole milliseconds. stopwatch.tests has ones that don't.
test "on the page, a soaked comb that's left in the air takes 15 seconds to dry" {
  set_time_limit(180s)
  tab = open_page()
  hold_comb_at(tab, 425.0, 220.0)
  tab.set_frame_rate(60)

  // It's clear of the water after the first frame.
  player.click_at(tab, 210.0, 425.0)
  wait(14_900ms)
  expect reading(tab, "comb-words") == "Wet, with no pull"
  wait(200ms)
  expect reading(tab, "comb-words") == "No charge"
}

test "random use doesn't break it" {
  set_time_limit(120s)
  open_page().run_random_steps(30)
}

test "the loupe shows the water by the break, and the naked eye has no loupe" {
  tab = open_flowing_page()
  tab.click("Strobe")
  wait(3s)

  // Nothing but the loupe is painted here, and its middle is in line with the stream.
  in_line = List.filled_by(18, i => player.is_water_at(tab, 660, 300 + 10 * i))
  expect 4 <= in_line.count(is_water => is_water) < 18
  expect player.color(tab, 720, 385).a == 255 and not player.is_water_at(tab, 720, 385)
  tab.click("Naked eye")
  wait(100ms)
  expect player.color(tab, 720, 385).a == 0
}

fn has_loupe(tab: BrowserTab) -> Bool { player.color(tab, 720, 385).a == 255 }

// The ring follows the break up and down, and nothing else is painted along this line.
fn has_ring(tab: BrowserTab) -> Bool {
  any y in 300..620 { player.color(tab, 470, y).a > 0 }
}

// This is for a glass at 500.
fn is_running_over(tab: BrowserTab) -> Bool {
  player.is_water_at(tab, 445, 790) and player.is_water_at(tab, 554, 790)
}

test "the overflow and the loupe go once the faucet is shut, and come back with the water" {
  set_time_limit(240s)
  tab = open_flowing_page()
  tab.type("Blue glass", "250")
  tab.type("Amber glass", "500")
  tab.click("Naked eye")
  expect becomes_true(4s, () => reading(tab, "holds-amber").starts_with("100% full"))
  tab.click("Slow motion")
  for _ in 0..30 {
    wait(50ms)
    expect is_running_over(tab)
  }

  tab.type("Faucet", "0")
  wait(2s)
  expect has_loupe(tab) and has_ring(tab)
  expect becomes_true(2s, () => tab.texts(css("#totals dd"))[0].ends_with(" + 0"))
  expect not has_loupe(tab)

  // A pause doesn't use up the second.
  tab.click("Pause")
  wait(1500ms)
  expect is_running_over(tab)
  tab.click("Play")
  wait(2s)
  expect reading(tab, "holds-amber").starts_with("100% full") and player.is_water_at(tab, 500, 728)
  expect player.color(tab, 445, 790).a == 0 and player.color(tab, 554, 790).a == 0
  expect player.color(tab, 720, 385).a == 0 and not has_ring(tab)

  last_pinch = tab.texts(css("#pinch dd"))
  tab.type("Faucet", "60")
  wait(100ms)
  expect has_loupe(tab) and has_ring(tab) and tab.texts(css("#pinch dd")) == last_pinch
  wait(2s)
  expect not is_running_over(tab)
  wait(1500ms)
  expect is_running_over(tab)
}

test "the comb's gauge and its glow show its charge" {
  tab = open_page()
  wait(100ms)
  expect player.color(tab, 210, 385).a == 0
  tab.click("Rub on sleeve")
  wait(600ms)
  hold_comb_at(tab, 250.0, 400.0)
  percent = player.percent_in(tab, "comb-words")
  expect 10 < percent < 90 and player.color(tab, 250, 360).a > 0
  share = tab.bounding_box(css(".gauge > div")).width / tab.bounding_box(css(".gauge")).width
  expect (100.0 * share).is_near(F64(percent), 0.5)
}

// Where the drops of `player.open_teased_stream` are, above the rims. Its water has run for 11.5
// seconds since the page opened, and a tapped stream looks the same after each beat.
fn teased_drops() -> List<Drop> {
  var model = Kitchen(10)
  model.flow(1500)
  model.faucet.opening = 60
  model.faucet.beat = 18
  setups.tease(edit model, 325.0, 220.0)
  model.flow(5750)
  model.stream.drops.filter(drop => drop.at.y < 715.0)
}

// Plain water has 90 to 120 more blue than red. A plus sign is golden, and even a little drop's
// faint one would leave only 60.
fn has_plus_sign(tab: BrowserTab, drop: Drop) -> Bool {
  seen = tab.color_at(scene(), drop.at.x, drop.at.y)
  expect seen.a > 0
  seen.b - seen.r < 75
}

test "each large drop has a plus sign and no little one has, but the naked eye sees none" {
  set_time_limit(240s)
  tab = player.open_teased_stream()
  drops = teased_drops()
  are_large = drops.map(drop => drop.radius() > 6.0)
  expect drops.size == 10 and are_large.count(is_large => is_large) == 5
  expect drops.map(drop => has_plus_sign(tab, drop)) == are_large

  // That's just 25 beats, so the drops are in the same places.
  tab.click("Naked eye")
  wait(1200ms)
  expect not drops.any(drop => has_plus_sign(tab, drop))
  tab.click("Pause")
  wait(100ms)
  expect drops.map(drop => has_plus_sign(tab, drop)) == are_large
}
