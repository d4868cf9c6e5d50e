import test_tabs { css, wait }
import ./player { open_page, reading, stream_width }

with test_tabs

test "the faucet starts at a trickle, and its slider thickens the stream or stops it" {
  tab = open_page()
  wait(200ms)
  expect reading(tab, "opening-words") == "10% open" and stream_width(tab) == 8
  tab.type("Faucet", "100")
  wait(1s)
  expect reading(tab, "opening-words") == "100% open" and 12 <= stream_width(tab) <= 14
  tab.type("Faucet", "0")
  wait(1s)
  expect reading(tab, "opening-words") == "Shut" and stream_width(tab) == 0
}

test "the sleeve and the towel are painted where the comb finds them, at any size" {
  tab = open_page()
  wait(200ms)
  wool = tab.color_at(css("#room"), 100.0, 572.0)
  expect wool.r > 120 and wool.b < 80
  expect tab.color_at(css("#room"), 100.0, 200.0).r > 160

  // A window that's 200 pixels wider moves the scene 100 to the right.
  tab.resize(1340, 900)
  wait(200ms)
  expect tab.color_at(css("#room"), 100.0, 200.0).r < 60
  expect tab.color_at(css("#room"), 200.0, 200.0).r > 160
}
