import test_tabs { css, wait }
import ./player { open_page, reading, stream_width }

with test_tabs

test "the faucet starts at a trickle, and its slider thickens the stream or stops it" {
  tab = open_page()
  wait(200ms)
  expect reading(tab, "opening-words") == "10% open" and stream_width(tab) == 8
  tab.type("Faucet", "100")
  wait(1s)
  expect reading(tab, "opening-words") == "100% open" and 12 <= stream_width(tab) <= 14
  tab.type("Faucet", "0")
  wait(1s)
  expect reading(tab, "opening-words") == "Shut" and stream_width(tab) == 0
}
