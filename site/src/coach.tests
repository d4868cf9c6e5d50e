import test_tabs { BrowserTab, css, wait }
import ./player { charge_comb, click_at, color, hold_comb_at, open_page }

with test_tabs

fn heading(tab: BrowserTab) -> Text { tab.texts(css(".coach h2")).join("|") }

fn has_sign_dot(tab: BrowserTab, x: Int, y: Int) -> Bool {
  seen = color(tab, x, y)
  (seen.r, seen.g, seen.b) == (255, 226, 163)
}

test "the coach moves on as things are done, and its sign moves with it" {
  tab = open_page()
  wait(100ms)
  expect heading(tab) == "Open the faucet" and tab.name_of(css(".beads")) == "0 of 8 done"
  expect has_sign_dot(tab, 704, 152)
  click_at(tab, 704.0, 152.0)
  wait(100ms)
  expect heading(tab) == "Charge the comb" and has_sign_dot(tab, 130, 625)
  expect not has_sign_dot(tab, 704, 152)
  charge_comb(tab)
  expect heading(tab) == "Bend the stream" and tab.name_of(css(".beads")) == "2 of 8 done"
}

test "the coach breaks off to explain a snag, and then goes back to its lesson" {
  tab = open_page()
  tab.click("Damp day")
  expect heading(tab) == "It's a damp day"
  tab.click("Dry day")
  hold_comb_at(tab, 470.0, 220.0)
  expect heading(tab) == "The comb got wet" and has_sign_dot(tab, 108, 315)
  tab.click("Dry on towel")
  wait(3s)
  expect heading(tab) == "Open the faucet"
  tab.type("Faucet", "0")
  expect heading(tab) == "The faucet is shut"
  tab.click("Pause")
  expect heading(tab) == "The water is paused"
}
