import test_tabs { css, role, wait }
import ./lessons { Lesson }
import ./player { is_comb_at, open_page, reading }

with test_tabs

test "the experiment can be done with keys alone" {
  tab = open_page()
  tab.press("f")
  tab.press("r")
  wait(3s)
  expect reading(tab, "opening-words") == "60% open"
    and reading(tab, "comb-words") == "100% charged"
  for key in ["right", "right", "right", "left", "up", "up", "up", "up", "down"] { tab.press(key) }
  wait(400ms)
  expect is_comb_at(tab, 234, 389)
  tab.press("t")
  wait(320ms)
  tab.press("t")
  expect reading(tab, "beat-words") == "3.1 taps a second"
  for (key, sight) in [("1", "Naked eye"), ("3", "Strobe"), ("2", "Slow motion")] {
    tab.press(key)
    expect tab.attribute(sight, "aria-pressed") == "true"
  }

  tab.press("p")
  expect tab.is_visible("Play")
}

test "a key that's held down doesn't flap the faucet" {
  tab = open_page()
  tab.key_down("f")
  tab.key_repeat("f")
  tab.key_up("f")
  expect reading(tab, "opening-words") == "60% open"
}

test "an arrow that's held down moves the comb at each repeat" {
  tab = open_page()
  tab.key_down("right")
  for _ in 0..4 { tab.key_repeat("right") }
  tab.key_up("right")
  wait(500ms)

  // This looks at the comb's right end, so the second place shows that it went no further.
  expect is_comb_at(tab, 270, 425) and not is_comb_at(tab, 278, 425)
}

test "the arrows move a slider that has the focus, and not the comb" {
  tab = open_page()
  tab.press_in("Faucet", "right")
  tab.press_in("Spacing", "right")
  wait(400ms)
  expect reading(tab, "opening-words") == "15% open" and tab.value("Spacing") == "19"
  expect is_comb_at(tab, 210, 425)
}

test "the things to try, and which are done, can be read without a mouse" {
  tab = open_page()
  tab.press("f")
  wait(100ms)
  tab.press_in("How it works", "enter")
  listed = tab.texts(css("dialog li"))
  expect listed.size == 8
  expect listed[..2] == ["Open the faucet (done)", "Charge the comb"]
  expect listed[7] == "Fill the glass"
}

test "whatever the page says only on hover is in the help too" {
  tab = open_page()
  hints = tab.count(css("[title]"))
  tab.click("How it works")
  for lesson in Lesson.all { expect tab.has_text(role(:dialog), lesson.title) }
  expect hints == Lesson.all.count(lesson => tab.count(css("[title='{lesson.title}']")) == 1)
}

test "the help lists the keys, and takes them while it's open" {
  tab = open_page()
  tab.click("How it works")
  expect tab.has_text(role(:dialog), "Rub or dry the comb")
  tab.press("f")
  tab.press("escape")
  expect not tab.is_visible(role(:dialog)) and reading(tab, "opening-words") == "10% open"
}

test "the glasses' sliders stop where the glasses do, and their arrows leave the comb alone" {
  tab = open_page()
  for (slider, key, blue, amber) in [
    ("Blue glass", "right", "369", "650"),
    ("Blue glass", "end", "550", "650"),
    ("Blue glass", "right", "550", "650"),
    ("Blue glass", "left", "549", "650"),
    ("Blue glass", "home", "250", "650"),
    ("Amber glass", "home", "250", "350"),
    ("Amber glass", "left", "250", "350"),
    ("Amber glass", "end", "250", "700"),
  ] {
    tab.press_in(slider, key)
    expect player.glass_places(tab) == (blue, amber)
  }

  wait(400ms)
  expect is_comb_at(tab, 210, 425)
}

test "the keys still work after giving up, which turns off the button that has the focus" {
  tab = open_page()
  tab.press_in("Sort them", "enter")
  tab.press_in("Give up", "enter")
  wait(100ms)
  tab.press("f")
  expect tab.is_disabled("Give up") and reading(tab, "opening-words") == "60% open"
}
