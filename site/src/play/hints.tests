import test_tabs { css, open_tab }
import /site/src/bench/examples { warm_spell }
import /site/src/driving {
  address_of, cells_with, description_of, drawn, open_game, press_keys, unfaded,
}
import /site/src/rules/puzzle { Puzzle, boxes }
import /site/src/samples { one_way, overhang_told, overhanging }

with test_tabs

test "hints point out a mistake, and then lead a step at a time to a digit" {
  tab = open_game(one_way)
  for button in ["4", "Hint"] { tab.click(button) }
  expect tab.texts(css(".hint p")) == ["Look again at A1, which can't be right."]
  for button in ["Erase", "Hint"] { tab.click(button) }
  expect tab.is_visible("That rules out 4 at A1; 1 at A2.") and drawn(tab, ".struck") == ["4", "1"]
  tab.click("And then?")
  expect tab.is_visible("So A1 is 1.") and not tab.is_visible("And then?")
  tab.click("1")
  expect tab.count(css(".hint")) == 0 and drawn(tab, ".marks text").is_empty()
}

test "a hint says when it has no idea, or the grid can't be finished, and Escape closes it" {
  tab = open_game([])
  tab.click("Hint")
  expect tab.texts(css(".hint p")) == ["The solver can't decide another cell from here either."]
  press_keys(tab, "1 right 1")
  expect cells_with(tab, "conflict") == "A1 B1" and description_of(tab, "A1") == "1, breaks a rule"
  tab.click("Hint")
  expect tab.texts(css(".hint p")) == ["There's no way to finish the grid from here."]
  tab.press("escape")
  expect tab.count(css(".hint")) == 0
}

test "a hint tells the rule of 21 as Explain does, when the friend wrote the digit" {
  set_time_limit(120s)
  tab = open_tab(address_of(Puzzle(clues: boxes + overhanging)))
  press_keys(tab, "down right right right 5 right 2")
  for _ in 0..3 { tab.click("Hint") }
  expect tab.texts(css(".hint p")) == [overhang_told]
  expect unfaded(tab) == "A1 B1 C1 D1 E1 F1 E2 F2"
}

test "another tab's move closes the hint" {
  set_time_limit(120s)
  tab = open_tab(address_of(warm_spell))
  tab.click("Hint")
  expect tab.count(css(".hint")) == 1
  open_tab(address_of(warm_spell)).press("2")
  expect drawn(tab, ".written") == ["2"] and tab.count(css(".hint")) == 0
}

test "a move, Undo or redo closes the hint, even if it changes nothing" {
  tab = open_tab(address_of(warm_spell))
  for key in ["backspace", "ctrl+z", "ctrl+shift+z"] {
    tab.click("Hint")
    expect tab.count(css(".hint")) == 1
    tab.press(key)
    expect tab.count(css(".hint")) == 0 and tab.is_disabled("Undo")
  }
}
