import test_tabs { css }
import /site/src/driving { cells_with, drawn, open_game, press_keys }

with test_tabs

test "the arrows work before the grid is clicked, and after the keypad is" {
  tab = open_game([])
  tab.press("right")
  tab.click("3")
  press_keys(tab, "down 5")
  expect cells_with(tab, "written") == "B1 B2"
}

test "a number that's no digit, or a digit with Ctrl or Alt, writes nothing and leaves the hint" {
  tab = open_game([])
  tab.click("Hint")
  press_keys(tab, "0 7 ctrl+1 alt+1 alt+ctrl+z")
  expect drawn(tab, ".written").is_empty() and tab.count(css(".hint")) == 1
  tab.press("6")
  expect drawn(tab, ".written") == ["6"] and tab.count(css(".hint")) == 0
}
