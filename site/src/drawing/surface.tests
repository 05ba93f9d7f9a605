import test_tabs { BrowserTab, css, open_tab }
import /site/src/bench/examples { warm_spell }
import /site/src/driving { address_of, cell, hold_through, items_on, open_bench, swipe_up }

with test_tabs

// The cursor's cell, and all that's said about the clues and the tool in hand.
fn standing(tab: BrowserTab) -> (Text?, List<Text>) {
  (
    tab.attribute(css("#grid"), "aria-activedescendant"),
    tab.texts(css("#grid, .tray p, .clue-list")),
  )
}

test "wherever a finger scrolls the page, it changes nothing else, and a tap still picks a cell" {
  set_time_limit(5m)
  place = each("Digit", "Erase", "Explain", "play")
  tab = open_bench(warm_spell.clues)
  tab.resize(390, 600)
  if place == "play" { tab.visit(address_of(warm_spell)) } else { tab.click(place) }

  tab.tap(cell("B2"))
  (before, top) = (standing(tab), tab.bounding_box(css("#grid")))
  expect before.0 == "cell-7"

  swipe_up(tab)
  expect tab.bounding_box(css("#grid")) != top
  expect standing(tab) == before
}

test "the cursor follows a click and the arrow keys, and stops at the edge" {
  set_time_limit(120s)
  tab = open_tab("/")
  tab.click(cell("E2"))
  for key in ["right", "right", "down"] { tab.press(key) }
  expect tab.attribute(css(".cursor"), "points") == "595,205 595,295 505,295 505,205"
}

test "a drag that's let go outside the grid still ends" {
  set_time_limit(120s)
  tab = open_tab("/")
  tab.click("Chain")
  hold_through(tab, "A1 C1")
  tab.point_at(css(".verdict"), 10.0, 10.0)
  tab.pointer_up()
  expect items_on(tab) == ["A1 to C1"]
}
