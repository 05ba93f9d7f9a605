import test_tabs { BrowserTab, css, open_tab }
import /site/src/bench/examples
import /site/src/driving { cell, open_bench, swipe_up }
import /site/src/rules/link

with test_tabs

// The cursor's cell, and all that's said about the clues and the tool in hand.
fn standing(tab: BrowserTab) -> (Text?, List<Text>) {
  (
    tab.attribute(css("#grid"), "aria-activedescendant"),
    tab.texts(css("#grid, .tray p, .clue-list")),
  )
}

test "wherever a finger scrolls the page, it changes nothing else, and a tap still picks a cell" {
  set_time_limit(5m)
  place = each("Digit", "Erase", "Explain", "play")
  tab = open_bench(examples.all[0].clues)
  tab.resize(390, 600)
  if place == "play" {
    tab.visit("/#play={link.encode(examples.all[0])}")
  } else {
    tab.click(place)
  }

  tab.tap(cell("B2"))
  (before, top) = (standing(tab), tab.bounding_box(css("#grid")))
  expect before.0 == "cell-7"

  swipe_up(tab)
  expect tab.bounding_box(css("#grid")) != top
  expect standing(tab) == before
}
