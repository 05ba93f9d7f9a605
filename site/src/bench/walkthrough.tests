import test_tabs { css }
import /site/src/driving { cell, cells_with, drawn, open_bench }
import /site/src/rules/notation { cage, givens }

with test_tabs

const two_waves = "..3456 456123 .31564 564231 312645 64531."

test "each step is told, and shown on the grid as it stood then" {
  tab = open_bench(givens(two_waves))
  tab.click("Explain")
  expect tab.is_disabled("Previous step") and cells_with(tab, "found") == ""
  tab.click("Next step")
  expect tab.texts(css(".telling :is(.badge, small, p)"))
    == ["Naked single", "Step 2 of 4", "A3 has only one candidate left. So A3 is 2."]
  expect cells_with(tab, "placed") == "A3" and cells_with(tab, "heat") == "B1"

  tab.type("Step", "4")
  expect tab.is_disabled("Next step") and cells_with(tab, "found") == "A1 B1 A3 F6"
}

test "a cell or a wave leads to its step, and changes no clue" {
  set_time_limit(120s)
  tab = open_bench(givens(two_waves))
  tab.click("Wave 2: 1 cell, by Naked single")
  expect tab.is_visible("So A1 is 1.")
  tab.click(cell("F6"))
  expect tab.is_visible("So F6 is 2.") and tab.is_disabled("Undo")
  tab.click("Digit")
  expect cells_with(tab, "faded") == "" and cells_with(tab, "found") == "A1 B1 A3 F6"
}

test "a technique leads to its first use, and an edit meanwhile is safe" {
  tab = open_bench([cage(3, "A1 B1")])
  tab.click(css(".used", showing: "Pointing digit"))
  expect cells_with(tab, "struck") == "C1 D1 E1 F1"
    and drawn(tab, ".struck") == ["1", "1", "1", "1"]
  expect tab.count(css("#grid .faded")) == 30
  tab.click("Remove the 3 cage at A1")
  expect tab.has_text(css(".telling"), "Here the solver stalls.")
}
