import test_tabs { BrowserTab, css }
import /site/src/driving { cell, cells_with, drawn, open_bench, unfaded }
import /site/src/rules/clue { Clue }
import /site/src/rules/notation { cage, given, givens }
import /site/src/rules/puzzle { boxes }
import /site/src/samples { overhang_told, overhanging, two_waves }

with test_tabs

test "each step is told, and shown on the grid as it stood then" {
  tab = open_bench(two_waves)
  tab.click("Explain")
  expect tab.is_disabled("Previous step") and cells_with(tab, "found") == ""
  tab.click("Next step")
  expect tab.texts(css(".telling :is(.badge, small, p)"))
    == ["Naked single", "Step 2 of 4", "A3 has only one candidate left. So A3 is 2."]
  expect cells_with(tab, "placed") == "A3" and cells_with(tab, "heat") == "B1"

  tab.type("Step", "4")
  expect tab.is_disabled("Next step") and cells_with(tab, "found") == "A1 B1 A3 F6"
}

test "a cell or a wave leads to its step, and changes no clue" {
  set_time_limit(120s)
  tab = open_bench(two_waves)
  tab.click("Wave 2: 1 cell, by Naked single")
  expect tab.is_visible("So A1 is 1.")
  tab.click(cell("F6"))
  expect tab.is_visible("So F6 is 2.") and tab.is_disabled("Undo")
  tab.click("Digit")
  expect cells_with(tab, "faded") == "" and cells_with(tab, "found") == "A1 B1 A3 F6"
}

test "a technique leads to its first use, and an edit meanwhile is safe" {
  tab = open_bench([cage(3, "A1 B1")])
  tab.click(css(".used", showing: "Pointing digit"))
  expect cells_with(tab, "struck") == "C1 D1 E1 F1"
    and drawn(tab, ".struck") == ["1", "1", "1", "1"]
  expect tab.count(css("#grid .faded")) == 30
  tab.click("Remove the 3 cage at A1")
  expect tab.has_text(css(".telling"), "Here the solver stalls.")
}

test "a solve that ends in a contradiction says why" {
  tab = open_bench(givens("3..3"))
  tab.click("Explain")
  expect tab.texts(css(".telling p"))
    == ["Here the clues contradict each other. Row 1 has more than one 3."]
}

fn open_at_step(number: Int, clues: [Clue]) -> BrowserTab {
  tab = open_bench(boxes + clues)
  tab.click("Explain")
  tab.type("Step", "{number - 1}")
  tab
}

test "the rule of 21 names and shows a filled cell that sticks out beside the open one" {
  tab = open_at_step(5, overhanging + [given(2, "E2")])
  expect tab.texts(css(".telling p")) == [overhang_told]
  expect unfaded(tab) == "A1 B1 C1 D1 E1 F1 E2 F2"
}

test "the rule of 21 names and shows a filled cell that it takes off a cage's total" {
  tab = open_at_step(3, [cage(8, "A1 B1 B2"), cage(8, "C1 D1"), given(1, "B2")])
  expect tab.texts(css(".telling p")) == [
    "Row 1 adds up to 21. Its cages and digits make 16, counting the 1 at B2 outside it. "
      + "So they leave 6 for E1 and F1. That rules out 3 and 6 at E1 and F1.",
  ]

  expect unfaded(tab) == "A1 B1 C1 D1 E1 F1 B2"
}

test "the rule of 21 names nothing more when its sum uses no digit from outside" {
  tab = open_at_step(1, [cage(10, "A1 B1 C1"), cage(14, "D1 E1 F1 F2")])
  expect tab.has_text(
    css(".telling p"),
    "Row 1 adds up to 21. Its cages and digits make 24, and only F2 sticks out. That",
  )
  expect unfaded(tab) == "A1 B1 C1 D1 E1 F1 F2"
}
