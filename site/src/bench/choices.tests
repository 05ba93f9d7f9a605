import test_tabs { css, wait }
import /site/src/driving { cell, drag_through, open_bench }
import /site/src/rules/notation { cage, given, givens }
import /site/src/samples { two_ways }

with test_tabs

test "each digit says whether it would finish the puzzle or contradict it" {
  set_time_limit(120s)
  tab = open_bench(two_ways)
  tab.click(cell("A1"))
  wait(1s)
  digits = ["1", "2", "3", "4", "5", "6"]
  expect digits.filter(it => tab.attribute(it, "data-tip") == "Finishes the puzzle") == ["1", "4"]
  expect tab.count(css(".choice .danger")) == 4
}

test "the cells gained are counted afresh for each cell that's picked" {
  set_time_limit(120s)
  tab = open_bench(givens("1234"))
  tab.click(cell("E1"))
  wait(1s)
  expect tab.texts(css(".choice small")) == ["", "", "", "", "+2", "+2"]
  tab.click(cell("A4"))
  expect tab.texts(css(".choice small")).all(text => text.is_empty())
  wait(1s)
  expect tab.texts(css(".choice small")) == ["", "+1", "+1", "+1", "+1", "+1"]
}

test "the forecast is for the chosen skill" {
  set_time_limit(120s)
  tab = open_bench(givens("..24") + [cage(4, "A1 B1")])
  tab.click(cell("E1"))
  wait(1s)
  expect tab.attribute("5", "data-tip") == "Decides 2 more cells"
  tab.type("The solver's skill", "Up to gentle")
  expect tab.attribute("5", "data-tip") is none
  wait(1s)
  expect tab.attribute("5", "data-tip") == "Decides 1 more cell"
}

test "a total that would replace a cage says how many cells that costs" {
  set_time_limit(120s)
  tab = open_bench([cage(3, "A1 B1"), given(1, "A1")])
  tab.click("Cage")
  drag_through(tab, "B1 C1")
  wait(1s)
  for total in 3..=11 {
    expect tab.attribute(css(".choice[aria-label='{total}']"), "data-tip")
      == if total <= 4 { "Contradicts the other clues" } else { "Decides 1 cell fewer" }
  }

  expect tab.texts(css(".choice small")) == ["", "", "−1", "−1", "−1", "−1", "−1", "−1", "−1"]
}
