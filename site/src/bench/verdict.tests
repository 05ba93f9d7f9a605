import test_tabs { css, open_tab }
import /site/src/driving { cell, cells_with, drawn, open_bench }
import /site/src/rules/notation { cage, givens }
import /site/src/samples { two_waves, two_ways_less_f6 }

with test_tabs

test "the bench begins empty, with every cell undecided" {
  tab = open_tab("/")
  expect tab.texts(css(".verdict :is(h2, span, p)"))
    == ["Undecided", "0 of 36 cells", "The solver stalls with 36 cells to go."]
  expect tab.count(css("#grid .undecided")) == 36 and tab.count(css(".bar, .used")) == 0
}

test "cells are colored by the wave that they fall in, and givens aren't colored" {
  tab = open_bench(two_waves)
  expect cells_with(tab, "heat") == "A1 B1 A3 F6" and drawn(tab, ".found") == ["1", "2", "2", "2"]
  expect tab.attribute(css("#grid .heat[data-cell=B1]"), "style") == "--lateness: 0;"
  expect tab.attribute(css("#grid .heat[data-cell=A1]"), "style") == "--lateness: 20;"
  expect tab.texts(css(".bar")) == ["3", "1"] and tab.texts(css(".used")) == ["Naked single ×4"]
  expect tab.texts(css(".verdict :is(h2, .badge, strong)")) == ["Solved", "Gentle", "Naked single"]
}

test "a stalled solve is undecided and has no grade, until one more clue settles it" {
  set_time_limit(120s)
  tab = open_bench(two_ways_less_f6)
  expect tab.texts(css(".verdict :is(h2, span, strong)")) == ["Undecided", "32 of 36 cells"]
  expect cells_with(tab, "undecided") == "A1 D1 A2 D2"
  expect drawn(tab, ".marks[data-cell=D2] text") == ["1", "4"]

  tab.click(cell("A1"))
  tab.click("4")
  expect tab.is_visible("Solved") and drawn(tab, ".found") == ["1", "1", "4", "2"]
  expect cells_with(tab, "undecided") == ""
}

test "a contradiction is named, and marked on the grid" {
  tab = open_bench(givens("3..3"))
  expect tab.is_visible("Contradiction") and cells_with(tab, "clash") == "A1 D1"
  expect tab.has_text(css(".verdict"), "Row 1 has more than one 3.")
}

test "the solver uses only the techniques that its skill allows, and remembers that skill" {
  tab = open_bench([cage(3, "A1 B1")])
  expect tab.texts(css(".used")) == ["Cage combinations ×1", "Pointing digit ×2"]
  expect drawn(tab, ".marks[data-cell=C1] text") == ["3", "4", "5", "6"]
  tab.type("The solver's skill", "Up to gentle")
  tab.reload()
  expect tab.count(css(".techniques li")) == 4 and tab.count(css(".used")) == 0
  expect drawn(tab, ".marks[data-cell=C1] text").is_empty()
}

test "a wave is marked with the hardest technique that led to it" {
  tab = open_bench(givens("..245") + [cage(4, "A1 B1")])
  expect tab.attribute(css(".bar"), "aria-label") == "Wave 1: 1 cell, by Cage combinations"
  expect tab.attribute(css(".bar .dot"), "data-level") == "steady"
}
