import test_tabs { css, open_tab, wait }
import /site/src/driving { cell, cells_with, drawn, items_on, open_bench, pins_on, verdict_on }
import /site/src/rules/notation { chain, given, givens }
import /site/src/rules/puzzle { boxes }
import /site/src/samples {
  crooked, five_of_them, misleading_cages, one_way, spare_boxes, two_rows_of_cages, two_ways,
}
import ./examples { small_change, warm_spell }

with test_tabs

test "a suggestion decides as many cells as it says" {
  set_time_limit(120s)
  tab = open_bench(boxes + givens("1.3... 4....3 .3.5.. 5..... .1.... ....12"))
  wait(1s)
  suggestion = ".suggestion[data-kind={each("given", "cage", "chain")}]"
  promised =
    tab.texts(css("{suggestion} small"))[0].words().list()[1].to_int() else panic("no count")
  before = drawn(tab, ":is(.given, .found)").size
  tab.click(css(suggestion))
  expect drawn(tab, ":is(.clues .given, .found)").size == before + promised
  expect tab.is_visible("17 clues")
}

test "a suggestion shows on the grid first, and gives the grade that it promised" {
  tab = open_bench(two_ways)
  wait(1s)
  suggestion = ".suggestion[data-kind=cage]"
  expect tab.texts(css("{suggestion} :is(small, .badge)")) == ["Finishes the puzzle", "Gentle"]
  tab.hover(css(suggestion))
  expect drawn(tab, ".pointed .cage-total").size == 1 and verdict_on(tab) == "Undecided"
  tab.click(css(suggestion))
  expect tab.texts(css(".verdict :is(h2, .badge)")) == ["Solved", "Gentle"]
}

test "a suggestion that's withdrawn from under the pointer leaves the grid too" {
  set_time_limit(120s)
  tab = open_bench(two_ways)
  wait(1s)
  tab.hover(css(".suggestion[data-kind=cage]"))
  expect tab.count(css(".pointed")) == 1
  _ = open_bench(givens("11"))
  expect tab.is_visible("Contradiction") and tab.count(css(".pointed")) == 0
}

test "other ideas are different ones" {
  tab = open_tab("/")
  wait(1s)
  first = tab.texts(css(".suggestion"))
  tab.click("Other ideas")
  wait(1s)
  expect tab.count(css(".suggestion")) == 3 and tab.texts(css(".suggestion")) != first
}

test "a contradiction that the solver can't see stays undecided, with a warning and no suggestions" {
  tab = open_bench(two_rows_of_cages(14))
  wait(1s)
  expect verdict_on(tab) == "Undecided" and tab.count(css(".suggestion")) == 0
  expect tab.has_text(css(".advice"), "no grid fits these clues")
}

test "a search that gives up says so, and a puzzle with two answers says that" {
  set_time_limit(120s)
  tab = open_bench(five_of_them)
  wait(1s)
  expect verdict_on(tab) == "Undecided" and tab.count(css(".suggestion")) == 0
  expect tab.texts(css(".advice p"))
    == ["Trial and error gave up on these clues, which may contradict each other."]

  _ = open_bench(two_ways)
  wait(1s)
  expect tab.texts(css(".advice p")) == ["So far there's more than one answer."]
}

test "a jigsaw that has answers is undecided, and gets suggestions" {
  set_time_limit(120s)
  tab = open_bench(crooked)
  wait(1s)
  expect verdict_on(tab) == "Undecided" and tab.count(css(".suggestion")) > 0
  expect tab.texts(css(".advice p")) == ["So far there's more than one answer."]
}

test "when one of two spare clues goes, the other is never again called spare" {
  tab = open_bench(two_ways + [given(1, "A1"), chain("A1 A2")])
  wait(1s)
  spare_chain = css("li.spare", showing: "A1 to A2")
  expect tab.is_visible(spare_chain) and tab.count(css("li.spare")) == 34
  expect tab.attribute(css("li.spare", showing: "1 at A1"), "data-tip")
    == "Without it, the hardest technique is Chain squeeze."

  tab.click("Remove the 1 at A1")
  expect not tab.is_visible(spare_chain)
  wait(1s)
  expect not tab.is_visible(spare_chain) and tab.count(css("li.spare")) == 32
  expect tab.has_text(css(".advice"), "any one of the 32 clues")
}

test "trimming removes as many clues as it says, and leaves a finished puzzle with none spare" {
  set_time_limit(120s)
  tab = open_bench(one_way)
  wait(1s)
  promised = tab.texts(css(".advice button"))[0].words().list()[1].to_int() else panic("no count")
  tab.click(css(".advice button"))
  wait(1s)
  expect tab.is_visible("{33 - promised} clues") and tab.is_visible("Solved")
  expect tab.is_visible("None. The solver needs every clue.")
}

test "a suggestion rules out as many candidates as it says" {
  set_time_limit(120s)
  tab = open_tab("/")
  wait(1s)
  promise = tab.texts(css(".suggestion[data-kind=cage] small"))
  tab.click(css(".suggestion[data-kind=cage]"))
  gone = drawn(tab, ".marks").size * 6 - drawn(tab, ".marks text").size
  expect promise == ["Rules out {gone} candidates"]
}

test "the advice is for the chosen skill" {
  set_time_limit(120s)
  tab = open_tab("/")
  for button in ["Open Small Change", cell("A1"), "3"] { tab.click(button) }
  wait(1s)
  expect tab.count(css("li.spare")) > 0
  tab.type("The solver's skill", "Up to gentle")
  wait(1s)
  expect tab.count(css("li.spare")) == 0 and tab.count(css(".suggestion")) > 0
  expect tab.has_text(css(".advice"), "just one answer, but these techniques can't reach it")
}

test "a clue that a lower skill needs is never called spare once that skill is chosen" {
  set_time_limit(120s)

  // This example is tricky, and the 3 makes it steady.
  tab = open_bench(small_change.clues + [given(3, "A1")])
  wait(1s)
  spare_three = css("li.spare", showing: "3 at A1")
  expect tab.is_visible(spare_three) and tab.is_visible("Trim 1 clue")

  tab.type("The solver's skill", "Up to steady")
  expect tab.count(css("li.spare")) == 0 and tab.count(css(".advice button")) == 0
  expect tab.is_visible("Trying things out…")
  always(() => not tab.is_visible(spare_three), () => wait(1s))
  expect tab.is_visible("Solved") and tab.is_visible("None. The solver needs every clue.")
}

test "an ordinary puzzle of cages gets suggestions, however often other ideas are asked for" {
  set_time_limit(5m)
  tab = open_bench(misleading_cages)
  for presses in 0..=20 {
    if presses > 0 { tab.click("Other ideas") }
    wait(1s)
    expect tab.texts(css(".advice p")) == ["So far there's more than one answer."]
    expect tab.count(css(".suggestion")) > 0
  }
}

test "Trim works round a pinned clue, which is still marked spare" {
  set_time_limit(5m)
  tab = open_tab("/")
  for button in ["Open Warm Spell", cell("A3"), "5"] { tab.click(button) }
  (spare, grade) = (css("li.spare > span"), css(".verdict strong"))
  all_spares: List<Text> = ["1 at A1", "5 at A3", "Sudoku boxes"]
  wait(1s)
  expect tab.texts(spare) == all_spares
  tab.click("Trim 1 clue")
  expect cells_with(tab, "given") == "A3 C5 B6" and tab.texts(grade) == ["Hidden pair"]

  for button in ["Undo", "Pin the 1 at A1"] { tab.click(button) }
  wait(1s)
  expect tab.texts(spare) == all_spares
  tab.click("Trim 1 clue")
  expect cells_with(tab, "given") == "A1 C5 B6" and tab.texts(grade) == ["Chain squeeze"]
  expect pins_on(tab) == ["1 at A1"]

  for button in ["Undo", "Pin the 5 at A3"] { tab.click(button) }
  wait(1s)
  expect tab.texts(spare) == all_spares and tab.count(css(".advice button")) == 0
  expect tab.is_visible("Only pins and regions are spare. The solver needs every other clue.")
}

test "boxes that can all go are marked spare and counted once, and Trim keeps them" {
  set_time_limit(120s)
  tab = open_bench(spare_boxes)
  wait(1s)
  expect verdict_on(tab) == "Solved" and tab.is_visible("36 clues")
  expect tab.count(css("li.spare")) == 31 and items_on(tab).size == 31
  expect tab.attribute(css("li.spare", showing: "Sudoku boxes"), "data-tip")
    == "Without it, the hardest technique is Naked single."
  expect tab.has_text(css(".advice"), "any one of the 31 clues")

  tab.click("Trim 19 clues")
  expect tab.is_visible("17 clues") and items_on(tab).has("Sudoku boxes")
}

test "boxes that can only go one at a time aren't spare, until they're listed one by one" {
  set_time_limit(120s)
  tab = open_bench(warm_spell.clues)
  wait(1s)
  expect tab.count(css("li.spare")) == 0
  expect tab.texts(css(".advice :is(p, small)"))
    == ["None. The solver needs every clue.", "That counts the sudoku boxes as one."]
  tab.click("Remove the sudoku boxes")
  expect verdict_on(tab) == "Undecided"

  for target in ["Undo", "Erase", cell("B2")] { tab.click(target) }
  wait(1s)
  expect verdict_on(tab) == "Solved"
    and tab.texts(css("li.spare > span")) == ["D1", "A3", "D3", "A5", "D5"]
  expect tab.is_visible("Only regions are spare. The solver needs every other clue.")
}
