import test_tabs { css, open_tab, wait }
import /site/src/driving { cell, drawn, open_bench, pins_on, points_of }
import /site/src/rules/notation { cage, chain, given, region }

with test_tabs

test "each clue is listed under its kind, points to its cells, and can be removed" {
  tab = open_bench([
    chain("C3 B2 A2"), cage(7, "E1 F1"), given(2, "F6"), region("A5 A6"), cage(3, "A1 B1"),
  ])
  expect tab.texts(css(".clue-list :is(h2, h3, li)")).join(", ")
    == "5 clues, Given digits, 2 at F6, Regions, A5, Sum cages, 3 at A1, 7 at E1, Rising chains, C3 to A2"

  tab.hover("Remove the 7 cage at E1")
  expect points_of(tab, ".pointed polygon") == "595,5 595,95 405,95 405,5"
  tab.click("Remove the 7 cage at E1")
  expect drawn(tab, ".cage-total") == ["3"] and tab.count(css(".pointed")) == 0
}

test "an example opens, and clearing it can be undone" {
  tab = open_tab("/")
  tab.click("Open Crooked House")
  expect tab.texts(css(".verdict :is(h2, .badge, strong)")) == ["Solved", "Fiendish", "Y-wing"]
  tab.click("New")
  tab.click("Empty grid")
  expect tab.is_visible("0 of 36 cells") and tab.has_text(css(".toasts"), "Undo")
  tab.click("Undo")
  expect tab.is_visible("11 clues")
}

test "the pointer and the keyboard can both find what a spare clue does to the grade" {
  set_time_limit(120s)
  tab = open_bench(examples.all[1].clues + [given(3, "A1")])
  wait(1s)
  if each("pointer", "keyboard") == "pointer" {
    tab.hover("Remove the 3 at A1")
  } else {
    tab.press_in("Explain", "tab")
  }

  wait(1s)
  expect tab.is_visible("Without it, the hardest technique is Rule of 21.")
}

test "any clue but a region can be pinned and unpinned, and each change is one step for Undo" {
  set_time_limit(120s)
  tab = open_bench([given(2, "F6"), region("A5 A6"), cage(3, "A1 B1"), chain("C3 B2 A2")])
  expect tab.count(css(".pin")) == 3 and pins_on(tab) == []
  for name in ["the chain from C3", "the 2 at F6", "the 3 cage at A1", "the 2 at F6"] {
    tab.press_in("Pin {name}", "space")
  }

  expect pins_on(tab) == ["3 at A1", "C3 to A2"]
  tab.click("Undo")
  expect pins_on(tab) == ["2 at F6", "3 at A1", "C3 to A2"]
  tab.click("Undo")
  expect pins_on(tab) == ["2 at F6", "C3 to A2"]
}

test "a pin outlasts a new title and the boxes, but not its clue" {
  set_time_limit(120s)
  tab = open_bench([given(2, "F6")])
  for button in ["Pin the 2 at F6", "Region", "Use the six sudoku boxes", "Share"] {
    tab.click(button)
  }

  tab.type("Title", "Hi")
  tab.click("Close")
  expect tab.is_visible("7 clues") and pins_on(tab) == ["2 at F6"]
  for button in ["Remove the 2 at F6", "Digit", cell("F6"), "2"] { tab.click(button) }
  expect tab.is_visible("7 clues") and pins_on(tab) == []
}
