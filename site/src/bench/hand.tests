import test_tabs { css, open_tab }
import /site/src/driving { cell, cells_with, click_cells, drag_through, drawn, points_of, swipe_up }

with test_tabs

test "a digit is given, replaced, undone, redone and kept over a reload" {
  set_time_limit(120s)
  tab = open_tab("/")
  expect tab.is_disabled("Undo")
  for digit in ["4", "2"] {
    tab.click(cell("B3"))
    tab.click(digit)
  }

  expect drawn(tab, ".given") == ["2"] and cells_with(tab, "given") == "B3"
  tab.click("Undo")
  expect drawn(tab, ".given") == ["4"]
  tab.click("Redo")
  tab.reload()
  expect drawn(tab, ".given") == ["2"]
}

test "a dragged region or chain is added when the button is let go" {
  set_time_limit(120s)
  tab = open_tab("/")
  tab.click("Region")
  drag_through(tab, "A1 C1")
  expect points_of(tab, ".region") == "299,1 299,99 1,99 1,1"
  tab.click("Chain")
  drag_through(tab, "C3 B2 B1 A1 B1")
  expect points_of(tab, ".chain polyline") == "250,250 150,150 150,50"
  expect tab.attribute(css("#grid .chain circle"), "cy") == "250"
}

test "a dragged cage waits for a total that its cells can make" {
  set_time_limit(120s)
  tab = open_tab("/")
  tab.click("Cage")
  drag_through(tab, "B2 B1")
  expect tab.count(css(".choice")) == 9 and drawn(tab, ".cage-total").is_empty()
  tab.click("11")
  expect drawn(tab, ".cage-total") == ["11"]
  expect points_of(tab, ".cage") == "189,11 189,189 111,189 111,11"
}

test "a clue can be drawn by clicks, and picked up again to change" {
  set_time_limit(120s)
  tab = open_tab("/")
  tab.click("Cage")
  click_cells(tab, "A1 B1 C1")
  tab.click("12")
  click_cells(tab, "B1 C1")
  expect tab.is_visible("What do these 2 cells add up to?")
  tab.click("7")
  expect drawn(tab, ".cage-total") == ["7"]
  expect points_of(tab, ".cage") == "189,11 189,89 11,89 11,11"
}

test "a half-drawn clue goes with Cancel, another tool or Undo" {
  set_time_limit(120s)
  tab = open_tab("/")
  tab.click("Region")
  tab.click("Use the six sudoku boxes")
  tab.click("Chain")
  click_cells(tab, "A1 B2")
  expect tab.count(css(".sketch > *")) == 1
  tab.click(each("Cancel", "Cage", "Undo"))
  expect tab.count(css(".sketch > *, #grid .chain, .choice")) == 0
}

test "a second finger doesn't disturb a drag" {
  set_time_limit(120s)
  tab = open_tab("/")
  tab.click("Chain")
  tab.finger_down(css("#grid"), 50.0, 50.0)
  tab.finger_down(css("#grid"), 450.0, 450.0, finger: 2)
  tab.finger_up(finger: 2)
  tab.finger_move(css("#grid"), 250.0, 250.0)
  tab.finger_up()
  expect points_of(tab, ".clues .chain polyline") == "50,50 150,150 250,250"
}

test "a touch that turns into a scroll picks no cell" {
  set_time_limit(120s)
  tab = open_tab("/")
  tab.resize(390, 600)
  swipe_up(tab)
  expect tab.is_visible("Click a cell to give its digit.")
  tab.tap(cell("C5"))
  expect tab.is_visible("Which digit goes in C5?")
}

test "scrolling with the eraser in hand erases nothing, and a tap does" {
  set_time_limit(120s)
  tab = open_tab("/")
  for button in ["Start with sudoku boxes", "Erase"] { tab.click(button) }
  tab.resize(390, 600)
  swipe_up(tab)
  expect tab.count(css("#grid .region")) == 6
  tab.tap(cell("C5"))
  expect tab.count(css("#grid .region")) == 5
}

test "the eraser takes one clue at a time, and the digit first" {
  set_time_limit(120s)
  tab = open_tab("/")
  tab.click(cell("A1"))
  tab.click("1")
  tab.click("Region")
  tab.click("Use the six sudoku boxes")
  tab.click("Erase")
  tab.click(cell("A1"))
  expect drawn(tab, ".given").is_empty() and tab.count(css("#grid .region")) == 6
  click_cells(tab, "A1 A1")
  expect tab.count(css("#grid .region")) == 5
}

test "two tabs share the bench, and neither can undo the other's work" {
  set_time_limit(120s)
  (first, second) = (open_tab("/"), open_tab("/"))
  first.click(cell("A1"))
  second.click(cell("B1"))
  first.click("1")
  second.click("2")
  expect drawn(first, ".given") == ["1", "2"] and first.is_disabled("Undo")
}
