import test_tabs { BrowserTab, css, open_tab, wait }
import /site/src/driving {
  address_of, cell, click_cells, drag_through, drawn, edit_it, items_on, link_on, open_bench,
  pins_on, points_of, verdict_on,
}
import /site/src/rules/notation { cage, chain, given, region }
import /site/src/rules/puzzle { Puzzle, boxes }
import /site/src/samples { birthday }
import ./examples { small_change }

with test_tabs

test "each clue is listed under its kind, points to its cells, and can be removed" {
  tab = open_bench([
    chain("C3 B2 A2"), cage(7, "E1 F1"), given(2, "F6"), region("A5 A6"), cage(3, "A1 B1"),
  ])
  expect tab.texts(css(".clue-list :is(h2, h3, li)")).join(", ")
    == "5 clues, Given digits, 2 at F6, Regions, A5, Sum cages, 3 at A1, 7 at E1, Rising chains, C3 to A2"

  tab.hover("Remove the 7 cage at E1")
  expect points_of(tab, ".pointed polygon") == "595,5 595,95 405,95 405,5"
  tab.click("Remove the 7 cage at E1")
  expect drawn(tab, ".cage-total") == ["3"] and tab.count(css(".pointed")) == 0
}

test "an example opens, and clearing it can be undone" {
  tab = open_tab("/")
  tab.click("Open Crooked House")
  expect tab.texts(css(".verdict :is(h2, .badge, strong)")) == ["Solved", "Fiendish", "Y-wing"]
  tab.click("New")
  tab.click("Empty grid")
  expect tab.is_visible("0 of 36 cells") and tab.has_text(css(".toasts"), "Undo")
  tab.click("Undo")
  expect tab.is_visible("11 clues")
}

test "the pointer and the keyboard can both find what a spare clue does to the grade" {
  set_time_limit(120s)
  tab = open_bench(small_change.clues + [given(3, "A1")])
  wait(1s)
  if each("pointer", "keyboard") == "pointer" {
    tab.hover("Remove the 3 at A1")
  } else {
    tab.press_in("Explain", "tab")
  }

  wait(1s)
  expect tab.is_visible("Without it, the hardest technique is Rule of 21.")
}

test "any clue but a region can be pinned and unpinned, and each change is one step for Undo" {
  set_time_limit(120s)
  tab = open_bench([given(2, "F6"), region("A5 A6"), cage(3, "A1 B1"), chain("C3 B2 A2")])
  expect tab.count(css(".pin")) == 3 and pins_on(tab) == []
  for name in ["the chain from C3", "the 2 at F6", "the 3 cage at A1", "the 2 at F6"] {
    tab.press_in("Pin {name}", "space")
  }

  expect pins_on(tab) == ["3 at A1", "C3 to A2"]
  tab.click("Undo")
  expect pins_on(tab) == ["2 at F6", "3 at A1", "C3 to A2"]
  tab.click("Undo")
  expect pins_on(tab) == ["2 at F6", "C3 to A2"]
}

test "a pin outlasts a new title and the boxes, but not its clue" {
  set_time_limit(120s)
  tab = open_bench([given(2, "F6")])
  for button in ["Pin the 2 at F6", "Region", "Use the six sudoku boxes", "Share"] {
    tab.click(button)
  }

  tab.type("Title", "Hi")
  tab.click("Close")
  expect tab.is_visible("7 clues") and pins_on(tab) == ["2 at F6"]
  for button in ["Remove the 2 at F6", "Digit", cell("F6"), "2"] { tab.click(button) }
  expect tab.is_visible("7 clues") and pins_on(tab) == []
}

const remove_boxes = "Remove the sudoku boxes"

fn heading_on(tab: BrowserTab) -> Text { tab.texts(css(".clue-list h2"))[0] }

// Each cell has to be next to an earlier one of its region.
fn draw_regions(tab: BrowserTab, regions: [Str]) {
  tab.click("Region")
  for names in regions {
    click_cells(tab, names)
    tab.press("enter")
  }
}

test "the boxes are one item, which the keyboard can pick out and remove" {
  set_time_limit(120s)
  tab = open_tab("/")
  tab.click("Start with sudoku boxes")
  wait(1s)
  expect tab.texts(css(".clue-list :is(h2, h3, li)")) == ["6 clues", "Regions", "Sudoku boxes"]
  expect verdict_on(tab) == "Undecided" and tab.count(css(".pin, li.spare, .pointed")) == 0

  tab.press_in("Explain", "tab")
  expect tab.is_focused(remove_boxes) and tab.count(css(".pointed polygon")) == 6
  expect points_of(tab, ".pointed polygon:first-of-type") == "295,5 295,195 5,195 5,5"
  expect points_of(tab, ".pointed polygon:last-of-type") == "595,405 595,595 305,595 305,405"
  tab.press("space")
  expect tab.count(css("#grid :is(.region, .pointed)")) == 0
  expect heading_on(tab) == "Set a puzzle for a friend"
}

test "removing the boxes leaves the other clues and their pins, and is one step for Undo" {
  set_time_limit(120s)
  tab = open_bench(birthday)
  tab.click("Pin the 2 at A1")
  whole: List<Text> = ["2 at A1", "5 at B1", "Sudoku boxes", "10 at C3"]
  rest: List<Text> = ["2 at A1", "5 at B1", "10 at C3"]
  expect heading_on(tab) == "9 clues" and items_on(tab) == whole
  (address, saved) = (link_on(tab), tab.stored(:local, "bench"))

  tab.click(remove_boxes)
  expect heading_on(tab) == "3 clues" and items_on(tab) == rest and pins_on(tab) == ["2 at A1"]
  tab.click("Undo")
  expect heading_on(tab) == "9 clues" and items_on(tab) == whole and pins_on(tab) == ["2 at A1"]
  expect link_on(tab) == address and tab.stored(:local, "bench") == saved
  tab.click("Redo")
  expect heading_on(tab) == "3 clues" and items_on(tab) == rest
}

test "a jigsaw that's drawn by hand is one item, until one of its regions is erased" {
  set_time_limit(5m)
  tab = open_tab("/")
  draw_regions(tab, [
    "A1 B1 C1 D1 A2 B2", "E1 F1 E2 D2 F2 E3", "C2 C3 B3 A3 D3 B4",
    "F3 F4 E4 D4 C4 F5", "A4 A5 B5 C5 A6 B6", "D5 E5 D6 C6 E6 F6",
  ])
  expect items_on(tab) == ["Jigsaw"]
  tab.reload()
  expect items_on(tab) == ["Jigsaw"]

  for target in ["Erase", cell("A1")] { tab.click(target) }
  expect items_on(tab) == ["E1", "C2", "F3", "A4", "D5"]
  tab.click("Undo")
  expect items_on(tab) == ["Jigsaw"]
  tab.click("Remove the jigsaw")
  expect tab.count(css("#grid .region")) == 0
}

test "the sixth upright box turns the other five into sudoku boxes" {
  set_time_limit(5m)
  upright = [
    "A1 B1 A2 B2 A3 B3", "C1 D1 C2 D2 C3 D3", "E1 F1 E2 F2 E3 F3",
    "A4 B4 A5 B5 A6 B6", "C4 D4 C5 D5 C6 D6", "E4 F4 E5 F5 E6 F6",
  ]
  tab = open_tab("/")
  draw_regions(tab, upright[..5])
  expect items_on(tab) == ["A1", "C1", "E1", "A4", "C4"]
  draw_regions(tab, upright[5..])
  expect items_on(tab) == ["Sudoku boxes"]
}

test "once a box is redrawn smaller, the regions are listed one by one, even if they cover the grid" {
  set_time_limit(120s)
  tab = open_bench(boxes)
  tab.click("Region")
  drag_through(tab, "A1 B1 C1")
  expect items_on(tab) == ["A1", "D1", "A3", "D3", "A5", "D5"]
  drag_through(tab, "A2 B2 C2")
  expect items_on(tab) == ["A1", "D1", "A2", "A3", "D3", "A5", "D5"]
}

test "the regions of an example or a link are one item, and the New menu counts six for it" {
  set_time_limit(120s)
  tab = open_tab("/")
  tab.click("Open Crooked House")
  expect heading_on(tab) == "11 clues" and items_on(tab)[0] == "Jigsaw"
  tab.visit(address_of(Puzzle("From Bo", boxes)))
  tab.click(edit_it)
  expect items_on(tab) == ["Sudoku boxes"]
  for button in ["New", "Empty grid", "New"] { tab.click(button) }
  expect tab.is_visible("Back to: From Bo (6 clues)")
}

test "the grid picks out the boxes under the pointer, until another tab breaks them up" {
  set_time_limit(120s)
  tab = open_bench(boxes)
  tab.hover(remove_boxes)
  expect tab.count(css(".pointed polygon")) == 6
  _ = open_bench(boxes[1..])
  expect items_on(tab).size == 5 and tab.count(css(".pointed")) == 0
}

test "on a phone, one tap takes the boxes off" {
  set_time_limit(120s)
  tab = open_bench(birthday)
  tab.resize(390, 800)
  expect not tab.overflows_horizontally(css("html"))
  tab.tap(remove_boxes)
  expect items_on(tab) == ["2 at A1", "5 at B1", "10 at C3"] and tab.count(css(".pointed")) == 0
}
