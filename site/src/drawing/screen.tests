import test_tabs { BrowserTab, css, open_tab, wait }
import /site/src/bench/examples { warm_spell }
import /site/src/driving { address_of, cell, cells_with, drawn, items_on, open_bench, points_of }
import /site/src/rules/notation { given }
import /site/src/rules/puzzle { boxes }

with test_tabs

const page = css("html")

// How far the page is scrolled, and where the grid is in the window.
fn position(tab: BrowserTab) -> (F64, F64) {
  (-tab.bounding_box(page).y, tab.bounding_box(css("#grid")).y)
}

fn scroll_down(tab: BrowserTab, pixels: F64) {
  wait(1s)
  tab.scroll_by(page, 0.0, pixels)
  wait(1s)
}

const to_the_foot = 5000.0

type Pointer = mouse | finger

// Goes through the places in the window where these cells are now, as a hand does, and slips a
// pixel at the end. `drag_through` would scroll to each cell, and follow it if it moved.
fn stroke(tab: BrowserTab, names: Str, pointer: Pointer = :mouse) {
  var places = names.words().list().map(name => {
    box = tab.bounding_box(cell(name))
    (box.x + box.width / 2.0, box.y + box.height / 2.0)
  })

  places.push((places[places.size - 1].0 + 1.0, places[places.size - 1].1))
  for index, (x, y) in places {
    down_the_page = y - tab.bounding_box(page).y
    match pointer {
      :mouse => {
        tab.point_at(page, x, down_the_page)
        if index == 0 { tab.pointer_down() }
      }
      :finger if index == 0 => tab.finger_down(page, x, down_the_page)
      :finger => tab.finger_move(page, x, down_the_page)
    }
  }

  if pointer is :mouse { tab.pointer_up() } else { tab.finger_up() }
}

test "at the foot of the page, each tool acts on the cells that were pointed at" {
  set_time_limit(5m)
  tool = each("Chain", "Cage", "Digit", "Region")
  tab = open_bench(boxes)
  tab.resize(1366, 800)
  tab.click(tool)
  scroll_down(tab, to_the_foot)
  before = position(tab)
  expect before.1 < 0.0 and not tab.is_focused(css("#grid"))

  match tool {
    "Chain" => {
      stroke(tab, "C5 D5 E5")
      expect points_of(tab, ".clues .chain polyline") == "250,450 350,450 450,450"
    }
    "Cage" => {
      stroke(tab, "C5 D5")
      expect tab.is_visible("What do these 2 cells add up to?")
    }
    "Digit" => {
      stroke(tab, "C5")
      expect tab.is_visible("Which digit goes in C5?")
      tab.press("4")
      expect cells_with(tab, "given") == "C5" and drawn(tab, ".given") == ["4"]
    }
    else => {
      stroke(tab, "C5")
      expect points_of(tab, ".sketch .highlight") == "295,405 295,595 5,595 5,405"
      expect items_on(tab) == ["Sudoku boxes"]
    }
  }

  wait(1s)
  expect position(tab) == before
}

test "on a phone that's held sideways, a finger draws where it goes" {
  set_time_limit(120s)
  tab = open_bench(boxes)
  tab.resize(844, 390)
  tab.click("Chain")
  before = position(tab)
  stroke(tab, "B2 C2 D2", pointer: :finger)
  expect points_of(tab, ".clues .chain polyline") == "150,150 250,150 350,150"
  expect position(tab) == before
}

test "on a phone that's held sideways, a friend writes where they pressed" {
  set_time_limit(120s)
  tab = open_tab(address_of(warm_spell))
  tab.resize(844, 390)
  before = position(tab)
  stroke(tab, "B2", pointer: each(Pointer.all))
  tab.press("3")
  expect cells_with(tab, "written") == "B2" and drawn(tab, ".written") == ["3"]
  expect position(tab) == before
}

test "Tab brings the grid into view" {
  set_time_limit(120s)
  tab = open_bench(boxes)
  tab.resize(390, 600)
  tab.focus("Remove the sudoku boxes")
  scroll_down(tab, to_the_foot)
  expect tab.bounding_box(cell("A6")).y < 0.0
  tab.press("tab")
  expect tab.is_focused(css("#grid")) and position(tab).1 >= 0.0
}

// The width and height of a window, and how far down to scroll. They cover the three layouts.
const views: List<(Int, Int, F64)> = [
  (1366, 800, to_the_foot),
  (1366, 500, 340.0),
  (844, 390, 150.0),
  (844, 390, to_the_foot),
  (390, 600, 250.0),
]

// A press makes the tray taller, and a contradiction takes the advice away and the page's foot up.
test "whatever the tool, window and scrolling, a stroke goes where it's aimed and moves nothing" {
  set_time_limit(10m)
  (width, height, scrolled) = each(views)
  tab = open_bench(boxes + [given(5, "C5")])
  tab.resize(width, height)
  for place in ["Digit", "Region", "Cage", "Chain", "Erase", "Explain", "play"] {
    if place == "play" { tab.visit(address_of(warm_spell)) } else { tab.click(place) }

    scroll_down(tab, -to_the_foot)
    scroll_down(tab, scrolled)
    before = position(tab)
    stroke(tab, "C5 D5")
    pressed = if place is "Erase" | "Explain" | "play" { "cell-26" } else { "cell-27" }
    cursor = tab.attribute(css("#grid"), "aria-activedescendant")
    expect (place, cursor, position(tab)) == (place, some(pressed), before)

    // This is a digit or a total, and either one contradicts the other clues.
    tab.press("5")
    wait(1s)
    expect (place, position(tab)) == (place, before)
    tab.press("ctrl+z")
  }
}

test "a click on a sketch's buttons leaves the page where it is, and hands the keys to the grid" {
  set_time_limit(120s)
  tab = open_bench(boxes)
  tab.resize(390, 600)
  scroll_down(tab, 250.0)
  before = position(tab)
  stroke(tab, "C5")
  tab.click(each("4", "Cancel"))
  expect position(tab) == before and tab.is_focused(css("#grid"))
}

test "the grid goes back to the top of the window at the first scroll after a stroke" {
  set_time_limit(120s)
  tab = open_bench(boxes)
  tab.resize(844, 390)
  scroll_down(tab, to_the_foot)
  stroke(tab, "C5")
  expect position(tab).1 < 0.0
  scroll_down(tab, -400.0)
  expect position(tab).1 == 0.0
}

test "a key on a sketch's button brings the grid into view" {
  set_time_limit(120s)
  tab = open_bench(boxes)
  tab.resize(390, 600)
  scroll_down(tab, 250.0)
  stroke(tab, "C5")
  tab.press_in("4", "enter")
  expect tab.is_focused(css("#grid")) and position(tab).1 >= 0.0
}
