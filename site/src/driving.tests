// Steps and questions that the page tests share. Their puzzles are in samples.tests.
import json
import test_tabs { BrowserTab, css, open_blank_tab, open_tab }
import ./drawing/geometry { center }
import ./rules/clue { Clue }
import ./rules/grid { all_cells, cell_name }
import ./rules/link
import ./rules/notation
import ./rules/puzzle { Puzzle }

pub const edit_it = "Edit on the bench (shows the answer)"

pub fn cell(name: Str) -> Text { css(".target[data-cell={name}]") }

pub fn click_cells(tab: BrowserTab, names: Str) {
  for name in names.words() { tab.click(cell(name)) }
}

pub fn give(tab: BrowserTab, digit: Str, name: Str) {
  tab.click(cell(name))
  tab.press(digit)
}

pub fn press_keys(tab: BrowserTab, keys: Str) {
  for key in keys.words() { tab.press(key) }
}

// Drags through the cells, and leaves the button down.
pub fn hold_through(tab: BrowserTab, names: Str) {
  for index, point in notation.cells(names).map(center) {
    tab.point_at(css("#grid"), F64(point.x), F64(point.y))
    if index == 0 { tab.pointer_down() }
  }
}

pub fn drag_through(tab: BrowserTab, names: Str) {
  hold_through(tab, names)
  tab.pointer_up()
}

// The names of the cells that have an element of this class in the grid.
pub fn cells_with(tab: BrowserTab, class: Str) -> Text {
  names = all_cells.map(cell_name)
  names.filter(name => tab.count(css("#grid .{class}[data-cell={name}]")) > 0).join(" ")
}

// The cells that have a part in the step that's shown.
pub fn unfaded(tab: BrowserTab) -> Text {
  faded = cells_with(tab, "faded")
  all_cells.map(cell_name).filter(it => not faded.contains(it)).join(" ")
}

pub fn drawn(tab: BrowserTab, selector: Str) -> List<Text> { tab.texts(css("#grid {selector}")) }

pub fn points_of(tab: BrowserTab, selector: Str) -> Text? {
  tab.attribute(css("#grid {selector}"), "points")
}

// What a screen reader says of the cell, after its name.
pub fn description_of(tab: BrowserTab, name: Str) -> Text? {
  tab.attribute(cell(name), "aria-description")
}

pub fn verdict_on(tab: BrowserTab) -> Text { tab.texts(css(".verdict h2"))[0] }

pub fn items_on(tab: BrowserTab) -> List<Text> { tab.texts(css(".clue-list li > span")) }

// The pinned clues, as the list of clues names them.
pub fn pins_on(tab: BrowserTab) -> List<Text> {
  tab.texts(css(".clue-list .pin[aria-pressed=true] + span"))
}

const before_the_code = "#play="

// The address at which a friend plays this puzzle.
pub fn address_of(puzzle: Puzzle) -> Text { "/{before_the_code}{link.encode(puzzle)}" }

pub fn puzzle_at(address: Str) -> Puzzle? { link.decode(try address.cut_text(before_the_code).1) }

pub fn shows_notice(tab: BrowserTab) -> Bool {
  tab.count(css("[role=alert]"), showing: "Your saved puzzles couldn't be read") > 0
}

// Share's link, without the site's name.
pub fn link_on(tab: BrowserTab) -> Text {
  tab.click("Share")
  address = tab.value("Link")
  tab.click("Close")
  "/#" + (address.cut('#').1 else panic("it has no puzzle"))
}

pub fn open_bench(clues: [Clue]) -> BrowserTab {
  tab = open_tab("/")
  tab.store(:local, "bench", `{"puzzle":` + json.encode(Puzzle(clues: clues)) + "}")
  tab
}

// This text is in storage before the page first loads.
pub fn open_with_saved(text: Str?, address: Str = "/") -> BrowserTab {
  tab = open_blank_tab()
  tab.store(:local, "bench", text)
  tab.visit(address)
  tab
}

// A friend's tab, on the link to a puzzle of these clues.
pub fn open_game(clues: [Clue]) -> BrowserTab { open_tab(address_of(Puzzle("For Ada", clues))) }

// Swipes up the grid from C5, which scrolls the page if the window is short.
pub fn swipe_up(tab: BrowserTab) {
  tab.finger_down(css("#grid"), 250.0, 450.0)
  tab.finger_move(css("#grid"), 250.0, 150.0)
  tab.finger_up()
}
