import test_tabs { BrowserTab, css, open_tab }
import /site/src/driving {
  address_of, cell, drawn, edit_it, give, link_on, open_bench, open_with_saved, pins_on,
  shows_notice,
}
import /site/src/rules/notation { givens }
import /site/src/samples { from_bo }

with test_tabs

const throw_away = "Throw away the puzzle on the bench"

// Looks for a puzzle of two clues, wherever the page might keep it.
fn fetch_back(tab: BrowserTab) {
  if not tab.is_disabled("Undo") { return tab.click("Undo") }
  tab.click("New")
  item = css("[role=menuitem]", showing: "2 clues")
  if tab.count(item) > 0 { tab.click(item) }
}

test "a look at a friend's answer in another tab doesn't cost the setter their own puzzle" {
  set_time_limit(120s)
  own = open_bench(givens("12"))
  other = open_tab(address_of(from_bo))
  other.click(edit_it)
  other.close()
  fetch_back(own)
  expect drawn(own, ".given") == ["1", "2"]
}

test "however another puzzle is opened, the setter's own outlasts the tab's history" {
  set_time_limit(5m)
  tab = open_bench(givens("12"))
  way_in = each("Empty grid", "Example: Warm Spell", edit_it)
  if way_in == edit_it { tab.visit(address_of(from_bo)) } else { tab.click("New") }
  tab.click(way_in)
  expect drawn(tab, ".given") != ["1", "2"]

  // A reload clears the history, and so does any change in another tab.
  if each(true, false) {
    tab.reload()
  } else {
    open_tab("/").type("The solver's skill", "Up to gentle")
  }

  fetch_back(tab)
  expect drawn(tab, ".given") == ["1", "2"]
}

test "each puzzle that was put aside is listed once, until it's thrown away" {
  set_time_limit(120s)
  tab = open_bench(givens("12"))
  tab.visit(address_of(from_bo))
  for button in [edit_it, "New", "Example: Warm Spell", "New", "Empty grid", "New"] {
    tab.click(button)
  }

  shelved = css("[role=menuitem] span", showing: "Back to")
  expect tab.texts(shelved) == ["Back to: From Bo (3 clues)", "Back to: Untitled (2 clues)"]

  // Undo puts a puzzle back on the shelf that it was taken from.
  for button in ["Back to: Untitled (2 clues)", "Undo", "New"] { tab.click(button) }
  for button in ["Back to: From Bo (3 clues)", "New", throw_away, "New"] { tab.click(button) }

  expect tab.texts(shelved) == ["Back to: Untitled (2 clues)"]
}

test "a full shelf with long titles fits a phone, and its oldest puzzle can be reached" {
  set_time_limit(120s)
  tab = open_tab("/")
  tab.resize(340, 700)
  many = List.filled_by(40, number => Puzzle("{number}" + "W".repeat(58), givens("1")))
  tab.store(:local, "bench", json.encode(Saved { shelf: many + [Puzzle(clues: givens("12"))] }))
  tab.click("New")
  expect not tab.overflows_horizontally(css("[role=menu]"))
  tab.click("Back to: Untitled (2 clues)")
  expect drawn(tab, ".given") == ["1", "2"]
}

test "each draft in the New menu has a picture of its own clues, with the latest first" {
  set_time_limit(120s)
  tab = open_tab("/")
  for (name, digit) in [("A1", "2"), ("F6", "3")] {
    tab.click(cell(name))
    tab.press(digit)
    for button in ["New", "Empty grid"] { tab.click(button) }
  }

  tab.click("New")
  expect tab.texts(css(".shelved span"))
    == ["Back to: Untitled (1 clue)", "Back to: Untitled (1 clue)"]
  expect tab.texts(css(".shelved .picture")) == ["3", "2"]
  expect tab.texts(css(".shelved .given[data-cell=F6]")) == ["3"]
  expect tab.texts(css(".shelved .given[data-cell=A1]")) == ["2"]
  expect not tab.is_visible(throw_away)
  tab.click(css(".shelved + .shelved"))
  expect drawn(tab, ".given") == ["2"]
}

test "on a phone, the keys reach every item past 40 drafts, and throwing away stands apart" {
  set_time_limit(5m)
  many = List.filled_by(40, number => Puzzle("W".repeat(number), givens("1")))
  tab = open_with_saved(json.encode(Saved { puzzle: Puzzle(clues: givens("12")), shelf: many }))
  tab.resize(360, 640)
  tab.press_in("New", "enter")
  for item in 0..45 {
    if item > 0 { tab.press("down") }
    box = tab.bounding_box(css("[role=menuitem]:focus"))
    expect box.x >= 0.0
      and box.x + box.width <= 360.0
      and box.y >= 0.0
      and box.y + box.height <= 640.0
  }

  expect not tab.overflows_horizontally(css("[role=menu]"))
  expect tab.texts(css(".shelved + hr + :focus")) == [throw_away]
  tab.press("enter")
  tab.click("New")
  expect drawn(tab, ".given").is_empty() and tab.count(css(".shelved .picture")) == 40
}

test "a pin stays with its draft, and is no part of the link" {
  set_time_limit(5m)
  tab = open_tab("/")
  tab.click("Open Warm Spell")
  address = link_on(tab)
  tab.click("Pin the 1 at A1")
  expect link_on(tab) == address
  tab.reload()
  expect pins_on(tab) == ["1 at A1"]
  for button in ["New", "Empty grid", "New", "Back to: Warm Spell (13 clues, 1 pinned)"] {
    tab.click(button)
  }

  expect pins_on(tab) == ["1 at A1"]

  // The link finds the draft on the bench, or in the New menu.
  if each(false, true) {
    for button in ["New", "Empty grid"] { tab.click(button) }
  }

  tab.visit(address)
  tab.click(edit_it)
  expect pins_on(tab) == ["1 at A1"]

  tab.click(cell("A1"))
  tab.press("2")
  expect tab.is_visible("Pin the 2 at A1") and pins_on(tab) == []
  tab.click("Undo")
  expect pins_on(tab) == ["1 at A1"]
}

test "Edit on the bench finds the draft and its pin, in whatever order the clues came" {
  set_time_limit(5m)
  tab = open_tab("/")
  tab.click("Start with sudoku boxes")
  give(tab, "2", "A1")
  give(tab, "5", "B1")
  tab.click("Pin the 5 at B1")
  address = link_on(tab)
  detour = each("digit and back", "boxes and back", "digit")
  match detour {
    "digit and back" => for digit in ["3", "2"] { give(tab, digit, "A1") }
    "boxes and back" => for button in [
      "Remove the sudoku boxes",
      "Region",
      "Use the six sudoku boxes",
    ] {
      tab.click(button)
    }
    else => give(tab, "3", "A1")
  }

  tab.visit(address)
  for button in [edit_it, "New"] { tab.click(button) }
  expect tab.is_visible("8 clues") and drawn(tab, ".given").sorted() == ["2", "5"]
  drafts = tab.texts(css(".shelved span"))
  if detour == "digit" {
    expect pins_on(tab) == [] and drafts == ["Back to: Untitled (8 clues, 1 pinned)"]
  } else {
    expect pins_on(tab) == ["5 at B1"] and drafts == []
  }
}

test "an example that was changed and changed back isn't kept as a draft of its own" {
  set_time_limit(120s)
  tab = open_tab("/")
  tab.click("Open Warm Spell")
  for digit in ["3", "1"] { give(tab, digit, "A1") }
  for button in ["New", each("Example: Warm Spell", "Empty grid"), "New"] { tab.click(button) }
  expect tab.texts(css(".shelved span")) == []
}

test "an example opens with no pins, and the pinned draft of it waits in the New menu" {
  set_time_limit(120s)
  tab = open_tab("/")
  for button in ["Open Warm Spell", "Pin the 1 at A1", "New", "Example: Warm Spell"] {
    tab.click(button)
  }

  expect pins_on(tab) == []
  for button in ["New", "Back to: Warm Spell (13 clues, 1 pinned)"] { tab.click(button) }
  expect pins_on(tab) == ["1 at A1"]
}

test "a bench that was saved before there were pins opens with none" {
  old_draft = `{"title":"Mine","clues":[{"rule":{"given":2},"cells":[35]}]}`
  tab = open_with_saved(`{"puzzle":` + old_draft + `,"skill":"steady","shelf":[]}`)
  expect not shows_notice(tab) and tab.is_visible("Pin the 2 at F6") and pins_on(tab) == []
}
