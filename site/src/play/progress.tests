import test_tabs
import /site/src/driving { address_of, cell, cells_with, drawn, open_game, press_keys }
import /site/src/samples { one_way }

with test_tabs

test "digits and notes can be undone, and are kept for each puzzle" {
  set_time_limit(120s)
  tab = open_game(one_way)
  tab.press("1")
  tab.click(cell("D1"))
  for button in ["Notes", "4", "2", "Erase", "Undo"] { tab.click(button) }
  tab.visit(address_of(Puzzle("For Ada", [])))
  expect drawn(tab, ":is(.written, .marks text)").is_empty() and tab.is_disabled("Undo")
  tab.back()
  tab.reload()
  expect cells_with(tab, "written") == "A1"
    and drawn(tab, ".marks[data-cell=D1] text") == ["2", "4"]
}

test "the bench's key for Redo doesn't take back another move" {
  tab = open_game([])
  press_keys(tab, "1 right 2 ctrl+z ctrl+shift+z")
  expect drawn(tab, ".written") == ["1", "2"]
}

test "every kind of move that's undone can be redone" {
  set_time_limit(120s)
  tab = open_game([])
  var sheets: List<List<Text>> = [drawn(tab, ":is(.written, .marks text)")]
  for keys in ["1", "2", "right n 3", "4", "backspace", "left delete"] {
    press_keys(tab, keys)
    sheets.push(drawn(tab, ":is(.written, .marks text)"))
  }

  for (key, in_turn) in [("ctrl+z", sheets.reversed()), ("ctrl+shift+z", sheets)] {
    for sheet in in_turn {
      expect drawn(tab, ":is(.written, .marks text)") == sheet
      tab.press(key)
    }
  }
}
