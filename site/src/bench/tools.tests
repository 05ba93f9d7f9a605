import test_tabs { css, open_tab }
import /site/src/driving { click_cells, points_of }

with test_tabs

test "the tray follows a region as it's clicked out, and a seventh cell is ignored" {
  set_time_limit(120s)
  tab = open_tab("/")
  tab.click("Region")
  for (names, said) in [
    ("A1", "Now add a cell next to it."),
    ("B1", "That's 2 cells. Click more, or add it as it is."),
    ("C1 A2 B2 C2", "Six cells is the most that it can have."),
    ("C3", "Six cells is the most that it can have."),
  ] {
    click_cells(tab, names)
    expect tab.texts(css(".tray p")) == [said]
  }

  expect points_of(tab, ".sketch .highlight") == "295,5 295,195 5,195 5,5"
  tab.click("Add region")
  expect tab.is_visible("1 clue") and points_of(tab, ".region") == "299,1 299,199 1,199 1,1"
}
