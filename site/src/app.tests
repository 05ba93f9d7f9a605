import test_tabs { css, open_tab, wait }
import ./bench/examples { crooked_house, warm_spell }
import ./driving { address_of, cell, cells_with, drag_through, drawn, link_on }

test "the README's first puzzle goes from an empty grid to a friend's win" with test_tabs {
  set_time_limit(5m)
  tab = open_tab("/")
  for button in ["Start with sudoku boxes", "Chain"] { tab.click(button) }
  drag_through(tab, "A1 F1")
  expect drawn(tab, ".found") == ["1", "2", "3", "4", "5", "6"]
  drag_through(tab, "A5 E5")
  expect tab.texts(css(".verdict :is(h2, span)")) == ["Undecided", "12 of 36 cells"]
  tab.click("Cage")
  drag_through(tab, "C2 D2")
  for target in ["9", "Digit", cell("C3"), "2", cell("A4"), "5"] { tab.click(target) }
  expect tab.texts(css(".verdict :is(h2, .badge)")) == ["Solved", "Steady"]

  (blanks, digits) = (cells_with(tab, "found"), drawn(tab, ".found"))
  for button in ["Share", "Copy link"] { tab.click(button) }
  expect tab.copied() == tab.value("Link")
  tab.click("Close")
  friend = open_tab(link_on(tab), browser: "friend")
  for index, name in blanks.words().list() {
    friend.click(cell(name))
    friend.press(digits[index])
  }

  expect friend.is_visible("You solved it!")
}

test "both screens fit a small phone, even with a long title" with test_tabs {
  set_time_limit(120s)
  tab = open_tab("/")
  tab.resize(340, 700)
  tab.click("Open Crooked House")
  expect not tab.overflows_horizontally(css("html"))
  tab.visit(address_of(crooked_house.titled("W".repeat(60))))
  expect tab.is_visible("Hint") and not tab.overflows_horizontally(css("html"))
}

test "clicking at random breaks neither screen" with test_tabs {
  set_time_limit(5m)
  tab = open_tab(each("/", address_of(warm_spell)))
  tab.run_random_steps(40)
  expect tab.count(css("#grid")) == 1
}

test "every tip on the bench is on something that the keyboard can reach" with test_tabs {
  set_time_limit(120s)
  tab = open_tab("/")
  tab.click("Open Small Change")
  tab.type("The solver's skill", each("Up to fiendish", "Up to gentle"))
  for key in ["right", "x"] {
    tab.press_in(css("#grid"), key)
    wait(1s)
    expect tab.count(css("button[data-tip]")) > 0
    expect tab.texts(css("[data-tip]:not(button):not(:has(button[data-tip]))")) == []
  }
}
