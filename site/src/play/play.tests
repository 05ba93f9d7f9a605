import test_tabs { css, open_tab }
import /site/src/driving {
  address_of, cells_with, drawn, edit_it, open_bench, open_game, points_of, press_keys,
}
import /site/src/rules/notation { givens }
import /site/src/samples { one_way }

with test_tabs

test "a link shows the title, the grade and just the rules that apply, and hides the answer" {
  tab = open_game(one_way)
  expect tab.texts(css(".heading > *")) == ["For Ada", "Gentle Hardest technique: Chain squeeze"]
  expect tab.texts(css(".rules li")).map(rule => rule.first_bytes(11))
    == ["Fill every ", "The black d", "Digits rise"]
  expect drawn(tab, ":is(.written, .found, .marks text)").is_empty()
}

test "an address that has already been sent draws the clues that it was made from" {
  tab = open_tab(
    "/#play=gmwtFsBRRsO8ciBab8OrICMxIPCfjoKlAvgS_bxBI8GdTgZDDgcAwGLDQgQKwZq4C0IeH8Bn_UEVwZ1OAQ"
  )
  expect tab.texts(css("h1")) == ["Für Zoë #1 🎂"]
  expect drawn(tab, ".given[data-cell=D4]") == ["1"] and drawn(tab, ".given[data-cell=F6]") == ["6"]
  expect cells_with(tab, "given") == "D4 F6" and drawn(tab, ".cage-total") == ["11"]
  expect points_of(tab, ".chain polyline") == "250,250 150,150 50,50"
  expect points_of(tab, ".cage") == "489,11 489,189 411,189 411,11"
  expect points_of(tab, ".region") == "199,501 199,599 1,599 1,501"
}

test "a full grid wins only when it obeys the chain too" {
  tab = open_game(one_way)
  tab.focus(css("#grid"))
  press_keys(tab, "4 down 1 right 3 right right 4 up 1")
  expect drawn(tab, ".written") == ["4", "1", "1", "4"] and cells_with(tab, "conflict") == "A1 A2"
  expect not tab.is_visible("You solved it!")

  press_keys(tab, "4 down 1 left left left 4 up 1 5")
  expect tab.is_visible("You solved it!") and drawn(tab, ".written") == ["1", "4", "4", "1"]
  tab.click("Play it again")
  expect drawn(tab, ".written").is_empty()
}

test "a friend is warned about an undecided or contradictory puzzle" {
  expect open_game(givens("1")).has_text(css(".heading"), "Undecided")
  expect open_game(givens("11")).has_text(css(".heading"), "contradict")
}

test "playing leaves the bench alone, and editing the puzzle there can be undone" {
  tab = open_bench(givens("12"))
  tab.visit(address_of(Puzzle("For Ada", one_way)))
  tab.click("The Puzzle Setter's Bench")
  expect tab.is_visible("2 clues")
  tab.back()
  tab.click(edit_it)
  expect tab.is_visible("33 clues")
  tab.press("ctrl+z")
  expect tab.is_visible("2 clues")
}

test "a damaged link says so" {
  tab = open_tab(address_of(Puzzle("For Ada", one_way)).first_bytes(60))
  expect tab.is_visible("This link's puzzle can't be read")
  tab.click("Go to the bench")
  expect tab.is_visible("0 of 36 cells")
}
