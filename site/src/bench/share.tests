import test_tabs { css, open_tab }
import /site/src/driving {
  cells_with, drawn, link_on, open_bench, points_of, press_keys, puzzle_at,
}
import /site/src/rules/notation { cage, chain, given, givens, region }
import /site/src/rules/puzzle
import /site/src/samples { full_grid }

with test_tabs

test "the copied link shows the same clues and title in a friend's browser" {
  tab = open_bench([given(6, "F6"), chain("C3 B2 A1"), cage(11, "E1 E2"), region("A6 B6")])
  tab.click("Share")
  expect tab.has_text(css(".preview"), "still undecided")
  tab.type("Title", "Zoë's #1 & 2")
  tab.click("Copy link")
  expect tab.is_visible("Copied.") and tab.copied() == tab.value("Link")

  address = tab.value("Link")
  fragment = address.cut('#').1 else panic("the puzzle should be in the fragment")
  expect tab.attribute("Play it", "href") == "#{fragment}"
  friend = open_tab("/#{fragment}", browser: "friend")
  expect friend.texts(css("h1")) == ["Zoë's #1 & 2"]
  expect drawn(friend, ".clues text") == ["11", "6"] and cells_with(friend, "given") == "F6"
  expect points_of(friend, ".chain polyline") == "250,250 150,150 50,50"
  expect points_of(friend, ".cage") == "489,11 489,189 411,189 411,11"
  expect points_of(friend, ".region") == "199,501 199,599 1,599 1,501"
}

test "a title that's typed after copying makes a new link, and is kept after Escape" {
  set_time_limit(120s)
  tab = open_tab("/")
  for button in ["Open Small Change", "Share", "Copy link"] { tab.click(button) }
  expect tab.texts(css(".preview :is(.badge, strong)")) == ["Tricky", "Rule of 21"]
  tab.type("Title", "For Ada")
  expect not tab.is_visible("Copied.") and tab.copied() != tab.value("Link")
  tab.press("escape")
  tab.reload()
  tab.click("Share")
  expect tab.value("Title") == "For Ada"
}

test "it warns if the puzzle is harder than the chosen skill" {
  tab = open_tab("/")
  tab.click("Open Small Change")
  tab.type("The solver's skill", "Up to steady")
  tab.click("Share")
  expect tab.is_visible("That's harder than the skill that you chose.")
}

test "closing the dialog leaves alone a title that was given in another tab" {
  set_time_limit(120s)
  (first, second) = (open_bench([given(1, "A1")]), open_tab("/"))
  for tab in [first, second] { tab.click("Share") }
  second.type("Title", "For Ada")
  for tab in [second, first] { tab.click("Close") }
  second.click("Share")
  expect second.value("Title") == "For Ada"
}

test "whatever follows typing a title, every tab and every link has it" {
  set_time_limit(5m)
  (typist, other) = (open_bench([given(1, "A1")]), open_tab("/"))
  for tab in [typist, other] { tab.click("Share") }
  typist.type("Title", "For Ada")
  match each("nothing", "reload", "enter", "escape") {
    "nothing" => {}
    "reload" => typist.reload()
    key => typist.press(key)
  }

  for tab in [typist, other] {
    if tab.count(css(".share")) == 0 { tab.click("Share") }
    expect tab.value("Title") == "For Ada"
    expect puzzle_at(tab.value("Link")) == puzzle.Puzzle("For Ada", [given(1, "A1")])
  }
}

test "a title that's typed key by key is one step for Undo" {
  set_time_limit(120s)
  tab = open_bench([given(1, "A1")])
  tab.click("Share")
  tab.focus("Title")
  press_keys(tab, "h i space 2")
  expect tab.value("Title") == "hi 2"
  for button in ["Close", "Undo"] { tab.click(button) }
  expect tab.is_disabled("Undo")
  tab.click("Share")
  expect tab.value("Title") == ""
}

test "a full grid with a blank title has no grade, and is given a name wherever it needs one" {
  set_time_limit(120s)
  tab = open_bench(givens(full_grid))
  expect tab.texts(css(".verdict :is(h2, .badge, p)")) == [
    "Solved",
    "It has exactly one answer. But every cell is given, so there's nothing to solve.",
  ]

  tab.click("Share")
  tab.type("Title", "   ")
  expect tab.texts(css(".preview p"))
    == ["Every cell is given, so your friend will have nothing to do."]
  tab.click("Close")
  expect open_tab(link_on(tab), browser: "friend").texts(css(".heading > *"))
    == ["A puzzle for you"]

  for button in ["New", "Empty grid", "New"] { tab.click(button) }
  expect tab.texts(css(".shelved span")) == ["Back to: Untitled (36 clues)"]
}
