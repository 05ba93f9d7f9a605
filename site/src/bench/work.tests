import test_tabs { BrowserTab, css, open_tab }
import /site/src/driving { drawn, open_bench }
import /site/src/rules/link
import /site/src/rules/notation { givens }

with test_tabs

const edit_it = "Edit on the bench (shows the answer)"

fn friends_address() -> Text { "/#play={link.encode(Puzzle("From Bo", givens("654")))}" }

// Looks for a puzzle of two clues, wherever the page might offer it.
fn fetch_back(tab: BrowserTab) {
  if not tab.is_disabled("Undo") { return tab.click("Undo") }
  tab.click("New")
  item = css("[role=menuitem]", showing: "2 clues")
  if tab.count(item) > 0 { tab.click(item) }
}

test "a look at a friend's answer in another tab doesn't cost the setter their own puzzle" {
  set_time_limit(120s)
  own = open_bench(givens("12"))
  other = open_tab(friends_address())
  other.click(edit_it)
  other.close()
  fetch_back(own)
  expect drawn(own, ".given") == ["1", "2"]
}

test "however another puzzle is opened, the setter's own outlasts the tab's history" {
  set_time_limit(5m)
  tab = open_bench(givens("12"))
  way_in = each("Empty grid", "Example: Warm Spell", edit_it)
  if way_in == edit_it { tab.visit(friends_address()) } else { tab.click("New") }
  tab.click(way_in)
  expect drawn(tab, ".given") != ["1", "2"]

  // A reload clears the history, and so does any change in another tab.
  if each(true, false) {
    tab.reload()
  } else {
    open_tab("/").type("The solver's skill", "Up to gentle")
  }

  fetch_back(tab)
  expect drawn(tab, ".given") == ["1", "2"]
}
