import test_tabs { BrowserTab, css, open_tab }
import /site/src/driving { drawn, open_bench }
import /site/src/rules/link
import /site/src/rules/notation { givens }

with test_tabs

const edit_it = "Edit on the bench (shows the answer)"

fn friends_address() -> Text { "/#play={link.encode(Puzzle("From Bo", givens("654")))}" }

// Looks for a puzzle of two clues, wherever the page might offer it.
fn fetch_back(tab: BrowserTab) {
  if not tab.is_disabled("Undo") { return tab.click("Undo") }
  tab.click("New")
  item = css("[role=menuitem]", showing: "2 clues")
  if tab.count(item) > 0 { tab.click(item) }
}

test "a look at a friend's answer in another tab doesn't cost the setter their own puzzle" {
  set_time_limit(120s)
  own = open_bench(givens("12"))
  other = open_tab(friends_address())
  other.click(edit_it)
  other.close()
  fetch_back(own)
  expect drawn(own, ".given") == ["1", "2"]
}
