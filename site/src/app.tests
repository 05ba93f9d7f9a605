import test_tabs { css, open_tab }
import ./driving { cell }

test "the cursor follows a click and the arrow keys, and stops at the edge" with test_tabs {
  set_time_limit(120s)
  tab = open_tab("/")
  tab.click(cell("E2"))
  for key in ["right", "right", "down"] { tab.press(key) }
  expect tab.attribute(css(".cursor"), "points") == "595,205 595,295 505,295 505,205"
}
