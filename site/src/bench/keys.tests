import test_tabs { css, open_tab }
import /site/src/driving { drawn, hold_through, open_bench, press_keys }
import /site/src/rules/clue { Clue }
import /site/src/rules/notation { cage, givens, region }
import /site/src/rules/puzzle { boxes }

with test_tabs

test "every kind of clue can be drawn from the keyboard" {
  tab = open_tab("/")
  tab.focus(css("#grid"))
  press_keys(tab, "right 7 5 c space right space 1 1 h down space down right space enter")
  press_keys(tab, "r space down space enter")
  expect tab.texts(css(".clue-list li")) == ["5 at B1", "D3", "11 at B1", "C2 to D3"]

  // Delete takes the tool's own kind of clue first.
  press_keys(tab, "up delete")
  expect tab.texts(css(".clue-list li")) == ["5 at B1", "11 at B1", "C2 to D3"]
  press_keys(tab, "ctrl+z ctrl+z ctrl+z ctrl+z ctrl+shift+z")
  expect tab.texts(css(".clue-list li")) == ["5 at B1", "11 at B1"]
}

test "a total that a cage can't make is ignored, and half of one is forgotten" {
  tab = open_tab("/")
  tab.focus(css("#grid"))
  press_keys(tab, "c space right space 1 5")
  expect drawn(tab, ".cage-total").is_empty()
  press_keys(tab, "1 right space 7")
  expect drawn(tab, ".cage-total") == ["7"]
}

test "Escape or another tool ends a drag, and letting go then adds nothing" {
  set_time_limit(120s)
  tab = open_tab("/")
  tab.click("Chain")
  hold_through(tab, "A1 C1")
  tab.press(each("escape", "r"))
  tab.point_at(css("#grid"), 450.0, 50.0)
  tab.pointer_up()
  expect tab.is_disabled("Undo") and tab.count(css(".sketch > *")) == 0
}

test "keys don't reach the grid from behind the help" {
  tab = open_tab("/")
  tab.click("Help")
  expect tab.is_visible("Cage tool")
  press_keys(tab, "3 escape")
  expect not tab.is_visible("Cage tool") and tab.is_disabled("Undo")
}

test "Delete on one clue in the list doesn't erase another" {
  tab = open_bench(givens("12"))
  tab.focus("Remove the 2 at B1")
  tab.press("delete")
  expect drawn(tab, ".given").has("1")
}

test "a key changes the cursor's cell only while the grid has the focus, and so shows the cursor" {
  set_time_limit(5m)
  tab = open_bench(givens("12"))
  key = each("delete", "backspace", "3")
  for control in ["Remove the 2 at B1", "Digit", "Other ideas", "Share", "New"] {
    tab.press_in(control, key)
    expect drawn(tab, ".given") == ["1", "2"]
  }

  tab.press_in(css("#grid"), key)
  expect drawn(tab, ".given").join("") == if key == "3" { "23" } else { "2" }
}

test "a clue that's half drawn takes its number from anywhere" {
  tab = open_tab("/")
  tab.press_in(css("#grid"), "right")
  tab.press_in("Cancel", "3")
  expect tab.texts(css(".clue-list li")) == ["3 at B1"]
}

test "Backspace takes back half a total, and not the region under the cage" {
  tab = open_bench(boxes)
  tab.focus(css("#grid"))
  press_keys(tab, "c space right space 1 backspace 7")
  expect tab.count(css("#grid .region")) == 6 and drawn(tab, ".cage-total") == ["7"]
}

test "a slip in a total that's been backspaced leaves no trace" {
  set_time_limit(5m)
  under: List<Clue> = if each(false, true) { [region("A1 B1"), cage(3, "A1 B1")] } else { [] }
  tab = open_bench(under)
  tab.focus(css("#grid"))
  for slip in ["1", "2", "0", "1 5"] {
    for (keys, total) in [("7", "7"), ("1 0", "10")] {
      // This picks up the cage if it's there, and otherwise draws it.
      press_keys(
        tab,
        if drawn(tab, ".cage-total").is_empty() { "c space right space" } else { "c space" },
      )
      press_keys(tab, slip + " backspace".repeat(slip.words().list().size) + " {keys}")
      expect drawn(tab, ".cage-total") == [total]
      expect tab.count(css("#grid .region")) == under.count(it => it.rule is :region)
    }
  }

  // With nothing typed, Backspace erases the cage that's been picked up.
  press_keys(tab, "space backspace")
  expect drawn(tab, ".cage-total").is_empty()
}

test "the help explains pins, style and Finish it for me" {
  tab = open_tab("/")
  tab.click("Help")
  expect tab.texts(css("dialog h2"))
    == ["Drawing clues", "Pins and style", "Finish it for me", "Keys"]
}

test "the full stop picks up Explain, and then it and the comma go through the steps" {
  tab = open_tab("/")
  tab.click("Open Warm Spell")
  tab.press(".")
  expect tab.texts(css(".rack [aria-pressed=true]")) == ["Explain"]
  expect tab.is_visible("Step 1 of 38")
  press_keys(tab, ". .")
  expect tab.is_visible("Step 3 of 38")
  tab.press(",")
  expect tab.is_visible("Step 2 of 38")
}
