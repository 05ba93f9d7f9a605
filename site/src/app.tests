import test_tabs { becomes_true, css, open_tab, wait }
import ./bench/examples { crooked_house, warm_spell }
import ./driving { address_of, cell, link_on, open_bench, verdict_on }
import ./rules/clue { Clue }
import ./rules/notation { cage, chain, given }
import ./samples { crooked, five_of_them, impossible_jigsaw }

test "the cursor follows a click and the arrow keys, and stops at the edge" with test_tabs {
  set_time_limit(120s)
  tab = open_tab("/")
  tab.click(cell("E2"))
  for key in ["right", "right", "down"] { tab.press(key) }
  expect tab.attribute(css(".cursor"), "points") == "595,205 595,295 505,295 505,205"
}

test "both screens fit a small phone, even with a long title" with test_tabs {
  set_time_limit(120s)
  tab = open_tab("/")
  tab.resize(340, 700)
  tab.click("Open Crooked House")
  expect not tab.overflows_horizontally(css("html"))
  tab.visit(address_of(crooked_house.titled("W".repeat(60))))
  expect tab.is_visible("Hint") and not tab.overflows_horizontally(css("html"))
}

test "clicking at random breaks neither screen" with test_tabs {
  set_time_limit(5m)
  tab = open_tab(each("/", address_of(warm_spell)))
  tab.run_random_steps(40)
  expect tab.count(css("#grid")) == 1
}

test "every tip on the bench is on something that the keyboard can reach" with test_tabs {
  set_time_limit(120s)
  tab = open_tab("/")
  tab.click("Open Small Change")
  tab.type("The solver's skill", each("Up to fiendish", "Up to gentle"))
  for key in ["right", "x"] {
    tab.press_in(css("#grid"), key)
    wait(1s)
    expect tab.count(css("button[data-tip]")) > 0
    expect tab.texts(css("[data-tip]:not(button):not(:has(button[data-tip]))")) == []
  }
}

test "one more clue doesn't hide that a jigsaw is impossible, from anyone" with test_tabs {
  set_time_limit(5m)
  extra = each(given(1, "A1"), given(4, "D3"), cage(7, "A1 B1"), chain("A1 B1"))
  tab = open_bench(impossible_jigsaw + [extra])
  wait(1s)
  expect verdict_on(tab) == "Undecided" and tab.has_text(css(".advice"), "no grid fits these clues")

  // Leave to remove clues wouldn't help, so it isn't asked for.
  tab.click(css("#finish"))
  expect becomes_true(1s, () => not tab.is_visible("Stop"))
  expect tab.texts(css(".finish [role=status]"))
    == ["No grid fits the clues that must stay. Unpin or erase one."]

  friend = open_tab(link_on(tab), browser: "friend")
  tab.click("Share")
  wait(1s)
  expect tab.has_text(css(".preview"), "your friend can't solve this")
  expect friend.texts(css(".heading p"))
    == ["Undecided, but trial and error finds that no grid fits these clues. It can't be solved."]
}

// What Share and the friend's page say, once their searches have ended.
fn warnings_about(clues: [Clue]) -> List<Text> {
  tab = open_bench(clues)
  friend = open_tab(link_on(tab), browser: "friend")
  tab.click("Share")
  wait(1s)
  tab.texts(css(".preview p")) + friend.texts(css(".heading p"))
}

test "if the search gives up with no answer, both are warned that there may be none"
    with test_tabs {
  set_time_limit(120s)
  expect warnings_about(five_of_them) == [
    "This puzzle is still undecided, and trial and error gave up, so there may be no answer at all.",
    "Undecided: the solver stalls on this one, and trial and error gave up, so there may be no answer at all.",
  ]
}

test "a jigsaw with a digit and several answers is only called undecided" with test_tabs {
  set_time_limit(120s)
  expect warnings_about(crooked + [given(1, "A1")]) == [
    "This puzzle is still undecided, so your friend may have to guess.",
    "Undecided: the solver stalls on this one, so it may not have just one answer.",
  ]
}
