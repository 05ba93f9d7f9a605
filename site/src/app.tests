import test_tabs { css, open_tab, wait }
import ./bench/examples { crooked_house, warm_spell }
import ./driving { address_of }

test "both screens fit a small phone, even with a long title" with test_tabs {
  set_time_limit(120s)
  tab = open_tab("/")
  tab.resize(340, 700)
  tab.click("Open Crooked House")
  expect not tab.overflows_horizontally(css("html"))
  tab.visit(address_of(crooked_house.titled("W".repeat(60))))
  expect tab.is_visible("Hint") and not tab.overflows_horizontally(css("html"))
}

test "clicking at random breaks neither screen" with test_tabs {
  set_time_limit(5m)
  tab = open_tab(each("/", address_of(warm_spell)))
  tab.run_random_steps(40)
  expect tab.count(css("#grid")) == 1
}

test "every tip on the bench is on something that the keyboard can reach" with test_tabs {
  set_time_limit(120s)
  tab = open_tab("/")
  tab.click("Open Small Change")
  tab.type("The solver's skill", each("Up to fiendish", "Up to gentle"))
  for key in ["right", "x"] {
    tab.press_in(css("#grid"), key)
    wait(1s)
    expect tab.count(css("button[data-tip]")) > 0
    expect tab.texts(css("[data-tip]:not(button):not(:has(button[data-tip]))")) == []
  }
}
