import test_tabs { BrowserTab, css, open_tab, wait }
import /site/src/driving { birthday, cell, drawn, open_bench }
import /site/src/rules/puzzle { boxes }

with test_tabs

const tick_labels: List<Text> = ["Digits", "Regions", "Cages", "Chains"]

fn ticks_on(tab: BrowserTab) -> List<Text> { tick_labels.filter(label => tab.is_checked(label)) }

fn tick_only(tab: BrowserTab, kept: Str) {
  for label in tick_labels {
    if label != kept { tab.click(label) }
  }
}

test "all four kinds start ticked, the ticks are saved, and the last can't be unticked" {
  set_time_limit(120s)
  tab = open_tab("/")
  expect ticks_on(tab) == tick_labels
  tick_only(tab, "Cages")
  expect tab.is_disabled("Undo")
  tab.reload()
  expect ticks_on(tab) == ["Cages"] and tab.is_disabled("Cages")
  tab.click("Chains")
  expect ticks_on(open_tab("/")) == ["Cages", "Chains"] and not tab.is_disabled("Cages")
}

test "suggestions keep to the ticked kinds, and drawing by hand doesn't" {
  set_time_limit(120s)
  tab = open_bench(birthday)
  wait(1s)
  expect tab.count(css(".offer")) == 3
  tick_only(tab, "Cages")
  expect tab.count(css(".offer:not([data-kind=cage])")) == 0
  wait(1s)
  expect tab.count(css(".offer")) == 1 and tab.count(css(".offer[data-kind=cage]")) == 1
  for button in [cell("F6"), "3"] { tab.click(button) }
  expect drawn(tab, ".given") == ["2", "5", "3"]
}

test "when no clue of the ticked kinds would help, the advice says to tick more" {
  set_time_limit(120s)
  tab = open_bench(boxes)
  tick_only(tab, "Regions")
  wait(1s)
  expect tab.count(css(".offer")) == 0 and tab.has_text(css(".advice"), "or tick more kinds")
}
