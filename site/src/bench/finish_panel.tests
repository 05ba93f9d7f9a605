import test_tabs { BrowserTab, becomes_true, css, open_tab, wait }
import /site/src/driving {
  cell, drawn, link_on, open_bench, pins_on, press_keys, puzzle_at, verdict_on,
}
import /site/src/rules/notation { cage, chain, given }
import /site/src/rules/puzzle { Puzzle, boxes }
import /site/src/samples { birthday, boxed_two_ways, crooked, impossible_jigsaw, two_rows_of_cages }

with test_tabs

const tick_labels: List<Text> = ["Digits", "Regions", "Cages", "Chains"]

fn ticks_on(tab: BrowserTab) -> List<Text> { tick_labels.filter(label => tab.is_checked(label)) }

fn tick_only(tab: BrowserTab, kept: Str) {
  for label in tick_labels {
    if label != kept { tab.click(label) }
  }
}

test "all four kinds start ticked, the ticks are saved, and the last can't be unticked" {
  set_time_limit(120s)
  tab = open_tab("/")
  expect ticks_on(tab) == tick_labels
  tick_only(tab, "Cages")
  expect tab.is_disabled("Undo")
  tab.reload()
  expect ticks_on(tab) == ["Cages"] and tab.is_disabled("Cages")
  tab.click("Chains")
  expect ticks_on(open_tab("/")) == ["Cages", "Chains"] and not tab.is_disabled("Cages")
}

test "suggestions keep to the ticked kinds, and drawing by hand doesn't" {
  set_time_limit(120s)
  tab = open_bench(birthday)
  wait(1s)
  expect tab.count(css(".suggestion")) == 3
  tick_only(tab, "Cages")
  expect tab.count(css(".suggestion:not([data-kind=cage])")) == 0
  wait(1s)
  expect tab.count(css(".suggestion")) == 1 and tab.count(css(".suggestion[data-kind=cage]")) == 1
  for button in [cell("F6"), "3"] { tab.click(button) }
  expect drawn(tab, ".given") == ["2", "5", "3"]
}

test "when no clue of the ticked kinds would help, the advice says to tick more" {
  set_time_limit(120s)
  tab = open_bench(boxes)
  tick_only(tab, "Regions")
  wait(1s)
  expect tab.count(css(".suggestion")) == 0 and tab.has_text(css(".advice"), "or tick more kinds")
}

const finish = css("#finish")
const level_menu = "The level to finish at"

fn news_on(tab: BrowserTab) -> Text { tab.texts(css(".finish [role=status]")).join("") }
fn has_offer(tab: BrowserTab) -> Bool { tab.count(css(".finish .picture")) > 0 }

fn is_quiet(tab: BrowserTab) -> Bool {
  news_on(tab) == "" and tab.count(css(".finish button")) == 1
}

fn offer_on(tab: BrowserTab) -> Text? { tab.attribute(css(".finish .picture"), "aria-label") }

fn puzzle_on(tab: BrowserTab) -> Puzzle { puzzle_at(link_on(tab)) else panic("it's not a puzzle") }

// Presses the button, and waits for whatever comes of it.
fn search(tab: BrowserTab, button: Str = finish) {
  tab.click(button)
  expect becomes_true(5s, () => not tab.is_visible("Stop"))
}

test "at each level, there's an offer and another, which is as it was shown once it's taken" {
  set_time_limit(5m)
  (start, level) = (each(boxes, crooked), each(Level.all))
  tab = open_bench(start)
  tab.type(level_menu, level.label)
  expect tab.is_visible("Finish it for me as {level.label}")
  expect tab.value("The solver's skill") == level.name
  search(tab)
  first = offer_on(tab)
  search(tab, button: "Another")
  expect offer_on(tab) != first and tab.is_disabled("Undo")

  (news, shown) = (news_on(tab), tab.texts(css(".finish :is(.badge, strong)")))
  tab.click("Take it")
  expect tab.texts(css(".verdict :is(h2, .badge, strong)")) == ["Solved", level.label, shown[1]]
  expect shown[0] == level.label and is_quiet(tab) and pins_on(tab) == []
  expect news.ends_with("It adds {tab.count(css(".clue-list li")) - 1} clues, and removes 0.")
  wait(1s)
  expect tab.count(css(".advice button")) == 0 and tab.has_text(css(".advice"), "The solver needs")

  if level != :gentle {
    tab.type(level_menu, Level.all[Int(level) - 1].label)
    expect verdict_on(tab) == "Undecided"
  }

  tab.click("Undo")
  expect puzzle_on(tab).clues == start and tab.is_disabled("Undo")
}

test "an offer of only cages stands out in its picture, and changes nothing until it's taken" {
  set_time_limit(5m)
  tab = open_bench(birthday)
  tick_only(tab, "Cages")
  tab.type(level_menu, "Tricky")
  saved = tab.stored(:local, "bench")
  search(tab)
  expect tab.texts(css(".finish strong"))[0] is "Hidden pair" | "Rule of 21" | "Naked triple"
  expect verdict_on(tab) == "Undecided" and puzzle_on(tab).clues == birthday
  expect tab.stored(:local, "bench") == saved and has_offer(tab)
  expect tab.texts(css(".finish .picture > .clues text")) == ["10", "2", "5"]

  (totals, touched) = (tab.texts(css(".added text")), tab.count(css(".touched")))
  tab.click("Take it")
  taken = puzzle_on(tab).clues
  expect taken[..9] == birthday and taken[9..].all(it => it.rule is :cage(_))
  expect taken[9..].map(it => "{it.number() else 0}") == totals
  expect taken[9..].sum(it => it.cells.size) == touched
}

test "a solved puzzle needs leave to remove clues, and then keeps its title, boxes and pins" {
  set_time_limit(5m)
  tab = open_tab("/")
  tab.click("Open Warm Spell")
  before = puzzle_on(tab)
  tab.type(level_menu, "Tricky")
  tab.click(finish)
  wait(100ms)
  expect news_on(tab)
    == "The puzzle is already solved, as Gentle. The bench would need your leave to remove clues, so tick “May remove unpinned clues”."

  for button in ["Pin the 1 at A1", "Pin the chain from A4", leave] { tab.click(button) }
  search(tab)
  news = news_on(tab)
  tab.click("Take it")
  after = puzzle_on(tab)
  expect tab.texts(css(".verdict :is(h2, .badge)")) == ["Solved", "Tricky"]
  expect after.title == "Warm Spell" and pins_on(tab) == ["1 at A1", "A4 to C3"]
  expect (boxes + [given(1, "A1"), chain("A4 B4 C4 C3")]).all(it => after.clues.has(it))
  expect news.contains("adds {after.clues.count(it => not before.clues.has(it))} clue")
  expect news.ends_with("removes {before.clues.count(it => not after.clues.has(it))}.")

  expect tab.is_checked(leave)
  tab.reload()
  expect not tab.is_checked(leave)
}

test "leave to remove clues isn't asked for when a solved puzzle has every clue pinned" {
  set_time_limit(120s)
  tab = open_tab("/")
  tab.click("Open Warm Spell")
  for clue in puzzle_on(tab).clues[6..] { tab.click("Pin {clue.name()}") }
  expect pins_on(tab).size == 7
  tab.type(level_menu, "Tricky")
  if each(false, true) { tab.click(leave) }
  search(tab)
  expect news_on(tab)
    == "The clues that must stay are already solved, as Gentle. To make room for others, unpin or erase some."
}

test "clues that fit no grid are a reason to stop, unless the one at fault may go" {
  set_time_limit(5m)
  clues = two_rows_of_cages(14)
  tab = open_bench(clues)
  tab.type(level_menu, "Steady")
  search(tab)
  expect news_on(tab).starts_with("No grid fits these clues.")

  for clue in clues[6..9] { tab.click("Pin {clue.name()}") }
  tab.click(leave)
  search(tab)
  tab.click("Take it")
  taken = puzzle_on(tab).clues
  expect tab.texts(css(".verdict :is(h2, .badge)")) == ["Solved", "Steady"]
  expect taken[..9] == clues[..9] and not taken.has(cage(14, "E1 E2 F1 F2"))

  for button in ["Undo", "Pin the 14 cage at E1"] { tab.click(button) }
  search(tab)
  expect news_on(tab).starts_with("No grid fits the clues that must stay.")
}

test "after 30 seconds the search says that it found nothing, and Stop ends it in silence" {
  set_time_limit(10m)
  tab = open_bench(boxes)
  tick_only(tab, "Cages")
  tab.type(level_menu, "Gentle")
  tab.click(finish)
  wait(29s)
  expect news_on(tab) == "Looking for a Gentle puzzle…"
  wait(2s)
  expect news_on(tab)
    == "The search found no Gentle puzzle, though there may be one. You could tick more kinds of clue, choose another level or try again."
  expect not has_offer(tab) and tab.is_visible("6 clues") and tab.is_disabled("Undo")

  tab.click(finish)
  wait(100ms)
  tab.click("Stop")
  always(() => is_quiet(tab), () => wait(1m))
}

test "an edit during the search shows at once, gets its advice, and no offer comes" {
  set_time_limit(120s)
  tab = open_bench(boxes)
  for button in [finish, cell("F6")] { tab.click(button) }
  expect tab.is_visible("Stop")
  tab.click("3")
  expect drawn(tab, ".given") == ["3"]
  always(() => is_quiet(tab), () => wait(1m))
  expect tab.count(css(".suggestion")) > 0
}

test "any change ends a search or withdraws its offer, and changing back doesn't revive it" {
  set_time_limit(10m)
  tab = open_bench(boxes + [given(3, "F6")])
  tab.type(level_menu, "Gentle")
  if each(true, false) {
    search(tab)
    expect has_offer(tab)
  } else {
    tab.click(finish)
  }

  expect not is_quiet(tab)
  match each("skill", "pin", "kind", "leave", "edit elsewhere", "tick elsewhere") {
    "skill" => for skill in ["Up to steady", "Up to gentle"] {
      tab.type("The solver's skill", skill)
    }
    "pin" => for button in ["Pin the 3 at F6", "Undo"] { tab.click(button) }
    "kind" => for _ in 0..2 { tab.click("Regions") }
    "leave" => for _ in 0..2 { tab.click(leave) }
    "edit elsewhere" => open_tab("/").click("Remove the 3 at F6")
    else => open_tab("/").click("Chains")
  }

  always(() => is_quiet(tab), () => wait(1m))
}

test "the keyboard can start, stop, dismiss and take, and never loses its place" {
  set_time_limit(5m)
  tab = open_bench(boxes)
  tab.type(level_menu, "Gentle")
  tab.focus(finish)
  press_keys(tab, "enter tab tab enter")
  expect is_quiet(tab) and tab.is_focused(finish)

  tab.press("enter")
  wait(1s)
  expect has_offer(tab)
  press_keys(tab, "tab tab tab tab enter")
  expect is_quiet(tab) and tab.is_focused(finish) and tab.is_disabled("Undo")

  tab.press("enter")
  wait(1s)
  press_keys(tab, "tab tab enter")
  expect verdict_on(tab) == "Solved" and tab.is_focused(finish)
}

test "the grid, the verdict and a whole offer show at 1366 by 800, and an offer fits a phone" {
  set_time_limit(5m)
  tab = open_bench(birthday)
  tab.resize(1366, 800)
  tab.type(level_menu, "Steady")
  search(tab)
  for part in [css("#grid"), css(".verdict"), finish, "Take it"] {
    box = tab.bounding_box(part)
    expect box.y >= 0.0 and box.y + box.height <= 800.0
  }

  tab.resize(340, 700)
  expect not tab.overflows_horizontally(css("html"))
  tab.click("Take it")
  expect verdict_on(tab) == "Solved"
}

test "leave to remove clues is only asked for when there's a clue that it would free" {
  set_time_limit(120s)
  tab = open_bench([given(1, "A1"), given(1, "B1")])
  search(tab)
  expect news_on(tab) == "No grid fits these clues. Erase one, or tick “{leave}”."
  for button in ["Pin the 1 at A1", "Pin the 1 at B1"] { tab.click(button) }
  search(tab)
  expect news_on(tab) == "No grid fits the clues that must stay. Unpin or erase one."
}

test "leave to remove two clashing digits is asked for on the boxes, but not on an impossible jigsaw" {
  set_time_limit(120s)
  (regions, news) = each(
    (impossible_jigsaw, "No grid fits the clues that must stay. Unpin or erase one."),
    (boxes, "No grid fits these clues. Erase one, or tick “May remove unpinned clues”."),
  )
  tab = open_bench(regions + [given(1, "A1"), given(1, "B1")])
  search(tab)
  expect verdict_on(tab) == "Contradiction" and news_on(tab) == news
}

test "with only regions ticked, it says at once that it has nothing to add" {
  set_time_limit(120s)
  tab = open_bench(boxes)
  tick_only(tab, "Regions")
  search(tab)
  expect news_on(tab) == "This never adds regions, so tick another kind of clue."
}

test "no offer comes twice, and the usual advice goes on while the search looks for one more" {
  set_time_limit(10m)

  // Any of four cells can be given either of two digits.
  tab = open_bench(boxed_two_ways.clues)
  tick_only(tab, "Digits")
  tab.type(level_menu, "Gentle")
  var seen = Set<Text?>()
  for count in 0..8 {
    search(tab, button: if count == 0 { finish } else { "Another" })
    seen.add(offer_on(tab))
  }

  expect seen.size == 8 and seen.has("The offer adds the 4 at D1. It removes nothing.")
  for button in ["Another", "Other ideas"] { tab.click(button) }
  expect tab.count(css(".suggestion")) == 0
  wait(100ms)
  expect tab.count(css(".suggestion")) == 1 and tab.is_visible("Stop")
  wait(30s)
  expect news_on(tab).starts_with("The search found no other Gentle puzzle")
}
