import random
import test_tabs { BrowserTab, css, open_tab, wait }
import /site/src/driving {
  address_of, cells_with, drawn, edit_it, give, open_with_saved, shows_notice,
}
import /site/src/samples { from_bo }

with test_tabs

const one_draft = `{"shelf":[{"title":"","clues":[{"rule":{"given":2},"cells":[35]}]}]}`
const off_the_grid = one_draft.replace("35", "36")

test "saved work that can't be read gets a notice, which stays until it's dismissed" {
  set_time_limit(120s)
  tab = open_with_saved(off_the_grid)
  expect shows_notice(tab)
  tab.press_in(css("#grid"), "5")
  wait(1h)
  expect shows_notice(tab) and drawn(tab, ".given") == ["5"]
  tab.click("Dismiss")
  expect not shows_notice(tab)
  tab.reload()
  expect not shows_notice(tab)
    and drawn(tab, ".given") == ["5"]
    and cells_with(tab, "given") == "A1"
}

test "there's a notice just when something is saved that can't be read, whatever is wrong with it" {
  set_time_limit(5m)
  todays = `{"puzzle":{"title":"Mine","clues":[]},"skill":"gentle","shelf":[]}`
  readable: List<Text?> = [none, todays, one_draft]
  damaged: List<Text?> = [
    "", "[]", one_draft.first_bytes(30), todays.replace("gentle", "godlike"),
    one_draft.replace(":2", ":7"), one_draft.replace("35", "34,35"),
  ]
  text = each(readable + damaged)
  expect shows_notice(open_with_saved(text)) == damaged.has(text)
}

test "whatever is saved over unreadable work, every visit has the notice until it's dismissed" {
  set_time_limit(5m)
  first_save = each("digit", "skill", "title", "friend's puzzle")
  tab = open_with_saved(
    off_the_grid,
    if first_save == "friend's puzzle" { address_of(from_bo) } else { "/" },
  )
  match first_save {
    "digit" => tab.press_in(css("#grid"), "5")
    "skill" => tab.type("The solver's skill", "Up to gentle")
    "title" => {
      tab.click("Share")
      tab.type("Title", "Hi")
    }
    else => tab.click(edit_it)
  }

  expect shows_notice(tab) and tab.stored(:local, "bench.unread") == off_the_grid
  later = open_tab("/")
  expect shows_notice(later)
  later.click("Dismiss")
  expect not shows_notice(later) and not shows_notice(tab)
}

test "dismissing the notice leaves unreadable work alone, and doesn't hide a later loss" {
  set_time_limit(120s)
  tab = open_with_saved(off_the_grid)
  for digit in ["5", "4"] {
    tab.click("Dismiss")
    expect not shows_notice(tab) and tab.stored(:local, "bench") == off_the_grid
    tab.press(digit)
    expect drawn(tab, ".given") == [digit]
    expect not shows_notice(tab) and not shows_notice(open_tab("/"))
    tab.store(:local, "bench", off_the_grid)
    expect shows_notice(tab)
  }
}

// The first loss's notice is still owed when the second comes.
fn open_with_two_losses() -> BrowserTab {
  tab = open_with_saved(`{first`)
  give(tab, "3", "A1")
  tab.store(:local, "bench", `{second`)
  tab
}

fn expect_both_digits(tab: BrowserTab) {
  expect drawn(tab, ".given") == ["3", "4"] and cells_with(tab, "given") == "A1 B1"
}

fn expect_one_press_to_close(tab: BrowserTab) {
  expect shows_notice(tab)

  // A save that fails has a notice too, with its own Dismiss.
  tab.click(css(".loss-notice button", text: "Dismiss"))
  expect not shows_notice(tab)
}

test "after two losses, one press closes the notice and moves neither text" {
  set_time_limit(120s)
  tab = open_with_two_losses()
  expect_one_press_to_close(tab)
  expect drawn(tab, ".given") == ["3"] and cells_with(tab, "given") == "A1"
  expect tab.stored(:local, "bench") == `{second`
  expect tab.stored(:local, "bench.unread") == `{first`
}

test "the edit after that press keeps both texts, and doesn't bring the notice back" {
  set_time_limit(120s)
  tab = open_with_two_losses()
  tab.click("Dismiss")
  give(tab, "4", "B1")
  expect not shows_notice(tab)
  tab.reload()
  expect not shows_notice(tab)
  expect_both_digits(tab)
  expect tab.stored(:local, "bench.unread") == `{first`
  expect tab.stored(:local, "bench.unread.2") == `{second`
}

test "with no edit after that press, the next visit tries the second text again" {
  set_time_limit(120s)
  tab = open_with_two_losses()
  tab.click("Dismiss")
  tab.reload()
  expect drawn(tab, ".given").is_empty() and tab.stored(:local, "bench") == `{second`
  expect_one_press_to_close(tab)
}

test "the notice of two losses outlasts an edit and a reload, until one press" {
  set_time_limit(120s)
  tab = open_with_two_losses()
  give(tab, "4", "B1")
  expect shows_notice(tab)
  tab.reload()
  expect_both_digits(tab)
  expect_one_press_to_close(tab)
  tab.reload()
  expect not shows_notice(tab)
}

test "a third loss brings the notice back" {
  set_time_limit(120s)
  tab = open_with_two_losses()
  tab.click("Dismiss")
  give(tab, "4", "B1")
  tab.store(:local, "bench", `{third`)
  expect_one_press_to_close(tab)
  expect tab.stored(:local, "bench") == `{third`
}

test "a dismissal outlasts a reload only once there's been an edit" {
  set_time_limit(120s)
  tab = open_with_saved(`{first`)
  expect_one_press_to_close(tab)
  expect tab.stored(:local, "bench") == `{first`
  tab.reload()
  expect_one_press_to_close(tab)
  give(tab, "3", "A1")
  tab.reload()
  expect not shows_notice(tab)
  expect drawn(tab, ".given") == ["3"] and cells_with(tab, "given") == "A1"
}

test "one press closes the notice when storage is too full to save" {
  set_time_limit(120s)
  tab = open_with_saved(`{first`)
  if each(false, true) { give(tab, "2", "A1") }
  tab.set_storage_full(true)
  give(tab, "3", "A1")
  expect_one_press_to_close(tab)
  tab.set_storage_full(false)
  give(tab, "4", "B1")
  tab.reload()
  expect not shows_notice(tab) and tab.stored(:local, "bench.unread") == `{first`
  expect_both_digits(tab)
}

test "a dismissal doesn't cover different text that comes before the next edit" {
  set_time_limit(120s)
  tab = open_with_saved(`{first`)
  tab.click("Dismiss")
  tab.store(:local, "bench.unread", `{older`)
  expect not shows_notice(tab)
  tab.store(:local, "bench", `{second`)
  expect shows_notice(tab)
  give(tab, "3", "A1")
  tab.reload()
  expect_one_press_to_close(tab)
}

// A frozen tab misses what other tabs write.
test "Dismiss leaves alone unreadable text that this tab never heard of" {
  set_time_limit(120s)
  tab = open_with_saved(`{first`)
  give(tab, "3", "A1")
  tab.store(:local, "bench", `{second`, is_heard: false)
  expect_one_press_to_close(tab)
  expect tab.stored(:local, "bench") == `{second`
}

test "an edit over unreadable text that this tab never heard of gets the notice" {
  set_time_limit(120s)
  tab = open_with_saved(`{first`)
  tab.click("Dismiss")
  if each(false, true) { give(tab, "3", "A1") }
  tab.store(:local, "bench", `{second`, is_heard: false)
  give(tab, "4", "B1")
  expect shows_notice(tab)
  tab.reload()
  expect_one_press_to_close(tab)
}

type Act = dismiss | change_a_digit | reload | lose
const damaged_texts: List<Text> = [`{first`, `{second`, `{third`]

// Each unreadable text in storage, with its key.
fn unreadable_in(tab: BrowserTab) -> List<(Text, Text)> {
  tab.stored_keys(:local).filter_map(key => {
    text = try tab.stored(:local, key)
    if damaged_texts.has(text) { (key, text) } else { none }
  })
}

// Puts unreadable text under the bench's key, which differs from what's there.
fn lose_work(tab: BrowserTab, edit rng: random.Rng, is_heard: Bool) {
  others = damaged_texts.filter(text => tab.stored(:local, "bench") != text)
  tab.store(:local, "bench", others[rng.below(others.size)], is_heard: is_heard)
}

test "whatever two tabs do, each has the notice just when it's due" {
  set_time_limit(5m)
  var rng = random.new(each(0..6)), is_due = [true, true]
  tabs = [open_with_saved(damaged_texts[0]), open_tab("/")]
  for _ in 0..60 {
    here = rng.below(tabs.size)
    tab = tabs[here]
    act = Act.all[rng.below(Act.all.size)]
    if act is :dismiss and not is_due[here] { continue }

    // The setter may be coming back to a tab that was frozen during a loss.
    if act is not :lose and rng.below(5) == 0 {
      lose_work(tab, edit rng, is_heard: false)
      is_due = [true, true]
    }

    unreadable = unreadable_in(tab)
    is_lost = unreadable.any(((key, _)) => key == "bench")
    match act {
      :dismiss => {
        tab.click("Dismiss")
        expect unreadable_in(tab) == unreadable
        if is_lost { is_due[here] = false } else { is_due = [false, false] }
      }
      :change_a_digit => {
        tab.press_in(css("#grid"), if drawn(tab, ".given") == ["1"] { "2" } else { "1" })
        is_due = [is_due[here], is_due[here]]
      }
      :reload => {
        tab.reload()
        if is_lost { is_due[here] = true }
      }
      :lose => {
        lose_work(tab, edit rng, is_heard: true)
        is_due = [true, true]
      }
    }

    expect tabs.map(shows_notice) == is_due
  }
}
