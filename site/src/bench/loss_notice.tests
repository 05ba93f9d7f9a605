import test_tabs { css, open_tab, wait }
import /site/src/driving { address_of, cells_with, drawn, edit_it, open_with_saved, shows_notice }
import /site/src/samples { from_bo }

with test_tabs

const one_draft = `{"shelf":[{"title":"","clues":[{"rule":{"given":2},"cells":[35]}]}]}`
const off_the_grid = one_draft.replace("35", "36")

test "saved work that can't be read gets a notice, which stays until it's dismissed" {
  set_time_limit(120s)
  tab = open_with_saved(off_the_grid)
  expect shows_notice(tab)
  tab.press_in(css("#grid"), "5")
  wait(1h)
  expect shows_notice(tab) and drawn(tab, ".given") == ["5"]
  tab.click("Dismiss")
  expect not shows_notice(tab)
  tab.reload()
  expect not shows_notice(tab)
    and drawn(tab, ".given") == ["5"]
    and cells_with(tab, "given") == "A1"
}

test "there's a notice just when something is saved that can't be read, whatever is wrong with it" {
  set_time_limit(5m)
  todays = `{"puzzle":{"title":"Mine","clues":[]},"skill":"gentle","shelf":[]}`
  readable: List<Text?> = [none, todays, one_draft]
  damaged: List<Text?> = [
    "", "[]", one_draft.first_bytes(30), todays.replace("gentle", "godlike"),
    one_draft.replace(":2", ":7"), one_draft.replace("35", "34,35"),
  ]
  text = each(readable + damaged)
  expect shows_notice(open_with_saved(text)) == damaged.has(text)
}

test "whatever is saved over unreadable work, every visit has the notice until it's dismissed" {
  set_time_limit(5m)
  first_save = each("digit", "skill", "title", "friend's puzzle")
  tab = open_with_saved(
    off_the_grid,
    if first_save == "friend's puzzle" { address_of(from_bo) } else { "/" },
  )
  match first_save {
    "digit" => tab.press_in(css("#grid"), "5")
    "skill" => tab.type("The solver's skill", "Up to gentle")
    "title" => {
      tab.click("Share")
      tab.type("Title", "Hi")
    }
    else => tab.click(edit_it)
  }

  expect shows_notice(tab) and tab.stored(:local, "bench.unread") == off_the_grid
  later = open_tab("/")
  expect shows_notice(later)
  later.click("Dismiss")
  expect not shows_notice(later) and not shows_notice(tab)
}

test "dismissing the notice leaves unreadable work alone, and doesn't hide a later loss" {
  set_time_limit(120s)
  tab = open_with_saved(off_the_grid)
  for digit in ["5", "4"] {
    tab.click("Dismiss")
    expect not shows_notice(tab) and tab.stored(:local, "bench") == off_the_grid
    tab.press(digit)
    expect drawn(tab, ".given") == [digit]
    expect not shows_notice(tab) and not shows_notice(open_tab("/"))
    tab.store(:local, "bench", off_the_grid)
    expect shows_notice(tab)
  }
}
