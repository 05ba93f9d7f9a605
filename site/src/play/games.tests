import random
import test_tabs { css, open_tab }
import /site/src/bench/examples { small_change, warm_spell }
import /site/src/driving { address_of, cell, cells_with, drawn, edit_it, open_game, press_keys }
import /site/src/samples { one_way }

with test_tabs

test "Undo outlasts a visit to the bench, and to another link" {
  set_time_limit(120s)
  tab = open_tab(address_of(warm_spell))
  press_keys(tab, "2 right 3 right 4")
  expect cells_with(tab, "written") == "B1 C1 D1"
  for button in ["Start again", "The Puzzle Setter's Bench"] { tab.click(button) }
  tab.back()
  tab.click("Undo")
  expect drawn(tab, ".written") == ["2", "3", "4"]
  tab.click("Undo")
  expect drawn(tab, ".written") == ["2", "3"]

  tab.visit(address_of(small_change))
  expect tab.is_visible("Small Change") and tab.is_disabled("Undo")
  tab.back()
  tab.click("Undo")
  expect drawn(tab, ".written") == ["2"]
}

test "each visit starts at the first blank cell, with no hint and Notes off, and keeps the game" {
  set_time_limit(120s)
  tab = open_tab(address_of(warm_spell))
  for target in [cell("F6"), "Notes"] { tab.click(target) }
  tab.press("2")
  tab.click("Hint")
  expect tab.count(css(".hint")) == 1 and tab.attribute("Notes", "aria-pressed") == "true"

  tab.click("The Puzzle Setter's Bench")
  tab.back()
  expect tab.count(css(".hint")) == 0 and tab.attribute("Notes", "aria-pressed") == "false"
  expect cells_with(tab, "selected") == "B1"
  expect drawn(tab, ".marks[data-cell=F6] text") == ["2"] and tab.is_enabled("Undo")
  tab.press("2")
  expect cells_with(tab, "written") == "B1" and drawn(tab, ".written") == ["2"]
}

test "a move in another tab ends Undo, even while the first tab is at the bench" {
  set_time_limit(120s)
  first = open_tab(address_of(warm_spell))
  first.press("5")
  first.click(edit_it)
  second = open_tab(address_of(warm_spell))
  press_keys(second, "right 2")
  first.back()
  expect drawn(first, ".written") == ["5", "2"] and cells_with(first, "written") == "B1 C1"
  expect first.is_disabled("Undo")
}

// What one tab should know of a game in which only A1 is ever written. An empty text is a blank.
data Recalled { digit: Text = "", past: List<Text> = [], future: List<Text> = [] }

fn toggled(digit: Str, typed: Str) -> Text {
  if digit == typed { "" } else { typed }
}

type Doing = type_digit | undo | redo | wander | reload | other_types | other_dithers | other_sets

test "wherever a friend goes, Undo and redo have just their own moves since another tab's last" {
  set_time_limit(5m)
  var rng = random.new(each(0..6))
  addresses = ["One", "Two"].map(it => address_of(Puzzle(it, one_way))) + ["/#"]
  (own, other) = (open_tab(addresses[0]), open_tab("/"))
  var games = [Recalled {}, Recalled {}], place = 0
  often: List<Doing> = [:type_digit, :type_digit, :undo, :wander, :wander, :wander]
  for _ in 0..80 {
    (typed, theirs) = ("{rng.between(1, 2)}", rng.below(games.size))
    match rng.choice(Doing.all + often) else panic("it's not empty") {
      :wander => {
        place = (place + rng.between(1, 2)) % addresses.size
        own.visit(addresses[place])
      }
      :reload => {
        own.reload()
        for edit game in games { game = Recalled { digit: game.digit } }
      }
      :other_types => {
        other.visit(addresses[theirs])
        other.press(typed)
        games[theirs] = Recalled { digit: toggled(games[theirs].digit, typed) }
      }
      :other_dithers => {
        other.visit(addresses[theirs])
        press_keys(other, "{typed} ctrl+z")
        games[theirs] = Recalled { digit: games[theirs].digit }
      }
      :other_sets => other.store(:local, "bench", `{"puzzle":{"title":"` + typed + `"}}`)
      _ if place == games.size => {}
      :type_digit => {
        own.press(typed)
        Recalled { digit, past, .. } = copy games[place]
        games[place] = Recalled { digit: toggled(digit, typed), past: past + [digit] }
      }
      :undo => {
        own.press("ctrl+z")
        edit game = games[place]
        if game.past.pop() is some(digit) { game.future.push(replace(edit game.digit, digit)) }
      }
      :redo => {
        own.press("ctrl+shift+z")
        edit game = games[place]
        if game.future.pop() is some(digit) { game.past.push(replace(edit game.digit, digit)) }
      }
    }

    game = games.get(place) else continue
    expect (drawn(own, ".written").join(""), own.is_disabled("Undo"))
      == (game.digit, game.past.is_empty())
  }
}

test "a change that this tab never heard of ends Undo too, once the friend is back at the game" {
  set_time_limit(120s)
  tab = open_game(one_way)
  tab.press("1")
  [key] = tab.stored_keys(:local) else panic("just the game is saved")
  theirs = tab.stored(:local, key)
  tab.press("4")
  tab.click("The Puzzle Setter's Bench")
  tab.store(:local, key, theirs, is_heard: false)
  tab.back()
  expect drawn(tab, ".written") == ["1"] and tab.is_disabled("Undo")
}
