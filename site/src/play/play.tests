import random
import test_tabs { css, open_tab }
import /site/src/bench/examples { small_change, warm_spell }
import /site/src/driving {
  address_of, cell, cells_with, drawn, open_bench, open_game, points_of, press_keys,
}
import /site/src/rules/notation { givens }
import /site/src/samples { one_way }

with test_tabs

test "a link shows the title, the grade and just the rules that apply, and hides the answer" {
  tab = open_game(one_way)
  expect tab.texts(css(".heading > *")) == ["For Ada", "Gentle Hardest technique: Chain squeeze"]
  expect tab.texts(css(".rules li")).map(rule => rule.first_bytes(11))
    == ["Fill every ", "The black d", "Digits rise"]
  expect drawn(tab, ":is(.written, .found, .marks text)").is_empty()
}

test "an address that has already been sent draws the clues that it was made from" {
  tab = open_tab(
    "/#play=gmwtFsBRRsO8ciBab8OrICMxIPCfjoKlAvgS_bxBI8GdTgZDDgcAwGLDQgQKwZq4C0IeH8Bn_UEVwZ1OAQ"
  )
  expect tab.texts(css("h1")) == ["Für Zoë #1 🎂"]
  expect drawn(tab, ".given[data-cell=D4]") == ["1"] and drawn(tab, ".given[data-cell=F6]") == ["6"]
  expect cells_with(tab, "given") == "D4 F6" and drawn(tab, ".cage-total") == ["11"]
  expect points_of(tab, ".chain polyline") == "250,250 150,150 50,50"
  expect points_of(tab, ".cage") == "489,11 489,189 411,189 411,11"
  expect points_of(tab, ".region") == "199,501 199,599 1,599 1,501"
}

test "a full grid wins only when it obeys the chain too" {
  tab = open_game(one_way)
  tab.focus(css("#grid"))
  press_keys(tab, "4 down 1 right 3 right right 4 up 1")
  expect drawn(tab, ".written") == ["4", "1", "1", "4"] and cells_with(tab, "conflict") == "A1 A2"
  expect not tab.is_visible("You solved it!")

  press_keys(tab, "4 down 1 left left left 4 up 1 5")
  expect tab.is_visible("You solved it!") and drawn(tab, ".written") == ["1", "4", "4", "1"]
  tab.click("Play it again")
  expect drawn(tab, ".written").is_empty()
}

test "digits and notes can be undone, and are kept for each puzzle" {
  set_time_limit(120s)
  tab = open_game(one_way)
  tab.press("1")
  tab.click(cell("D1"))
  for button in ["Notes", "4", "2", "Erase", "Undo"] { tab.click(button) }
  tab.visit(address_of(Puzzle("For Ada", [])))
  expect drawn(tab, ":is(.written, .marks text)").is_empty() and tab.is_disabled("Undo")
  tab.back()
  tab.reload()
  expect cells_with(tab, "written") == "A1"
    and drawn(tab, ".marks[data-cell=D1] text") == ["2", "4"]
}

test "the arrows work before the grid is clicked, and after the keypad is" {
  tab = open_game([])
  tab.press("right")
  tab.click("3")
  press_keys(tab, "down 5")
  expect cells_with(tab, "written") == "B1 B2"
}

test "a friend is warned about an undecided or contradictory puzzle" {
  expect open_game(givens("1")).has_text(css(".heading"), "Undecided")
  expect open_game(givens("11")).has_text(css(".heading"), "contradict")
}

test "playing leaves the bench alone, and editing the puzzle there can be undone" {
  tab = open_bench(givens("12"))
  tab.visit(address_of(Puzzle("For Ada", one_way)))
  tab.click("The Puzzle Setter's Bench")
  expect tab.is_visible("2 clues")
  tab.back()
  tab.click("Edit on the bench (shows the answer)")
  expect tab.is_visible("33 clues")
  tab.press("ctrl+z")
  expect tab.is_visible("2 clues")
}

test "a damaged link says so" {
  tab = open_tab(address_of(Puzzle("For Ada", one_way)).first_bytes(60))
  expect tab.is_visible("This link's puzzle can't be read")
  tab.click("Go to the bench")
  expect tab.is_visible("0 of 36 cells")
}

test "the bench's key for Redo doesn't take back another move" {
  tab = open_game([])
  press_keys(tab, "1 right 2 ctrl+z ctrl+shift+z")
  expect drawn(tab, ".written") == ["1", "2"]
}

test "every kind of move that's undone can be redone" {
  set_time_limit(120s)
  tab = open_game([])
  var sheets: List<List<Text>> = [drawn(tab, ":is(.written, .marks text)")]
  for keys in ["1", "2", "right n 3", "4", "backspace", "left delete"] {
    press_keys(tab, keys)
    sheets.push(drawn(tab, ":is(.written, .marks text)"))
  }

  for (key, in_turn) in [("ctrl+z", sheets.reversed()), ("ctrl+shift+z", sheets)] {
    for sheet in in_turn {
      expect drawn(tab, ":is(.written, .marks text)") == sheet
      tab.press(key)
    }
  }
}

test "Undo outlasts a visit to the bench, and to another link" {
  set_time_limit(120s)
  tab = open_tab(address_of(warm_spell))
  press_keys(tab, "2 right 3 right 4")
  expect cells_with(tab, "written") == "B1 C1 D1"
  for button in ["Start again", "The Puzzle Setter's Bench"] { tab.click(button) }
  tab.back()
  tab.click("Undo")
  expect drawn(tab, ".written") == ["2", "3", "4"]
  tab.click("Undo")
  expect drawn(tab, ".written") == ["2", "3"]

  tab.visit(address_of(small_change))
  expect tab.is_visible("Small Change") and tab.is_disabled("Undo")
  tab.back()
  tab.click("Undo")
  expect drawn(tab, ".written") == ["2"]
}

test "each visit starts at the first blank cell, with no hint and Notes off, and keeps the game" {
  set_time_limit(120s)
  tab = open_tab(address_of(warm_spell))
  for target in [cell("F6"), "Notes"] { tab.click(target) }
  tab.press("2")
  tab.click("Hint")
  expect tab.count(css(".hint")) == 1 and tab.attribute("Notes", "aria-pressed") == "true"

  tab.click("The Puzzle Setter's Bench")
  tab.back()
  expect tab.count(css(".hint")) == 0 and tab.attribute("Notes", "aria-pressed") == "false"
  expect cells_with(tab, "selected") == "B1"
  expect drawn(tab, ".marks[data-cell=F6] text") == ["2"] and tab.is_enabled("Undo")
  tab.press("2")
  expect cells_with(tab, "written") == "B1" and drawn(tab, ".written") == ["2"]
}

test "a move in another tab ends Undo, even while the first tab is at the bench" {
  set_time_limit(120s)
  first = open_tab(address_of(warm_spell))
  first.press("5")
  first.click("Edit on the bench (shows the answer)")
  second = open_tab(address_of(warm_spell))
  press_keys(second, "right 2")
  first.back()
  expect drawn(first, ".written") == ["5", "2"] and cells_with(first, "written") == "B1 C1"
  expect first.is_disabled("Undo")
}

// What one tab should know of a game in which only A1 is ever written. An empty text is a blank.
data Recalled { digit: Text = "", past: List<Text> = [], future: List<Text> = [] }

fn toggled(digit: Str, typed: Str) -> Text {
  if digit == typed { "" } else { typed }
}

type Doing = type_digit | undo | redo | wander | reload | other_types | other_dithers | other_sets

test "wherever a friend goes, Undo and redo have just their own moves since another tab's last" {
  set_time_limit(5m)
  var rng = random.new(each(0..6))
  addresses = ["One", "Two"].map(it => address_of(Puzzle(it, one_way))) + ["/#"]
  (own, other) = (open_tab(addresses[0]), open_tab("/"))
  var games = [Recalled {}, Recalled {}], place = 0
  often: List<Doing> = [:type_digit, :type_digit, :undo, :wander, :wander, :wander]
  for _ in 0..80 {
    (typed, theirs) = ("{rng.between(1, 2)}", rng.below(games.size))
    match rng.choice(Doing.all + often) else panic("it's not empty") {
      :wander => {
        place = (place + rng.between(1, 2)) % addresses.size
        own.visit(addresses[place])
      }
      :reload => {
        own.reload()
        for edit game in games { game = Recalled { digit: game.digit } }
      }
      :other_types => {
        other.visit(addresses[theirs])
        other.press(typed)
        games[theirs] = Recalled { digit: toggled(games[theirs].digit, typed) }
      }
      :other_dithers => {
        other.visit(addresses[theirs])
        press_keys(other, "{typed} ctrl+z")
        games[theirs] = Recalled { digit: games[theirs].digit }
      }
      :other_sets => other.store(:local, "bench", `{"puzzle":{"title":"` + typed + `"}}`)
      _ if place == games.size => {}
      :type_digit => {
        own.press(typed)
        Recalled { digit, past, .. } = copy games[place]
        games[place] = Recalled { digit: toggled(digit, typed), past: past + [digit] }
      }
      :undo => {
        own.press("ctrl+z")
        edit game = games[place]
        if game.past.pop() is some(digit) { game.future.push(replace(edit game.digit, digit)) }
      }
      :redo => {
        own.press("ctrl+shift+z")
        edit game = games[place]
        if game.future.pop() is some(digit) { game.past.push(replace(edit game.digit, digit)) }
      }
    }

    game = games.get(place) else continue
    expect (drawn(own, ".written").join(""), own.is_disabled("Undo"))
      == (game.digit, game.past.is_empty())
  }
}

test "a change that this tab never heard of ends Undo too, once the friend is back at the game" {
  set_time_limit(120s)
  tab = open_game(one_way)
  tab.press("1")
  [key] = tab.stored_keys(:local) else panic("just the game is saved")
  theirs = tab.stored(:local, key)
  tab.press("4")
  tab.click("The Puzzle Setter's Bench")
  tab.store(:local, key, theirs, is_heard: false)
  tab.back()
  expect drawn(tab, ".written") == ["1"] and tab.is_disabled("Undo")
}
