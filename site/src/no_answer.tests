// What the bench, Share and the friend's page say when no grid fits a puzzle, or perhaps none does.
// They have to agree, so they're tested together.
import random
import test_tabs { becomes_true, css, open_tab, wait }
import ./driving { address_of, drawn, link_on, open_bench, open_game, verdict_on }
import ./rules/clue { Clue }
import ./rules/notation { cage, chain, given, jigsaw }
import ./rules/puzzle { Puzzle, boxes }
import ./samples { crooked, five_of_them, impossible_jigsaw, one_way, two_rows_of_cages }
import ./solver/trials { random_answer, random_clue }

with test_tabs

test "the bench and Share both say that an impossible jigsaw can't be solved" {
  set_time_limit(120s)
  tab = open_bench(
    each(
      impossible_jigsaw,
      jigsaw("aaaddd aaadff ccddbf ccccbf eeebbf eeebbf"),
      jigsaw("caaaaa cabbdd cbbbbd ceeddd ccefff eeefff"),
      jigsaw("aaaabb accbbd accbfd eccbfd eeeffd eeffdd"),
    )
  )
  expect verdict_on(tab) == "Undecided" and tab.is_visible("Trying things out…")
  wait(1s)
  expect tab.has_text(css(".advice"), "no grid fits these clues")
  expect verdict_on(tab) == "Undecided" and tab.count(css(".suggestion")) == 0
  tab.click("Share")
  expect tab.has_text(css(".preview"), "your friend can't solve this")
}

test "one more clue doesn't hide that a jigsaw is impossible, from anyone" {
  set_time_limit(5m)
  extra = each(given(1, "A1"), given(4, "D3"), cage(7, "A1 B1"), chain("A1 B1"))
  tab = open_bench(impossible_jigsaw + [extra])
  wait(1s)
  expect verdict_on(tab) == "Undecided" and tab.has_text(css(".advice"), "no grid fits these clues")

  // Leave to remove clues wouldn't help, so it isn't asked for.
  tab.click(css("#finish"))
  expect becomes_true(1s, () => not tab.is_visible("Stop"))
  expect tab.texts(css(".finish [role=status]"))
    == ["No grid fits the clues that must stay. Unpin or erase one."]

  friend = open_tab(link_on(tab), browser: "friend")
  tab.click("Share")
  wait(1s)
  expect tab.has_text(css(".preview"), "your friend can't solve this")
  expect friend.texts(css(".heading p"))
    == ["Undecided, but trial and error finds that no grid fits these clues. It can't be solved."]
}

// What Share and the friend's page say, once their searches have ended.
fn warnings_about(clues: [Clue]) -> List<Text> {
  tab = open_bench(clues)
  friend = open_tab(link_on(tab), browser: "friend")
  tab.click("Share")
  wait(1s)
  tab.texts(css(".preview p")) + friend.texts(css(".heading p"))
}

test "if the search gives up with no answer, both are warned that there may be none" {
  set_time_limit(120s)
  expect warnings_about(five_of_them) == [
    "This puzzle is still undecided, and trial and error gave up, so there may be no answer at all.",
    "Undecided: the solver stalls on this one, and trial and error gave up, so there may be no answer at all.",
  ]
}

test "a jigsaw with a digit and several answers is only called undecided" {
  set_time_limit(120s)
  expect warnings_about(crooked + [given(1, "A1")]) == [
    "This puzzle is still undecided, so your friend may have to guess.",
    "Undecided: the solver stalls on this one, so it may not have just one answer.",
  ]
}

test "Share warns that a puzzle can't be solved, when only the search has found that" {
  set_time_limit(120s)
  tab = open_bench(two_rows_of_cages(14))
  tab.click("Share")
  wait(1s)
  expect tab.has_text(css(".preview"), "can't solve this")
}

test "Share says that there is or may be no answer just when the bench does" {
  set_time_limit(5m)
  tab = open_bench(each(two_rows_of_cages(13), two_rows_of_cages(14), five_of_them, [
    cage(3, "A1 B1"), cage(3, "C1 D1"),
  ]))
  tab.type("The solver's skill", each("Up to gentle", "Up to fiendish"))
  wait(1s)
  has_no_answer = tab.has_text(css(".bench"), "grid fits")
  gave_up = tab.has_text(css(".bench"), "gave up on these clues")
  tab.click("Share")
  always(
    () => tab.has_text(css(".preview"), "can't solve this") == has_no_answer
      and tab.has_text(css(".preview"), "may be no answer") == gave_up,
    () => {
      tab.type("Title", "For Ada")
      wait(1s)
    },
  )
  expect tab.has_text(css(".preview"), "may have to guess") == not (has_no_answer or gave_up)
}

test "a friend is told when only the search finds that no grid fits" {
  set_time_limit(120s)
  tab = open_game(each(two_rows_of_cages(14), impossible_jigsaw))
  wait(1s)
  expect tab.texts(css(".heading > *")) == [
    "For Ada",
    "Undecided, but trial and error finds that no grid fits these clues. It can't be solved.",
  ]
}

const usual_warning =
  "Undecided: the solver stalls on this one, so it may not have just one answer."

test "a friend can play while the search runs, and what it finds changes no digit or hint" {
  set_time_limit(120s)
  tab = open_game(impossible_jigsaw)
  for button in ["3", "Hint"] { tab.click(button) }
  expect drawn(tab, ".written") == ["3"] and tab.is_visible(usual_warning)
  first_hint = tab.texts(css(".hint p"))
  wait(1s)
  expect tab.has_text(css(".heading"), "no grid fits")
  for button in ["Close the hint", "Hint"] { tab.click(button) }
  expect drawn(tab, ".written") == ["3"] and tab.texts(css(".hint p")) == first_hint
}

test "that no grid fits one link is never said of the next, even if the search was still running" {
  set_time_limit(120s)
  tab = open_game(two_rows_of_cages(14))
  has_waited = each(true, false)
  if has_waited { wait(1s) }
  expect tab.has_text(css(".heading"), "no grid fits") == has_waited
  always(
    () => not drawn(tab, ".cage-total").has("13")
      or tab.texts(css(".heading p")) == [usual_warning],
    () => {
      tab.visit(address_of(Puzzle("For Ada", two_rows_of_cages(13))))
      wait(1s)
    },
  )
  expect drawn(tab, ".cage-total").has("13")
}

// Each clue is true of a different grid, so together they may fit none.
fn mismatched_clues(seed: Int) -> List<Clue> {
  var rng = random.new(seed), mixed = Puzzle(clues: boxes)
  for _ in 0..5 {
    mixed = mixed.plus(random_clue(edit rng, random_answer(edit rng, boxes)))
  }

  mixed.clues
}

test "a friend hears that there is or may be no answer just when the setter does, with one verdict" {
  set_time_limit(5m)
  (setter, friend) = (open_tab("/"), open_tab("/", browser: "friend"))
  by_hand = [
    impossible_jigsaw,
    impossible_jigsaw + [cage(7, "A1 B1")],
    five_of_them,
    two_rows_of_cages(12),
    one_way,
  ]
  var seen = Set<(Bool, Bool, Bool)>()
  for clues in by_hand + List.filled_by(10, it => mismatched_clues(40 + it)) {
    open_bench(clues).close()
    friend.visit(address_of(Puzzle("For Ada", clues)))
    wait(1s)
    (is_undecided, has_no_answer) =
      (verdict_on(setter) == "Undecided", setter.has_text(css(".bench"), "grid fits"))
    gave_up = setter.has_text(css(".bench"), "gave up on these clues")
    warning = friend.texts(css(".heading p"))[0]
    expect warning.starts_with("Undecided") == is_undecided
    expect (warning.contains("no grid fits") or warning.contains("there's no answer"))
      == has_no_answer
    expect warning.contains("may be no answer") == gave_up
    _ = seen.add((is_undecided, has_no_answer, gave_up))
  }

  expect seen.size == 5
}
