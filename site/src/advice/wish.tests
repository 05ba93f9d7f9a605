import /site/src/rules/notation { chain, given, givens, region }
import /site/src/rules/puzzle { boxes }
import /site/src/samples { boxed_two_ways, impossible_jigsaw, two_rows_of_cages }
import ./style { any_style, only }

pub fn wish_for(
  level: Level,
  puzzle: Puzzle,
  style: Style = any_style,
  may_remove: Bool = false,
) -> Wish {
  Wish { puzzle, level, style, may_remove }
}

pub fn with_pins(puzzle: Puzzle, pins: [Clue]) -> Puzzle {
  var pinned = copy puzzle
  for pin in pins { pinned = pinned.with_pin(pin, true) }
  pinned
}

const done = boxed_two_ways.plus(given(1, "A1"))

test "a finished puzzle is offered with its grade, and with what it adds and removes" {
  found = done.minus(given(2, "F6"))
  offer =
    wish_for(:gentle, boxed_two_ways, may_remove: true).offer(found) else panic("it's refused")
  expect offer.grade == :naked_single
  expect offer.added() == [given(1, "A1")] and offer.removed() == [given(2, "F6")]
}

test "a puzzle that's unfinished, too easy, retitled or newly pinned isn't offered" {
  expect wish_for(:gentle, boxed_two_ways).offer(done) is not none
  expect wish_for(:steady, boxed_two_ways).offer(done) is none
  for found in [boxed_two_ways, done.titled(""), done.with_pin(given(1, "A1"), true)] {
    expect wish_for(:gentle, boxed_two_ways).offer(found) is none
  }
}

test "a clue is only removed with leave, and never if it's pinned or a region" {
  last = given(2, "F6")
  expect wish_for(:gentle, boxed_two_ways).offer(done.minus(last)) is none
  expect wish_for(:gentle, boxed_two_ways, may_remove: true).offer(done.minus(boxes[0])) is none
  pinned = boxed_two_ways.with_pin(last, true)
  expect wish_for(:gentle, pinned, may_remove: true).offer(done.minus(last)) is none
}

test "an added clue can't be unticked, spare, a diagonal chain or a region" {
  asked = wish_for(:gentle, boxed_two_ways)
  expect asked.offer(boxed_two_ways.plus(chain("A1 A2"))) is not none
  expect wish_for(:gentle, boxed_two_ways, style: only([:cage, :chain])).offer(done) is none
  expect asked.offer(done.plus(given(4, "D1"))) is none

  diagonal = boxed_two_ways.plus(chain("D2 C1"))
  expect finishes(diagonal, :gentle) and asked.offer(diagonal) is none

  unboxed = Puzzle(clues: boxed_two_ways.clues[6..])
  framed = unboxed.plus(region("A2 A3 B3 C3"))
  expect finishes(framed, :gentle) and wish_for(:gentle, unboxed).offer(framed) is none
}

test "clues that must stay, and are already solved, are a reason not to search" {
  expect wish_for(:tricky, done).obstacle(1) == :already_solved(:naked_single)
  expect wish_for(:tricky, done, may_remove: true).obstacle(1) is none
  pinned = with_pins(done, done.clues[6..])
  expect wish_for(:tricky, pinned, may_remove: true).obstacle(1) == :already_solved(:naked_single)
}

test "so are clues that must stay and fit no grid, whether or not the solver can see it" {
  set_time_limit(120s)
  clues = two_rows_of_cages(14)
  for count in [3, 4] {
    pinned = with_pins(Puzzle(clues: clues), clues[6..6 + count])
    expect wish_for(:steady, pinned).obstacle(1) == :no_grid_fits(:fixed_clues)
    expect (wish_for(:steady, pinned, may_remove: true).obstacle(1) is none) == (count == 3)
  }

  expect wish_for(:gentle, Puzzle(clues: givens("11"))).obstacle(1) == :no_grid_fits(:fixed_clues)
  for others in [givens(""), givens("1"), givens("11")] {
    hopeless = Puzzle(clues: impossible_jigsaw + others)
    for may_remove in [false, true] {
      expect wish_for(:gentle, hopeless, may_remove: may_remove).obstacle(1)
        == :no_grid_fits(:six_regions)
    }
  }
}

test "with only regions ticked, there's nothing to search for unless a clue may be removed" {
  regions = only([:region])
  expect wish_for(:gentle, boxed_two_ways, style: regions).obstacle(1) == :nothing_may_change
  expect wish_for(:gentle, done, style: regions, may_remove: true).obstacle(1) is none
}
