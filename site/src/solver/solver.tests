import random
import /site/src/rules/notation { answer, cage, cells, chain, givens, region }
import /site/src/rules/puzzle { boxes }
import /site/src/samples { full_grid, two_waves, two_ways_less_f6 }
import ./textbook { Position }
import ./trials { Frame, random_answer, random_clue, random_jigsaw, random_puzzle, random_start }

fn clash_reason(clues: [Clue]) -> Text? {
  if solve(clues).outcome is :broken(found) { found.reason } else { none }
}

test "an empty grid is undecided, and has no grade" {
  stalled = solve([])
  expect stalled.outcome is :undecided and stalled.steps.is_empty() and stalled.grade() is none
}

test "a puzzle with two answers is undecided in just the cells where they differ" {
  stalled = solve(two_ways_less_f6)
  expect stalled.outcome is :undecided and stalled.grade() is none
  expect stalled.board.open_among(grid.all_cells) == cells("A1 D1 A2 D2")
}

test "cells fall in waves, each of which needs the one before" {
  finished = solve(two_waves)
  expect finished.outcome == :solved(answer(full_grid)) and finished.grade() == :naked_single
  expect cells("B1 A3 F6 A1 C1").map(cell => finished.wave_of(cell)) == [1, 1, 1, 2, none]
  expect finished.wave_count() == 2
}

test "a full grid is solved without any technique" {
  finished = solve(givens(full_grid))
  expect finished.is_solved() and finished.grade() is none
}

test "a hidden single needs a region of all six digits" {
  ones = givens("...... ...1.. .1.... ...... ..1...")
  [step] = solve(ones + [boxes[0]]).steps else panic("there should be one step")
  expect step.technique == :hidden_single and step.effect.sentence() == "So A1 is 1."
  expect step.reason == "There's only one place for a 1 in the region at A1."
  expect solve(ones + [region("A1 B1 C1 A2 B2")]).steps.is_empty()
}

test "each kind of contradiction is explained" {
  expect clash_reason(givens("3..... 3")) == "Column A has more than one 3."
  expect clash_reason(givens("32") + [chain("A1 B1")]) == "The chain from A1 doesn't rise."
  expect clash_reason(givens("32") + [cage(6, "A1 B1")]) == "The 6 cage at A1 doesn't add up."
  expect clash_reason(givens(".23456 1")) == "No digit is left for A1."
  expect clash_reason(givens("..3456 1..... .1")) == "There's no place for a 1 in row 1."
  expect clash_reason(givens("..1") + [cage(3, "A1 B1")])
    == "There's no way left to fill the 3 cage at A1."
}

// The referee panics at a bad deduction, so this tries every technique at every stage of a design.
test "a random puzzle comes out at its answer, and really needs the level of its grade" {
  set_time_limit(120s)
  (built, expected) = random_puzzle(each(0..40), it => solve(it.clues).is_solved())
  finished = solve(built.clues)
  expect finished.outcome == :solved(expected)

  grade = finished.grade() else panic("it should have a grade")
  for skill in Level.all {
    expect solve(built.clues, skill).grade() == if skill.knows(grade) { some(grade) } else { none }
  }
}

// The grade is read from the steps, so it would be wrong if one went unrecorded.
test "replaying the recorded steps gives each board in turn" {
  (built, _) = random_puzzle(each(20..30), it => solve(it.clues).is_solved())
  (finished, rules) = (solve(built.clues), Layout(built.clues).rules)
  var replayed = with_givens(rules)
  for step in finished.steps {
    expect step.before == replayed
    match step.effect {
      :place(mark) => replayed.place(mark.cell, mark.digit, rules)
      :strike(marks) => for mark in marks { replayed.strike(mark.cell, mark.digit) }
    }
  }

  expect replayed == finished.board
}

test "clues that are taken from two different answers never trip the referee" {
  set_time_limit(120s)
  var rng = random.new(each(0..60))
  (start, first) = random_start(edit rng, each(Frame.bare, Frame.boxed, Frame.jigsaw))
  answers = [first, random_answer(edit rng, start.clues)]
  var mixed = copy start
  while solve(mixed.clues).outcome is :undecided {
    source = answers[rng.below(2)]
    mixed = mixed.plus(random_clue(edit rng, source))
  }

  // The verdict doesn't depend on the order in which the clues were drawn.
  expect solve(mixed.clues.reversed()).is_solved() == solve(mixed.clues).is_solved()
}

// A setter can draw regions that have no answer, and clues that have nothing to do with them.
test "clues that are taken from no answer never trip the referee" (seed: Int) {
  set_time_limit(120s)
  var rng = random.new(seed)
  var drawn = puzzle.Puzzle(clues: random_jigsaw(edit rng))
  while solve(drawn.clues).outcome is :undecided {
    source = random_answer(edit rng, [])
    drawn = drawn.plus(random_clue(edit rng, source))
  }

  expect solve(drawn.clues.reversed()).is_solved() == solve(drawn.clues).is_solved()
}

// A solve only reaches a hard technique when the easier ones fail, so this tries all twelve on each
// board. The claims on `solve` take it for granted that `find` gives what a technique's name says.
test "each technique finds just what its definition does, and the referee accepts it" {
  set_time_limit(5m)
  var useful = Set<Technique>()
  for seed in 0..24 {
    (built, _) = random_puzzle(seed, it => solve(it.clues).is_solved())
    layout = Layout(built.clues)
    for run in solve(built.clues).steps.chunks_by(step => step.technique) {
      board = run[0].before
      for technique in Technique.all {
        found = find(technique, board, layout)
        marks = Set.of(found.flat_map(it => it.effect.marks())).keys()
        expected = Position { board, rules: layout.rules }.marks_for(technique)
        expect (seed, technique, marks.sorted_by(it => (it.cell, it.digit)))
          == (seed, technique, expected)

        var played = copy board
        if not play_round(edit played, layout.rules, technique, found, 1).is_empty() {
          useful.add(technique)
        }
      }
    }
  }

  expect useful.size == Technique.all.size
}
