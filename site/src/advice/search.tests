import /site/src/rules/clue { solves }
import /site/src/rules/grid { Cell, Entries, all_digits }
import /site/src/rules/notation { cage, givens, jigsaw }
import /site/src/samples {
  five_of_them, impossible_jigsaw, misleading_cages, two_rows_of_cages, two_ways,
}
import /site/src/solver/trials {
  Frame, random_answer, random_caged_start, random_clue, random_jigsaw, random_start, try_to_fill,
}

// Counts up to two answers the slow way, with no pencil marks and no help from the solver.
fn count_plainly(edit entries: Entries, rules: [Clue], from: Int = 0) -> Int {
  cell = Cell.of(from) else return 1
  var count = 0
  for digit in all_digits {
    entries[cell] = digit
    if count < 2 and not rules.any(rule => rule.cells.has(cell) and rule.is_broken_by(entries)) {
      count += count_plainly(edit entries, rules, from: from + 1)
    }
  }

  entries[cell] = none
  min(count, 2)
}

table count_of(answers: Answers) -> Int? {
  :impossible                  => 0
  :one(_)                      => 1
  :several(_)                  => 2
  :at_least_one(_) or :unknown => none
}

test "it agrees with a plain count, as clues are added until no answer is left" {
  set_time_limit(120s)
  var rng = random.new(each(0..25))
  (start, first) = random_start(edit rng, each(Frame.boxed, Frame.jigsaw))
  var mixed = copy start, source = copy first

  // With the first two rows given, the plain count is quick.
  for cell in 0..12 {
    mixed = mixed.plus(Clue { rule: :given(source[cell]), cells: [cell] })
  }

  loop {
    var entries = copy grid.blank
    expected = count_plainly(edit entries, lines + mixed.clues)
    match find_answers(mixed.clues, 1) {
      :impossible => expect expected == 0
      :one(answer) => expect expected == 1 and solves(answer, mixed.clues)
      :several(answer) => expect expected == 2 and solves(answer, mixed.clues)
      :at_least_one(_) | :unknown => panic("these are small enough to search")
    }

    // With few guesses it may give up, but it never says anything else.
    for budget in [0, 1, 5, 20] {
      hurried = find_answers(mixed.clues, 1, budgets: [Size(budget)])
      if hurried is :at_least_one(answer) {
        expect solves(answer, mixed.clues)
      } else {
        expect hurried is :unknown or count_of(hurried) == expected
      }
    }

    if expected == 0 { break }
    if expected == 1 { source = random_answer(edit rng, start.clues) }
    mixed = mixed.plus(random_clue(edit rng, source))
  }
}

test "it finds a contradiction that's beyond the solver" {
  clues = two_rows_of_cages(14)
  expect solve(clues).outcome is :undecided and find_answers(clues, 1) is :impossible
}

expect find_answers([], 1) is :several(_)

test "running out of guesses is never taken for having no answer, or just one" {
  // Each of this puzzle's two answers takes four guesses to reach.
  expect find_answers(two_ways, 1, budgets: [Size(each(0..4))]) is :unknown
  expect find_answers(two_ways, 1, budgets: [Size(each(4..8))]) is :at_least_one(_)
  expect find_answers(two_ways, 1, budgets: [8]) is :several(_)
}

test "an answer that's found again in a later try isn't counted twice" {
  outcomes = List.filled_by(20, seed => find_answers(two_ways, seed, budgets: [4, 4]))
  expect outcomes.any(it => it is :at_least_one(_)) and outcomes.any(it => it is :several(_))
}

test "it settles an impossible jigsaw with any other clues, and may give up on five regions" {
  set_time_limit(120s)
  expect find_answers(impossible_jigsaw, 1) is :impossible
  expect find_answers(impossible_jigsaw + [cage(7, "A1 B1")], 1) is :impossible
  expect find_answers(impossible_jigsaw + givens("123456"), 1) is :impossible
  expect find_answers(five_of_them, 1) is :unknown
}

test "with no guesses to spend, it still agrees with a plain fill on whether a jigsaw has a grid" {
  set_time_limit(120s)
  var rng = random.new(1), impossible_count = 0
  for seed in 0..120 {
    regions = random_jigsaw(edit rng)
    answers = find_answers(regions, seed, budgets: [])
    with_a_digit = find_answers(givens("1") + regions, seed, budgets: [])
    if try_to_fill(edit rng, regions) is none {
      expect answers is :impossible and with_a_digit is :impossible
      impossible_count += 1
    } else {
      expect answers is :several(answer) and solves(answer, regions) and with_a_digit is :unknown
    }
  }

  expect impossible_count > 0
}

test "it settles the jigsaws that take the most guesses, of all 451,206" {
  set_time_limit(120s)
  expect find_answers(jigsaw("aabbcc aabbcc aabbcc dddeee dffeee ddffff"), 1) is :impossible
  expect find_answers(jigsaw("aaaaaa bbbbbb cdddee cdddee cfffee cccfff"), 1) is :several(_)
}

test "the usual budgets settle ordinary unfinished puzzles" {
  set_time_limit(120s)
  for seed in 0..400 {
    expect find_answers(random_caged_start(seed).clues, seed) is :one(_) | :several(_)
  }
}

test "a puzzle on which about half of the tries go astray is settled, seed after seed" {
  set_time_limit(120s)
  outcomes = List.filled_by(300, seed => find_answers(misleading_cages, seed))
  expect outcomes.count(it => it is not :several(_)) == 0
}
