import /site/src/rules/clue { solves }
import /site/src/rules/grid { Cell, Entries, all_digits, cell_count }
import /site/src/rules/notation { cage }
import /site/src/rules/puzzle { boxes }
import /site/src/solver/trials { Frame, random_answer, random_clue, random_start }

// Counts up to two answers the slow way, with no pencil marks and no help from the solver.
fn count_plainly(edit entries: Entries, rules: [Clue], from: Int = 0) -> Int {
  cell = Cell.of(from) else return 1
  var count = 0
  for digit in all_digits {
    entries[cell] = digit
    if count < 2 and not rules.any(rule => rule.cells.has(cell) and rule.is_broken_by(entries)) {
      count += count_plainly(edit entries, rules, from: from + 1)
    }
  }

  entries[cell] = none
  min(count, 2)
}

test "it agrees with a plain count, as clues are added until no answer is left" {
  set_time_limit(120s)
  var rng = random.new(each(0..25))
  (start, first) = random_start(edit rng, each(Frame.boxed, Frame.jigsaw))
  var mixed = copy start, source = copy first

  // With the first two rows given, the plain count is quick.
  for cell in 0..12 {
    mixed = mixed.plus(Clue { rule: :given(source[cell]), cells: [cell] })
  }

  loop {
    var entries = copy grid.blank
    expected = count_plainly(edit entries, lines + mixed.clues)
    match find_answers(mixed.clues, 1) {
      :impossible => expect expected == 0
      :one(answer) => expect expected == 1 and solves(answer, mixed.clues)
      :several(answer) => expect expected == 2 and solves(answer, mixed.clues)
      :unknown => panic("these are small enough to search")
    }

    if expected == 0 { break }
    if expected == 1 { source = random_answer(edit rng, start.clues) }
    mixed = mixed.plus(random_clue(edit rng, source))
  }
}

test "it finds a contradiction that's beyond the solver" {
  // The first two rows add up to 42, but these cages make 43.
  clues = boxes + [
    cage(7, "A1 A2"),
    cage(7, "B1 B2"),
    cage(15, "C1 C2 D1 D2"),
    cage(14, "E1 E2 F1 F2"),
  ]
  expect solve(clues).outcome is :undecided and find_answers(clues, 1) is :impossible
}

expect find_answers([], 1) is :several(_)
