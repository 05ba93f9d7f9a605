import /site/src/rules/game { is_won }
import /site/src/rules/notation { at, cage, entries, givens }
import /site/src/solver/trials { random_puzzle }

test "a digit that the clues rule out is a mistake, even if it breaks no rule yet" {
  expect find_hint([cage(3, "A1 B1")], entries("..1")) == :mistake(at("C1"))
}

test "a hint builds on the player's digits, and ends with one more" {
  :steps(steps) = find_hint([cage(3, "A1 B1")], entries("1")) else panic("it should have steps")
  expect steps.map(step => step.technique) == [:cage_remainder, :naked_single]
  expect steps[1].effect.sentence() == "So B1 is 2."
}

test "an unfinished puzzle may leave no hint to give" {
  expect find_hint([cage(3, "A1 B1")], entries("")) == :no_idea
  expect find_hint([], entries("11")) == :dead_end
  expect find_hint(givens("11"), entries("11")) == :dead_end
}

// The claims on a hint would be true of one that never had any idea.
test "in a solved puzzle, hints catch each wrong digit and lead all the way to a win" {
  set_time_limit(5m)
  (built, answer) = random_puzzle(each(0..6), it => solve(it.clues).is_solved())
  var written = built.givens()
  while not is_won(written, built.clues) {
    :steps(steps) = find_hint(built.clues, written) else panic("it should have steps")
    :place(mark) = steps[steps.size - 1].effect else panic("it should end with a digit")
    expect written[mark.cell] is none and mark.digit == answer[mark.cell]

    written[mark.cell] = mark.digit % 6 + 1
    expect find_hint(built.clues, written) == :mistake(mark.cell)
    written[mark.cell] = mark.digit
  }
}
