import /site/src/rules/notation { at, cage, entries, givens }

test "a digit that the clues rule out is a mistake, even if it breaks no rule yet" {
  expect find_hint([cage(3, "A1 B1")], entries("..1")) == :mistake(at("C1"))
}

test "a hint builds on the player's digits, and ends with one more" {
  :steps(steps) = find_hint([cage(3, "A1 B1")], entries("1")) else panic("it should have steps")
  expect steps.map(step => step.technique) == [:cage_remainder, :naked_single]
  expect steps[1].effect.sentence() == "So B1 is 2."
}

test "an unfinished puzzle may leave no hint to give" {
  expect find_hint([cage(3, "A1 B1")], entries("")) == :no_idea
  expect find_hint([], entries("11")) == :dead_end
  expect find_hint(givens("11"), entries("11")) == :dead_end
}
