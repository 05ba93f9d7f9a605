import /site/src/rules/notation { givens }
import /site/src/rules/puzzle { boxes }
import /site/src/samples { boxed_two_ways, full_grid }
import ./search { find_answers }

test "with four cells left, each suggestion decides all four" {
  suggestions = find_suggestions(boxed_two_ways, :fiendish, notation.answer(full_grid), 1)
  expect suggestions.map(it => it.clue.kind().name).sorted() == ["cage", "chain", "given"]
  expect suggestions.all(it => it.cells_gained == 4 and it.marks_cleared == 4)
  for suggestion in suggestions {
    expect suggestion.grade == solve(boxed_two_ways.clues + [suggestion.clue]).grade()
  }
}

test "a finished puzzle gets no suggestions" {
  expect find_suggestions(Puzzle(clues: givens(full_grid)), :gentle, notation.answer(full_grid), 1)
    .is_empty()
}

test "taking the first suggestion again and again finishes a puzzle, at any skill" {
  set_time_limit(120s)
  skill = each(Level.gentle, Level.fiendish)
  var growing = each(Puzzle(), Puzzle(clues: boxes))
  for seed in 0..20 {
    if solve(growing.clues, skill).is_solved() { break }
    answer = find_answers(growing.clues, seed).example() else panic("it should have an answer")
    suggestions = find_suggestions(growing, skill, answer, seed)
    expect suggestions.is_sorted_by(it => -it.cells_gained)
    growing = growing.plus(suggestions[0].clue)
  }

  expect solve(growing.clues, skill).is_solved()
}
