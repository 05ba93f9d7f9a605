import /site/src/rules/listing { list_items }
import /site/src/rules/notation { cage }
import /site/src/rules/puzzle { boxes }
import /site/src/solver/trials { random_puzzle }

test "the spare clues and Trim are for the chosen skill" {
  set_time_limit(120s)
  skill = each(Level.gentle, Level.steady, Level.tricky)
  (built, _) = random_puzzle(each(0..6), it => solve(it.clues, skill).is_solved())
  :finished(spares, lean) =
    Question { puzzle: built, skill, seed: 1 }.review() else panic("it's solved")
  expect spares.map(it => it.item) == list_items(built).filter(gone => {
    solve(built.clues.filter(it => not gone.clues().has(it)), skill).is_solved()
  })

  expect solve(lean.clues, skill).is_solved()
}

test "a search that finds an answer, and then runs out of guesses, still leads to suggestions" {
  set_time_limit(120s)
  cages = [
    cage(21, "F6 F5 F4 F3 F2 E4"), cage(21, "B6 B5 B4 A5 A6 B3"), cage(16, "A2 A3 A4 A1"),
    cage(8, "D3 D4"), cage(11, "C2 B2 C3"), cage(5, "D6 E6"), cage(7, "E3 E2"),
  ]
  asked = Question { puzzle: Puzzle(clues: boxes + cages), skill: :fiendish, seed: 1 }
  :stalled(answers, suggestions) = asked.review() else panic("it's undecided")
  expect answers.example() is not none and not suggestions.is_empty()
}
