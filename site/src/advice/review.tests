import /site/src/solver/trials { random_puzzle }

test "the spare clues and Trim are for the chosen skill" {
  set_time_limit(120s)
  skill = each(Level.gentle, Level.steady, Level.tricky)
  (built, _) = random_puzzle(each(0..6), it => solve(it.clues, skill).is_solved())
  :finished(spares, lean) =
    Question { puzzle: built, skill, seed: 1 }.review() else panic("it's solved")
  expect spares.map(it => it.clue)
    == built.clues.filter(gone => solve(built.clues.filter(it => it != gone), skill).is_solved())
  expect solve(lean.clues, skill).is_solved()
}
