// What a friend's page finds out about its puzzle: the grade, or else whether any grid fits.
import worker
import /site/src/advice/review { Question, Reviewed }
import /site/src/rules/puzzle { Puzzle }
import /site/src/solver/solver { solve }

pub helper appraise(puzzle: Puzzle) {
  var review: Reviewed? = none

  pub live report = solve(puzzle.clues)

  // This is none unless the solver has stalled, and the search has ended.
  pub live answers = @review?.answers_to(puzzle.clues)

  // This is the bench's own review, on another thread, so that play never has to wait. Ruling out
  // every grid takes as many guesses with one seed as with another.
  task look_for_an_answer {
    run while @report.outcome is :undecided

    asked = Question { puzzle, skill: :fiendish, seed: 0 }
    @review = await worker.run(() => Reviewed(asked)) else Reviewed(asked)
  }
}
