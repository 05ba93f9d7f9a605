import /site/src/rules/clue { Clue }
import /site/src/rules/puzzle { Puzzle }
import /site/src/solver/solver { solve }
import /site/src/solver/technique { Level }

// What the solver would make of the puzzle with one more clue. The change in the number of cells
// decided can be negative, since the clue may replace another.
pub type Forecast = finishes | contradicts | changes_by(Int)

pub spec fn Forecast.is_true_of(self, clue: Clue, puzzle: Puzzle, skill: Level) -> Bool {
  (before, after) = (solve(puzzle.clues, skill), solve(puzzle.plus(clue).clues, skill))
  match self {
    :finishes => after.outcome is :solved(_)
    :contradicts => after.outcome is :broken(_)
    :changes_by(count) => after.outcome is :undecided
      and before.board.decided_count() + count == after.board.decided_count()
  }
}

pub data Options { puzzle: Puzzle, skill: Level, clues: List<Clue> }

pub fn Options.forecasts(self) -> List<Forecast> {
  claim result.size == @clues.size
  claim every index in 0..@clues.size { result[index].is_true_of(@clues[index], @puzzle, @skill) }

  before = solve(@puzzle.clues, @skill).board.decided_count()
  @clues.map(clue => {
    after = solve(@puzzle.plus(clue).clues, @skill)
    match after.outcome {
      :solved(_) => Forecast.finishes
      :broken(_) => :contradicts
      :undecided => :changes_by(after.board.decided_count() - before)
    }
  })
}
