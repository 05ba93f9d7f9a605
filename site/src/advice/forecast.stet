import /site/src/rules/clue { Clue }
import /site/src/rules/puzzle { Puzzle }
import /site/src/solver/solver { solve }
import /site/src/solver/technique { Level }

// What the solver would make of the puzzle with one more clue. The change in the number of cells
// decided can be negative, since the clue may replace another.
pub type Forecast = finishes | contradicts | changes_by(Int)

pub data Options { puzzle: Puzzle, skill: Level, clues: List<Clue> }

pub fn Options.forecasts(self) -> List<Forecast> {
  before = solve(@puzzle.clues, @skill).board.decided_count()
  @clues.map(clue => {
    after = solve(@puzzle.plus(clue).clues, @skill)
    match after.outcome {
      :solved(_) => Forecast.finishes
      :broken(_) => :contradicts
      :undecided => :changes_by(after.board.decided_count() - before)
    }
  })
}
