// Everything about a puzzle that takes many solves to find out.
import /site/src/rules/puzzle { Puzzle }
import /site/src/solver/solver { solve }
import /site/src/solver/technique { Level }
import ./search { Answers, find_answers }
import ./spare { Spare, spare_clues }
import ./suggest { Suggestion, suggestions }

// Another seed gives other suggestions.
pub data Question { puzzle: Puzzle, skill: Level, seed: Int }

pub type Review =
  | finished(spares: List<Spare>, trimmed: Puzzle)
  | stalled(answers: Answers, offers: List<Suggestion>)
  | broken

pub fn Question.review(self) -> Review {
  match solve(@puzzle.clues, @skill).outcome {
    :solved(_) => :finished(spare_clues(@puzzle, @skill), spare.trimmed(@puzzle, @skill))
    :undecided => {
      answers = find_answers(@puzzle.clues, @seed)
      :stalled(
        answers,
        answers.example().map(it => suggestions(@puzzle, @skill, it, @seed)) else [],
      )
    }
    :broken(_) => :broken
  }
}
