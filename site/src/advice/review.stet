// Everything about a puzzle that takes many solves to find out.
import /site/src/rules/clue { Clue }
import /site/src/rules/puzzle { Puzzle }
import /site/src/solver/solver { solve }
import /site/src/solver/technique { Level }
import ./search { Answers, find_answers, has_impossible_jigsaw }
import ./spare { Spare, finishes, spare_items }
import ./style { Style, any_style }
import ./suggest { Suggestion, find_suggestions }

// Another seed gives other suggestions.
pub data Question { puzzle: Puzzle, skill: Level, seed: Int, style: Style = any_style }

pub type Review =
  | finished(spares: List<Spare>, trimmed: Puzzle)
  | stalled(answers: Answers, suggestions: List<Suggestion>)
  | broken

pub fn Question.review(self) -> Review {
  claim (result is :finished(_, _)) == finishes(@puzzle, @skill)
  claim (result is :stalled(_, _)) == (solve(@puzzle.clues, @skill).outcome is :undecided)
  claim if result is :finished(spares, lean) {
    spares == spare_items(@puzzle, @skill) and lean == spare.trimmed(@puzzle, @skill)
  }

  claim if result is :stalled(answers, suggestions) {
    answers.is_true_of(@puzzle.clues)
      and every suggestion in suggestions { suggestion.is_true_of(@puzzle, @skill) }
  }

  claim if result is :stalled(_, suggestions) {
    every suggestion in suggestions { @style.kinds.has(suggestion.clue.kind()) }
  }

  // No other clue can hide that the regions fit no grid.
  claim if has_impossible_jigsaw(@puzzle.clues) { result is :broken | :stalled(:impossible, _) }

  // Removing an item that's called spare, or trimming, never stalls the solver that the setter
  // chose.
  claim if result is :finished(spares, lean) {
    finishes(lean, @skill)
      and every it in spares { finishes(it.item.removed_from(@puzzle), @skill) }
  }

  // Taking a suggestion never costs the setter a clue, or leaves the puzzle with no answer.
  claim if result is :stalled(answers, suggestions) {
    every suggestion in suggestions {
      answers.example() is some(answer) and suggestion.does_no_harm(@puzzle, answer)
    }
  }

  match solve(@puzzle.clues, @skill).outcome {
    :solved(_) => :finished(spare_items(@puzzle, @skill), spare.trimmed(@puzzle, @skill))
    :undecided => {
      answers = find_answers(@puzzle.clues, @seed)
      :stalled(
        answers,
        answers.example().map(it => find_suggestions(@puzzle, @skill, it, @seed, style: @style))
          else [],
      )
    }
    :broken(_) => :broken
  }
}

// A review that's kept for later. Its advice can only be read by asking the same question again.
pub type Reviewed { question: Question, findings: Review }
  claim @findings == @question.review()
  claim if @findings is :stalled(answers, _) { answers.is_true_of(@question.puzzle.clues) }

pub fn Reviewed.new(question: Question) -> Reviewed {
  claim result.question == question

  Reviewed { question, findings: question.review() }
}

pub fn Reviewed.reply_to(self, question: Question) -> Review? {
  claim (result is not none) == (question == @question)
  claim if result is some(findings) { findings == question.review() }

  if question == @question { @findings } else { none }
}

// This much of a review holds whatever the title and the skill are.
pub fn Reviewed.answers_to(self, clues: [Clue]) -> Answers? {
  claim if result is some(answers) { answers.is_true_of(clues) }
  claim if @question.puzzle.clues == clues and @findings is :stalled(answers, _) {
    result == answers
  }

  if @question.puzzle.clues == clues and @findings is :stalled(answers, _) { answers } else { none }
}
