// Reviews the puzzle after each edit, on another thread, so that drawing never has to wait.
import worker
import /site/src/advice/review { Question, Review, Reviewed }
import /site/src/advice/spare { Spare }
import /site/src/rules/clue { Clue }
import ./work

var seed = Random.below(1_000_000)
var latest: Reviewed? = none

live question = Question { puzzle: work.current, skill: work.skill, seed: @seed, style: work.style }

// This is none from the moment of an edit or a change of skill or style, so old advice is never
// shown.
pub live findings: Review? = @latest?.reply_to(@question)

pub live spares: List<Spare> = if @findings is some(:finished(found, _)) { found } else { [] }

pub live suggested: List<Clue> = if @findings is some(:stalled(_, suggestions)) {
  suggestions.map(it => it.clue)
} else {
  []
}

pub live answers = @latest?.answers_to(work.clues)

pub fn think_again() { @seed += 1 }

// The adviser works for as long as this is drawn.
pub view AtWork() {
  task keep_up {
    restart on @question

    asked = @question
    @latest = await worker.run(() => Reviewed(asked)) else Reviewed(asked)
  }
}
