// Help for a friend who's stuck, starting from the digits that they've written.
import /site/src/rules/clue { Clue, agrees, lines, solves }
import /site/src/rules/grid { Answer, Cell, Entries, all_cells }
import /site/src/solver/board { obeys }
import /site/src/solver/report { Step }
import /site/src/solver/solver { solve }

// `steps` are the solver's, up to the one that decides its next cell.
pub type Hint = mistake(Cell) | steps(List<Step>) | dead_end | no_idea

pub fn find_hint(clues: [Clue], entries: Entries) -> Hint {
  // It never tells a player that a digit is wrong if some answer has that digit there.
  claim if result is :mistake(cell) {
    every answer: Answer {
      if solves(answer, clues) { entries[cell] is some(digit) and digit != answer[cell] }
    }
  }

  // At a dead end, no answer has the player's digits. Otherwise, its steps are true of any that
  // does.
  claim every answer: Answer {
    if solves(answer, clues) and agrees(entries, answer) { result is not :dead_end }
  }

  claim if result is :steps(steps) {
    every answer: Answer {
      if solves(answer, clues) and agrees(entries, answer) {
        every step in steps { step.effect.is_true_of(answer) }
      }
    }
  }

  claim if result is :steps(steps) { steps.last()?.effect is some(:place(_)) }

  from_clues = solve(clues)
  if from_clues.outcome is :broken(_) { return :dead_end }
  for cell in all_cells {
    if entries[cell] is some(digit) and not from_clues.board.marks[cell].has(digit) {
      return :mistake(cell)
    }
  }

  written = all_cells.filter_map(cell => Clue { rule: :given(try entries[cell]), cells: [cell] })
  known = clues + written
  prove every answer: Answer {
    if solves(answer, clues) and agrees(entries, answer) { obeys(answer, lines + known) }
  }

  from_here = solve(known)
  if from_here.outcome is :broken(_) { return :dead_end }
  last = from_here.steps.find_where(step => step.effect is :place(_)) else return :no_idea
  :steps(from_here.steps[..last + 1].list())
}

pub fn Hint.current_step(self) -> Step? {
  if self is :steps(steps) { steps.first() } else { none }
}

// The rest of the hint after its current step, if there's any more.
pub fn Hint.continued(self) -> Hint? {
  if self is :steps(steps) and steps.size > 1 { :steps(steps[1..].list()) } else { none }
}

// The cell that the player should now write in.
pub fn Hint.subject(self) -> Cell? {
  if self is :mistake(cell) { cell } else { @current_step()?.decided_cell() }
}
