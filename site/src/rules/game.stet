// What a friend has written while playing a puzzle.
import json { Json }
import ./clue { Clue, agrees, lines, solves, spells_out }
import ./digits { Digits, no_digits, only }
import ./grid { Answer, Cell, Digit, Entries, all_cells, cell_count }
import ./puzzle { Puzzle }

pub data Game is Json {
  written: Entries = grid.blank,
  notes: [Digits; cell_count] = [no_digits; cell_count],
}

pub type Move = write(Digit) | note(Digit) | rub_out

// Writing or noting a digit that's already there takes it away. Notes wait under a written digit.
pub fn Game.play(edit self, puzzle: Puzzle, cell: Cell, move: Move) {
  if puzzle.givens()[cell] is not none { return }
  (written, noted) = (@written[cell], @notes[cell])
  match move {
    :write(digit) => @written[cell] = if written == digit { none } else { digit }
    :note(_) if written is not none => {}
    :note(digit) if noted.has(digit) => @notes[cell] = noted.without(digit)
    :note(digit) => @notes[cell] = noted.union(only(digit))
    :rub_out if written is not none => @written[cell] = none
    :rub_out => @notes[cell] = no_digits
  }
}

// The givens, along with the player's digits.
pub fn Game.entries(self, puzzle: Puzzle) -> Entries {
  var entries = puzzle.givens()
  for cell in all_cells {
    if entries[cell] is none { entries[cell] = @written[cell] }
  }

  entries
}

// Any grid that obeys the clues wins, even if the setter left room for more than one.
pub fn is_won(entries: Entries, clues: [Clue]) -> Bool {
  claim result == any answer: Answer { spells_out(entries, answer) and solves(answer, clues) }

  grid.completed(entries) is some(answer) and solves(answer, clues)
}

// The cells whose digits visibly break a rule. This gives nothing away about the answer.
pub fn conflicts(entries: Entries, clues: [Clue]) -> List<Cell> {
  claim every answer: Answer {
    if solves(answer, clues) and agrees(entries, answer) { result.is_empty() }
  }

  broken = (lines + clues).filter(rule => rule.is_broken_by(entries))
  prove every answer: Answer {
    if solves(answer, clues) and agrees(entries, answer) { broken.is_empty() }
  }

  at_fault = broken.flat_map(rule => culprits(entries, rule))
  prove if broken.is_empty() { at_fault.is_empty() }
  all_cells.filter(cell => at_fault.has(cell))
}

// Blames the pairs of digits that break the rule by themselves. For a wrong total, it blames them
// all.
fn culprits(entries: Entries, rule: Clue) -> List<Cell> {
  paired = rule.cells.filter(a => rule.cells.any(b => {
    var pair = copy grid.blank
    (pair[a], pair[b]) = (entries[a], entries[b])
    rule.is_broken_by(pair)
  }))

  if paired.is_empty() { rule.cells } else { paired }
}
