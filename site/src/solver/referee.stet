// The techniques only propose deductions. The referee confirms each one, by trying every way to
// fill the few cells that it cites. So a slip in a technique can't lead to a wrong verdict.
import /site/src/rules/clue { Clue, agrees }
import /site/src/rules/grid { Answer, Cell, Digit, Entries, side }
import ./board { Board, obeys }

// Whether it's plain from the cited cells that the digit can't go in this cell.
pub fn rules_out(board: Board, rules: [Clue], cell: Cell, digit: Digit, cited: [Cell]) -> Bool {
  claim every answer: Answer {
    if result and obeys(answer, rules) and board.allows(answer) { answer[cell] != digit }
  }

  var trial = copy board.entries
  trial[cell] = digit
  not (fits(trial, cell, rules) and can_extend(edit trial, board, rules, cited))
}

// Whether it's plain from the cited cells that no other digit can go in this cell.
pub fn forces(board: Board, rules: [Clue], cell: Cell, digit: Digit, cited: [Cell]) -> Bool {
  claim every answer: Answer {
    if result and obeys(answer, rules) and board.allows(answer) { answer[cell] == digit }
  }

  for other in 1..side + 1 {
    if other == digit or not board.marks[cell].has(other) { continue }
    if not rules_out(board, rules, cell, other, cited) { return false }
  }

  true
}

// Whether these cells can each take one of their candidates without breaking a rule.
pub fn can_fill(board: Board, rules: [Clue], cells: [Cell]) -> Bool {
  claim every answer: Answer {
    if obeys(answer, rules) and board.allows(answer) { result }
  }

  var trial = copy grid.blank
  can_extend(edit trial, board, rules, cells)
}

fn can_extend(edit trial: Entries, board: Board, rules: [Clue], cells: [Cell]) -> Bool {
  claim trial == old trial
  claim every answer: Answer {
    if obeys(answer, rules) and board.allows(answer) and agrees(old trial, answer) { result }
  }

  cell = cells.first() else return true
  if trial[cell] is not none { return can_extend(edit trial, board, rules, cells[1..]) }
  for digit in 1..side + 1 {
    if not board.marks[cell].has(digit) { continue }
    trial[cell] = digit
    works = fits(trial, cell, rules) and can_extend(edit trial, board, rules, cells[1..])
    trial[cell] = none
    if works { return true }
  }

  false
}

fn fits(trial: Entries, cell: Cell, rules: [Clue]) -> Bool {
  claim every answer: Answer {
    if obeys(answer, rules) and agrees(trial, answer) { result }
  }

  not rules.any(rule => rule.cells.has(cell) and rule.is_broken_by(trial))
}
