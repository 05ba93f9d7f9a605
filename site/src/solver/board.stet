import /site/src/rules/clue { Clue, agrees }
import /site/src/rules/digits { Digits, every_digit, only }
import /site/src/rules/grid { Answer, Cell, Digit, Entries, cell_count }

// A solver's sheet of paper: the digits that are inked in, and each cell's remaining candidates.
pub data Board {
  entries: Entries = grid.blank,
  marks: [Digits; cell_count] = [every_digit; cell_count],
}

// Nothing that's written on the board rules out this answer.
pub spec fn Board.allows(self, answer: Answer) -> Bool {
  agrees(@entries, answer) and every cell in 0..cell_count { @marks[cell].has(answer[cell]) }
}

pub spec fn obeys(answer: Answer, rules: [Clue]) -> Bool {
  every rule in rules { rule.holds_in(answer) }
}

pub fn Board.is_open(self, cell: Cell) -> Bool { @entries[cell] is none }
pub fn Board.open_among(self, cells: [Cell]) -> List<Cell> { cells.filter(cell => @is_open(cell)) }
pub fn Board.decided_count(self) -> Int { @entries.count(entry => entry is not none) }

// The cells among these that hold the digit, or still could.
pub fn Board.places_for(self, digit: Digit, cells: [Cell]) -> List<Cell> {
  cells.filter(cell => @marks[cell].has(digit))
}

pub fn Board.strike(edit self, cell: Cell, digit: Digit) {
  claim @entries == old @entries
  claim every answer: Answer {
    if (old self).allows(answer) and answer[cell] != digit { @allows(answer) }
  }

  @marks[cell] = @marks[cell].without(digit)
}

// Inks a digit in, and strikes it from every cell that can't repeat it.
pub fn Board.place(edit self, cell: Cell, digit: Digit, rules: [Clue]) {
  claim every answer: Answer {
    if (old self).allows(answer) and obeys(answer, rules) and answer[cell] == digit {
      @allows(answer)
    }
  }

  @entries[cell] = digit
  @marks[cell] = only(digit)
  for rule in rules { @strike_repeats(cell, digit, rule) }
}

fn Board.strike_repeats(edit self, cell: Cell, digit: Digit, rule: Clue) {
  claim every answer: Answer {
    if (old self).allows(answer) and rule.holds_in(answer) and answer[cell] == digit {
      @allows(answer)
    }
  }

  position = rule.cells.find(cell) else return
  for index, other in rule.cells {
    if index != position { @strike(other, digit) }
  }
}
