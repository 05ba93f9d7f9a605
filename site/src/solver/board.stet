import /site/src/rules/clue { Clue, agrees }
import /site/src/rules/digits { Digits, every_digit, only }
import /site/src/rules/grid { Answer, Cell, Digit, Entries, cell_count }

// A solver's sheet of paper: the digits that are inked in, and each cell's remaining candidates.
pub data Board {
  entries: Entries = grid.blank,
  marks: [Digits; cell_count] = [every_digit; cell_count],
}

// Nothing that's written on the board rules out this answer.
pub spec fn Board.allows(self, answer: Answer) -> Bool {
  agrees(@entries, answer) and every cell in 0..cell_count { @marks[cell].has(answer[cell]) }
}

pub spec fn obeys(answer: Answer, rules: [Clue]) -> Bool {
  every rule in rules { rule.holds_in(answer) }
}

pub spec fn share_a_rule(a: Cell, b: Cell, rules: [Clue]) -> Bool {
  any rule in rules { rule.cells.has(a) and rule.cells.has(b) }
}

// `after` is this board with the digit inked in, and struck from the cells that can't repeat it.
// Nothing else has changed.
pub spec fn Board.is_inked_to(self, after: Board, cell: Cell, digit: Digit, rules: [Clue]) -> Bool {
  after.entries[cell] == digit and every other: Cell {
    other == cell
      or (after.entries[other] == @entries[other] and every candidate: Digit {
        after.marks[other].has(candidate)
          == (@marks[other].has(candidate)
            and not (candidate == digit and share_a_rule(cell, other, rules)))
      })
  }
}

// Nothing has been worked out yet: each digit is a given, and a blank cell has lost only the
// candidates that would repeat one.
pub spec fn Board.has_only_givens(self, rules: [Clue]) -> Bool {
  opaque
  every cell: Cell {
    every digit: Digit {
      (if @entries[cell] == digit { is_given(cell, digit, rules) })
        and if @entries[cell] is none and not @marks[cell].has(digit) {
          any source: Cell {
            is_given(source, digit, rules) and share_a_rule(source, cell, rules)
          }
        }
    }
  }
}

pub spec fn is_given(cell: Cell, digit: Digit, rules: [Clue]) -> Bool {
  any rule in rules { rule.rule == :given(digit) and rule.cells.has(cell) }
}

pub fn Board.is_open(self, cell: Cell) -> Bool { @entries[cell] is none }
pub fn Board.open_among(self, cells: [Cell]) -> List<Cell> { cells.filter(cell => @is_open(cell)) }
pub fn Board.decided_count(self) -> Int { @entries.count(entry => entry is not none) }

// The cells among these that hold the digit, or still could.
pub fn Board.places_for(self, digit: Digit, cells: [Cell]) -> List<Cell> {
  cells.filter(cell => @marks[cell].has(digit))
}

pub fn Board.strike(edit self, cell: Cell, digit: Digit) {
  claim @entries == old @entries
  claim every other: Cell {
    every candidate: Digit {
      @marks[other].has(candidate)
        == ((old @marks)[other].has(candidate) and (other, candidate) != (cell, digit))
    }
  }

  claim every answer: Answer {
    if (old self).allows(answer) and answer[cell] != digit { @allows(answer) }
  }

  @marks[cell] = @marks[cell].without(digit)
}

// Inks a digit in, and strikes it from every cell that can't repeat it.
pub fn Board.place(edit self, cell: Cell, digit: Digit, rules: [Clue]) {
  claim (old self).is_inked_to(self, cell, digit, rules)
  claim every answer: Answer {
    if (old self).allows(answer) and obeys(answer, rules) and answer[cell] == digit {
      @allows(answer)
    }
  }

  @entries[cell] = digit
  @marks[cell] = only(digit)
  for rule in rules { @strike_repeats(cell, digit, rule) }
}

fn Board.strike_repeats(edit self, cell: Cell, digit: Digit, rule: Clue) {
  claim @entries == old @entries
  claim every other: Cell {
    every candidate: Digit {
      is_repeat = candidate == digit and rule.cells.has(cell) and rule.cells.has(other)
      other == cell
        or @marks[other].has(candidate) == ((old @marks)[other].has(candidate) and not is_repeat)
    }
  }

  claim every answer: Answer {
    if (old self).allows(answer) and rule.holds_in(answer) and answer[cell] == digit {
      @allows(answer)
    }
  }

  position = rule.cells.find(cell) else return
  for index, other in rule.cells {
    invariant every seen: Cell {
      every candidate: Digit {
        is_repeat = candidate == digit and rule.cells[..index].has(seen)
        seen == cell
          or @marks[seen].has(candidate) == ((old @marks)[seen].has(candidate) and not is_repeat)
      }
    }

    if index != position { @strike(other, digit) }
  }
}
