// The four kinds of clue, and what it means for a grid to obey them.
import ./grid { Answer, Cell, Digit, Entries, cell_count, cell_name, side }

pub table Kind | label: Str | plural: Str {
  given        | "Digit"    | "Given digits"
  region       | "Region"   | "Regions"
  cage         | "Cage"     | "Sum cages"
  chain        | "Chain"    | "Rising chains"
}

pub type Total = Int where 1 <= it <= 21
pub type Rule = given(Digit) | region | cage(Total) | chain

// No digit repeats within a clue, whatever its rule. A chain's cells run from low to high.
pub data Clue { rule: Rule, cells: List<Cell> }

// The rows and then the columns, which are regions that every puzzle has.
pub const lines: List<Clue> = List.filled_by(side, row => Clue {
  rule: :region,
  cells: grid.row_cells(row),
}) + List.filled_by(side, column => Clue { rule: :region, cells: grid.column_cells(column) })

// This is the definition of a right answer, on which the claims about the solver rest.
pub fn solves(answer: Answer, clues: [Clue]) -> Bool {
  lines.all(line => line.holds_in(answer)) and clues.all(clue => clue.holds_in(answer))
}

pub fn Clue.holds_in(self, answer: Answer) -> Bool {
  has_no_repeats = every later in 0..@cells.size {
    every earlier in 0..later { answer[@cells[earlier]] != answer[@cells[later]] }
  }

  has_no_repeats and match @rule {
    :given(digit) => @cells.all(cell => answer[cell] == digit)
    :region => true
    :cage(total) => @cells.sum(cell => Int(answer[cell])) == total
    :chain => every later in 0..@cells.size {
      every earlier in 0..later { answer[@cells[earlier]] < answer[@cells[later]] }
    }
  }
}

pub spec fn agrees(entries: Entries, answer: Answer) -> Bool {
  every cell in 0..cell_count { entries[cell] is none or entries[cell] == answer[cell] }
}

pub spec fn spells_out(entries: Entries, answer: Answer) -> Bool {
  every cell in 0..cell_count { entries[cell] == answer[cell] }
}

// Whether the digits written so far already go against this clue.
pub fn Clue.is_broken_by(self, entries: Entries) -> Bool {
  claim every answer: Answer {
    if agrees(entries, answer) and @holds_in(answer) { not result }
  }

  // In a full grid, it misses nothing.
  claim every answer: Answer {
    if spells_out(entries, answer) and not result { @holds_in(answer) }
  }

  for later, cell in @cells {
    digit = entries[cell] else continue
    if @rule is :given(given) and digit != given { return true }
    for earlier in 0..later {
      before = entries[@cells[earlier]] else continue
      if before == digit or (@rule is :chain and before > digit) { return true }
    }
  }

  prove every later in 0..@cells.size {
    every earlier in 0..later {
      if entries[@cells[later]] is some(digit) and entries[@cells[earlier]] is some(before) {
        before != digit and (@rule is not :chain or before < digit)
      }
    }
  }

  @rule is :cage(total)
    and @cells.all(cell => entries[cell] is not none)
    and @cells.sum(cell => Int(entries[cell] else 0)) != total
}

pub fn Clue.kind(self) -> Kind {
  match @rule {
    :given(_) => :given
    :region => :region
    :cage(_) => :cage
    :chain => :chain
  }
}

pub fn Clue.number(self) -> Int? {
  match @rule {
    :given(digit) => digit
    :cage(total) => total
    :region | :chain => none
  }
}

// What to call the clue in the middle of a sentence.
pub fn Clue.name(self) -> Text {
  if lines.find(self) is some(line) {
    return if line < side { "row {line + 1}" } else { "column {grid.column_letters[line - side]}" }
  }

  match @rule {
    :given(digit) => "the {digit} at {cell_name(@corner())}"
    :region => "the region at {cell_name(@corner())}"
    :cage(total) => "the {total} cage at {cell_name(@corner())}"
    :chain => "the chain from {cell_name(@cells[0])}"
  }
}

// The first of its cells in reading order, which is where a cage shows its total.
pub fn Clue.corner(self) -> Cell { @cells.min() else panic("a clue has cells") }
