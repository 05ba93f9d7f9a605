import /site/src/rules/clue { Clue, lines }
import /site/src/rules/grid { Cell, cell_count, side }

// What the techniques need to know about a puzzle's clues, worked out once for each solve.
pub type Layout {
  // The rows, the columns and the clues.
  pub readonly rules: List<Clue>,
  // A house is a rule with six cells, which therefore holds every digit.
  pub readonly houses: List<Clue>,
  // For each pair of cells, whether they share a rule.
  sight: List<Bool>,
}

pub fn Layout.new(clues: [Clue]) -> Layout {
  claim result.rules == lines + clues

  rules = lines + clues
  Layout { rules, houses: rules.filter(rule => rule.cells.size == side), sight: sight_in(rules) }
}

fn sight_in(rules: [Clue]) -> List<Bool> {
  var sight = List.filled(cell_count * cell_count, false)
  for rule in rules {
    for a in rule.cells {
      for b in rule.cells { sight[a * cell_count + b] = a != b }
    }
  }

  sight
}

// Two cells see each other if they can't hold the same digit.
pub fn Layout.sees(self, a: Cell, b: Cell) -> Bool { @sight[a * cell_count + b] }

pub fn Layout.seen_by_all(self, cells: [Cell]) -> List<Cell> {
  grid.all_cells.filter(other => cells.all(cell => @sees(cell, other)))
}
