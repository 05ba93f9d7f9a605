import /site/src/rules/clue { Clue, lines }
import /site/src/rules/grid { Cell, cell_count, side }

// What the techniques need to know about a puzzle's clues, worked out once for each solve.
pub type Layout {
  // The rows, the columns and the clues.
  pub readonly rules: List<Clue>,
  // A house is a rule with six cells, which therefore holds every digit.
  pub readonly houses: List<Clue>,
}

pub fn Layout.new(clues: [Clue]) -> Layout {
  claim result.rules == lines + clues

  rules = lines + clues
  Layout { rules, houses: rules.filter(rule => rule.cells.size == side) }
}
