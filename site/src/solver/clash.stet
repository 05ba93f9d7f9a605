import /site/src/rules/clue { Clue, spells_out }
import /site/src/rules/grid { Answer, Cell, all_digits, cell_name, side }
import /site/src/rules/wording { capitalized }
import ./board { Board, obeys }
import ./referee

// Where the clues turn out to contradict each other, and how.
pub data Clash { cells: List<Cell>, reason: Text }

pub fn find_clash(board: Board, rules: [Clue]) -> Clash? {
  claim every answer: Answer {
    if obeys(answer, rules) and board.allows(answer) { result is none }
  }

  // A full grid with no clash is an answer.
  claim every answer: Answer {
    if spells_out(board.entries, answer) and result is none { obeys(answer, rules) }
  }

  for rule in rules {
    if rule.is_broken_by(board.entries) { return explain_breach(board, rule) }
  }

  for rule in rules {
    if not has_room(board, rule) { return explain_dead_end(board, rule) }
  }

  none
}

fn has_room(board: Board, rule: Clue) -> Bool {
  claim every answer: Answer {
    if rule.holds_in(answer) and board.allows(answer) { result }
  }

  referee.can_fill(board, [rule], rule.cells)
}

fn explain_breach(board: Board, rule: Clue) -> Clash {
  name = capitalized(rule.name())
  for digit in all_digits {
    cells = rule.cells.filter(cell => board.entries[cell] == digit)
    if cells.size > 1 {
      return Clash { cells, reason: "{name} has more than one {digit}." }
    }
  }

  fault = if rule.rule is :chain { "doesn't rise" } else { "doesn't add up" }
  Clash { cells: rule.cells, reason: "{name} {fault}." }
}

fn explain_dead_end(board: Board, rule: Clue) -> Clash {
  if rule.cells.first_where(cell => board.marks[cell].count() == 0) is some(cell) {
    return Clash { cells: [cell], reason: "No digit is left for {cell_name(cell)}." }
  }

  homeless = all_digits.first_where(digit => board.places_for(digit, rule.cells).is_empty())
  if rule.cells.size == side and homeless is some(digit) {
    return Clash { cells: rule.cells, reason: "There's no place for a {digit} in {rule.name()}." }
  }

  Clash { cells: rule.cells, reason: "There's no way left to fill {rule.name()}." }
}
