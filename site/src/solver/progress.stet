// Why a solve ends: each step uses up a candidate, and none ever comes back. This is all proof.
import /site/src/rules/clue { Clue }
import /site/src/rules/grid { cell_count, side }
import ./board { Board }
import ./deduction { Effect, Mark }

// How many candidates the open cells have between them.
pub spec fn marks_left(board: Board) -> Int { marks_left_below(board, cell_count * side) }

// The marks are numbered in reading order, with six to a cell.
spec fn marks_left_below(board: Board, end: Int) -> Int {
  require 0 <= end <= cell_count * side
  claim result >= 0

  if end == 0 { return 0 }
  marks_left_below(board, end - 1) + if numbered(end - 1).is_on(board) { 1 } else { 0 }
}

spec fn numbered(number: Int) -> Mark {
  require 0 <= number < cell_count * side

  Mark { cell: number / side, digit: number % side + 1 }
}

pub proof fn uses_up_a_mark(effect: Effect, before: Board, after: Board, rules: [Clue]) {
  require effect.changes(before) and effect.leads(before, after, rules)
  claim marks_left(after) < marks_left(before)

  prove every mark: Mark {
    if mark.is_on(after) { mark.is_on(before) }
  }

  prove every lost: Mark {
    if lost.is_on(before) and not lost.is_on(after) { marks_left(after) < marks_left(before) }
  } by {
    has_fewer_below(before, after, lost, cell_count * side)
  }
}

proof fn has_fewer_below(before: Board, after: Board, lost: Mark, end: Int) {
  require 0 <= end <= cell_count * side
  require every mark: Mark {
    if mark.is_on(after) { mark.is_on(before) }
  }

  require lost.is_on(before) and not lost.is_on(after)
  claim marks_left_below(after, end) <= marks_left_below(before, end)
  claim if lost.cell * side + lost.digit <= end {
    marks_left_below(after, end) < marks_left_below(before, end)
  }

  if end > 0 { has_fewer_below(before, after, lost, end - 1) }
}
