import /site/src/rules/clue { Clue }
import /site/src/rules/digits
import /site/src/rules/grid { Cell, all_digits, side }
import /site/src/rules/wording { capitalized }
import ./board { Board }
import ./deduction { Deduction, Mark, marks_among }
import ./layout { Layout }

pub fn squeezes(board: Board, layout: Layout) -> List<Deduction> {
  layout.rules.filter_map(chain => {
    if chain.rule is not :chain { return none }
    marks = squeezed_out(board, chain)
    if marks.is_empty() { return none }
    reason = "{capitalized(chain.name())} needs room to rise at every cell."
    Deduction { effect: :strike(marks), cited: chain.cells, reason }
  })
}

fn squeezed_out(board: Board, chain: Clue) -> List<Mark> {
  var marks = List<Mark>()
  for index, cell in chain.cells {
    floor = lowest_end(board, chain.cells[..index])
    ceiling = highest_start(board, chain.cells[index + 1..])
    marks.append(marks_among(board, [cell], digits.those(it => it <= floor or it >= ceiling)))
  }

  marks
}

// The lowest digit on which a rising run through these cells can end.
fn lowest_end(board: Board, cells: [Cell]) -> Int {
  var end = 0
  for cell in cells {
    end = all_digits.first_where(it => it > end and board.marks[cell].has(it)) else return side
  }

  end
}

fn highest_start(board: Board, cells: [Cell]) -> Int {
  var start = side + 1
  for cell in reverse cells {
    start = all_digits.last_where(it => it < start and board.marks[cell].has(it)) else return 1
  }

  start
}
