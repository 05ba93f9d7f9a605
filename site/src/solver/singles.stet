// The two techniques that decide a cell. All the others only strike out candidates.
import /site/src/rules/grid { all_cells, all_digits, cell_name }
import ./board { Board }
import ./deduction { Deduction, Mark }
import ./layout { Layout }

pub fn naked_singles(board: Board) -> List<Deduction> {
  board.open_among(all_cells).filter_map(cell => {
    if board.marks[cell].count() != 1 { return none }
    mark = Mark { cell, digit: board.marks[cell].list()[0] }
    reason = "{cell_name(cell)} has only one candidate left."
    Deduction { effect: :place(mark), cited: [cell], reason }
  })
}

pub fn hidden_singles(board: Board, layout: Layout) -> List<Deduction> {
  var found = List<Deduction>()
  for house in layout.houses {
    for digit in all_digits {
      [cell] = board.places_for(digit, house.cells) else continue
      if not board.is_open(cell) { continue }
      reason = "There's only one place for a {digit} in {house.name()}."
      found.push(Deduction { effect: :place(Mark { cell, digit }), cited: house.cells, reason })
    }
  }

  found
}
