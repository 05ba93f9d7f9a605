// Which clues can be drawn on the grid.
import ./clue { Clue, Kind, Total }
import ./grid { Cell, side }

pub fn is_well_formed(clue: Clue) -> Bool {
  suits(clue.kind(), clue.cells) and match clue.rule {
    :cage(total) => totals_for(clue.cells.size).has(total)
    else => true
  }
}

pub fn suits(kind: Kind, cells: [Cell]) -> Bool {
  if kind is :given { return cells.size == 1 }
  if not (2 <= cells.size <= side) or has_repeat(cells) { return false }
  if kind is :chain { is_path(cells) } else { is_one_piece(cells) }
}

// The totals that this many different digits can make.
pub table totals_for(size: Int) -> List<Total> {
  2    => [3, 4, 5, 6, 7, 8, 9, 10, 11]
  3    => [6, 7, 8, 9, 10, 11, 12, 13, 14, 15]
  4    => [10, 11, 12, 13, 14, 15, 16, 17, 18]
  5    => [15, 16, 17, 18, 19, 20]
  6    => [21]
  else => []
}

fn has_repeat(cells: [Cell]) -> Bool {
  any later in 0..cells.size { cells[..later].has(cells[later]) }
}

fn is_path(cells: [Cell]) -> Bool {
  every next in 1..cells.size { grid.touch(cells[next - 1], cells[next]) }
}

// Spreads out from the first cell, across edges, and sees whether that reaches them all.
fn is_one_piece(cells: [Cell]) -> Bool {
  var reached = cells.first_items(1).list()
  for _ in cells {
    reached = cells.filter(cell => reached.any(it => it == cell or grid.share_an_edge(it, cell)))
  }

  reached.size == cells.size
}
