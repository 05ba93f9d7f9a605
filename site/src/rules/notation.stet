// Short ways to write cells, clues and grids, for the examples and the tests.
import ./clue { Clue, Total }
import ./grid { Answer, Cell, Digit, Entries, all_cells, cell_name }

pub fn at(name: Str) -> Cell {
  all_cells.first_where(cell => cell_name(cell) == name) else panic("there's no such cell")
}

pub fn cells(names: Str) -> List<Cell> { names.words().list().map(name => at(name)) }

pub fn given(digit: Digit, name: Str) -> Clue { Clue { rule: :given(digit), cells: cells(name) } }
pub fn region(names: Str) -> Clue { Clue { rule: :region, cells: cells(names) } }
pub fn cage(total: Total, names: Str) -> Clue { Clue { rule: :cage(total), cells: cells(names) } }
pub fn chain(names: Str) -> Clue { Clue { rule: :chain, cells: cells(names) } }

// Reads rows such as "12.... ..3...", where a dot or a missing row is blank.
pub fn entries(rows: Str) -> Entries {
  var found = copy grid.blank
  for cell, symbol in rows.replace(" ", "").bytes {
    if symbol != '.' { found[cell] = Digit(symbol - '0') }
  }

  found
}

pub fn answer(rows: Str) -> Answer { grid.completed(entries(rows)) else panic("it has a blank") }

pub fn givens(rows: Str) -> List<Clue> {
  digits = entries(rows)
  all_cells.filter_map(cell => Clue { rule: :given(try digits[cell]), cells: [cell] })
}

// Reads a map such as "aaabbb aacbbd …", in which each letter from a to f marks a region.
pub fn jigsaw(rows: Str) -> List<Clue> {
  map = rows.replace(" ", "")
  "abcdef".bytes.map(letter => Clue {
    rule: :region,
    cells: all_cells.filter(it => map[it] == letter),
  })
}
