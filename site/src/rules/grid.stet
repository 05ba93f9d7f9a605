// The six-by-six grid. Its cells are numbered in reading order, and named as on a map, so that
// "B3" is in the second column and the third row.

pub const side = 6
pub const cell_count = 36

pub type Cell = Int where 0 <= it < cell_count
pub type Digit = Int where 1 <= it <= side

// The digits that are entered in a grid that may have blanks, and those of one that has none.
pub type Entries = [Digit?; cell_count]
pub type Answer = [Digit; cell_count]

pub const blank: Entries = [none; cell_count]
pub const all_digits: List<Digit> = [1, 2, 3, 4, 5, 6]
pub const all_cells: List<Cell> = List.filled_by(cell_count, number => Cell(number))
pub const column_letters: List<Text> = ["A", "B", "C", "D", "E", "F"]

pub fn row_of(cell: Cell) -> Int { cell / side }
pub fn column_of(cell: Cell) -> Int { cell % side }

pub fn cell_at(row: Int, column: Int) -> Cell? {
  if 0 <= row < side and 0 <= column < side { row * side + column } else { none }
}

pub fn shifted(cell: Cell, down: Int, right: Int) -> Cell? {
  cell_at(row_of(cell) + down, column_of(cell) + right)
}

pub fn row_cells(row: Int) -> List<Cell> { all_cells.filter(cell => row_of(cell) == row) }

pub fn column_cells(column: Int) -> List<Cell> {
  all_cells.filter(cell => column_of(cell) == column)
}

pub fn share_an_edge(a: Cell, b: Cell) -> Bool {
  (row_of(a) - row_of(b)).abs() + (column_of(a) - column_of(b)).abs() == 1
}

// Whether two cells meet at an edge or at a corner.
pub fn touch(a: Cell, b: Cell) -> Bool {
  max((row_of(a) - row_of(b)).abs(), (column_of(a) - column_of(b)).abs()) == 1
}

pub fn cell_name(cell: Cell) -> Text { "{column_letters[column_of(cell)]}{row_of(cell) + 1}" }

// Returns none if there's still a blank.
pub fn completed(entries: Entries) -> Answer? {
  claim (result is none) == any cell in 0..cell_count { entries[cell] is none }
  claim if result is some(answer) {
    every cell in 0..cell_count { entries[cell] == answer[cell] }
  }

  var answer: Answer = [1; cell_count]
  for cell in 0..cell_count { answer[cell] = try entries[cell] }
  answer
}

expect cell_name(0) == "A1" and cell_name(13) == "B3" and cell_name(35) == "F6"

// The end of one row isn't next to the start of the next.
expect not touch(5, 6) and not share_an_edge(5, 6) and shifted(5, 0, 1) is none
expect touch(0, 7) and not share_an_edge(0, 7) and not touch(7, 7)
