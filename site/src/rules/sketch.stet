// The cells that someone has picked so far, on the way to a clue.
import ./clue { Clue, Kind, Rule }
import ./grid { Cell, all_digits, column_of, row_of, side }
import ./shape { is_well_formed, suits, totals_for }

pub data Sketch { kind: Kind, cells: List<Cell> = [] }

// A press carries the sketch on if it can, and otherwise begins another. A seventh cell is just
// ignored, since losing the other six would be a nasty surprise.
pub fn Sketch.press(edit self, cell: Cell) {
  is_seventh = @cells.size == side and @cells.any(it => grid.touch(it, cell))
  @extend(cell)
  if not @cells.has(cell) and not is_seventh { @cells = [cell] }
}

// Follows a drag. A quick one skips cells, so any that are in a straight line are filled in.
pub fn Sketch.sweep(edit self, from: Cell, to: Cell) {
  for cell in cells_toward(from, to) {
    is_backing_up = @kind is :chain and @cells.find(cell) == @cells.size - 2
    if is_backing_up { _ = @cells.pop() } else { @extend(cell) }
  }
}

fn Sketch.extend(edit self, cell: Cell) {
  if suits(@kind, @cells + [cell]) { @cells.push(cell) }
}

// Takes a cell out, unless that would leave two pieces. A chain loses the cells after it too.
pub fn Sketch.drop(edit self, cell: Cell) {
  position = @cells.find(cell) else return
  rest = if @kind is :chain { @cells[..position].list() } else { @cells.filter(it => it != cell) }
  if rest.size < 2 or suits(@kind, rest) { @cells = rest }
}

// The clues that it could become: one for each digit or total, or none if it isn't ready.
pub fn Sketch.choices(self) -> List<Clue> {
  claim every clue in result { is_well_formed(clue) }

  rules: List<Rule> = match @kind {
    :given => all_digits.map(digit => Rule.given(digit))
    :region => [:region]
    :cage => totals_for(@cells.size).map(total => Rule.cage(total))
    :chain => [:chain]
  }

  cells = if @kind is :chain { @cells.list() } else { @cells.sorted() }
  rules.map(rule => Clue { rule, cells }).filter(is_well_formed)
}

fn cells_toward(from: Cell, to: Cell) -> List<Cell> {
  (down, right) = (row_of(to) - row_of(from), column_of(to) - column_of(from))
  if down != 0 and right != 0 and down.abs() != right.abs() { return [to] }
  count = max(down.abs(), right.abs())
  List.filled_by(count, step => Cell(from + (to - from) / count * (step + 1)))
}
