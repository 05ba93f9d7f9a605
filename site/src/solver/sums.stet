// The techniques that do arithmetic on cages.
import /site/src/rules/clue { Clue }
import /site/src/rules/digits { Digits }
import /site/src/rules/grid { Cell, Digit, cell_name }
import /site/src/rules/wording { capitalized, list_cells, listed }
import ./board { Board }
import ./deduction { Deduction, Mark, marks_among }
import ./layout { Layout }

const house_total = 21

// People seldom use the rule of 21 when it leaves more cells than this.
const max_leftovers = 3

// The part of a cage that's still open, and what that has to add up to.
type OpenCage { cage: Clue, cells: List<Cell>, total: Int }

pub fn remainders(board: Board, layout: Layout) -> List<Deduction> {
  open_cages(board, layout).filter_map(open => {
    if open.cells.size != 1 { return none }
    marks = marks_among(board, open.cells, digits.those(digit => digit != open.total))
    reason = "{capitalized(open.cage.name())} has one cell left, and needs {open.total} more."
    Deduction { effect: :strike(marks), cited: open.cage.cells, reason }
  })
}

pub fn combinations(board: Board, layout: Layout) -> List<Deduction> {
  open_cages(board, layout).filter_map(open => {
    ways = fillings(board, open.cells, open.total)
    marks = unused_marks(board, open.cells, ways)
    if marks.is_empty() { return none }
    order_matters = marks.any(mark => ways.any(way => way.has(mark.digit)))
    reason = "{capitalized(open.cage.name())} needs {list_sums(ways)} at {list_cells(open.cells)}"
      + if order_matters { ", in an order that their candidates allow." } else { "." }
    Deduction { effect: :strike(marks), cited: open.cage.cells, reason }
  })
}

// The digits that a cage still needs, however it's filled. Any other clue gives none.
pub fn needed_digits(board: Board, cage: Clue) -> Digits {
  open = open_part(board, cage) else return digits.no_digits
  ways = fillings(board, open.cells, open.total)
  digits.those(digit => ways.all(way => way.has(digit)))
}

pub fn rule_of_21(board: Board, layout: Layout) -> List<Deduction> {
  cages = open_cages(board, layout)
  layout.houses.filter_map(house => leftovers(board, house, cages))
    + layout.houses.filter_map(house => overhang(board, house, cages))
}

// The cages inside a house fix the total of the few cells that they don't cover.
fn leftovers(board: Board, house: Clue, cages: [OpenCage]) -> Deduction? {
  inside = cages.filter(open => open.cells.all(cell => house.cells.has(cell)))
  cells = uncovered(board, house, inside)
  if inside.is_empty() or not (1 <= cells.size <= max_leftovers) { return none }

  total = house_total - inked_total(board, house.cells) - inside.sum(open => open.total)
  marks = unused_marks(board, cells, fillings(board, cells, total))
  outside = inked_outside(board, house, inside)
  counted = if outside.is_empty() {
    ""
  } else {
    "make {house_total - total + inked_total(board, outside)}, "
      + "counting {listed(name_digits(board, outside), "and")} outside it. So they "
  }

  reason = "{capitalized(house.name())} adds up to 21. "
    + "Its cages and digits {counted}leave {total} for {list_cells(cells)}."
  Deduction { effect: :strike(marks), cited: house.cells + outside, reason }
}

// If cages cover a house and just one more open cell, that cell is whatever they have over 21.
fn overhang(board: Board, house: Clue, cages: [OpenCage]) -> Deduction? {
  covering = cages.filter(open => open.cells.any(cell => house.cells.has(cell)))
  if not uncovered(board, house, covering).is_empty() { return none }
  [cell] =
    covering.flat_map(open => open.cells.filter(it => not house.cells.has(it))) else return none

  excess = covering.sum(open => open.total) + inked_total(board, house.cells) - house_total
  marks = marks_among(board, [cell], digits.those(digit => digit != excess))
  outside = inked_outside(board, house, covering)
  reason = "{capitalized(house.name())} adds up to 21. "
    + "Its cages and digits make {house_total + excess + inked_total(board, outside)}, "
    + "and only {listed([cell_name(cell)] + name_digits(board, outside), "and")} "
    + if outside.is_empty() { "sticks out." } else { "stick out." }
  Deduction { effect: :strike(marks), cited: house.cells + outside, reason }
}

// The filled cells that count toward these cages' totals, but not toward the house's.
fn inked_outside(board: Board, house: Clue, cages: [OpenCage]) -> List<Cell> {
  cells = cages.flat_map(open => open.cage.cells)
  cells.filter(cell => not board.is_open(cell) and not house.cells.has(cell)).sorted()
}

fn name_digits(board: Board, cells: [Cell]) -> List<Text> {
  cells.filter_map(cell => "the {try board.entries[cell]} at {cell_name(cell)}")
}

fn uncovered(board: Board, house: Clue, cages: [OpenCage]) -> List<Cell> {
  board.open_among(house.cells).filter(cell => not cages.any(open => open.cells.has(cell)))
}

fn open_cages(board: Board, layout: Layout) -> List<OpenCage> {
  layout.rules.filter_map(rule => open_part(board, rule))
}

fn open_part(board: Board, cage: Clue) -> OpenCage? {
  :cage(total) = cage.rule else return none
  cells = board.open_among(cage.cells)
  if cells.is_empty() { return none }
  OpenCage { cage, cells, total: total - inked_total(board, cage.cells) }
}

fn inked_total(board: Board, cells: [Cell]) -> Int {
  cells.filter_map(cell => board.entries[cell]).sum(digit => Int(digit))
}

// Each way to give these cells different candidates that make the total.
fn fillings(board: Board, cells: [Cell], total: Int, chosen: [Digit] = []) -> List<List<Digit>> {
  decreases cells.size - chosen.size

  if chosen.size == cells.size {
    return if total == 0 { [chosen.list()] } else { [] }
  }

  choices = board.marks[cells[chosen.size]].list().filter(it => it <= total and not chosen.has(it))
  choices.flat_map(digit => fillings(board, cells, total - digit, chosen + [digit]))
}

fn unused_marks(board: Board, cells: [Cell], ways: [List<Digit>]) -> List<Mark> {
  var marks = List<Mark>()
  for index, cell in cells {
    unused = digits.those(digit => not ways.any(way => way[index] == digit))
    marks.append(marks_among(board, [cell], unused))
  }

  marks
}

fn list_sums(ways: [List<Digit>]) -> Text {
  sums = Set.of(ways.map(way => way.sorted().map(digit => "{digit}").join("+")))
  listed(sums.keys().sorted(), "or")
}
