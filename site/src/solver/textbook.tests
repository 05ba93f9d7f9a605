// A slow, plain definition of each technique, to compare the real ones with. It deliberately shares
// none of their helpers.
import /site/src/rules/clue { Clue }
import /site/src/rules/grid { Cell, Digit, all_cells, all_digits, column_of, row_of, side }
import ./board { Board }
import ./deduction { Mark }
import ./technique { Technique }

// The rules include the rows and columns, and the board has to allow an answer.
pub data Position { board: Board, rules: List<Clue> }

// The candidates that the technique would place or strike, in reading order.
pub fn Position.marks_for(self, technique: Technique) -> List<Mark> {
  @open(all_cells).flat_map(cell => {
    @candidates(cell)
      .filter(it => @is_settled_by(technique, cell, it))
      .map(digit => Mark { cell, digit })
  })
}

fn Position.is_settled_by(self, technique: Technique, cell: Cell, digit: Digit) -> Bool {
  own = @rules.filter(rule => rule.cells.has(cell))
  match technique {
    :naked_single => @candidates(cell) == [digit]
    :hidden_single => own.any(it => is_house(it) and @places(digit, it.cells) == [cell])
    :cage_remainder => own.any(
      it => it.rule is :cage(_) and @open(it.cells) == [cell] and not @can_hold(it, cell, digit)
    )
    :chain_squeeze => own.any(it => it.rule is :chain and not @can_hold(it, cell, digit))
    :cage_combinations => own.any(it => it.rule is :cage(_) and not @can_hold(it, cell, digit))
    :pointing_digit => @rules.any(it => @points_at(it, cell, digit))
    :naked_pair => @rules.any(it => @has_naked_set(it, 2, cell, digit))
    :hidden_pair => own.any(it => is_house(it) and @has_hidden_pair(it, cell, digit))
    :rule_of_21 => @rules.any(
      it => is_house(it)
        and (@spoils_leftovers(it, cell, digit) or @spoils_overhang(it, cell, digit))
    )
    :naked_triple => @rules.any(it => @has_naked_set(it, 3, cell, digit))
    :x_wing =>
      @has_x_wing(cell, digit, row_of, column_of) or @has_x_wing(cell, digit, column_of, row_of)
    :y_wing => @has_y_wing(cell, digit)
  }
}

fn Position.points_at(self, rule: Clue, cell: Cell, digit: Digit) -> Bool {
  places = @places(digit, rule.cells)
  if places.size < 2 or not places.all(it => @sees(it, cell)) { return false }
  if is_house(rule) { return true }
  rule.rule is :cage(total) and @ways(rule.cells).all(way => sum_of(way) != total or way.has(digit))
}

fn Position.has_naked_set(self, rule: Clue, size: Int, cell: Cell, digit: Digit) -> Bool {
  var sets: List<List<Cell>> = [[]]
  for member in @open(rule.cells).filter(it => @candidates(it).size <= size and @sees(it, cell)) {
    sets.append(sets.map(set => set + [member]))
  }

  sets.any(set => {
    held = Set.of(set.flat_map(it => @candidates(it)))
    set.size == size and held.size == size and held.has(digit)
  })
}

fn Position.has_hidden_pair(self, house: Clue, cell: Cell, digit: Digit) -> Bool {
  others = @candidates(cell).filter(it => it != digit).map(it => @places(it, house.cells))
  others.any(places => places.size == 2 and others.count(it => it == places) == 2)
}

fn Position.spoils_leftovers(self, house: Clue, cell: Cell, digit: Digit) -> Bool {
  inside = @cages_meeting(house).filter(cage => @open(cage.cells).all(it => house.cells.has(it)))
  rest = @open(house.cells).filter(it => not inside.any(cage => cage.cells.has(it)))
  index = rest.find(cell) else return false
  if inside.is_empty() or rest.size > 3 { return false }
  total = @owed(house) - inside.sum(cage => @owed(cage))
  not @ways(rest).any(way => way[index] == digit and sum_of(way) == total)
}

fn Position.spoils_overhang(self, house: Clue, cell: Cell, digit: Digit) -> Bool {
  cages = @cages_meeting(house)
  cages.flat_map(cage => @open(cage.cells)).sorted() == (@open(house.cells) + [cell]).sorted()
    and @owed(house) + digit != cages.sum(cage => @owed(cage))
}

// Two other lines keep the digit to the same two places along them, and the cell is at one of
// those.
fn Position.has_x_wing(
  self,
  cell: Cell,
  digit: Digit,
  line_of: fn(Cell) -> Int,
  place_of: fn(Cell) -> Int,
) -> Bool {
  elsewhere = @places(digit, all_cells).filter(it => line_of(it) != line_of(cell))
  by_line = List.filled_by(side, line => elsewhere.filter(it => line_of(it) == line).map(place_of))
  by_line.any(
    places => places.size == 2
      and places.has(place_of(cell))
      and by_line.count(it => it == places) == 2
  )
}

fn Position.has_y_wing(self, cell: Cell, digit: Digit) -> Bool {
  wings = @places(digit, all_cells).filter(it => @candidates(it).size == 2 and @sees(it, cell))
  wings.any(a => wings.any(b => {
    others = (@candidates(a) + @candidates(b)).filter(it => it != digit)
    all_cells.any(pivot => @candidates(pivot) == others and @sees(pivot, a) and @sees(pivot, b))
  }))
}

// Whether a cage or a chain can be filled with the digit in this cell.
fn Position.can_hold(self, rule: Clue, cell: Cell, digit: Digit) -> Bool {
  index = rule.cells.find(cell) else panic("the cell is one of the rule's")
  @ways(rule.cells).any(way => {
    way[index] == digit
      and if rule.rule is :cage(total) { sum_of(way) == total } else { way == way.sorted() }
  })
}

// Every way to give these cells different candidates.
fn Position.ways(self, cells: [Cell]) -> List<List<Digit>> {
  var ways: List<List<Digit>> = [[]]
  for cell in cells {
    choices = @candidates(cell)
    ways = ways.flat_map(way => choices.filter(it => not way.has(it)).map(it => way + [it]))
  }

  ways
}

// What the open cells of a cage or a house have to add up to.
fn Position.owed(self, rule: Clue) -> Int {
  (rule.number() else 21) - sum_of(rule.cells.filter_map(it => @board.entries[it]))
}

fn Position.cages_meeting(self, house: Clue) -> List<Clue> {
  @rules.filter(cage => cage.rule is :cage(_) and @open(cage.cells).any(it => house.cells.has(it)))
}

fn Position.sees(self, a: Cell, b: Cell) -> Bool {
  a != b and @rules.any(rule => rule.cells.has(a) and rule.cells.has(b))
}

fn Position.places(self, digit: Digit, cells: [Cell]) -> List<Cell> {
  cells.filter(it => @board.marks[it].has(digit))
}

fn Position.open(self, cells: [Cell]) -> List<Cell> {
  cells.filter(it => @board.entries[it] is none)
}

fn Position.candidates(self, cell: Cell) -> List<Digit> { @board.marks[cell].list() }
fn is_house(rule: Clue) -> Bool { rule.cells.size == side }
fn sum_of(digits: [Digit]) -> Int { digits.sum(digit => Int(digit)) }
