// The classic sudoku techniques, which only need digits not to repeat.
import /site/src/rules/clue { Clue, lines }
import /site/src/rules/digits { Digits, every_digit, no_digits, only }
import /site/src/rules/grid { Cell, Digit, all_cells, all_digits, cell_name, side }
import /site/src/rules/wording { capitalized, list_cells, list_digits }
import ./board { Board }
import ./deduction { Deduction, marks_among }
import ./layout { Layout }
import ./sums

pub fn pointing_digits(board: Board, layout: Layout) -> List<Deduction> {
  layout.rules.flat_map(rule => {
    needed = if rule.cells.size == side { every_digit } else { sums.needed_digits(board, rule) }
    needed.list().filter_map(digit => {
      places = board.places_for(digit, rule.cells)
      if places.size < 2 { return none }
      marks = marks_among(board, layout.seen_by_all(places), only(digit))
      reason = "{capitalized(rule.name())} needs a {digit}, "
        + "which can only go at {list_cells(places, conjunction: "or")}."
      Deduction { effect: :strike(marks), cited: rule.cells, reason }
    })
  })
}

pub fn naked_sets(board: Board, layout: Layout, size: Int) -> List<Deduction> {
  layout.rules.flat_map(rule => {
    narrow = board.open_among(rule.cells).filter(cell => board.marks[cell].count() <= size)
    subsets(narrow, size).filter_map(cells => {
      var taken = no_digits
      for cell in cells { taken = taken.union(board.marks[cell]) }
      if taken.count() != size { return none }
      marks = marks_among(board, layout.seen_by_all(cells), taken)
      reason = "In {rule.name()}, the cells {list_cells(cells)} "
        + "must hold {list_digits(taken.list())} between them."
      Deduction { effect: :strike(marks), cited: cells, reason }
    })
  })
}

pub fn hidden_pairs(board: Board, layout: Layout) -> List<Deduction> {
  layout.houses.flat_map(house => {
    scarce = all_digits.filter(digit => board.places_for(digit, house.cells).size == 2)
    subsets(scarce, 2).filter_map(pair => {
      places = board.places_for(pair[0], house.cells)
      if places != board.places_for(pair[1], house.cells) { return none }
      marks = marks_among(board, places, digits.those(digit => not pair.has(digit)))
      reason = "In {house.name()}, {list_digits(pair)} can only go at {list_cells(places)}."
      Deduction { effect: :strike(marks), cited: house.cells, reason }
    })
  })
}

pub fn x_wings(board: Board) -> List<Deduction> {
  (rows, columns) = (lines[..side], lines[side..])
  all_digits.flat_map(digit => {
    x_wings_along(board, digit, rows, columns) + x_wings_along(board, digit, columns, rows)
  })
}

fn x_wings_along(board: Board, digit: Digit, along: [Clue], across: [Clue]) -> List<Deduction> {
  scarce = along.filter(line => board.places_for(digit, line.cells).size == 2)
  subsets(scarce, 2).filter_map(pair => {
    cited = pair[0].cells + pair[1].cells
    corners = board.places_for(digit, cited)
    [first, second] = across.filter(line => corners.any(it => line.cells.has(it))) else return none
    others = (first.cells + second.cells).filter(cell => not corners.has(cell))
    reason = "The {digit}s of {pair[0].name()} and {pair[1].name()} "
      + "take up {first.name()} and {second.name()}."
    Deduction { effect: :strike(marks_among(board, others, only(digit))), cited, reason }
  })
}

pub fn y_wings(board: Board, layout: Layout) -> List<Deduction> {
  two_way = all_cells.filter(cell => board.marks[cell].count() == 2)
  two_way.flat_map(pivot => {
    choices = board.marks[pivot]
    wings = two_way.filter(wing => {
      layout.sees(pivot, wing) and board.marks[wing].shared_with(choices).count() == 1
    })

    subsets(wings, 2).filter_map(pair => {
      [digit] = board.marks[pair[0]].shared_with(board.marks[pair[1]]).list() else return none
      if choices.has(digit) { return none }
      marks = marks_among(board, layout.seen_by_all(pair), only(digit))
      reason = "Whether {cell_name(pivot)} is {list_digits(choices.list(), conjunction: "or")}, "
        + "it makes {list_cells(pair, conjunction: "or")} a {digit}."
      Deduction { effect: :strike(marks), cited: pair + [pivot], reason }
    })
  })
}

// Each way to choose this many of the items, keeping their order.
fn subsets<T: Copy + Owned>(items: [T], size: Int) -> List<List<T>> {
  if size == 0 { return [[]] }
  var found = List<List<T>>()
  for last in size - 1..items.size {
    for subset in take subsets(items[..last], size - 1) { found.push(subset + [items[last]]) }
  }

  found
}
