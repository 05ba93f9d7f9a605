import json { Json }
import ./clue { Clue }
import ./grid { Cell, Entries, all_cells, column_of, row_of, side }
import ./shape { is_well_formed }

// `pins` has the clues that the setter wants the bench to leave alone.
pub type Puzzle {
  pub readonly title: Text = "",
  pub readonly clues: List<Clue> = [],
  pub readonly pins: List<Clue> = [],
}
  claim every clue in @clues { is_well_formed(clue) }
  // allow(slow-guard): It stops at the first overlap, and only 90 clues can fit without one.
  claim every later in 0..@clues.size {
    every earlier in 0..later { not compete(@clues[earlier], @clues[later]) }
  }
  // allow(slow-guard): Only 90 clues can fit.
  claim every pin in @pins { @clues.has(pin) }

pub Puzzle is Json

// Two clues of one kind can't share a cell, since a reader couldn't tell them apart.
pub fn compete(a: Clue, b: Clue) -> Bool {
  a.kind() == b.kind() and a.cells.any(cell => b.cells.has(cell))
}

// The usual regions of a six-by-six sudoku, each two cells high and three wide.
pub const boxes: List<Clue> = List.filled_by(side, box => {
  cells = all_cells.filter(cell => row_of(cell) / 2 * 2 + column_of(cell) / 3 == box)
  Clue { rule: :region, cells }
})

// The regions among these clues, if there are six of six cells. In a puzzle, those cover the grid,
// as the boxes do or as a jigsaw.
pub fn six_regions_in(clues: [Clue]) -> List<Clue>? {
  regions = clues.filter(it => it.rule is :region)
  if regions.size == side and regions.all(it => it.cells.size == side) { regions } else { none }
}

pub fn Puzzle.new(title: Str = "", clues: [Clue] = []) -> Puzzle {
  var puzzle = Puzzle { title }

  // allow(slow-guard): A clue has six cells at most.
  for clue in clues { puzzle.add(clue) }
  puzzle
}

// Returns none if these clues can't all be drawn together.
pub fn Puzzle.checked(title: Str, clues: [Clue]) -> Puzzle? {
  can_be_drawn = clues.all(is_well_formed) and every later in 0..clues.size {
    every earlier in 0..later { not compete(clues[earlier], clues[later]) }
  }

  if can_be_drawn { Puzzle { title, clues } } else { none }
}

// The new clue replaces any that it competes with, and their pins go with them.
fn Puzzle.add(edit self, clue: Clue) {
  require is_well_formed(clue)
  claim @clues.has(clue)
  claim every other in old @clues { compete(other, clue) or @clues.has(other) }
  claim every other in @clues { other == clue or (old @clues).has(other) }
  claim every other: Clue {
    @pins.has(other) == ((old @pins).has(other) and @clues.has(other))
  }

  if @clues.has(clue) { return }
  @pins.retain(other => not compete(other, clue))
  @clues.retain(other => not compete(other, clue))
  @clues.push(clue)
}

pub fn Puzzle.minus(self, clue: Clue) -> Puzzle {
  claim result.title == @title
  claim every other: Clue {
    result.clues.has(other) == (@clues.has(other) and other != clue)
  }

  claim every other: Clue {
    result.pins.has(other) == (@pins.has(other) and other != clue)
  }

  Puzzle {
    title: @title,
    clues: @clues.filter(other => other != clue),
    pins: @pins.filter(other => other != clue),
  }
}

pub fn Puzzle.minus_all(self, gone: [Clue]) -> Puzzle {
  Puzzle {
    title: @title,
    clues: @clues.filter(other => not gone.has(other)),
    pins: @pins.filter(other => not gone.has(other)),
  }
}

pub fn Puzzle.plus(self, clue: Clue) -> Puzzle {
  var puzzle = copy self

  // allow(slow-guard): A clue has six cells at most.
  puzzle.add(clue)
  puzzle
}

pub spec fn Puzzle.is_within(self, other: Puzzle) -> Bool {
  every clue in @clues { other.clues.has(clue) }
}

pub fn Puzzle.titled(self, title: Str) -> Puzzle {
  claim result.title == title and result.clues == @clues and result.pins == @pins

  Puzzle { ..self, title }
}

// The pins are kept in the clues' order, so it doesn't matter which was pinned first.
pub fn Puzzle.with_pin(self, clue: Clue, is_pinned: Bool) -> Puzzle {
  claim result.title == @title and result.clues == @clues
  claim every other in @clues {
    result.pins.has(other) == if other == clue { is_pinned } else { @pins.has(other) }
  }

  Puzzle { ..self, pins: @clues.filter(it => if it == clue { is_pinned } else { @pins.has(it) }) }
}

// Whether only the setter's own hand may remove this clue.
pub fn Puzzle.protects(self, clue: Clue) -> Bool { clue.rule is :region or @pins.has(clue) }

pub fn Puzzle.unpinned(self) -> Puzzle {
  claim result.title == @title and result.clues == @clues and result.pins.is_empty()

  Puzzle { ..self, pins: [] }
}

// Unlike `==`, these three ignore the order of the clues, which only tells how they were arrived
// at.
pub fn have_the_same_clues(a: Puzzle, b: Puzzle) -> Bool { are_the_same(a.clues, b.clues) }

pub fn is_same_puzzle(a: Puzzle, b: Puzzle) -> Bool {
  a.title == b.title and have_the_same_clues(a, b)
}

pub fn is_same_draft(a: Puzzle, b: Puzzle) -> Bool {
  is_same_puzzle(a, b) and are_the_same(a.pins, b.pins)
}

fn are_the_same(a: [Clue], b: [Clue]) -> Bool {
  claim result == every clue: Clue { a.has(clue) == b.has(clue) }

  a.all(it => b.has(it)) and b.all(it => a.has(it))
}

pub fn Puzzle.clues_not_in(self, other: Puzzle) -> List<Clue> {
  @clues.filter(clue => not other.clues.has(clue))
}

pub fn Puzzle.clues_at(self, cell: Cell) -> List<Clue> { @clues.filter(it => it.cells.has(cell)) }

pub fn Puzzle.givens(self) -> Entries {
  var entries = copy grid.blank
  for clue in @clues {
    if clue.rule is :given(digit) { entries[clue.corner()] = digit }
  }

  entries
}
