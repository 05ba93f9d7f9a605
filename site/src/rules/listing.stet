// How a puzzle's clues are gathered into the items of the setter's list of clues.
import ./clue { Clue, Kind }
import ./grid { Cell, column_of, row_of }
import ./puzzle { Puzzle, compete, six_regions_in }

// Six regions of six cells cover the grid, and a setter thinks of them as one thing.
pub type ListItem = single(Clue) | six_regions(List<Clue>)

pub fn list_items(puzzle: Puzzle) -> List<ListItem> {
  // Every clue belongs to exactly one item, and no item has a clue from elsewhere.
  claim every clue in puzzle.clues { result.count(item => item.clues().has(clue)) == 1 }
  claim every item in result {
    every clue in item.clues() { puzzle.clues.has(clue) }
  }

  // The regions are one item just when there are six of six cells. No other clues ever are.
  spec own_regions = puzzle.clues.filter(it => it.rule is :region)
  spec is_full_set = own_regions.size == 6 and every it in own_regions { it.cells.size == 6 }
  claim result.has(:six_regions(own_regions)) == is_full_set
  claim every item in result { item is :single(_) or item == :six_regions(own_regions) }

  prove every at, clue in puzzle.clues { puzzle.clues.count(it => it == clue) == 1 } by {
    comes_once(puzzle, at)
  }

  regions = six_regions_in(puzzle.clues) else return puzzle.clues.map(it => ListItem.single(it))
  others = puzzle.clues.filter(it => it.rule is not :region)
  singles = others.map(it => ListItem.single(it))
  prove every clue in puzzle.clues {
    singles.count(item => item.clues().has(clue)) == others.count(it => it == clue)
  }

  singles + [ListItem.six_regions(regions)]
}

// A second copy of a clue would compete with the first.
proof fn comes_once(puzzle: Puzzle, at: Int) {
  require 0 <= at < puzzle.clues.size
  claim puzzle.clues.count(it => it == puzzle.clues[at]) == 1

  clue = puzzle.clues[at]
  prove compete(clue, clue)
}

pub fn ListItem.clues(self) -> List<Clue> {
  match self {
    :single(clue) => [clue]
    :six_regions(regions) => regions
  }
}

pub fn ListItem.removed_from(self, puzzle: Puzzle) -> Puzzle {
  // It takes the item's clues, and nothing else.
  claim result.title == puzzle.title
  claim every clue: Clue {
    result.clues.has(clue) == (puzzle.clues.has(clue) and not @clues().has(clue))
  }

  claim every clue: Clue {
    result.pins.has(clue) == (puzzle.pins.has(clue) and not @clues().has(clue))
  }

  match self {
    :single(clue) => puzzle.minus(clue)
    :six_regions(regions) => puzzle.minus_all(regions)
  }
}

pub fn ListItem.kind(self) -> Kind {
  if self is :single(clue) { clue.kind() } else { :region }
}

// The first of its cells in reading order.
pub fn ListItem.corner(self) -> Cell {
  if self is :single(clue) { clue.corner() } else { 0 }
}

// What to call the item in the middle of a sentence.
pub fn ListItem.name(self) -> Text {
  match self {
    :single(clue) => clue.name()
    :six_regions(regions) => "the {pattern_name(regions)}"
  }
}

// What to call six regions of six cells.
pub fn pattern_name(regions: [Clue]) -> Str {
  are_boxes = regions.all(it => extent(it) == (2, 3)) or regions.all(it => extent(it) == (3, 2))
  if are_boxes { "sudoku boxes" } else { "jigsaw" }
}

// How many rows and columns a clue reaches into.
fn extent(clue: Clue) -> (Int, Int) {
  (Set.of(clue.cells.map(row_of)).size, Set.of(clue.cells.map(column_of)).size)
}
