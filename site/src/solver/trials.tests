// Random puzzles for tests. Each is built from an answer, so its clues can't contradict each other.
// Nothing here uses the solver or the search, so a change to those leaves the puzzles as they were.
import random { Rng }
import /site/src/rules/clue { Clue, Kind, Rule, Total, lines, solves }
import /site/src/rules/grid { Answer, Cell, all_cells, all_digits, cell_count, side }
import /site/src/rules/puzzle { Puzzle, boxes }
import /site/src/rules/shape

// The regions that a puzzle starts from.
pub type Frame = bare | boxed | jigsaw

pub fn random_start(edit rng: Rng, frame: Frame) -> (Puzzle, Answer) {
  loop {
    regions: List<Clue> = match frame {
      :bare => []
      :boxed => boxes
      :jigsaw => random_jigsaw(edit rng)
    }

    if try_to_fill(edit rng, regions) is some(answer) { return (Puzzle(clues: regions), answer) }
  }
}

// Six regions that cover the grid, made by trading cells between the boxes. They may have no
// answer.
pub fn random_jigsaw(edit rng: Rng) -> List<Clue> {
  var pieces = boxes.map(box => box.cells)
  for _ in 0..600 {
    (a, b) = (rng.below(side), rng.below(side))
    if a == b { continue }
    (i, j) = (rng.below(side), rng.below(side))
    var first = copy pieces[a], second = copy pieces[b]
    (first[i], second[j]) = (pieces[b][j], pieces[a][i])
    if shape.suits(:region, first) and shape.suits(:region, second) {
      (pieces[a], pieces[b]) = (first, second)
    }
  }

  pieces.map(cells => Clue { rule: :region, cells: cells.sorted() })
}

pub fn random_answer(edit rng: Rng, regions: [Clue]) -> Answer {
  try_to_fill(edit rng, regions) else panic("these regions have no answer")
}

pub fn try_to_fill(edit rng: Rng, regions: [Clue]) -> Answer? {
  rules = lines + regions
  rivals = all_cells.map(cell => {
    rules.filter(rule => rule.cells.has(cell)).flat_map(rule => rule.cells.filter(it => it < cell))
  })

  // Renaming the digits turns any first row into any other, so there's no need to try a second.
  var answer: Answer = [1; cell_count]
  for cell, digit in rng.sample(all_digits, side) { answer[cell] = digit }
  if fill_from(side, edit answer, rivals, edit rng) { answer } else { none }
}

// `rivals` has, for each cell, the earlier ones that it can't repeat.
fn fill_from(cell: Int, edit answer: Answer, rivals: [List<Cell>], edit rng: Rng) -> Bool {
  if cell == cell_count { return true }
  var free = all_digits.filter(digit => rivals[cell].all(it => answer[it] != digit))
  rng.shuffle(edit free)
  for digit in free {
    answer[cell] = digit
    if fill_from(cell + 1, edit answer, rivals, edit rng) { return true }
  }

  false
}

pub fn random_clue(edit rng: Rng, answer: Answer) -> Clue {
  loop {
    kind =
      rng.choice([Kind.given, :region, :cage, :cage, :cage, :chain]) else panic("it's not empty")
    size = if kind is :given { 1 } else { rng.between(2, side) }

    // A long chain takes many tries to find, and some answers have none.
    for _ in 0..100 {
      if try_to_draw(edit rng, kind, size, answer) is some(drawn) { return drawn }
    }
  }
}

fn try_to_draw(edit rng: Rng, kind: Kind, size: Int, answer: Answer) -> Clue? {
  var cells: List<Cell> = [Cell(rng.below(cell_count))]
  while cells.size < size {
    (last, highest) = (cells[cells.size - 1], side - size + cells.size + 1)
    next = all_cells.filter(cell => if kind is :chain {
      grid.touch(last, cell) and answer[last] < answer[cell] <= highest
    } else {
      cells.any(it => grid.share_an_edge(it, cell)) and cells.all(it => answer[it] != answer[cell])
    })

    cells.push(try rng.choice(next))
  }

  rule: Rule = match kind {
    :given => :given(answer[cells[0]])
    :region => :region
    :cage => :cage(Total(cells.sum(cell => Int(answer[cell]))))
    :chain => :chain
  }

  Clue { rule, cells }
}

// Adds a clue that's true of the answer, and that replaces none of the starting regions.
pub fn with_another_clue(edit rng: Rng, growing: Puzzle, start: Puzzle, answer: Answer) -> Puzzle {
  loop {
    next = growing.plus(random_clue(edit rng, answer))
    if start.clues.all(region => next.clues.has(region)) { return next }
  }
}

// Adds clues until `is_enough` says to stop. Successive seeds take the frames in turn.
pub fn random_puzzle(seed: Int, is_enough: fn(Puzzle) -> Bool) -> (Puzzle, Answer) {
  var rng = random.new(seed)
  (start, answer) = random_start(edit rng, Frame.all[seed.floor_mod(Frame.all.size)])
  var growing = copy start
  while not is_enough(growing) {
    growing = with_another_clue(edit rng, growing, start, answer)
  }

  (growing, answer)
}

// The boxes and a few small cages, which is how a setter often begins.
pub fn random_caged_start(seed: Int) -> Puzzle {
  var rng = random.new(seed)
  (start, answer) = random_start(edit rng, :boxed)
  var growing = copy start
  for _ in 0..rng.between(2, 8) {
    drawn = try_to_draw(edit rng, :cage, rng.between(2, 4), answer) else continue
    growing = growing.plus(drawn)
  }

  growing
}

test "the random puzzles have many grids, whole jigsaws, and clues of every kind and size" {
  built = List.filled_by(40, seed => random_puzzle(seed, it => it.clues.size >= 12))
  expect built.all(((drawn, answer)) => solves(answer, drawn.clues))

  // Naming each digit by its place in the first row makes renamed grids equal.
  grids = Set.of(built.map(((_, answer)) => answer.map(digit => answer.find(digit))))
  expect grids.size == built.size

  jigsaws = built.count(((drawn, _)) => {
    drawn.clues.count(it => it.rule is :region and it.cells.size == side and not boxes.has(it))
      == side
  })

  expect jigsaws >= 5

  clues = built.flat_map(((drawn, _)) => drawn.clues)
  for kind in [Kind.region, :cage, :chain] {
    for size in 2..=side {
      expect clues.any(it => it.kind() == kind and it.cells.size == size)
    }
  }
}
