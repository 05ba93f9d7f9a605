// Random puzzles for tests. Each is built from an answer, so its clues can't contradict each other.
import random { Rng }
import /site/src/rules/clue { Clue, Kind, Total }
import /site/src/rules/grid { Answer, Cell, all_cells, all_digits, cell_count }
import /site/src/rules/notation
import /site/src/rules/puzzle { Puzzle, boxes }
import /site/src/rules/shape

const patterns: List<Text> = [
  "123456 456123 231564 564231 312645 645312",
  "123456 456132 214365 365214 541623 632541",
]

pub fn random_answer(edit rng: Rng) -> Answer {
  var answer = notation.answer(patterns[rng.below(patterns.size)]), renamed = copy all_digits
  rng.shuffle(edit renamed)
  for edit digit in answer { digit = renamed[digit - 1] }
  answer
}

pub fn random_clue(edit rng: Rng, answer: Answer) -> Clue {
  loop {
    kind =
      rng.choice([Kind.given, :region, :cage, :cage, :cage, :chain]) else panic("it's not empty")
    size = if kind is :given {
      1
    } else {
      rng.between(2, if kind is :region { 6 } else { 4 })
    }

    var cells: List<Cell> = [Cell(rng.below(cell_count))]
    for _ in 1..size {
      if rng.choice(all_cells.filter(it => shape.suits(kind, cells + [it]))) is some(next) {
        cells.push(next)
      }
    }

    rule: clue.Rule = match kind {
      :given => :given(answer[cells[0]])
      :region => :region
      :cage => :cage(Total.of(cells.sum(cell => Int(answer[cell]))) else continue)
      :chain => :chain
    }

    drawn = Clue { rule, cells }
    if drawn.holds_in(answer) { return drawn }
  }
}

// Adds clues until `is_enough` says to stop.
pub fn random_puzzle(seed: Int, is_enough: fn(Puzzle) -> Bool) -> (Puzzle, Answer) {
  var rng = random.new(seed)
  answer = random_answer(edit rng)
  var growing = if rng.chance(0.7) { Puzzle(clues: boxes) } else { Puzzle() }
  while not is_enough(growing) { growing = growing.plus(random_clue(edit rng, answer)) }
  (growing, answer)
}
