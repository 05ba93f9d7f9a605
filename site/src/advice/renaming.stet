// Regions don't care what the digits are called, so swapping two digits throughout one answer gives
// another. A search of regions alone therefore needs to try just one first row, out of 720.
import /site/src/rules/clue { Clue, lines, solves }
import /site/src/rules/grid { Answer, Cell, Digit, cell_count, side }

// The givens 1 to 6, in order along the first row.
pub const counting_row: List<Clue> =
  List.filled_by(side, cell => Clue { rule: :given(Digit(cell + 1)), cells: [Cell(cell)] })

pub proof fn one_first_row_is_enough(clues: [Clue], answer: Answer) {
  require clues.all(it => it.rule is :region) and solves(answer, clues)
  claim any other: Answer { solves(other, clues) and solves(other, counting_row) }

  counts_up(clues, answer, side)
}

pub proof fn no_answer_is_alone(clues: [Clue], answer: Answer) {
  require clues.all(it => it.rule is :region) and solves(answer, clues)
  claim any other: Answer { solves(other, clues) and other != answer }

  swapping_keeps_an_answer(clues, answer, answer[0], answer[0] % side + 1)
}

// Only the proofs call this.
fn swapped(answer: Answer, a: Digit, b: Digit) -> Answer {
  var other = copy answer
  for cell in 0..cell_count {
    other[cell] = if answer[cell] == a { b } else if answer[cell] == b { a } else { answer[cell] }
  }

  other
}

proof fn swapping_keeps_an_answer(clues: [Clue], answer: Answer, a: Digit, b: Digit) {
  require clues.all(it => it.rule is :region) and solves(answer, clues)
  claim solves(swapped(answer, a, b), clues)

  other = swapped(answer, a, b)
  prove every region: Clue {
    if region.rule is :region and region.holds_in(answer) { region.holds_in(other) }
  }
}

// The answer with its digits swapped until this many cells count up from 1.
spec fn renamed(answer: Answer, count: Int) -> Answer {
  require 0 <= count <= side

  if count == 0 { return answer }
  before = renamed(answer, count - 1)
  swapped(before, before[count - 1], count)
}

proof fn counts_up(clues: [Clue], answer: Answer, count: Int) {
  require clues.all(it => it.rule is :region) and solves(answer, clues) and 0 <= count <= side
  claim solves(renamed(answer, count), clues)
  claim every cell in 0..count { renamed(answer, count)[cell] == cell + 1 }

  if count == 0 { return }
  counts_up(clues, answer, count - 1)
  before = renamed(answer, count - 1)
  swapping_keeps_an_answer(clues, before, before[count - 1], count)

  // The first row has no repeats, so this swap leaves the earlier cells alone.
  prove lines[0].holds_in(before)
}
