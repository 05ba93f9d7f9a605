// Looks for answers by trial and error. That's no human technique, so it never decides a verdict.
// It gives suggestions an answer to agree with, and tells the setter why a solve has stalled.
//
// It gives up when its guesses run out, with one exception. Six regions of six cells, called a
// jigsaw here even if they're the boxes, are known to be quick to search to the end by themselves.
import random { Rng }
import /site/src/rules/clue { Clue, lines, solves }
import /site/src/rules/grid { Answer, all_cells }
import /site/src/rules/puzzle { six_regions_in }
import /site/src/solver/board { Board, obeys }
import /site/src/solver/clash { find_clash }
import /site/src/solver/solver { solve }
import ./renaming { counting_row, no_answer_is_alone, one_first_row_is_enough }

pub type Answers = impossible | one(Answer) | at_least_one(Answer) | several(Answer) | unknown

// What the page tells the setter in each case.
pub spec fn Answers.is_true_of(self, clues: [Clue]) -> Bool {
  match self {
    :impossible => every answer: Answer { not solves(answer, clues) }
    :one(found) => solves(found, clues) and every other: Answer {
      if solves(other, clues) { other == found }
    }
    :at_least_one(found) => solves(found, clues)
    :several(found) => solves(found, clues)
      and any other: Answer { solves(other, clues) and other != found }
    :unknown => true
  }
}

// There are six regions of six cells, and they fit no grid even without the other clues.
pub spec fn has_impossible_jigsaw(clues: [Clue]) -> Bool {
  regions = clues.filter(it => it.rule is :region)
  regions.size == 6
    and (every region in regions { region.cells.size == 6 })
    and every answer: Answer { not solves(answer, regions) }
}

// Six regions of six cells, and no other clue.
spec fn is_bare_jigsaw(clues: [Clue]) -> Bool {
  clues.size == 6 and every clue in clues { clue.rule is :region and clue.cells.size == 6 }
}

pub fn Answers.example(self) -> Answer? {
  match self {
    :one(answer) | :at_least_one(answer) | :several(answer) => answer
    :impossible | :unknown => none
  }
}

// One bad guess early on can waste any budget, so several short tries come before the long ones.
// If those fail too, many fresh starts are likelier to find an answer than a still longer try.
const usual_budgets: List<Size> = [100, 100, 200, 200, 400, 800, 4000] + List.filled(15, Size(200))

// `guesses_left` is none if there's no limit.
type Search { rules: List<Clue>, rng: Rng, guesses_left: Size?, found: List<Answer> = [] }
  claim every answer in @found { obeys(answer, @rules) }
  claim if @found.size > 1 { @found[0] != @found[1] }

pub fn find_answers(clues: [Clue], seed: Int, budgets: [Size] = usual_budgets) -> Answers {
  claim result.is_true_of(clues)

  // It never gives up on a bare jigsaw. With other clues it may, unless the jigsaw fits no grid.
  claim if is_bare_jigsaw(clues) { result is :impossible | :several(_) }
  claim if has_impossible_jigsaw(clues) { result is :impossible }

  answers = search_within(clues, seed, budgets)
  if answers is :impossible { return answers }

  // An answer to all the clues fits their jigsaw. If none was found, it's searched by itself.
  jigsaw = six_regions_in(clues) else return answers
  filled = (answers.example() else fill_jigsaw(jigsaw, seed)) else return :impossible

  // That settles nothing about other clues. With none, swapping two digits gives a second answer.
  if clues.size > jigsaw.size { return answers }
  proof no_answer_is_alone(clues, filled)
  :several(filled)
}

// This is false if there aren't six regions of six cells, whether or not a grid fits.
pub fn six_regions_fit_no_grid(clues: [Clue], seed: Int) -> Bool {
  claim result == has_impossible_jigsaw(clues)

  six_regions_in(clues) is some(jigsaw) and fill_jigsaw(jigsaw, seed) is none
}

fn fill_jigsaw(regions: [Clue], seed: Int) -> Answer? {
  proved require is_bare_jigsaw(regions)
  claim match result {
    some(answer) => solves(answer, regions)
    none => every answer: Answer { not solves(answer, regions) }
  }

  if search_to_the_end(regions + counting_row, seed) is some(answer) { return answer }
  prove every other: Answer { not solves(other, regions) } by {
    if solves(other, regions) { one_first_row_is_enough(regions, other) }
  }

  none
}

fn search_within(clues: [Clue], seed: Int, budgets: [Size]) -> Answers {
  claim result.is_true_of(clues)

  start = solve(clues).board
  var search = Search { rules: lines + clues, rng: random.new(seed), guesses_left: 0 }
  for budget in budgets {
    search.guesses_left = budget
    search.explore(start)
    if search.found.size > 1 or not search.is_cut_short() { break }
  }

  prove if search.found.size > 1 {
    solves(search.found[1], clues) and search.found[1] != search.found[0]
  }

  search.conclusion()
}

fn search_to_the_end(clues: [Clue], seed: Int) -> Answer? {
  claim match result {
    some(answer) => solves(answer, clues)
    none => every answer: Answer { not solves(answer, clues) }
  }

  var search = Search { rules: lines + clues, rng: random.new(seed), guesses_left: none }
  search.explore(solve(clues).board)
  search.found.first()
}

fn Search.is_cut_short(self) -> Bool { @guesses_left == 0 }

fn Search.conclusion(self) -> Answers {
  // Once any answer has been found, the clues aren't doubted, and suggestions have one to agree
  // with.
  claim (result.example() is none) == @found.is_empty()

  match @found.size {
    0 => if @is_cut_short() { :unknown } else { :impossible }
    1 => if @is_cut_short() { :at_least_one(@found[0]) } else { :one(@found[0]) }
    else => :several(@found[0])
  }
}

fn Search.explore(edit self, board: Board) {
  claim @rules == old @rules and (@guesses_left is none) == (old @guesses_left is none)
  claim (@guesses_left else 0) <= ((old @guesses_left) else 0)
  claim (old @found).is_prefix_of(@found)

  // Unless it's cut short, it finds every answer that the board allows.
  claim if not @is_cut_short() and @found.size <= 1 {
    every answer: Answer {
      if obeys(answer, @rules) and board.allows(answer) { @found.has(answer) }
    }
  }

  if find_clash(board, @rules) is not none { return }
  cell = board.open_among(all_cells).min_by(it => board.marks[it].count()) else {
    answer = grid.completed(board.entries) else panic("no cell is open")
    if not @found.has(answer) { @found.push(answer) }
    return
  }

  var guesses = board.marks[cell].list()
  @rng.shuffle(edit guesses)
  for tried, digit in guesses {
    invariant if not @is_cut_short() and @found.size <= 1 {
      every answer: Answer {
        if obeys(answer, @rules) and board.allows(answer) and guesses[..tried].has(answer[cell]) {
          @found.has(answer)
        }
      }
    }

    if @is_cut_short() or @found.size > 1 { return }
    if @guesses_left is some(left) { @guesses_left = left - 1 }
    var next = copy board
    next.place(cell, digit, @rules)
    @explore(next)
  }
}
