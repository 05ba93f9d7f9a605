// Hunts for a puzzle that grants a wish. It only proposes, and `Wish.offer` decides.
//
// Helpful clues nearly always make a puzzle too easy. So each attempt picks an answer, and wanders
// among unfinished puzzles that are true of it, until one more clue finishes it at the right level.
import random { Rng }
import /site/src/rules/clue { Clue }
import /site/src/rules/grid { Answer, Cell, all_cells, cell_count }
import /site/src/rules/puzzle { Puzzle, have_the_same_clues }
import /site/src/solver/report { Report }
import /site/src/solver/solver { solve }
import /site/src/solver/technique { Level }
import ./search { find_answers }
import ./spare { finishes }
import ./suggest { is_safe, mark_count, random_clue }
import ./wish { Offer, Wish }

const clues_tried_in_an_attempt = 100
const misses_before_backing_up = 10

// These are short, since the next attempt starts afresh.
const answer_budgets: List<Size> = [100, 100, 200, 400]

// `shown` has the puzzles that were offered before.
pub data Hunt { wish: Wish, shown: List<Puzzle>, seed: Int }

// Takes a fraction of a second, and most often finds nothing. Attempts are numbered from 0.
pub fn Hunt.attempt(self, number: Size) -> Offer? {
  claim if result is some(offer) {
    offer.wish == @wish
      and not have_the_same_clues(offer.puzzle, @wish.puzzle)
      and every earlier in @shown { not have_the_same_clues(offer.puzzle, earlier) }
  }

  var rng = random.stream(@seed, number)
  start = starting_point(edit rng, @wish, number)
  found = without_spares(try wander(edit rng, start, @wish), start, @wish.level)
  if have_the_same_clues(found, @wish.puzzle) { return none }
  if @shown.any(earlier => have_the_same_clues(found, earlier)) { return none }
  @wish.offer(found)
}

// The first attempt keeps all the setter's clues, and each one after it removes one more of those
// that may go, and then it begins again. So an offer tends to keep what it can.
fn starting_point(edit rng: Rng, wish: Wish, number: Size) -> Puzzle {
  loose = wish.loose_clues()
  var start = copy wish.puzzle
  for clue in rng.sample(loose, number % (loose.size + 1)) { start = start.minus(clue) }
  start
}

// Adds clues to `start` until the solver finishes at the wished level, or gives up with none.
fn wander(edit rng: Rng, start: Puzzle, wish: Wish) -> Puzzle? {
  opening = solve(start.clues, wish.level)
  if opening.outcome is not :undecided {
    return if opening.grade()?.level == wish.level { start } else { none }
  }

  answer = try find_answers(start.clues, rng.below(1_000_000), budgets: answer_budgets).example()
  var puzzle = copy start, report = copy opening, misses = 0
  for _ in 0..clues_tried_in_an_attempt {
    if misses == misses_before_backing_up {
      puzzle = puzzle.minus(try rng.choice(puzzle.clues_not_in(start)))
      report = solve(puzzle.clues, wish.level)
      misses = 0
    }

    misses += 1
    kind = try rng.choice(wish.addable_kinds())
    cell = try rng.choice(report.board.open_among(all_cells))
    clue = if kind is :chain {
      chain_through(edit rng, cell, puzzle, answer)
    } else {
      random_clue(edit rng, kind, cell, answer)
    }

    if not is_safe(clue, puzzle, answer) { continue }
    next = puzzle.plus(clue)
    after = solve(next.clues, wish.level)
    if after.grade()?.level == wish.level { return next }
    if is_promising(after, report, opening, wish.level) {
      (puzzle, report, misses) = (next, after, 0)
    }
  }

  none
}

// Short chains say too little to finish a puzzle by themselves. So this one grows at both ends, by
// the smallest steps that it can.
fn chain_through(edit rng: Rng, cell: Cell, puzzle: Puzzle, answer: Answer) -> Clue {
  var free = all_cells.filter(it => not puzzle.clues_at(it).any(clue => clue.rule is :chain))
  rng.shuffle(edit free)
  var cells: List<Cell> = [cell]
  for direction in [-1, 1] {
    cells.reverse()
    loop {
      end = cells[cells.size - 1]
      next = free
          .filter(it => grid.share_an_edge(end, it) and (answer[it] - answer[end]) * direction > 0)
          .min_by(it => answer[it] * direction)
        else break
      cells.push(next)
    }
  }

  Clue { rule: :chain, cells }
}

// A clue is worth keeping if it gets the solver further, and doesn't spoil a use of the level.
// Until there is such a use, a quarter of the doubt has to be left, or nothing hard could arise.
fn is_promising(after: Report, before: Report, opening: Report, level: Level) -> Bool {
  if after.outcome is not :undecided or doubt(after) >= doubt(before) { return false }
  uses_level(after, level) or (not uses_level(before, level) and doubt(after) >= doubt(opening) / 4)
}

// How many candidates are still to be ruled out.
fn doubt(report: Report) -> Int { mark_count(report.board) - cell_count }

fn uses_level(report: Report, level: Level) -> Bool {
  report.steps.any(step => step.technique.level == level)
}

// Unlike Trim, this only removes clues that the hunt added.
fn without_spares(found: Puzzle, start: Puzzle, level: Level) -> Puzzle {
  var lean = copy found
  for clue in found.clues_not_in(start) {
    if finishes(lean.minus(clue), level) { lean = lean.minus(clue) }
  }

  lean
}
