// Suggests a next clue, by trying out a sample of the clues that are true of one answer.
import random { Rng }
import /site/src/rules/clue { Clue, Kind, Rule, Total, solves }
import /site/src/rules/grid { Answer, Cell, all_cells, side }
import /site/src/rules/puzzle { Puzzle, compete }
import /site/src/rules/shape { is_well_formed }
import /site/src/solver/board { Board }
import /site/src/solver/report { Report }
import /site/src/solver/solver { solve }
import /site/src/solver/technique { Level, Technique }
import ./style { Style, any_style }

const tries_for_each_kind = 18

// How much further the solver gets with the clue. It has a grade if the solver then finishes.
pub data Suggestion { clue: Clue, cells_gained: Int, marks_cleared: Int, grade: Technique? }

// Its figures are what the solver really does with the clue, at this skill.
pub spec fn Suggestion.is_true_of(self, puzzle: Puzzle, skill: Level) -> Bool {
  @measures(solve(puzzle.clues, skill).board, solve(puzzle.plus(@clue).clues, skill))
}

spec fn Suggestion.measures(self, before: Board, after: Report) -> Bool {
  @cells_gained == after.board.decided_count() - before.decided_count()
    and @marks_cleared == mark_count(before) - mark_count(after.board)
    and @grade == after.grade()
}

pub spec fn Suggestion.does_no_harm(self, puzzle: Puzzle, answer: Answer) -> Bool {
  if puzzle.plus(@clue) returns after { puzzle.is_within(after) and solves(answer, after.clues) }
}

// The best clue that was found of each kind in the style, with the most helpful first.
pub fn find_suggestions(
  puzzle: Puzzle,
  skill: Level,
  answer: Answer,
  seed: Int,
  style: Style = any_style,
) -> List<Suggestion> {
  claim every suggestion in result { style.kinds.has(suggestion.clue.kind()) }
  claim every suggestion in result {
    is_safe(suggestion.clue, puzzle, answer) and suggestion.is_helpful()
  }

  claim every suggestion in result { suggestion.is_true_of(puzzle, skill) }
  claim every suggestion in result {
    if solves(answer, puzzle.clues) { suggestion.does_no_harm(puzzle, answer) }
  }

  before = solve(puzzle.clues, skill).board
  open = before.open_among(all_cells)
  var rng = random.new(seed), suggestions = List<Suggestion>()
  for kind in Kind.all {
    invariant every suggestion in suggestions {
      style.kinds.has(suggestion.clue.kind())
        and is_safe(suggestion.clue, puzzle, answer)
        and suggestion.is_helpful()
    }

    if not style.kinds.has(kind) { continue }
    clues = sample(edit rng, kind, open, answer).filter(clue => is_safe(clue, puzzle, answer))
    if best_of(clues, puzzle, skill, before) is some(best) { suggestions.push(best) }
  }

  suggestions.sort_by(rank)
  prove every suggestion in suggestions {
    if solves(answer, puzzle.clues) { suggestion.does_no_harm(puzzle, answer) }
  } by {
    suggestions_do_no_harm(suggestion.clue, puzzle, answer)
  }

  suggestions
}

fn best_of(clues: [Clue], puzzle: Puzzle, skill: Level, before: Board) -> Suggestion? {
  claim if result is some(best) { clues.has(best.clue) and best.is_helpful() }
  claim if result is some(best) {
    best.measures(before, solve(puzzle.plus(best.clue).clues, skill))
  }

  var helpful = List<Suggestion>()
  for clue in clues.first_items(tries_for_each_kind) {
    suggestion = try_out(clue, puzzle, skill, before)
    if suggestion.is_helpful() { helpful.push(suggestion) }
  }

  helpful.min_by(rank)
}

pub fn is_safe(clue: Clue, puzzle: Puzzle, answer: Answer) -> Bool {
  is_well_formed(clue)
    and clue.holds_in(answer)
    and not puzzle.clues.any(other => compete(other, clue))
}

// Taking a suggestion never costs the setter a clue, or leaves the puzzle with no answer.
pub proof fn suggestions_do_no_harm(clue: Clue, puzzle: Puzzle, answer: Answer) {
  require solves(answer, puzzle.clues) and is_safe(clue, puzzle, answer)
  claim if puzzle.plus(clue) returns after {
    solves(answer, after.clues) and every other in puzzle.clues { after.clues.has(other) }
  }
}

fn try_out(clue: Clue, puzzle: Puzzle, skill: Level, before: Board) -> Suggestion {
  claim result.clue == clue
  claim result.measures(before, solve(puzzle.plus(clue).clues, skill))

  after = solve(puzzle.plus(clue).clues, skill)
  Suggestion {
    clue,
    cells_gained: after.board.decided_count() - before.decided_count(),
    marks_cleared: mark_count(before) - mark_count(after.board),
    grade: after.grade(),
  }
}

pub fn mark_count(board: Board) -> Int { board.marks.sum(marks => marks.count()) }

fn Suggestion.is_helpful(self) -> Bool { @cells_gained > 0 or @marks_cleared > 0 }

// The lowest rank is the best. Of two clues that finish the puzzle, that's the one that leaves more
// for the friend to work out.
fn rank(suggestion: Suggestion) -> (Int, Int, Int) {
  (
    -suggestion.cells_gained,
    -suggestion.marks_cleared,
    suggestion.grade.map(grade => -Int(grade)) else 0,
  )
}

// A clue of this kind through each of these cells, in a random order and with no duplicates.
fn sample(edit rng: Rng, kind: Kind, starts: [Cell], answer: Answer) -> List<Clue> {
  claim every clue in result { clue.kind() == kind }

  var clues = List<Clue>()
  for start in rng.sample(starts, starts.size) {
    clue = random_clue(edit rng, kind, start, answer)
    if not clues.has(clue) { clues.push(clue) }
  }

  clues
}

// It's true of the answer, but may be too small to draw.
pub fn random_clue(edit rng: Rng, kind: Kind, start: Cell, answer: Answer) -> Clue {
  claim result.kind() == kind

  size = match kind {
    :given => 1
    :region => side
    :cage => rng.between(2, 4)
    :chain => rng.between(3, 4)
  }

  clue_on(kind, grow(edit rng, kind, start, size, answer), answer)
}

// It stops short of `size` if it's boxed in.
fn grow(edit rng: Rng, kind: Kind, start: Cell, size: Int, answer: Answer) -> List<Cell> {
  var cells: List<Cell> = [start]
  while cells.size < size {
    next = rng.choice(all_cells.filter(cell => can_follow(kind, cells, cell, answer))) else break
    cells.push(next)
  }

  if kind is :chain { cells } else { cells.sorted() }
}

// Suggested chains keep off the diagonals, so that they never cross another.
fn can_follow(kind: Kind, cells: [Cell], next: Cell, answer: Answer) -> Bool {
  last = cells[cells.size - 1]
  if kind is :chain {
    return grid.share_an_edge(last, next) and answer[next] > answer[last]
  }

  cells.any(it => grid.share_an_edge(it, next)) and cells.all(it => answer[it] != answer[next])
}

fn clue_on(kind: Kind, cells: [Cell], answer: Answer) -> Clue {
  rule: Rule = match kind {
    :given => :given(answer[cells[0]])
    :region => :region
    :cage => :cage(Total(cells.sum(cell => Int(answer[cell]))))
    :chain => :chain
  }

  Clue { rule, cells }
}
