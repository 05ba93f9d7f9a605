// What the setter asks of "Finish it for me", and which puzzles may be offered in reply.
import /site/src/rules/clue { Clue, Kind, solves }
import /site/src/rules/grid { Answer }
import /site/src/rules/puzzle { Puzzle }
import /site/src/solver/solver { solve }
import /site/src/solver/technique { Level, Technique }
import ./search { find_answers, has_impossible_jigsaw, six_regions_fit_no_grid }
import ./spare { finishes }
import ./style { Style }

// `may_remove` is the setter's leave to remove unpinned clues.
pub data Wish { puzzle: Puzzle, level: Level, style: Style, may_remove: Bool }

pub fn Wish.must_keep(self, clue: Clue) -> Bool { not @may_remove or @puzzle.protects(clue) }
pub fn Wish.fixed_clues(self) -> List<Clue> { @puzzle.clues.filter(it => @must_keep(it)) }
pub fn Wish.loose_clues(self) -> List<Clue> { @puzzle.clues.filter(it => not @must_keep(it)) }
pub fn Wish.addable_kinds(self) -> List<Kind> { @style.kinds.filter(it => it != :region) }

// A reason not to search. A puzzle that's all givens is solved with no grade.
pub type Obstacle = already_solved(grade: Technique?) | no_grid_fits(Culprit) | nothing_may_change

// Which clues were found to fit no grid. Leave to remove clues can loosen the fixed ones, but it
// never frees a region. So it's no use asking for that when six regions are to blame by themselves.
pub type Culprit = six_regions | fixed_clues

pub fn Wish.obstacle(self, seed: Int) -> Obstacle? {
  claim (result is some(:already_solved(_))) == solve(@fixed_clues(), @level).is_solved()
  claim if result is some(:already_solved(grade)) { grade == solve(@fixed_clues(), @level).grade() }
  claim if result is some(:no_grid_fits(_)) {
    every answer: Answer { not solves(answer, @fixed_clues()) }
  }

  claim (result is some(:no_grid_fits(:six_regions))) == has_impossible_jigsaw(@puzzle.clues)

  fixed = @fixed_clues()
  report = solve(fixed, @level)
  if report.is_solved() { return :already_solved(report.grade()) }
  if six_regions_fit_no_grid(@puzzle.clues, seed) { return :no_grid_fits(:six_regions) }
  if find_answers(fixed, seed) is :impossible { return :no_grid_fits(:fixed_clues) }
  if @addable_kinds().is_empty() and @loose_clues().is_empty() { return :nothing_may_change }
  none
}

// However a puzzle was found, it can't be offered unless all of this is true of it.
pub type Offer {
  pub readonly wish: Wish,
  pub readonly puzzle: Puzzle,
  pub readonly grade: Technique,
}
  // It's solved, at exactly the level that was asked for, with the grade that it shows.
  claim finishes(@puzzle, @wish.level) and @grade.level == @wish.level
  claim solve(@puzzle.clues, @wish.level).grade() == @grade
  // It never costs the setter a region or a pinned clue, nor any other without leave.
  claim every clue in @wish.puzzle.clues {
    @puzzle.clues.has(clue)
      or (@wish.may_remove and clue.rule is not :region and not @wish.puzzle.pins.has(clue))
  }
  claim @puzzle.title == @wish.puzzle.title and @puzzle.pins == @wish.puzzle.pins
  // It adds only ticked kinds, no region, no diagonal chain, and nothing spare.
  claim every clue in @puzzle.clues {
    @wish.puzzle.clues.has(clue)
      or (@wish.style.kinds.has(clue.kind())
        and clue.rule is not :region
        and not is_diagonal_chain(clue)
        and not finishes(@puzzle.minus(clue), @wish.level))
  }

// Returns none if this puzzle isn't what was wished for.
pub fn Wish.offer(self, found: Puzzle) -> Offer? {
  claim if result is some(offer) { offer.wish == self and offer.puzzle == found }

  grade = try solve(found.clues, @level).grade()
  is_granted = grade.level == @level
    and found.title == @puzzle.title
    and found.pins == @puzzle.pins
    and @puzzle.clues.all(it => found.clues.has(it) or not @must_keep(it))
    and found.clues.all(it => @puzzle.clues.has(it) or @may_add(it, found))
  if is_granted { Offer { wish: self, puzzle: found, grade } } else { none }
}

fn Wish.may_add(self, clue: Clue, found: Puzzle) -> Bool {
  @addable_kinds().has(clue.kind())
    and not is_diagonal_chain(clue)
    and not finishes(found.minus(clue), @level)
}

fn is_diagonal_chain(clue: Clue) -> Bool {
  clue.rule is :chain and any next in 1..clue.cells.size {
    not grid.share_an_edge(clue.cells[next - 1], clue.cells[next])
  }
}

pub fn Offer.added(self) -> List<Clue> { @puzzle.clues_not_in(@wish.puzzle) }
pub fn Offer.removed(self) -> List<Clue> { @wish.puzzle.clues_not_in(@puzzle) }
