import ./puzzle { Puzzle }

// All of a setter's puzzles: the one in hand, and those that were put aside, the latest first.
pub data Desk { puzzle: Puzzle, shelf: List<Puzzle> }

spec fn Desk.holds(self, wanted: Puzzle) -> Bool { @puzzle == wanted or @shelf.has(wanted) }

pub fn Desk.open(edit self, next: Puzzle) {
  claim @puzzle == next and not @shelf.has(next)

  // No puzzle that has a clue is lost.
  claim every kept: Puzzle {
    if (old self).holds(kept) and not kept.clues.is_empty() { @holds(kept) }
  }

  if not @puzzle.clues.is_empty() and not @shelf.has(@puzzle) { @shelf.insert(0, @puzzle) }
  @shelf.retain(other => other != next)
  @puzzle = next
}
