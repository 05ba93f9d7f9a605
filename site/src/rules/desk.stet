import ./puzzle { Puzzle }

// All of a setter's puzzles: the one in hand, and those that were put aside, the latest first.
pub data Desk { puzzle: Puzzle, shelf: List<Puzzle> }

spec fn Desk.holds(self, wanted: Puzzle) -> Bool { @puzzle == wanted or @shelf.has(wanted) }

pub fn Desk.open(edit self, next: Puzzle) {
  claim @puzzle == next and not @shelf.has(next)

  // No puzzle that has a clue is lost.
  claim every kept: Puzzle {
    if (old self).holds(kept) and not kept.clues.is_empty() { @holds(kept) }
  }

  if not @puzzle.clues.is_empty() and not @shelf.has(@puzzle) { @shelf.insert(0, @puzzle) }
  @shelf.retain(other => other != next)
  @puzzle = next
}

// A link has no pins, so it leads to the latest draft that it could have been made from.
pub fn Desk.draft_behind(self, sent: Puzzle) -> Puzzle {
  claim result.title == sent.title and result.clues == sent.clues
  claim if @puzzle.title == sent.title and @puzzle.clues == sent.clues { result == @puzzle }

  drafts = [@puzzle] + @shelf
  drafts.first_where(it => it.title == sent.title and it.clues == sent.clues) else sent
}
