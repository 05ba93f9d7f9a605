import ./clue { Clue }
import ./puzzle { Puzzle, is_same_draft, is_same_puzzle }

// All of a setter's puzzles: the one in hand, and those that were put aside, the latest first.
pub data Desk { puzzle: Puzzle, shelf: List<Puzzle> }

// A setter can't see what order the clues were drawn in.
spec fn look_alike(a: Puzzle, b: Puzzle) -> Bool {
  a.title == b.title and every clue: Clue { a.clues.has(clue) == b.clues.has(clue) }
}

spec fn are_copies(a: Puzzle, b: Puzzle) -> Bool {
  look_alike(a, b) and every clue: Clue { a.pins.has(clue) == b.pins.has(clue) }
}

spec fn Desk.holds(self, wanted: Puzzle) -> Bool {
  are_copies(@puzzle, wanted) or any kept in @shelf { are_copies(kept, wanted) }
}

pub fn Desk.open(edit self, next: Puzzle) {
  claim @puzzle == next and every kept in @shelf { not are_copies(kept, next) }

  // No puzzle that has a clue is lost.
  claim every kept: Puzzle {
    if (old self).holds(kept) and not kept.clues.is_empty() { @holds(kept) }
  }

  if not @puzzle.clues.is_empty() {
    @shelf = [@puzzle] + @shelf.filter(other => not is_same_draft(other, @puzzle))
  }

  @shelf.retain(other => not is_same_draft(other, next))
  @puzzle = next
}

// A link has no pins, so it leads to the latest draft that it could have been made from.
pub fn Desk.draft_behind(self, sent: Puzzle) -> Puzzle {
  claim look_alike(result, sent)
  claim if look_alike(@puzzle, sent) { result == @puzzle }
  claim every at, kept in @shelf {
    is_latest = not look_alike(@puzzle, sent)
      and every it in @shelf[..at] { not look_alike(it, sent) }
    if is_latest and look_alike(kept, sent) { result == kept }
  }

  drafts = [@puzzle] + @shelf
  drafts.first_where(it => is_same_puzzle(it, sent)) else sent
}
