import /site/src/rules/clue { Clue }
import /site/src/rules/listing { ListItem, list_items }
import /site/src/rules/puzzle { Puzzle }
import /site/src/solver/solver { solve }
import /site/src/solver/technique { Level, Technique }

// `grade` is what the puzzle's grade would be without the item's clues.
pub data Spare { item: ListItem, grade: Technique? }

pub fn finishes(puzzle: Puzzle, skill: Level) -> Bool { solve(puzzle.clues, skill).is_solved() }

// Each of these could go, though perhaps not two of them together. An item of six regions is tried
// as a whole: any one of the usual boxes can go, even where the puzzle can't do without them all.
pub fn spare_items(puzzle: Puzzle, skill: Level) -> List<Spare> {
  // An item is called spare only if the solver still finishes without it.
  claim every spare in result {
    list_items(puzzle).has(spare.item) and finishes(spare.item.removed_from(puzzle), skill)
  }

  // In a finished puzzle, no such item is missed.
  claim if finishes(puzzle, skill) {
    every item in list_items(puzzle) {
      if finishes(item.removed_from(puzzle), skill) {
        any spare in result { spare.item == item }
      }
    }
  } else {
    result.is_empty()
  }

  claim every spare in result {
    spare.grade == solve(spare.item.removed_from(puzzle).clues, skill).grade()
  }

  var spares = List<Spare>()
  if not finishes(puzzle, skill) { return spares }
  for item in list_items(puzzle) {
    without = solve(item.removed_from(puzzle).clues, skill)
    if without.is_solved() { spares.push(Spare { item, grade: without.grade() }) }
  }

  spares
}

// Removes spare clues one at a time, starting with the given digits. Pinned clues stay. So do
// regions, since they're the puzzle's design: of the six usual boxes, each follows from the one
// beside it.
pub fn trimmed(puzzle: Puzzle, skill: Level) -> Puzzle {
  claim if finishes(puzzle, skill) { finishes(result, skill) }
  claim every clue in result.clues { puzzle.clues.has(clue) }
  claim result.title == puzzle.title
  claim every clue in puzzle.clues {
    if clue.rule is :region { result.clues.has(clue) }
  }

  claim every pin in puzzle.pins { result.clues.has(pin) }
  claim every clue: Clue { result.pins.has(clue) == puzzle.pins.has(clue) }

  // If anything but a region or a pinned clue is spare, it removes something.
  claim every clue in puzzle.clues {
    if clue.rule is not :region
        and not puzzle.pins.has(clue)
        and finishes(puzzle.minus(clue), skill) {
      result.clues.size < puzzle.clues.size
    }
  }

  // Apart from those, it only keeps a clue that the solver needed when its turn came.
  claim every clue in result.clues {
    clue.rule is :region or puzzle.pins.has(clue) or was_needed(clue, puzzle, result, skill)
  }

  order = puzzle.clues.sorted_by(clue => Int(clue.kind()))
  var kept = copy puzzle
  for turn, clue in order {
    invariant kept.is_within(puzzle)
    invariant every earlier in order[..turn] {
      if kept.clues.has(earlier) {
        puzzle.protects(earlier) or was_needed(earlier, puzzle, kept, skill)
      }
    }

    invariant kept.clues.size < puzzle.clues.size
      or (kept == puzzle and every earlier in order[..turn] {
        puzzle.protects(earlier) or not finishes(puzzle.minus(earlier), skill)
      })

    if puzzle.protects(clue) { continue }
    fewer = kept.minus(clue)
    proof needs_carry_over(puzzle, kept, fewer, skill)
    prove finishes(fewer, skill) or was_needed(clue, puzzle, kept, skill)
    if finishes(fewer, skill) { kept = fewer }
  }

  kept
}

spec fn was_needed(clue: Clue, whole: Puzzle, kept: Puzzle, skill: Level) -> Bool {
  opaque
  any stage: Puzzle {
    kept.is_within(stage) and stage.is_within(whole) and not finishes(stage.minus(clue), skill)
  }
}

proof fn needs_carry_over(whole: Puzzle, kept: Puzzle, fewer: Puzzle, skill: Level) {
  require fewer.is_within(kept)
  claim every clue: Clue {
    if was_needed(clue, whole, kept, skill) { was_needed(clue, whole, fewer, skill) }
  }
}
