import /site/src/rules/clue { Clue }
import /site/src/rules/puzzle { Puzzle }
import /site/src/solver/solver { solve }
import /site/src/solver/technique { Level, Technique }

// `grade` is what the puzzle's grade would be without the clue.
pub data Spare { clue: Clue, grade: Technique? }

fn finishes(puzzle: Puzzle, skill: Level) -> Bool { solve(puzzle.clues, skill).is_solved() }

// Each of these could go, though perhaps not two of them together.
pub fn spare_clues(puzzle: Puzzle, skill: Level) -> List<Spare> {
  // A clue is called spare only if the solver still finishes without it.
  claim every spare in result {
    puzzle.clues.has(spare.clue) and finishes(puzzle.minus(spare.clue), skill)
  }

  // In a finished puzzle, no such clue is missed.
  claim if finishes(puzzle, skill) {
    every clue in puzzle.clues {
      if finishes(puzzle.minus(clue), skill) {
        any spare in result { spare.clue == clue }
      }
    }
  } else {
    result.is_empty()
  }

  var spares = List<Spare>()
  if not finishes(puzzle, skill) { return spares }
  for clue in puzzle.clues {
    without = solve(puzzle.minus(clue).clues, skill)
    if without.is_solved() { spares.push(Spare { clue, grade: without.grade() }) }
  }

  spares
}

// Removes spare clues one at a time, starting with the given digits. Regions stay, since they're
// the puzzle's design: of the six usual boxes, each follows from the one beside it.
pub fn trimmed(puzzle: Puzzle, skill: Level) -> Puzzle {
  claim if finishes(puzzle, skill) { finishes(result, skill) }
  claim every clue in result.clues { puzzle.clues.has(clue) }

  var kept = copy puzzle
  for clue in puzzle.clues.sorted_by(clue => Int(clue.kind())) {
    if clue.rule is :region { continue }
    fewer = kept.minus(clue)
    if finishes(fewer, skill) { kept = fewer }
  }

  kept
}
