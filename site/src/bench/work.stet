// The puzzle on the bench, which is kept in the browser, and its history.
import json { Json }
import storage
import extra/undo
import /site/src/rules/puzzle { Puzzle }
import /site/src/solver/solver
import /site/src/solver/technique { Level }

data Saved is Json { puzzle: Puzzle = Puzzle(), skill: Level = :fiendish }

// Undo mustn't erase what another tab has done.
live saved = storage.slot("bench", Saved {}, on.outside_change: @history.clear())
var history = undo.History<Puzzle>.new()

pub live current = @saved.value.puzzle
pub live clues = @current.clues
pub live skill = @saved.value.skill
pub live solve = solver.solve(@clues, @skill)
pub live can_undo = @history.can_undo()
pub live can_redo = @history.can_redo()

// Each call is one step for Undo.
pub fn change_to(next: Puzzle) {
  if next == @current { return }
  @history.record(@current)
  save(next)
}

pub fn step_back() {
  var restored = copy @current
  if @history.undo(edit restored) { save(restored) }
}

pub fn step_forward() {
  var restored = copy @current
  if @history.redo(edit restored) { save(restored) }
}

pub fn set_skill(level: Level) { @saved.change(it => it.skill = level) }

fn save(next: Puzzle) { @saved.change(it => it.puzzle = next) }
