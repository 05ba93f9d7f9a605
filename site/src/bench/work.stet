// The setter's puzzles, which are kept in the browser, and their history.
import json { Json }
import storage
import extra/undo
import /site/src/rules/desk { Desk }
import /site/src/rules/puzzle { Puzzle }
import /site/src/solver/solver
import /site/src/solver/technique { Level }

data Saved is Json { puzzle: Puzzle = Puzzle(), skill: Level = :fiendish, shelf: List<Puzzle> = [] }

// Undo mustn't erase what another tab has done.
live saved = storage.slot("bench", Saved {}, on.outside_change: @history.clear())
var history = undo.History<Desk>.new()

pub live current = @saved.value.puzzle
pub live shelf = @saved.value.shelf
pub live clues = @current.clues
pub live skill = @saved.value.skill
pub live solve = solver.solve(@clues, @skill)
pub live can_undo = @history.can_undo()
pub live can_redo = @history.can_redo()

live whole = Desk { puzzle: @current, shelf: @shelf }

// Edits the puzzle on the bench. To go to a different one, use `open`.
pub fn change_to(next: Puzzle) { take_step(Desk { puzzle: next, shelf: @shelf }) }

// Makes an edit part of the last step.
pub fn amend(next: Puzzle) { save(Desk { puzzle: next, shelf: @shelf }) }

pub fn open(next: Puzzle) {
  var opened = copy @whole
  opened.open(next)
  take_step(opened)
}

// Each call is one step for Undo.
fn take_step(next: Desk) {
  if next == @whole { return }
  @history.record(@whole)
  save(next)
}

pub fn step_back() {
  var restored = copy @whole
  if @history.undo(edit restored) { save(restored) }
}

pub fn step_forward() {
  var restored = copy @whole
  if @history.redo(edit restored) { save(restored) }
}

pub fn set_skill(level: Level) { @saved.change(it => it.skill = level) }

fn save(next: Desk) {
  @saved.change(it => {
    it.puzzle = next.puzzle
    it.shelf = next.shelf
  })
}
