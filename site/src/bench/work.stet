// The setter's puzzles, which are kept in the browser, and their history.
import json { Json }
import storage
import extra/undo
import /site/src/advice/style { Style, any_style }
import /site/src/rules/clue { Kind }
import /site/src/rules/desk { Desk }
import /site/src/rules/listing { list_items }
import /site/src/rules/puzzle { Puzzle }
import /site/src/solver/solver
import /site/src/solver/technique { Level }
import ./loss_notice { watch_for_loss }

pub data Saved is Json {
  puzzle: Puzzle = Puzzle(),
  skill: Level = :fiendish,
  style: Style = any_style,
  shelf: List<Puzzle> = [],
  // loss_notice.stet explains this.
  owes_notice: Bool = false,
}

const storage_key = "bench"

// Undo mustn't erase what another tab has done.
live saved = storage.slot(storage_key, Saved {}, on.outside_change: @history.clear())
var history = undo.History<Desk>.new()
pub live loss_notice = watch_for_loss(@saved, storage_key)

pub live current = @saved.value.puzzle
pub live shelf = @saved.value.shelf
pub live clues = @current.clues
pub live items = list_items(@current)
pub live skill = @saved.value.skill
pub live style = @saved.value.style
pub live solve = solver.solve(@clues, @skill)
pub live can_undo = @history.can_undo()
pub live can_redo = @history.can_redo()

live whole = Desk { puzzle: @current, shelf: @shelf }

// Edits the puzzle on the bench. To go to a different one, use `open`.
pub fn change_to(next: Puzzle) { take_step(Desk { puzzle: next, shelf: @shelf }) }

// Makes an edit part of the last step.
pub fn amend(next: Puzzle) { save(Desk { puzzle: next, shelf: @shelf }) }

pub fn open(next: Puzzle) {
  var opened = copy @whole
  opened.open(next)
  take_step(opened)
}

pub fn draft_behind(sent: Puzzle) -> Puzzle { @whole.draft_behind(sent) }

// Each call is one step for Undo.
fn take_step(next: Desk) {
  if next == @whole { return }
  @history.record(@whole)
  save(next)
}

pub fn step_back() {
  var restored = copy @whole
  if @history.undo(edit restored) { save(restored) }
}

pub fn step_forward() {
  var restored = copy @whole
  if @history.redo(edit restored) { save(restored) }
}

pub fn set_skill(level: Level) { change_saved(it => it.skill = level) }

pub fn tick(kind: Kind, is_ticked: Bool) {
  change_saved(it => it.style = it.style.with_tick(kind, is_ticked))
}

fn save(next: Desk) {
  change_saved(it => {
    it.puzzle = next.puzzle
    it.shelf = next.shelf
  })
}

fn change_saved(make_change: pure fn(edit Saved)) {
  @loss_notice.catch_up()
  replaces_a_loss = @saved.is_unreadable
  owes_notice = @loss_notice.is_showing
  @saved.change(it => {
    make_change(edit it)
    if replaces_a_loss { it.owes_notice = owes_notice }
  })
}
