// A friend's progress on one link, which is kept in the browser, and its history.
import storage
import extra/undo
import /site/src/rules/game { Game, Move, is_won }
import /site/src/rules/grid { Cell }
import /site/src/rules/link
import /site/src/rules/puzzle { Puzzle }

pub type Direction = back | forward

// `on.activity` runs at each move, Undo or redo, even one that changes nothing, and whenever
// another tab changes the game.
pub helper track_progress(puzzle: Puzzle, on.activity) {
  var history = undo.History<Game>.new()

  live saved = storage.slot("game/{link.encode(puzzle)}", Game {}, on.outside_change: forget())
  pub live played = @saved.value
  pub live entries = @played.entries(puzzle)
  pub live has_won = is_won(@entries, puzzle.clues)
  pub live can_undo = @history.can_undo()

  pub fn make(move: Move, cell: Cell) {
    if @has_won { return }
    var next = copy @played
    next.play(puzzle, cell, move)
    change_to(next)
  }

  pub fn start_again() { change_to(Game {}) }

  // Each call is one step for Undo.
  fn change_to(next: Game) {
    on.activity()
    if next == @played { return }
    @history.record(@played)
    @saved.set(next)
  }

  pub fn step(direction: Direction) {
    on.activity()
    var restored = copy @played
    has_stepped = match direction {
      :back => @history.undo(edit restored)
      :forward => @history.redo(edit restored)
    }

    if has_stepped { @saved.set(restored) }
  }

  pub fn read_again() { @saved.read_again() }

  // Undo mustn't erase what another tab has done.
  fn forget() {
    @history.clear()
    on.activity()
  }
}
