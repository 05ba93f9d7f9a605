// The tool that the setter is holding, and the clue that's half drawn with it.
import widgets/toasts
import /site/src/rules/clue { Clue, Kind }
import /site/src/rules/grid { Cell }
import /site/src/rules/listing { ListItem }
import /site/src/rules/puzzle { Puzzle, boxes, is_same_draft }
import /site/src/rules/sketch { Sketch }
import ./work

pub table Tool | label: Str | letter: Str | draws: Kind? {
  digit        | "Digit"    | "d"         | :given
  region       | "Region"   | "r"         | :region
  cage         | "Cage"     | "c"         | :cage
  chain        | "Chain"    | "h"         | :chain
  erase        | "Erase"    | "e"         | none
  explain      | "Explain"  | "x"         | none
}

// A press that's still held. `earlier` is what was sketched before it began.
type Gesture { earlier: List<Cell>, has_moved: Bool = false }

pub var tool = Tool.digit
pub var cursor: Cell = 0
pub var sketch = Sketch { kind: :given }
var gesture: Gesture? = none

// Once typing a total has begun, this is its first digit, or 0 if that's still to come.
var tens: Int? = none
pub live is_typing_total = @tens is not none

// The list's item, or the suggestion, that the setter is pointing at, which the grid picks out.
pub var pointed: ListItem? = none

pub live choices = @sketch.choices()

pub fn pick_up(next: Tool) {
  if next == @tool { return }
  put_down()
  @tool = next
  if next.draws is some(kind) { @sketch.kind = kind }
}

// Drops the half-drawn clue, even in the middle of a drag.
pub fn put_down() {
  @sketch.cells = []
  @gesture = none
  @tens = none
  @pointed = none
}

pub fn point_out(take item: ListItem?) { @pointed = item }

pub fn change_to(next: Puzzle) {
  work.change_to(next)
  put_down()
}

pub fn start_from(next: Puzzle) {
  if not work.clues.is_empty() and not is_same_draft(next, work.current) {
    toasts.show("Undo, or the New menu, brings back the puzzle that you had.")
  }

  work.open(next)
  put_down()
}

pub fn undo() {
  work.step_back()
  put_down()
}

pub fn redo() {
  work.step_forward()
  put_down()
}

pub fn add(clue: Clue) { change_to(work.current.plus(clue)) }
pub fn remove(item: ListItem) { change_to(item.removed_from(work.current)) }

pub fn add_boxes() {
  var boxed = copy work.current
  for box in boxes { boxed = boxed.plus(box) }
  change_to(boxed)
}

pub fn press(cell: Cell) {
  @cursor = cell
  @tens = none
  if @tool is :erase { erase() }
  if @tool.draws is none { return }
  @gesture = Gesture { earlier: @sketch.cells }
  @sketch.press(cell)
}

pub fn sweep(cell: Cell) {
  from = @cursor
  if cell == from or @gesture is none { return }
  if edit @gesture is some(held) { held.has_moved = true }
  if @tool is :digit { @sketch.press(cell) } else { @sketch.sweep(from, cell) }
  @cursor = cell
}

pub fn release() {
  held = @gesture.take() else return
  if held.has_moved { finish() } else { tap(held.earlier) }
}

pub fn abandon() {
  if @gesture.take() is some(held) { @sketch.cells = held.earlier }
}

// A tap on a sketched cell takes it out again, and a first tap on a clue picks that up to change.
fn tap(earlier: [Cell]) {
  if @tool is :digit { return }
  if earlier.has(@cursor) {
    @sketch.drop(@cursor)
  } else if earlier.is_empty() and clue_under_cursor(@sketch.kind) is some(clue) {
    @sketch.cells = clue.cells
  }
}

// Adds the sketch, unless it still needs a digit or a total.
pub fn finish() {
  if @choices is [clue] { add(clue) }
}

// Removes one clue from the cell: the tool's own kind if it's there, and otherwise the smallest
// kind.
pub fn erase() {
  for kind in [@tool.draws else :given, :given, :chain, :cage, :region] {
    if clue_under_cursor(kind) is some(clue) { return remove(:single(clue)) }
  }
}

fn clue_under_cursor(kind: Kind) -> Clue? {
  work.current.clues_at(@cursor).first_where(clue => clue.kind() == kind)
}

pub fn move_to(cell: Cell) {
  @cursor = cell
  @tens = none
  if @tool is :digit { @sketch.press(cell) }
}

pub fn type_digit(digit: Int) {
  typed = (@tens else 0) * 10 + digit
  if @choices.first_where(clue => clue.number() == typed) is some(clue) { return add(clue) }

  // No cage adds up to 1 or 2, so those can only begin a longer total.
  if @tool is :cage and not @choices.is_empty() {
    @tens = if typed <= 2 { typed } else { 0 }
  }
}

pub fn restart_total() { @tens = 0 }
