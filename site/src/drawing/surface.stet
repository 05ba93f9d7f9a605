// The grid as a control. It turns the pointer and the arrow keys into cells, and draws its
// children.
import /site/src/rules/grid { Cell, cell_name, side }
import ./geometry { cell_size, margin, picture_size }
import ./picture { Paper, Square }
import ./screen { focus_grid_in_place, hold_still }

// `descriptions` says what's in each cell, for a screen reader. A drag is a press, any number of
// sweeps, and then either a release or, if the browser interrupts it, an abandon. Unless the grid
// `is_drawn_on`, a finger's drag scrolls the page, and only its taps are passed on.
pub view Surface(
  cursor: Cell,
  descriptions: [Text],
  is_drawn_on: Bool = false,
  children: view(),
  on.press: Cell,
  on.sweep: Cell,
  on.release,
  on.abandon,
  on.arrow: Cell,
  ...svg,
) {
  // Only one pointer draws at a time, so a second finger can't disturb the first.
  var pointer: Int? = none

  // Where a finger came down, until it turns out to be a tap or a scroll.
  var touched: Cell? = none

  fn lower(cell: Cell, down: PointerEvent) {
    if down.button != 0 or (@pointer is some(held) and held != down.id) { return }
    @pointer = down.id
    @touched = none
    if (down.touch or down.pen) and not is_drawn_on { @touched = cell } else { press(cell) }
  }

  fn press(cell: Cell) {
    focus_grid_in_place()
    on.press(cell)
  }

  fn sweep(move: PointerEvent) {
    if @pointer != move.id or @touched is not none { return }
    on.sweep(geometry.cell_reached(move.x / move.width, move.y / move.height) else return)
  }

  fn lift(up: PointerEvent, is_interrupted: Bool) {
    if @pointer != up.id { return }
    @pointer = none
    if @touched.take() is some(cell) {
      if is_interrupted { return }
      press(cell)
    }

    if is_interrupted { on.abandon() } else { on.release() }
  }

  fn move_cursor(key: KeyEvent) {
    next = after_arrow(cursor, key) else return
    key.prevent_default()
    key.stop_propagation()
    on.arrow(next)
  }

  <svg
    id="grid"
    class="picture surface"
    class.drawn-on={is_drawn_on}
    viewBox="{-margin} {-margin} {picture_size} {picture_size}"
    role="grid"
    aria-label="The puzzle"
    aria-activedescendant="cell-{cursor}"
    tabindex="0"
    on.pointermove={sweep(event)}
    on.pointerup={lift(event, false)}
    on.pointercancel={lift(event, true)}
    on.keydown={
      hold_still()
      move_cursor(event)
    }
    ...
  >
    <g aria-hidden="true">
      <Axes/>
      <Paper/>
      children()
      <polygon class="cursor" points={geometry.points_text(geometry.outline([cursor], 5))}/>
    </g>
    for row in 0..side {
      <g role="row">
        for cell in grid.row_cells(row) {
          // The empty `on.pointermove` makes a pressed cell hold on to the pointer. Its events then
          // bubble up to the grid from anywhere, so a drag still ends if it's let go outside.
          <Square
            cell={cell}
            id="cell-{cell}"
            class="target"
            role="gridcell"
            aria-label={cell_name(cell)}
            aria-description={descriptions[cell]}
            on.pointerdown={lower(cell, event)}
            on.pointermove={}
          />
        }
      </g>
    }
  </svg>
}

// Where the cursor goes, or none if the key isn't a plain arrow.
pub fn after_arrow(cursor: Cell, key: KeyEvent) -> Cell? {
  if key.alt or key.meta { return none }
  (down, right) = try arrow_direction(key.key)
  grid.shifted(cursor, down, right) else cursor
}

table arrow_direction(key: Str) -> (Int, Int)? {
  "ArrowUp"    => (-1, 0)
  "ArrowDown"  => (1, 0)
  "ArrowLeft"  => (0, -1)
  "ArrowRight" => (0, 1)
  else         => none
}

view Axes() {
  <g class="axes">
    for index, letter in grid.column_letters key index {
      middle = index * cell_size + cell_size / 2
      <text x={middle} y={-margin / 2}>{letter}</text>
      <text x={-margin / 2} y={middle}>"{index + 1}"</text>
    }
  </g>
}
