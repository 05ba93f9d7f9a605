// What each key means on a friend's screen.
import /site/src/drawing/surface { after_arrow }
import /site/src/rules/grid { Cell, Digit }
import ./progress { Direction }

pub type Command =
  | enter(Digit)
  | rub_out
  | toggle_notes
  | step(Direction)
  | close_hint
  | move_to(Cell)

// Returns none for a key that's left to the browser.
pub fn command_for(key: KeyEvent, cursor: Cell) -> Command? {
  if key.alt { return none }
  match (key.ctrl or key.meta, key.key.lower_ascii()) {
    (true, "z") => :step(if key.shift { :forward } else { :back })
    (true, _) => none
    (_, "backspace" | "delete") => :rub_out
    (_, "n") => :toggle_notes
    (_, "escape") => :close_hint
    (_, other) if other.parse_digits(10) is some(number) => :enter(try Digit.of(number))
    else => :move_to(try after_arrow(cursor, key))
  }
}
