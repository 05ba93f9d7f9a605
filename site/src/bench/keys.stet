// The bench's keyboard shortcuts, and the help that lists them.
import widgets/dialog
import widgets/shortcuts { Command }
import ./hand { Tool }
import ./walkthrough

type Shortcut = take_tool(Tool) | erase | cancel | undo | redo | step_by(Int) | help

var listener = shortcuts.Listener()
var is_help_open = false

live commands = Tool.all.map(tool => command(:take_tool(tool), "{tool.label} tool", tool.letter))
  + [
    command(:erase, "Erase a clue from this cell", "delete"),
    command(:cancel, "Drop a half-drawn clue", "escape"),
    command(:step_by(-1), "Explain the previous step", ","),
    command(:step_by(1), "Explain the next step", "."),
    command(:undo, "Undo", "mod+z"),
    command(:redo, "Redo", "mod+shift+z"),
    command(:help, "Show this help", "?"),
  ]

fn command(id: Shortcut, label: Str, keys: Str) -> Command<Shortcut> { Command { id, label, keys } }

pub fn press(key: KeyEvent) {
  if @listener.press(key, @commands) is some(shortcut) { return run(shortcut) }
  if key.in_text_field or key.ctrl or key.meta or key.alt { return }
  if key.key == "Backspace" {
    if hand.is_typing_total { hand.restart_total() } else if shows_cursor() { hand.erase() }
  }

  number = key.key.parse_digits(10) else return
  if hand.tool is :digit and shows_cursor() { hand.move_to(hand.cursor) }
  hand.type_digit(number)
}

// The cursor is hidden unless the grid has the focus, and then no key may act on its cell.
fn shows_cursor() -> Bool {
  Window.find("#grid", "id").any(((_, has_focus)) => has_focus)
}

fn run(shortcut: Shortcut) {
  match shortcut {
    :take_tool(tool) => hand.pick_up(tool)
    :erase => if shows_cursor() { hand.erase() }
    :cancel => hand.put_down()
    :undo => hand.undo()
    :redo => hand.redo()
    :step_by(count) => if hand.tool is :explain {
      walkthrough.move_by(count)
    } else {
      hand.pick_up(:explain)
    }
    :help => open_help()
  }
}

pub fn open_help() { @is_help_open = true }

pub view Help() {
  if not @is_help_open { return }
  <dialog.Dialog class="stack" aria-label="Help" on.close={@is_help_open = false}>
    <h2 tabindex="-1" autofocus>"Drawing clues"</h2>
    <p>
      "Drag across cells, or click them one at a time. Click a clue with its own tool to change it. "
      "A new clue replaces any of its own kind that it overlaps."
    </p>
    <p>
      "On the keyboard, the arrows move round the grid, Space picks a cell, and Enter adds a region "
      "or a chain. Type a digit or a total to give it."
    </p>
    <h2>"Pins and style"</h2>
    <p>
      "Pin a digit, cage or chain in the list of clues, and neither Trim nor an offer will take it. "
      "Tick the kinds of clue that the bench may propose. You can still draw any kind by hand."
    </p>
    <h2>"Finish it for me"</h2>
    <p>
      "It looks for a finished puzzle at exactly the level beside the button, which is the solver's "
      "skill. It adds clues of the ticked kinds, but never regions, and keeps all of yours. With "
      "“May remove unpinned clues”, only the regions and the pinned clues have to stay."
    </p>
    <p>
      "The offer's new clues are in color, and nothing changes until you take it. The search gives "
      "up after 30 seconds. Changing the puzzle, a pin, the skill or a tick ends it, and withdraws "
      "its offer. Tab reaches the pins, ticks and buttons, and Space presses them."
    </p>
    <h2>"Keys"</h2>
    <shortcuts.Sheet commands={@commands}/>
    <button on.click={@is_help_open = false}>"Close"</button>
  </dialog.Dialog>
}
