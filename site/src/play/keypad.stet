import icons { Icon }
import /site/src/rules/grid { Digit, all_digits }

pub view Keypad(edit is_noting: Bool, can_undo: Bool, on.digit: Digit, on.erase, on.undo, on.hint) {
  <div class="keypad" class.noting={@is_noting}>
    for digit in all_digits {
      <button class="plain" on.click={on.digit(digit)}>"{digit}"</button>
    }
  </div>
  <div class="rack">
    <button class="plain" aria-pressed={@is_noting} on.click={@is_noting = not @is_noting}>
      <Icon name={icons.pencil}/>
      "Notes"
    </button>
    <button class="plain" on.click={on.erase()}><Icon name={icons.eraser}/>"Erase"</button>
    <button class="plain" disabled={not can_undo} on.click={on.undo()}>
      <Icon name={icons.undo_2}/>"Undo"
    </button>
    <button class="plain" on.click={on.hint()}><Icon name={icons.lightbulb}/>"Hint"</button>
  </div>
}
