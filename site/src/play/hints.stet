// The hint that a friend has asked for, and the card that shows it.
import icons { Icon }
import /site/src/advice/hint { Hint, find_hint }
import /site/src/drawing/symbols { TechniqueBadge }
import /site/src/rules/clue { Clue }
import /site/src/rules/grid { Entries, cell_name }

pub helper give_hints(clues: [Clue]) {
  pub var shown: Hint? = none

  // Asking again moves on through a hint's steps.
  pub fn ask(entries: Entries) -> Hint {
    next = @shown?.continued() else find_hint(clues, entries)
    @shown = next
    next
  }

  pub fn close() { @shown = none }
}

pub view HintCard(shown: Hint, on.more, on.close) {
  <section class="panel hint" role="status">
    <header>
      if shown.current_step() is some(step) {
        <TechniqueBadge technique={step.technique}/>
      } else {
        <h2>"A hint"</h2>
      }
      <button class="ghost icon small" aria-label="Close the hint" on.click={on.close()}>
        <Icon name={icons.x}/>
      </button>
    </header>
    <p>
      match shown {
        :steps(steps) => {
          "{steps[0].reason} " <strong>{steps[0].effect.sentence()}</strong>
        }
        :mistake(cell) => "Look again at {cell_name(cell)}, which can't be right."
        :dead_end => "There's no way to finish the grid from here."
        :no_idea => "The solver can't decide another cell from here either."
      }
    </p>
    if shown.continued() is not none { <button on.click={on.more()}>"And then?"</button> }
  </section>
}
