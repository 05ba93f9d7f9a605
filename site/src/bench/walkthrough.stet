// The Explain tool, which replays the solve a step at a time.
import icons { Icon }
import /site/src/drawing/symbols { TechniqueBadge }
import /site/src/rules/grid { Cell }
import /site/src/solver/report { Outcome, Step }
import ./hand
import ./work

var chosen = 0

// One past the last step is the end of the solve. An edit may have left fewer steps than before.
live end = work.solve.steps.size
live position = min(@chosen, @end)

pub live shown_step: Step? = if hand.tool is :explain {
  work.solve.steps.get(@position)
} else {
  none
}

// Goes to the first such step, or to the end if there's none.
pub fn show_first(is_wanted: fn(Step) -> Bool) {
  hand.pick_up(:explain)
  @chosen = work.solve.steps.find_where(is_wanted) else @end
}

pub fn show_cell(cell: Cell) { show_first(step => step.decided_cell() == cell) }

pub fn move_by(count: Int) { @chosen = (@position + count).clamp(0, @end) }

pub view Walkthrough() {
  <div class="scrubber">
    <button
      class="icon"
      aria-label="Previous step"
      disabled={@position == 0}
      on.click={move_by(-1)}
    >
      <Icon name={icons.chevron_left}/>
    </button>
    <input
      type="range"
      aria-label="Step"
      min="0"
      max={@end}
      value={@position}
      on.input={@chosen = value}
    />
    <button class="icon" aria-label="Next step" disabled={@position == @end} on.click={move_by(1)}>
      <Icon name={icons.chevron_right}/>
    </button>
  </div>
  <div class="telling" aria-live="polite">
    if @shown_step is some(step) {
      <header>
        <TechniqueBadge technique={step.technique}/>
        <small class="muted">"Step {@position + 1} of {@end}"</small>
      </header>
      <p>"{step.reason} " <strong>{step.effect.sentence()}</strong></p>
    } else {
      <p>{ending(work.solve.outcome)}</p>
    }
  </div>
}

fn ending(outcome: Outcome) -> Text {
  match outcome {
    :solved(_) => "That's every cell decided, with no guessing."
    :undecided => "Here the solver stalls. None of its techniques finds anything more."
    :broken(clash) => "Here the clues contradict each other. {clash.reason}"
  }
}
