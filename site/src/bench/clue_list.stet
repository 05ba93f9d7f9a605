import icons { Icon }
import /site/src/rules/clue { Clue, Kind }
import /site/src/rules/grid { cell_name }
import ./adviser
import ./examples { Examples }
import ./hand
import ./work

pub view ClueList() {
  <section class="panel clue-list" tabindex="-1">
    if work.clues.is_empty() {
      <Welcome/>
    } else {
      <h2>{work.clues.size.with_noun("clue", "clues")}</h2>
      for kind in Kind.all { <ClueGroup kind={kind}/> }
    }
  </section>
}

view Welcome() {
  <h2>"Set a puzzle for a friend"</h2>
  <p>
    "Each row and column holds 1 to 6. Add clues, and watch how far a person could get without "
    "guessing. When no cell is left undecided, share it."
  </p>
  <button on.click={hand.add_boxes()}>"Start with sudoku boxes"</button>
  <h3>"Or take one of these apart"</h3>
  <Examples/>
}

view ClueGroup(kind: Kind) {
  live members = work.clues.filter(clue => clue.kind() == kind).sorted_by(clue => clue.corner())

  if @members.is_empty() { return }
  <div>
    <h3>{kind.plural}</h3>
    <ul>
      for clue in @members key clue.corner() { <ClueTag clue={clue}/> }
    </ul>
  </div>
}

view ClueTag(clue: Clue) {
  live spare = adviser.spares.first_where(it => it.clue == clue)
  live tip = (@spare?.grade).map(grade => "Without it, the hardest technique is {grade.label}.")
  live is_pinned = work.current.pins.has(clue)

  <li
    class.spare={@spare is not none}
    data-tip={@tip}
    on.pointerenter={hand.point_out(clue)}
    on.pointerleave={hand.point_out(none)}
    on.focusin={hand.point_out(clue)}
    on.focusout={hand.point_out(none)}
  >
    if clue.rule is not :region {
      <button
        class="plain pin"
        aria-label="Pin {clue.name()}"
        aria-pressed={@is_pinned}
        data-tip={@tip}
        on.click={work.change_to(work.current.with_pin(clue, not @is_pinned))}
      >
        <Icon name={icons.pin}/>
      </button>
    }
    <span>{short_name(clue)}</span>
    if @spare is not none { <em>" spare"</em> }
    <button
      class="plain"
      aria-label="Remove {clue.name()}"
      data-tip={@tip}
      on.click={hand.remove(clue)}
    >
      <Icon name={icons.x}/>
    </button>
  </li>
}

fn short_name(clue: Clue) -> Text {
  place = cell_name(clue.corner())
  match clue.rule {
    :given(digit) => "{digit} at {place}"
    :cage(total) => "{total} at {place}"
    :region => place
    :chain => "{cell_name(clue.cells[0])} to {cell_name(clue.cells[clue.cells.size - 1])}"
  }
}
