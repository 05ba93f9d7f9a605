import icons { Icon }
import /site/src/rules/clue { Clue, Kind }
import /site/src/rules/grid { cell_name }
import /site/src/rules/listing { ListItem, pattern_name }
import /site/src/rules/wording { capitalized }
import ./adviser
import ./examples { Examples }
import ./hand
import ./work

pub view ClueList() {
  <section class="panel clue-list" tabindex="-1">
    if work.clues.is_empty() {
      <Welcome/>
    } else {
      <h2>{work.clues.size.with_noun("clue", "clues")}</h2>
      for kind in Kind.all { <ClueGroup kind={kind}/> }
    }
  </section>
}

view Welcome() {
  <h2>"Set a puzzle for a friend"</h2>
  <p>
    "Each row and column holds 1 to 6. Add clues, and watch how far a person could get without "
    "guessing. When no cell is left undecided, share it."
  </p>
  <button on.click={hand.add_boxes()}>"Start with sudoku boxes"</button>
  <h3>"Or take one of these apart"</h3>
  <Examples/>
}

view ClueGroup(kind: Kind) {
  live members = work.items.filter(it => it.kind() == kind).sorted_by(it => it.corner())

  if @members.is_empty() { return }
  <div>
    <h3>{kind.plural}</h3>
    <ul>
      for item in @members key item.corner() { <ItemTag item={item}/> }
    </ul>
  </div>
}

view ItemTag(item: ListItem) {
  live spare = adviser.spares.first_where(it => it.item == item)
  live tip = (@spare?.grade).map(grade => "Without it, the hardest technique is {grade.label}.")
  live is_pinned = item is :single(clue) and work.current.pins.has(clue)

  <li
    class.spare={@spare is not none}
    data-tip={@tip}
    on.pointerenter={hand.point_out(item)}
    on.pointerleave={hand.point_out(none)}
    on.focusin={hand.point_out(item)}
    on.focusout={hand.point_out(none)}
  >
    if item is :single(clue) and clue.rule is not :region {
      <button
        class="plain pin"
        aria-label="Pin {clue.name()}"
        aria-pressed={@is_pinned}
        data-tip={@tip}
        on.click={work.change_to(work.current.with_pin(clue, not @is_pinned))}
      >
        <Icon name={icons.pin}/>
      </button>
    }
    <span>{label(item)}</span>
    if @spare is not none { <em>" spare"</em> }
    <button
      class="plain"
      aria-label="Remove {item.name()}"
      data-tip={@tip}
      on.click={hand.remove(item)}
    >
      <Icon name={icons.x}/>
    </button>
  </li>
}

fn label(item: ListItem) -> Text {
  match item {
    :single(clue) => short_name(clue)
    :six_regions(regions) => capitalized(pattern_name(regions))
  }
}

fn short_name(clue: Clue) -> Text {
  place = cell_name(clue.corner())
  match clue.rule {
    :given(digit) => "{digit} at {place}"
    :cage(total) => "{total} at {place}"
    :region => place
    :chain => "{cell_name(clue.cells[0])} to {cell_name(clue.cells[clue.cells.size - 1])}"
  }
}
