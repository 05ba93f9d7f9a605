// Suggests a next clue, or once the puzzle is finished, says which clues it can spare.
import icons { Icon }
import /site/src/advice/search { Answers }
import /site/src/advice/style { any_style }
import /site/src/advice/suggest { Suggestion }
import /site/src/drawing/symbols { LevelBadge, kind_icon }
import /site/src/rules/clue { Clue }
import /site/src/rules/grid { cell_name }
import /site/src/rules/listing { ListItem }
import /site/src/rules/puzzle { Puzzle }
import ./adviser
import ./hand
import ./work

pub view AdvicePanel() {
  <adviser.AtWork/>
  if work.solve.outcome is not :broken(_) {
    <section class="panel advice" class.stalled={not work.solve.is_solved()} tabindex="-1">
      <header>
        if work.solve.is_solved() {
          <h2>"Spare clues"</h2>
        } else {
          <h2>"A next clue"</h2>
          <button class="ghost small" on.click={adviser.think_again()}>
            <Icon name={icons.shuffle}/>
            "Other ideas"
          </button>
        }
      </header>
      match adviser.findings {
        some(:stalled(answers, found)) => <Suggestions answers={answers} suggestions={found}/>
        some(:finished(spares, trimmed)) => <Spares count={spares.size} trimmed={trimmed}/>
        else => <p class="muted">"Trying things out…"</p>
      }
    </section>
  }
}

view Suggestions(answers: Answers, suggestions: [Suggestion]) {
  <p class="muted">{diagnosis(answers)}</p>
  for suggestion in suggestions key suggestion.clue.kind().name {
    <SuggestionButton suggestion={suggestion}/>
  }
  if suggestions.is_empty() and answers.example() is not none {
    <p>
      "None of the clues that were tried would help. Ask for other ideas"
      if work.style == any_style { "." } else { ", or tick more kinds of clue." }
    </p>
  }
}

table diagnosis(answers: Answers) -> Str {
  :several(_)      => "So far there's more than one answer."
  :at_least_one(_) => "Trial and error found an answer, and gave up looking for another."
  :one(_)          => "Trial and error finds just one answer, but these techniques can't reach it."
  :impossible      => "Trial and error finds that no grid fits these clues, so another won't help. Undo or erase one."
  :unknown         => "Trial and error gave up on these clues, which may contradict each other."
}

view SuggestionButton(suggestion: Suggestion) {
  <button
    class="plain suggestion"
    data-kind={suggestion.clue.kind().name}
    on.click={hand.add(suggestion.clue)}
    on.pointerenter={hand.point_out(ListItem.single(suggestion.clue))}
    on.pointerleave={hand.point_out(none)}
    on.focus={hand.point_out(ListItem.single(suggestion.clue))}
    on.blur={hand.point_out(none)}
  >
    <Icon name={kind_icon(suggestion.clue.kind())}/>
    <span>
      <strong>{proposal(suggestion.clue)}</strong>
      <small>{benefit(suggestion)}</small>
    </span>
    if suggestion.grade is some(grade) { <LevelBadge level={grade.level}/> }
  </button>
}

fn proposal(clue: Clue) -> Text {
  names = clue.cells.map(cell_name).join(" ")
  match clue.rule {
    :given(digit) => "Give {digit} at {names}"
    :region => "Region {names}"
    :cage(total) => "Cage {names} = {total}"
    :chain => "Chain {names}"
  }
}

fn benefit(suggestion: Suggestion) -> Text {
  if suggestion.grade is not none { return "Finishes the puzzle" }
  if suggestion.cells_gained > 0 {
    return "Decides {suggestion.cells_gained.with_noun("more cell", "more cells")}"
  }

  "Rules out {suggestion.marks_cleared.with_noun("candidate", "candidates")}"
}

view Spares(count: Int, trimmed: Puzzle) {
  live removable = work.clues.size - trimmed.clues.size
  live has_spare_pin =
    adviser.spares.any(it => it.item is :single(clue) and work.current.pins.has(clue))

  <p>
    match count {
      0 => "None. The solver needs every clue."
      1 => "The solver still finishes without the clue that's marked spare."
      else => "The solver still finishes without any one of the {count} clues that are marked spare."
    }
  </p>
  if @removable > 0 {
    <button on.click={hand.change_to(trimmed)}>
      <Icon name={icons.scissors}/>
      "Trim {@removable.with_noun("clue", "clues")}"
    </button>
    <small class="muted">
      "It checks again after each one, and keeps the regions and pinned clues. The grade may rise."
    </small>
  } else if @has_spare_pin {
    <small class="muted">
      "Only pins and regions are spare. The solver needs every other clue."
    </small>
  } else if count > 0 {
    <small class="muted">"Only regions are spare. The solver needs every other clue."</small>
  } else if work.items.first_where(it => it is :six_regions(_)) is some(regions) {
    <small class="muted">"That counts {regions.name()} as one."</small>
  }
}
