// The grid as the player sees it.
import /site/src/advice/hint { Hint }
import /site/src/drawing/evidence { Conclusion, Spotlight }
import /site/src/drawing/heat { lateness }
import /site/src/drawing/picture { Clues, Numeral, PencilMarks, Square }
import /site/src/drawing/surface { Surface }
import /site/src/rules/game { Game, conflicts }
import /site/src/rules/grid { Cell, all_cells, column_of, row_of, side }
import /site/src/rules/puzzle { Puzzle }
import /site/src/rules/wording { list_digits }

pub view PlaySheet(puzzle: Puzzle, played: Game, hint: Hint?, has_won: Bool, edit cursor: Cell) {
  live at_fault = conflicts(played.entries(puzzle), puzzle.clues)
  live step = hint?.current_step()

  // A hint talks about the solver's candidates, so those stand in for the player's notes.
  live marks = @step?.before.marks else played.notes

  <Surface
    cursor={@cursor}
    descriptions={all_cells.map(cell => describe(puzzle, played, cell, @at_fault.has(cell)))}
    on.press={@cursor = value}
    on.arrow={@cursor = value}
  >
    if has_won {
      <Celebration/>
    } else {
      <RegionTints puzzle={puzzle}/>
      <Square cell={@cursor} class="selected"/>
    }
    for cell in all_cells if @at_fault.has(cell) or hint == some(:mistake(cell)) {
      <Square cell={cell} class="conflict"/>
    }
    for cell in all_cells if puzzle.givens()[cell] is none {
      if played.written[cell] is some(digit) {
        <Numeral class="written" cell={cell} digit={digit}/>
      } else {
        <PencilMarks cell={cell} marks={@marks[cell]}/>
      }
    }
    if @step is some(shown) { <Spotlight step={shown}/> }
    <Clues clues={puzzle.clues}/>
    if @step is some(shown) { <Conclusion step={shown}/> }
  </Surface>
}

// Without a tint, a pocket that regions happen to surround would look like a region itself.
view RegionTints(puzzle: Puzzle) {
  for index, region in puzzle.clues.filter(clue => clue.rule is :region) key index {
    for cell in region.cells { <Square cell={cell} class="tint" style.--turn={index}/> }
  }
}

view Celebration() {
  for cell in all_cells {
    diagonal = row_of(cell) + column_of(cell) + 1
    <Square cell={cell} class="heat" style.--lateness={lateness(diagonal, 2 * side - 1)}/>
  }
}

fn describe(puzzle: Puzzle, played: Game, cell: Cell, is_at_fault: Bool) -> Text {
  var parts = puzzle.clues_at(cell).map(clue => clue.name())
  if played.written[cell] is some(digit) {
    parts.insert(0, "{digit}")
  } else if played.notes[cell].count() > 0 {
    parts.insert(0, "notes {list_digits(played.notes[cell].list())}")
  }

  if is_at_fault { parts.push("breaks a rule") }
  parts.join(", ")
}
