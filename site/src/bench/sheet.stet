// The grid as the setter sees it.
import /site/src/drawing/geometry { outline, points_text }
import /site/src/drawing/picture { Chain, Clues }
import /site/src/drawing/surface { Surface }
import /site/src/rules/grid { Cell, all_cells }
import ./hand
import ./work

pub view Sheet() {
  <Surface
    data-tool={hand.tool.name}
    cursor={hand.cursor}
    descriptions={all_cells.map(cell => describe(cell))}
    on.press={hand.press(value)}
    on.sweep={hand.sweep(value)}
    on.release={hand.release()}
    on.abandon={hand.abandon()}
    on.arrow={hand.move_to(value)}
  >
    <Clues clues={work.clues}/>
    <Draft/>
  </Surface>
}

view Draft() {
  if hand.draft.cells.is_empty() { return }
  <g class="draft">
    if hand.draft.kind is :chain {
      <Chain cells={hand.draft.cells}/>
    } else {
      <polygon points={points_text(outline(hand.draft.cells, 5))}/>
    }
  </g>
}

fn describe(cell: Cell) -> Text {
  work.current.clues_at(cell).map(clue => clue.name()).join(", ")
}
