// The grid as the setter sees it.
import /site/src/drawing/evidence { Conclusion, Spotlight }
import /site/src/drawing/geometry { outline, points_text }
import /site/src/drawing/heat { Hatching, Heat }
import /site/src/drawing/picture { Chain, ClueShape, Clues, Numeral, PencilMarks, Square }
import /site/src/drawing/surface { Surface }
import /site/src/rules/clue { Kind }
import /site/src/rules/grid { Cell, all_cells }
import /site/src/rules/listing { ListItem }
import /site/src/rules/wording { list_digits }
import /site/src/solver/board { Board }
import ./adviser
import ./hand
import ./walkthrough
import ./work

pub view Sheet() {
  live board = walkthrough.shown_step?.before else work.solve.board

  <Surface
    is_drawn_on={hand.tool is :region | :cage | :chain}
    cursor={hand.cursor}
    descriptions={all_cells.map(cell => describe(cell))}
    on.press={
      hand.press(value)
      explain_cursor()
    }
    on.sweep={hand.sweep(value)}
    on.release={hand.release()}
    on.abandon={hand.abandon()}
    on.arrow={
      hand.move_to(value)
      explain_cursor()
    }
    on.keydown.space.prevent={
      hand.press(hand.cursor)
      hand.release()
      explain_cursor()
    }
    on.keydown.enter={hand.finish()}
  >
    <Hatching/>
    <Heat report={work.solve} shown={@board}/>
    if walkthrough.shown_step is none and work.solve.outcome is :broken(clash) {
      for cell in clash.cells { <Square cell={cell} class="clash"/> }
    }
    <Workings board={@board}/>
    if walkthrough.shown_step is some(step) { <Spotlight step={step}/> }
    <Clues clues={work.clues}/>
    if walkthrough.shown_step is some(step) { <Conclusion step={step}/> }
    <g class="sketch"><Highlight kind={hand.sketch.kind} cells={hand.sketch.cells}/></g>
    if hand.pointed is some(item) and is_listed_or_suggested(item) {
      <g class="pointed">
        for clue in item.clues() key clue.corner() {
          <Highlight kind={clue.kind()} cells={clue.cells}/>
          if not work.clues.has(clue) { <ClueShape clue={clue}/> }
        }
      </g>
    }
  </Surface>
}

fn is_listed_or_suggested(item: ListItem) -> Bool {
  work.items.has(item) or (item is :single(clue) and adviser.suggested.has(clue))
}

fn explain_cursor() {
  if hand.tool is :explain { walkthrough.show_cell(hand.cursor) }
}

// What the solver has written. A cell with all six candidates is left bare, unless a step is being
// explained.
view Workings(board: Board) {
  live givens = work.current.givens()

  for cell in all_cells if @givens[cell] is none {
    if board.entries[cell] is some(digit) {
      <Numeral class="found" cell={cell} digit={digit}/>
    } else if board.marks[cell].count() < grid.side or walkthrough.shown_step is not none {
      <PencilMarks cell={cell} marks={board.marks[cell]}/>
    }
  }
}

view Highlight(kind: Kind, cells: [Cell]) {
  if kind is :chain {
    <Chain cells={cells}/>
  } else if not cells.is_empty() {
    <polygon class="highlight" points={points_text(outline(cells, 5))}/>
  }
}

fn describe(cell: Cell) -> Text {
  var parts = work.current.clues_at(cell).map(clue => clue.name())
  candidates = list_digits(work.solve.board.marks[cell].list(), conjunction: "or")
  if work.solve.board.is_open(cell) { parts.push("undecided, {candidates}") }
  if work.solve.wave_of(cell) is some(wave) {
    parts.push("found to be {candidates} in wave {wave}")
  }

  parts.join(", ")
}
