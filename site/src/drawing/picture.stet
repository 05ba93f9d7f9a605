// The parts of the grid's picture, which the bench, the player's page and the thumbnails share.
import /site/src/rules/clue { Clue }
import /site/src/rules/digits { Digits }
import /site/src/rules/grid { Cell, Digit, cell_name, side }
import ./geometry { cell_size, center, corner, grid_size, outline, points_text }

// A cage is drawn further in than a region, so that both show where they share an edge.
const region_inset = 1
const cage_inset = 11

pub view Square(cell: Cell, ...rect) {
  <rect
    x={corner(cell).x}
    y={corner(cell).y}
    width={cell_size}
    height={cell_size}
    data-cell={cell_name(cell)}
    ...
  />
}

pub view Paper() {
  <rect class="paper" width={grid_size} height={grid_size}/>
}

// The frame of a small picture of the grid, with its children drawn on the paper.
pub view Picture(children: view(), ...svg) {
  <svg class="picture" viewBox="0 0 {grid_size} {grid_size}" ...>
    <Paper/>
    children()
  </svg>
}

// A whole picture of a puzzle, with nothing solved.
pub view Miniature(clues: [Clue], ...svg) {<Picture ...><Clues clues={clues}/></Picture>}

// The grid's lines, with the clues over them.
pub view Clues(clues: [Clue]) {
  for line in 0..=side {
    <path
      class="grid-line"
      d="M{line * cell_size},0 v{grid_size} M0,{line * cell_size} h{grid_size}"
    />
  }
  <g class="clues">
    for index, clue in clues.sorted_by(layer) key index { <ClueShape clue={clue}/> }
  </g>
}

fn layer(clue: Clue) -> Int {
  match clue.kind() {
    :chain => 0
    :region => 1
    :cage => 2
    :given => 3
  }
}

pub view ClueShape(clue: Clue) {
  match clue.rule {
    :given(digit) => <Numeral class="given" cell={clue.corner()} digit={digit}/>
    :region => <polygon class="region" points={points_text(outline(clue.cells, region_inset))}/>
    :cage(total) => <Cage cells={clue.cells} labeled={clue.corner()} total={total}/>
    :chain => <Chain cells={clue.cells}/>
  }
}

view Cage(cells: [Cell], labeled: Cell, total: Int) {
  live at = corner(labeled)

  <polygon class="cage" points={points_text(outline(cells, cage_inset))}/>
  <rect class="cage-tag" x={@at.x + 7} y={@at.y + 7} width="28" height="22" rx="5"/>
  <text class="cage-total" x={@at.x + 21} y={@at.y + 18}>"{total}"</text>
}

// A chain is drawn as a thermometer, with the bulb at its low end.
pub view Chain(cells: [Cell]) {
  bulb = center(cells.first() else return)

  <g class="chain">
    <polyline points={points_text(cells.map(center))}/>
    <circle cx={bulb.x} cy={bulb.y} r="33"/>
  </g>
}

pub view Numeral(cell: Cell, digit: Digit, ...text) {
  <text x={center(cell).x} y={center(cell).y} data-cell={cell_name(cell)} ...>"{digit}"</text>
}

pub view PencilMarks(cell: Cell, marks: Digits) {
  <g class="marks" data-cell={cell_name(cell)}>
    for digit in marks.list() {
      at = geometry.mark_position(cell, digit)
      <text x={at.x} y={at.y}>"{digit}"</text>
    }
  </g>
}
