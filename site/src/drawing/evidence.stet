// Shows one of the solver's steps on the grid.
import /site/src/rules/grid { all_cells, cell_name }
import /site/src/solver/report { Step }
import ./geometry { center, mark_position }
import ./picture { Numeral, Square }

// Fades the cells that the step has nothing to do with.
pub view Spotlight(step: Step) {
  live changed = step.effect.marks().map(mark => mark.cell)

  for cell in all_cells if not step.cited.has(cell) and not @changed.has(cell) {
    <Square cell={cell} class="faded"/>
  }
}

pub view Conclusion(step: Step) {
  match step.effect {
    :place(mark) => {
      <circle class="ring" cx={center(mark.cell).x} cy={center(mark.cell).y} r="36"/>
      <Numeral class="placed" cell={mark.cell} digit={mark.digit}/>
    }
    :strike(marks) => for index, mark in marks key index {
      at = mark_position(mark.cell, mark.digit)
      <g class="struck" data-cell={cell_name(mark.cell)}>
        <circle cx={at.x} cy={at.y} r="11"/>
        <text x={at.x} y={at.y}>"{mark.digit}"</text>
      </g>
    }
  }
}
