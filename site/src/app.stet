import ./drawing/picture { Clues }
import ./drawing/surface { Surface }
import ./rules/grid { Cell }

var cursor: Cell = 0

view Page() {
  <main>
    <h1>"The Puzzle Setter's Bench"</h1>
    <Surface
      cursor={@cursor}
      descriptions={grid.all_cells.map(_ => "empty")}
      on.press={@cursor = value}
      on.arrow={@cursor = value}
    >
      <Clues clues={[]}/>
    </Surface>
  </main>
}
