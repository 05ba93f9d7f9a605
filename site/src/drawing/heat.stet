// Colors the cells by how late they fall, and hatches those that don't.
import /site/src/rules/grid { all_cells }
import /site/src/solver/board { Board }
import /site/src/solver/report { Report }
import ./picture { Square }

// A short solve uses only the start of the scale, so that its second wave doesn't look late.
const shortest_scale = 6

// From 0 for the first wave to 100 for the last. The style sheet turns this into a color.
pub fn lateness(wave: Int, wave_count: Int) -> Int {
  100 * (wave - 1) / (max(wave_count, shortest_scale) - 1)
}

expect lateness(1, 1) == 0 and lateness(2, 2) == 20 and lateness(21, 21) == 100

// `shown` is the report's last board, or an earlier one if the solve is being replayed.
pub view Heat(report: Report, shown: Board) {
  for cell in all_cells {
    if report.board.is_open(cell) {
      <Square cell={cell} class="undecided"/>
    } else if not shown.is_open(cell) and report.wave_of(cell) is some(wave) {
      <Square cell={cell} class="heat" style.--lateness={lateness(wave, report.wave_count())}/>
    }
  }
}

// Draw this once on a page that has any undecided cells.
pub view Hatching() {
  <defs>
    <pattern
      id="hatching"
      width="10"
      height="10"
      patternUnits="userSpaceOnUse"
      patternTransform="rotate(45)"
    >
      <rect width="10" height="10" fill="#f1f2f4"/>
      <rect width="3" height="10" fill="#e0e3e9"/>
    </pattern>
  </defs>
}
