// The icons, the badges and the logo that both screens use.
import icons
import /site/src/rules/clue { Kind }
import /site/src/solver/technique { Level, Technique }

pub table kind_icon(kind: Kind) -> icons.Drawing {
  :given  => icons.hash
  :region => icons.square
  :cage   => icons.square_dashed
  :chain  => icons.thermometer
}

pub view LevelBadge(level: Level) {
  <span class="badge level" data-level={level.name}>{level.label}</span>
}

pub view TechniqueBadge(technique: Technique) {
  <span class="badge level" data-level={technique.level.name}>{technique.label}</span>
}

pub view Logo() {
  <svg class="logo" viewBox="0 0 29 29" aria-hidden="true">
    for tile in 0..9 {
      (row, column) = (tile / 3, tile % 3)
      <rect
        class="heat"
        style.--lateness={8 + 23 * (row + column)}
        x={10 * column}
        y={10 * row}
        width="9"
        height="9"
        rx="2"
      />
    }
  </svg>
}
