// The icons and badges that both screens use.
import icons
import /site/src/rules/clue { Kind }
import /site/src/solver/technique { Level, Technique }

pub table kind_icon(kind: Kind) -> icons.Drawing {
  :given  => icons.hash
  :region => icons.square
  :cage   => icons.square_dashed
  :chain  => icons.thermometer
}

pub view LevelBadge(level: Level) {
  <span class="badge level" data-level={level.name}>{level.label}</span>
}

pub view TechniqueBadge(technique: Technique) {
  <span class="badge level" data-level={technique.level.name}>{technique.label}</span>
}
