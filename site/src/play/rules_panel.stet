// Tells a friend the rules for just the kinds of clue that their puzzle has.
import icons { Icon }
import /site/src/drawing/symbols { kind_icon }
import /site/src/rules/clue { Clue, Kind }

table rule_of(kind: Kind) -> Str {
  :given  => "The black digits are given."
  :region => "No digit repeats in an outlined, tinted region."
  :cage   => "The digits in a dashed cage all differ, and add up to its total."
  :chain  => "Digits rise along a chain from its round end. They may skip."
}

pub view RulesPanel(clues: [Clue]) {
  <section class="panel rules">
    <h2>"Rules"</h2>
    <ul>
      <li><Icon name={icons.grid_3x3}/>"Fill every row and column with 1 to 6."</li>
      for kind in Kind.all if clues.any(clue => clue.kind() == kind) {
        <li><Icon name={kind_icon(kind)}/>{rule_of(kind)}</li>
      }
    </ul>
    <small class="muted wide-only">
      "You can type digits, move with the arrows, and press N for notes."
    </small>
  </section>
}
