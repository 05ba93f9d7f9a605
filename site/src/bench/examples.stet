// Finished puzzles to take apart.
import /site/src/drawing/heat { Heat }
import /site/src/drawing/picture { Clues, Picture }
import /site/src/rules/notation { cage, chain, given, jigsaw }
import /site/src/rules/puzzle { Puzzle, boxes }
import /site/src/solver/solver { solve }
import ./hand

pub const warm_spell = Puzzle(
  "Warm Spell",
  boxes + [
    chain("A4 B4 C4 C3"), chain("F2 F3 E3 E2"), chain("D2 D1 E1"), chain("F6 F5 E5"),
    given(1, "A1"), given(5, "C5"), given(4, "B6"),
  ],
)

pub const small_change = Puzzle(
  "Small Change",
  boxes + [
    cage(8, "E5 F5"), cage(16, "E1 F1 F2 F3"), cage(13, "D2 D3 E3 E4"), cage(13, "B2 B3 C3"),
    cage(11, "A5 A6"), cage(7, "C4 D4"), cage(4, "C5 D5"),
  ],
)

pub const crooked_house = Puzzle(
  "Crooked House",
  jigsaw("aaaabb acabbb cccddb eccddd eeefdf eeffff") + [
    cage(11, "E4 F4"), cage(4, "A4 B4"), cage(12, "C4 B5 C5"), cage(11, "F1 F2 F3"),
    chain("B2 B1 C1 D1"),
  ],
)

pub const all: List<Puzzle> = [warm_spell, small_change, crooked_house]

pub view Examples() {
  <div class="examples">
    for example in all key example.title {
      <button class="plain" aria-label="Open {example.title}" on.click={hand.start_from(example)}>
        <Thumbnail example={example}/>
        {example.title}
      </button>
    }
  </div>
}

view Thumbnail(example: Puzzle) {
  live report = solve(example.clues)

  <Picture aria-hidden="true">
    <Heat report={@report} shown={@report.board}/>
    <Clues clues={example.clues}/>
  </Picture>
}

expect all.map(example => solve(example.clues).grade()?.level) == [:gentle, :tricky, :fiendish]
