// What the solver makes of the puzzle: how far it gets, in what order, and by which techniques.
import /site/src/drawing/heat { lateness }
import /site/src/drawing/symbols { LevelBadge }
import /site/src/rules/grid { cell_count }
import /site/src/solver/report { Wave }
import /site/src/solver/technique { Level, Technique }
import ./walkthrough
import ./work

pub view Verdict() {
  live decided = work.solve.board.decided_count()

  <section class="panel verdict" role="status">
    match work.solve.outcome {
      :solved(_) => {
        <header>
          <h2 class="success">"Solved"</h2>
          if work.solve.grade() is some(grade) { <LevelBadge level={grade.level}/> }
        </header>
        <p>
          "It has exactly one answer. "
          if work.solve.grade() is some(grade) {
            "Hardest technique: " <strong>{grade.label}</strong> "."
          } else {
            "But every cell is given, so there's nothing to solve."
          }
        </p>
      }
      :undecided => {
        <header>
          <h2>"Undecided"</h2>
          <span class="muted">"{@decided} of {cell_count} cells"</span>
        </header>
        <progress aria-label="Cells decided" value={@decided} max={cell_count}></progress>
        <p>"The solver stalls with {(cell_count - @decided).with_noun("cell", "cells")} to go."</p>
      }
      :broken(clash) => {
        <h2 class="danger">"Contradiction"</h2>
        <p>"{clash.reason} No grid fits all these clues, so undo or erase one."</p>
      }
    }
  </section>
}

// This is both the key to the grid's colors and a chart of the solve's pace.
pub view Waves() {
  live waves = work.solve.waves()
  live tallest = max(@waves.map(wave => wave.cell_count).max() else 0, 4)

  <figure class="waves">
    <div class="bars">
      for wave in @waves key wave.number {
        <WaveBar wave={wave} share={100 * wave.cell_count / @tallest}/>
      }
      if @waves.is_empty() {
        <p class="scale">"Cells take these colors as the solver decides them."</p>
      }
    </div>
    <figcaption>
      <span>"Falls first"</span>
      <span><i class="hatch"></i>"Undecided"</span>
      <span class="wide-only">
        for level in Level.all if level != :gentle { <i class="dot" data-level={level.name}></i> }
        " Took a harder technique"
      </span>
      <span>"Falls last"</span>
    </figcaption>
  </figure>
}

view WaveBar(wave: Wave, share: Int) {
  <button
    class="plain bar"
    aria-label={describe(wave)}
    data-tip={describe(wave)}
    on.click={walkthrough.show_first(step => step.wave == wave.number)}
  >
    if wave.hardest.level != :gentle { <i class="dot" data-level={wave.hardest.level.name}></i> }
    <span
      class="heat"
      style.--lateness={lateness(wave.number, work.solve.wave_count())}
      style.--share={share}
    >
      "{wave.cell_count}"
    </span>
  </button>
}

fn describe(wave: Wave) -> Text {
  "Wave {wave.number}: {wave.cell_count.with_noun("cell", "cells")}, by {wave.hardest.label}"
}

pub view Techniques() {
  <section class="panel techniques">
    <header>
      <h2>"Techniques"</h2>
      <select aria-label="The solver's skill" value={work.skill} on.change={work.set_skill(value)}>
        for level in Level.all { <option value={level.name}>"Up to {level.name}"</option> }
      </select>
    </header>
    <ul>
      for technique in Technique.all if work.skill.knows(technique) {
        <li><TechniqueRow technique={technique}/></li>
      }
    </ul>
  </section>
}

view TechniqueRow(technique: Technique) {
  live uses = work.solve.steps.count(step => step.technique == technique)

  fn show_first_use() {
    if @uses == 0 { return }
    walkthrough.show_first(step => step.technique == technique)
    Window.scroll_into_view("grid")
  }

  <button
    class="plain"
    class.used={@uses > 0}
    aria-disabled={@uses == 0}
    data-tip={technique.summary}
    data-tip-side="left"
    on.click={show_first_use()}
  >
    <i class="dot" data-level={technique.level.name}></i>
    {technique.label}
    if @uses > 0 { <span class="uses">" ×{@uses}"</span> }
  </button>
}
