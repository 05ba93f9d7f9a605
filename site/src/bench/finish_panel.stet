// What the setter wishes for.
import /site/src/rules/clue { Kind }
import ./work

pub view FinishPanel() {
  <section class="panel finish" aria-label="Level and style" tabindex="-1">
    <StyleTicks/>
  </section>
}

view StyleTicks() {
  <fieldset class="ticks">
    <legend>"The bench may propose"</legend>
    for kind in Kind.all {
      <label>
        <input
          type="checkbox"
          checked={work.style.kinds.has(kind)}
          disabled={work.style.kinds == [kind]}
          on.change={work.tick(kind, checked)}
        />
        "{kind.label}s"
      </label>
    }
  </fieldset>
}
