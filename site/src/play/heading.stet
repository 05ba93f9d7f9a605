// The puzzle's title, and under it the grade or a warning.
import /site/src/advice/search { Answers }
import /site/src/drawing/symbols { LevelBadge }
import /site/src/solver/report { Report }

pub view Heading(title: Str, report: Report, answers: Answers?) {
  live name: Text = if title.is_blank() { "A puzzle for you" } else { title }

  <title>{@name}</title>
  <hgroup class="heading">
    <h1>{@name}</h1>
    if report.grade() is some(grade) {
      <p><LevelBadge level={grade.level}/>" Hardest technique: {grade.label}"</p>
    } else if report.outcome is :undecided {
      <p class={if answers is some(:impossible) { "danger" } else { "warning" }} role="status">
        {stall_warning(answers)}
      </p>
    } else if report.outcome is :broken(_) {
      <p class="danger">"These clues contradict each other, so there's no answer."</p>
    }
  </hgroup>
}

table stall_warning(answers: Answers?) -> Str {
  some(:impossible) => "Undecided, but trial and error finds that no grid fits these clues. It can't be solved."
  some(:unknown)    => "Undecided: the solver stalls on this one, and trial and error gave up, so there may be no answer at all."
  else              => "Undecided: the solver stalls on this one, so it may not have just one answer."
}
