// The words round the player's grid.
import icons { Icon }
import router
import worker
import /site/src/advice/hint { Hint }
import /site/src/advice/review { Question, Reviewed }
import /site/src/bench/hand
import /site/src/bench/work
import /site/src/drawing/heat { Logo }
import /site/src/drawing/symbols { LevelBadge, TechniqueBadge, kind_icon }
import /site/src/rules/clue { Clue, Kind }
import /site/src/rules/grid { cell_name }
import /site/src/rules/puzzle { Puzzle }
import /site/src/solver/solver { solve }

pub view PlayMasthead() {
  <header class="masthead"><a class="home" href="#"><Logo/>"The Puzzle Setter's Bench"</a></header>
}

pub view EditButton(puzzle: Puzzle) {
  <button
    class="link"
    on.click={
      hand.start_from(work.draft_behind(puzzle))
      router.push("#")
    }
  >
    "Edit on the bench (shows the answer)"
  </button>
}

pub view Heading(puzzle: Puzzle) {
  var review: Reviewed? = none

  live report = solve(puzzle.clues)
  live answers = @review?.answers_to(puzzle.clues)
  live name: Text = if puzzle.title.is_blank() { "A puzzle for you" } else { puzzle.title }

  // This is the bench's own review, on another thread, so that play never has to wait. Ruling out
  // every grid takes as many guesses with one seed as with another.
  task look_for_an_answer {
    run while @report.outcome is :undecided

    asked = Question { puzzle, skill: :fiendish, seed: 0 }
    @review = await worker.run(() => Reviewed(asked)) else Reviewed(asked)
  }

  <title>{@name}</title>
  <hgroup class="heading">
    <h1>{@name}</h1>
    if @report.grade() is some(grade) {
      <p><LevelBadge level={grade.level}/>" Hardest technique: {grade.label}"</p>
    } else if @report.outcome is :undecided {
      <p class={if @answers is some(:impossible) { "danger" } else { "warning" }} role="status">
        match @answers {
          some(
            :impossible
          ) => "Undecided, but trial and error finds that no grid fits these clues. It can't be solved."
          some(
            :unknown
          ) => "Undecided: the solver stalls on this one, and trial and error gave up, so there may be no answer at all."
          else => "Undecided: the solver stalls on this one, so it may not have just one answer."
        }
      </p>
    } else if @report.outcome is :broken(_) {
      <p class="danger">"These clues contradict each other, so there's no answer."</p>
    }
  </hgroup>
}

table rule_of(kind: Kind) -> Str {
  :given  => "The black digits are given."
  :region => "No digit repeats in an outlined, tinted region."
  :cage   => "The digits in a dashed cage all differ, and add up to its total."
  :chain  => "Digits rise along a chain from its round end. They may skip."
}

pub view Rules(clues: [Clue]) {
  <section class="panel rules">
    <h2>"Rules"</h2>
    <ul>
      <li><Icon name={icons.grid_3x3}/>"Fill every row and column with 1 to 6."</li>
      for kind in Kind.all if clues.any(clue => clue.kind() == kind) {
        <li><Icon name={kind_icon(kind)}/>{rule_of(kind)}</li>
      }
    </ul>
    <small class="muted wide-only">
      "You can type digits, move with the arrows, and press N for notes."
    </small>
  </section>
}

pub view HintCard(shown: Hint, on.more, on.close) {
  <section class="panel hint" role="status">
    <header>
      if shown.current_step() is some(step) {
        <TechniqueBadge technique={step.technique}/>
      } else {
        <h2>"A hint"</h2>
      }
      <button class="ghost icon small" aria-label="Close the hint" on.click={on.close()}>
        <Icon name={icons.x}/>
      </button>
    </header>
    <p>
      match shown {
        :steps(steps) => {
          "{steps[0].reason} " <strong>{steps[0].effect.sentence()}</strong>
        }
        :mistake(cell) => "Look again at {cell_name(cell)}, which can't be right."
        :dead_end => "There's no way to finish the grid from here."
        :no_idea => "The solver can't decide another cell from here either."
      }
    </p>
    if shown.continued() is not none { <button on.click={on.more()}>"And then?"</button> }
  </section>
}

pub view Victory(on.restart) {
  <section class="panel verdict" role="status">
    <h2 class="success">"You solved it!"</h2>
    <p>"Every row, column and clue holds. Why not set one in return?"</p>
    <a class="button primary" href="#">"Set a puzzle of your own"</a>
    <button on.click={on.restart()}>"Play it again"</button>
  </section>
}

pub view DamagedLink() {
  <main class="flow narrow">
    <h1>"This link's puzzle can't be read"</h1>
    <p>
      "Part of the link may have been lost when it was copied. Ask your friend to send it again."
    </p>
    <p><a class="button primary" href="#">"Go to the bench"</a></p>
  </main>
}
