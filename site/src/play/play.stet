// The screen that a shared link opens. Its cursor and its Notes switch start afresh at each visit.
import /site/src/bench/edit_button { EditButton }
import /site/src/drawing/screen { Screen }
import /site/src/drawing/symbols { Logo }
import /site/src/rules/game { Game }
import /site/src/rules/grid { Cell, Digit }
import /site/src/rules/puzzle { Puzzle }
import ./appraisal { appraise }
import ./heading { Heading }
import ./hints { HintCard, give_hints }
import ./keypad { Keypad }
import ./keys { command_for }
import ./play_sheet { PlaySheet }
import ./progress { track_progress }
import ./rules_panel { RulesPanel }
import ./victory { Victory }

pub view Play(puzzle: Puzzle, progress: track_progress, hints: give_hints) {
  var cursor = Cell(puzzle.givens().find_where(given => given is none) else 0)
  var is_noting = false

  live appraisal = appraise(puzzle)

  fn enter(digit: Digit) {
    progress.make(if @is_noting { :note(digit) } else { :write(digit) }, @cursor)
  }

  // The cursor goes to the cell that the hint is about.
  fn ask_for_hint() { @cursor = hints.ask(progress.entries).subject() else @cursor }

  fn press_key(key: KeyEvent) {
    command = command_for(key, @cursor) else return
    match command {
      :enter(digit) => enter(digit)
      :rub_out => progress.make(:rub_out, @cursor)
      :toggle_notes => @is_noting = not @is_noting
      :step(direction) => progress.step(direction)
      :close_hint => hints.close()
      :move_to(cell) => @cursor = cell
    }

    key.prevent_default()
  }

  <Screen on.keydown={press_key(event)}>
    <PlayMasthead/>
    <main class="play">
      <Heading title={puzzle.title} report={@appraisal.report} answers={@appraisal.answers}/>
      <PlaySheet
        puzzle={puzzle}
        played={progress.played}
        hint={hints.shown}
        has_won={progress.has_won}
        cursor={edit @cursor}
      />
      <div class="side">
        if progress.has_won {
          <Victory on.restart={progress.start_again()}/>
        } else {
          <Keypad
            is_noting={edit @is_noting}
            can_undo={progress.can_undo}
            on.digit={enter(value)}
            on.erase={progress.make(:rub_out, @cursor)}
            on.undo={progress.step(:back)}
            on.hint={ask_for_hint()}
          />
        }
        if hints.shown is some(shown) {
          <HintCard shown={shown} on.more={ask_for_hint()} on.close={hints.close()}/>
        }
        <RulesPanel clues={puzzle.clues}/>
        if not progress.has_won and progress.played != Game {} {
          <button class="link" on.click={progress.start_again()}>"Start again"</button>
        }
        <EditButton puzzle={puzzle}/>
      </div>
    </main>
  </Screen>
}

view PlayMasthead() {
  <header class="masthead"><a class="home" href="#"><Logo/>"The Puzzle Setter's Bench"</a></header>
}
