// The screen that a shared link opens.
import storage
import extra/undo
import /site/src/advice/hint { Hint, find_hint }
import /site/src/bench/edit_button { EditButton }
import /site/src/drawing/heat { Logo }
import /site/src/drawing/screen { Screen }
import /site/src/drawing/surface { after_arrow }
import /site/src/rules/game { Game, Move, is_won }
import /site/src/rules/grid { Cell, Digit }
import /site/src/rules/link
import /site/src/rules/puzzle { Puzzle }
import ./appraisal { appraise }
import ./heading { Heading }
import ./hints { HintCard }
import ./keypad { Keypad }
import ./play_sheet { PlaySheet }
import ./rules_panel { RulesPanel }
import ./victory { Victory }

// A game stays open, out of sight, when the friend goes elsewhere. So it keeps its Undo, and still
// hears if another tab changes it.
pub view Games(shown: Puzzle?) {
  var opened = Set<Puzzle>()

  task keep_open {
    restart on shown

    if shown is some(puzzle) { @opened.add(puzzle) }
  }

  for puzzle in @opened key link.encode(puzzle) {
    <Play puzzle={puzzle} is_shown={puzzle == shown}/>
  }
}

view Play(puzzle: Puzzle, is_shown: Bool) {
  var cursor: Cell = 0
  var is_noting = false
  var history = undo.History<Game>.new()
  var help: Hint? = none

  live saved = storage.slot("game/{link.encode(puzzle)}", Game {}, on.outside_change: forget())
  live entries = @saved.value.entries(puzzle)
  live has_won = is_won(@entries, puzzle.clues)

  task begin_a_visit {
    run while is_shown

    @cursor = Cell(puzzle.givens().find_where(given => given is none) else 0)
    @is_noting = false
    @help = none

    // A tab that was frozen may have missed another's move.
    @saved.read_again()
  }

  fn forget() {
    @history.clear()
    @help = none
  }

  fn change_to(next: Game) {
    @help = none
    if next == @saved.value { return }
    @history.record(@saved.value)
    @saved.set(next)
  }

  fn make(move: Move) {
    if @has_won { return }
    var next = copy @saved.value
    next.play(puzzle, @cursor, move)
    change_to(next)
  }

  fn enter(digit: Digit) {
    make(if @is_noting { :note(digit) } else { :write(digit) })
  }

  fn take_back() {
    @help = none
    var restored = copy @saved.value
    if @history.undo(edit restored) { @saved.set(restored) }
  }

  fn put_back() {
    @help = none
    var restored = copy @saved.value
    if @history.redo(edit restored) { @saved.set(restored) }
  }

  // Asking again moves on through a hint's steps. The cursor goes to the cell that it's about.
  fn ask_for_hint() {
    next = @help?.continued() else find_hint(puzzle.clues, @entries)
    @cursor = next.subject() else @cursor
    @help = next
  }

  fn press_key(key: KeyEvent) {
    if key.alt { return }
    match (key.ctrl or key.meta, key.key.lower_ascii()) {
      (true, "z") => if key.shift { put_back() } else { take_back() }
      (true, _) => return
      (_, "backspace" | "delete") => make(:rub_out)
      (_, "n") => @is_noting = not @is_noting
      (_, "escape") => @help = none
      (_, other) if other.parse_digits(10) is some(number) => enter(Digit.of(number) else return)
      else => @cursor = after_arrow(@cursor, key) else return
    }

    key.prevent_default()
  }

  if not is_shown { return }
  <Screen on.keydown={press_key(event)}>
    <PlayMasthead/>
    <main class="play">
      <AppraisedHeading puzzle={puzzle}/>
      <PlaySheet
        puzzle={puzzle}
        played={@saved.value}
        help={@help}
        has_won={@has_won}
        cursor={edit @cursor}
      />
      <div class="side">
        if @has_won {
          <Victory on.restart={change_to(Game {})}/>
        } else {
          <Keypad
            is_noting={edit @is_noting}
            can_undo={@history.can_undo()}
            on.digit={enter(value)}
            on.erase={make(:rub_out)}
            on.undo={take_back()}
            on.hint={ask_for_hint()}
          />
        }
        if @help is some(shown) {
          <HintCard shown={shown} on.more={ask_for_hint()} on.close={@help = none}/>
        }
        <RulesPanel clues={puzzle.clues}/>
        if not @has_won and @saved.value != Game {} {
          <button class="link" on.click={change_to(Game {})}>"Start again"</button>
        }
        <EditButton puzzle={puzzle}/>
      </div>
    </main>
  </Screen>
}

view PlayMasthead() {
  <header class="masthead"><a class="home" href="#"><Logo/>"The Puzzle Setter's Bench"</a></header>
}

// The search runs for as long as this is drawn.
view AppraisedHeading(puzzle: Puzzle) {
  live appraisal = appraise(puzzle)

  <Heading title={puzzle.title} report={@appraisal.report} answers={@appraisal.answers}/>
}
