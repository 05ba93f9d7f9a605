// The setter's screen.
import icons { Icon }
import widgets/tooltips
import ./hand
import ./sheet { Sheet }
import ./tools { Tools, Tray }
import ./verdict { Techniques, Verdict, Waves }
import ./work

pub view Bench() {
  <div class="screen">
    <Masthead/>
    <main class="bench">
      <div class="side left">
        <Tools/>
        <Tray/>
      </div>
      <div class="middle">
        <Sheet/>
        <Waves/>
      </div>
      <div class="side right">
        <Verdict/>
        <Techniques/>
      </div>
    </main>
    <tooltips.Tooltips/>
  </div>
}

view Masthead() {
  <header class="masthead">
    <h1>"The Puzzle Setter's Bench"</h1>
    <div class="row">
      <button
        class="ghost icon"
        aria-label="Undo"
        disabled={not work.can_undo}
        on.click={
          hand.put_down()
          work.step_back()
        }
      >
        <Icon name={icons.undo_2}/>
      </button>
      <button
        class="ghost icon"
        aria-label="Redo"
        disabled={not work.can_redo}
        on.click={
          hand.put_down()
          work.step_forward()
        }
      >
        <Icon name={icons.redo_2}/>
      </button>
    </div>
  </header>
}
