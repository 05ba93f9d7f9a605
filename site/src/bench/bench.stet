// The setter's screen.
import widgets/toasts
import widgets/tooltips
import /site/src/drawing/screen { Screen }
import ./advice_panel { AdvicePanel }
import ./clue_list { ClueList }
import ./finish_panel { FinishPanel }
import ./keys
import ./loss_notice { LossNotice }
import ./masthead { Masthead }
import ./sheet { Sheet }
import ./tools { Tools, Tray }
import ./verdict { Techniques, Verdict, Waves }

pub view Bench() {
  <Screen on.keydown={keys.press(event)}>
    <Masthead/>
    <LossNotice/>
    <main class="bench">
      <div class="side left">
        <Tools/>
        <Tray/>
        <ClueList/>
      </div>
      <div class="middle">
        <Sheet/>
        <Waves/>
      </div>
      <div class="side right">
        <Verdict/>
        <FinishPanel/>
        <AdvicePanel/>
        <Techniques/>
      </div>
    </main>
    <keys.Help/>
    <tooltips.Tooltips/>
    <toasts.ToastList/>
  </Screen>
}
