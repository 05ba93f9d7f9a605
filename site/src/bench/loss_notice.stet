// Tells the setter why the bench that they saved isn't there.
import ./work

pub view LossNotice() {
  if not work.owes_notice { return }
  <div class="alert warning loss-notice" role="alert">
    <p>"Your saved puzzles couldn't be read. You can carry on, and new work is saved as usual."</p>
    <button
      class="small"
      on.click={
        work.dismiss_notice()
        Window.focus("grid")
      }
    >
      "Dismiss"
    </button>
  </div>
}
