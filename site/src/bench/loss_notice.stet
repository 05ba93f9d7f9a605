// Tells the setter why the bench that they saved isn't there, until they dismiss the notice.
//
// A loss goes through two stages, and the notice is remembered differently in each.
//
// 1. The unreadable text is still in storage. Nothing is saved for the notice's sake, since another
//    version might yet read that text. So only this tab knows of a dismissal, and each visit shows
//    the notice again. The slot keeps the last value that it could read, whose `owes_notice` is
//    about earlier losses. That's ignored, since one notice stands for them all.
// 2. The first save replaces that text, and with it the only sign of the loss. So that save records
//    in `owes_notice` whether the notice is showing, which every tab sees until one of them clears
//    it.
import storage
import ./work { Saved }

pub helper watch_for_loss(saved: storage.slot<Saved>, key: Str) {
  // The unreadable text that was dismissed in this tab, for as long as it's under `key`.
  var dismissed: Text? = none

  // The slot doesn't say when one unreadable text replaces another.
  live other_tabs = storage.watch(key, on.outside_change: catch_up())

  pub live is_showing = if saved.is_unreadable {
    @dismissed is none
  } else {
    saved.value.owes_notice
  }

  pub fn dismiss() {
    catch_up()
    if saved.is_unreadable {
      @dismissed = Storage.get(:local, key)
    } else {
      saved.change(it => it.owes_notice = false)
    }
  }

  // Call this before a save, since a tab that was frozen may have missed a loss.
  pub fn catch_up() {
    saved.read_again()

    // Dismissing one loss mustn't hide the next.
    if @dismissed != Storage.get(:local, key) { @dismissed = none }
  }

  // The watch doesn't hear this tab's own saves.
  task forget_the_dismissal {
    run while not saved.is_unreadable

    @dismissed = none
  }
}

pub view LossNotice() {
  if not work.loss_notice.is_showing { return }
  <div class="alert warning loss-notice" role="alert">
    <p>"Your saved puzzles couldn't be read. You can carry on, and new work is saved as usual."</p>
    <button
      class="small"
      on.click={
        work.loss_notice.dismiss()
        Window.focus("grid")
      }
    >
      "Dismiss"
    </button>
  </div>
}
