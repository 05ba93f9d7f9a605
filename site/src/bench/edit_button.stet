// The way from a friend's screen to the bench. Nothing else there changes the setter's work.
import router
import /site/src/rules/puzzle { Puzzle }
import ./hand
import ./work

pub view EditButton(puzzle: Puzzle) {
  <button
    class="link"
    on.click={
      hand.start_from(work.draft_behind(puzzle))
      router.push("#")
    }
  >
    "Edit on the bench (shows the answer)"
  </button>
}
