// The games that a friend has opened since the page was loaded.
import /site/src/rules/link
import /site/src/rules/puzzle { Puzzle }
import ./hints { give_hints }
import ./play { Play }
import ./progress { track_progress }

// A game stays open, out of sight, when the friend goes elsewhere. So it keeps its Undo, and still
// hears if another tab changes it.
pub view Games(shown: Puzzle?) {
  var opened = Set<Puzzle>()

  task keep_open {
    restart on shown

    if shown is some(puzzle) { @opened.add(puzzle) }
  }

  for puzzle in @opened key link.encode(puzzle) {
    <OpenGame puzzle={puzzle} is_shown={puzzle == shown}/>
  }
}

view OpenGame(puzzle: Puzzle, is_shown: Bool) {
  live hints = give_hints(puzzle.clues)
  live progress = track_progress(puzzle, on.activity: @hints.close())

  task begin_a_visit {
    run while is_shown

    @hints.close()

    // A tab that was frozen may have missed another's move.
    @progress.read_again()
  }

  if is_shown {
    <Play puzzle={puzzle} progress={@progress} hints={@hints}/>
  }
}
