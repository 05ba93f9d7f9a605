// A button for each clue that the sketch could become, with what that clue would do.
import icons { Icon }
import worker
import /site/src/advice/forecast { Forecast, Options }
import /site/src/drawing/screen { return_to_grid }
import /site/src/rules/clue { Clue }
import ./hand
import ./work

pub view Choices() {
  var latest: (Options, List<Forecast>)? = none
  live options = Options { puzzle: work.current, skill: work.skill, clues: hand.choices }
  live forecasts: List<Forecast> = if @latest is some((asked, found)) and asked == @options {
    found
  } else {
    []
  }

  task look_ahead {
    restart on @options

    // A drag changes the options at every cell, so this waits for it to pause.
    await sleep(100ms)
    asked = @options
    found = await worker.run(() => asked.forecasts()) else asked.forecasts()
    @latest = (asked, found)
  }

  <div class="choices">
    for index, clue in hand.choices key index {
      <Choice clue={clue} outlook={@forecasts.get(index)}/>
    }
  </div>
}

view Choice(clue: Clue, outlook: Forecast?) {
  <button
    class="choice"
    aria-label={label(clue)}
    data-tip={outlook.map(describe)}
    on.click={
      hand.add(clue)
      return_to_grid(event)
    }
  >
    {label(clue)}
    <small>
      match outlook {
        some(:finishes) => <Icon class="success" name={icons.check}/>
        some(:contradicts) => <Icon class="danger" name={icons.x}/>
        some(:changes_by(count)) => if count < 0 { "−{-count}" } else { "+{count}" }
        none => {}
      }
    </small>
  </button>
}

fn label(clue: Clue) -> Text {
  if clue.number() is some(number) { "{number}" } else { "Add {clue.kind().name}" }
}

fn describe(outlook: Forecast) -> Text {
  match outlook {
    :finishes => "Finishes the puzzle"
    :contradicts => "Contradicts the other clues"
    :changes_by(count) if count < 0 => "Decides {(-count).with_noun("cell", "cells")} fewer"
    :changes_by(count) => "Decides {count.with_noun("more cell", "more cells")}"
  }
}
