import browser
import icons { Icon }
import widgets/dialog
import /site/src/drawing/picture { Miniature }
import /site/src/drawing/symbols { LevelBadge }
import /site/src/rules/link
import /site/src/solver/solver { solve }
import ./adviser
import ./work

pub view ShareDialog(on.close) {
  var page_address: Text = window.location.href.cut('#').0
  var has_typed = false
  var copied: (Text, Bool)? = none

  live code = link.encode(work.current)
  live address = "{@page_address}#play={@code}"

  action copy_link() {
    skip if running

    text = @address
    @copied = (text, await Clipboard.write(text))
  }

  // Each keystroke is saved, but together they're one step for Undo.
  fn retitle(title: Str) {
    next = work.current.titled(title)
    if @has_typed { work.amend(next) } else { work.change_to(next) }
    @has_typed = true
  }

  <dialog.Dialog class="stack share" aria-label="Share your puzzle" on.close={on.close()}>
    <h2>"Share your puzzle"</h2>
    <Preview/>
    <label>
      "Title"
      <input
        maxlength="60"
        placeholder="A puzzle for you"
        value={work.current.title}
        on.input={retitle(value)}
      />
    </label>
    <label>
      "Link"
      <input readonly value={@address}/>
    </label>
    <small class="muted" role="status">
      if @copied is some((text, worked)) and text == @address {
        if worked {
          "Copied."
        } else {
          "This browser wouldn't copy it, so copy it from the box above."
        }
      } else {
        "The link holds the whole puzzle, so later edits need a new one."
      }
    </small>
    <div class="row">
      <button class="primary" on.click={copy_link()}><Icon name={icons.link}/>"Copy link"</button>
      <a class="button" href="#play={@code}" target="_blank">"Play it"</a>
      <button class="ghost end" on.click={on.close()}>"Close"</button>
    </div>
  </dialog.Dialog>
}

view Preview() {
  // The friend's page grades with every technique, whatever skill the bench is set to.
  live report = solve(work.clues)

  <div class="preview">
    <Miniature clues={work.clues} role="img" aria-label="What your friend will see"/>
    <div class="stack">
      if @report.grade() is some(grade) {
        <p><LevelBadge level={grade.level}/></p>
        <p>
          "It has one answer and needs no guessing. Hardest technique: "
          <strong>{grade.label}</strong> "."
        </p>
        if not work.skill.knows(grade) {
          <p class="warning">"That's harder than the skill that you chose."</p>
        }
      } else {
        <p class="warning">
          if @report.is_solved() {
            "Every cell is given, so your friend will have nothing to do."
          } else if @report.outcome is :broken(_) or adviser.answers is some(:impossible) {
            "These clues contradict each other, so your friend can't solve this."
          } else if adviser.answers is some(:unknown) {
            "This puzzle is still undecided, and trial and error gave up, so there may be no answer at all."
          } else {
            "This puzzle is still undecided, so your friend may have to guess."
          }
        </p>
      }
    </div>
  </div>
}
