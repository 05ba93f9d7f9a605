import icons { Icon }
import widgets/menus
import /site/src/drawing/picture { Miniature }
import /site/src/drawing/symbols { Logo }
import /site/src/rules/puzzle { Puzzle, is_same_draft }
import ./examples
import ./hand
import ./keys
import ./share { ShareDialog }
import ./work

pub view Masthead() {
  var is_sharing = false

  <header class="masthead">
    <h1><Logo/>"The Puzzle Setter's Bench"</h1>
    <div class="row">
      <button
        class="ghost icon"
        aria-label="Undo"
        data-tip="Undo"
        disabled={not work.can_undo}
        on.click={hand.undo()}
      >
        <Icon name={icons.undo_2}/>
      </button>
      <button
        class="ghost icon"
        aria-label="Redo"
        data-tip="Redo"
        disabled={not work.can_redo}
        on.click={hand.redo()}
      >
        <Icon name={icons.redo_2}/>
      </button>
      <button class="ghost icon" aria-label="Help" data-tip="Help" on.click={keys.open_help()}>
        <Icon name={icons.circle_question_mark}/>
      </button>
      <NewMenu/>
      <button class="primary" on.click={@is_sharing = true}>
        <Icon name={icons.send}/>"Share"
      </button>
    </div>
  </header>
  if @is_sharing { <ShareDialog on.close={@is_sharing = false}/> }
}

view NewMenu() {
  <menus.Menu class="ghost" popup_class="new-menu">
    view label() { "New" <Icon name={icons.chevron_down}/> }
    <menus.MenuItem on.click={hand.start_from(Puzzle())}>"Empty grid"</menus.MenuItem>
    for example in examples.all key example.title {
      <menus.MenuItem on.click={hand.start_from(example)}>
        "Example: {example.title}"
      </menus.MenuItem>
    }
    for index, kept in work.shelf if not examples.all.any(it => is_same_draft(it, kept)) key index {
      <menus.MenuItem class="shelved" on.click={hand.start_from(kept)}>
        <span>"Back to: {describe(kept)}"</span>
        <Miniature clues={kept.clues} aria-hidden="true"/>
      </menus.MenuItem>
    }
    if not work.clues.is_empty() {
      <hr/>
      <menus.MenuItem on.click={hand.change_to(Puzzle())}>
        <Icon name={icons.trash_2}/>
        "Throw away the puzzle on the bench"
      </menus.MenuItem>
    }
  </menus.Menu>
}

fn describe(kept: Puzzle) -> Text {
  name = if kept.title.is_blank() { "Untitled" } else { kept.title[..] }
  pinned = if kept.pins.is_empty() { "" } else { ", {kept.pins.size} pinned" }
  "{name} ({kept.clues.size.with_noun("clue", "clues")}{pinned})"
}
