// What the setter wishes for, and what "Finish it for me" makes of it.
import /site/src/advice/wish { Obstacle, Offer, Wish }
import /site/src/drawing/picture { Clues, Picture, Square }
import /site/src/drawing/symbols { LevelBadge }
import /site/src/rules/clue { Clue, Kind }
import /site/src/rules/grid { all_cells }
import /site/src/rules/wording { listed }
import /site/src/solver/technique { Level }
import ./finisher
import ./work

const leave = "May remove unpinned clues"

pub view FinishPanel() {
  <section class="panel finish" aria-label="Level and style" tabindex="-1">
    <StyleTicks/>
    <label>
      <input
        type="checkbox"
        checked={finisher.may_remove}
        on.change={finisher.allow_removal(checked)}
      />
      {leave}
    </label>
    <div class="aim">
      <button id="finish" aria-disabled={finisher.stage is :searching} on.click={finisher.start()}>
        "Finish it for me " <small>"as {work.skill.label}"</small>
      </button>
      <select
        aria-label="The level to finish at"
        value={work.skill}
        on.change={work.set_skill(value)}
      >
        for level in Level.all { <option value={level.name}>{level.label}</option> }
      </select>
    </div>
    <div class="news">
      <p role="status"><News/></p>
      if finisher.stage is :searching {
        <Reply on.choose={finisher.stop()}>"Stop"</Reply>
      }
    </div>
    if finisher.stage is :offering(offer) {
      <OfferPicture offer={offer}/>
      <div class="replies">
        <Reply class="primary" on.choose={finisher.take_offer()}>"Take it"</Reply>
        <Reply on.choose={finisher.start()}>"Another"</Reply>
        <Reply class="ghost" aria-label="Dismiss the offer" on.choose={finisher.stop()}>
          "Dismiss"
        </Reply>
      </div>
    }
  </section>
}

view StyleTicks() {
  <fieldset class="ticks">
    <legend>"The bench may propose"</legend>
    for kind in Kind.all {
      <label>
        <input
          type="checkbox"
          checked={work.style.kinds.has(kind)}
          disabled={work.style.kinds == [kind]}
          on.change={work.tick(kind, checked)}
        />
        "{kind.label}s"
      </label>
    }
  </fieldset>
}

// A button that goes when it's pressed, and so hands the focus back.
view Reply(children: view(), on.choose, ...button) {
  <button
    on.click={
      on.choose()
      Window.focus("finish")
    }
    ...
  >
    children()
  </button>
}

view News() {
  match finisher.stage {
    :idle => {}
    :searching => {
      <span class="spinner" aria-hidden="true"></span>
      " Looking for a {work.skill.label} puzzle…"
    }
    :offering(offer) => {
      <LevelBadge level={offer.grade.level}/>
      " Hardest technique: " <strong>{offer.grade.label}</strong> ". "
      "It adds {offer.added().size.with_noun("clue", "clues")}, and removes {offer.removed().size}."
    }
    :blocked(obstacle) => "{explain(obstacle, finisher.wish)}"
    :found_nothing => {
      other = if finisher.passed_over.is_empty() { "" } else { "other " }
      "The search found no {other}{work.skill.label} puzzle, though there may be one. "
      "You could {listed(ways_to_loosen(finisher.wish), "or")}."
    }
    :could_not_start => "The browser couldn't load the search. Check your connection, and reload."
  }
}

view OfferPicture(offer: Offer) {
  live added = offer.added()

  <Picture
    role="img"
    aria-label="The offer adds {names(@added)}. It removes {names(offer.removed())}."
  >
    for cell in all_cells if @added.any(clue => clue.cells.has(cell)) {
      <Square class="touched" cell={cell}/>
    }
    <Clues clues={offer.puzzle.clues.filter(clue => not @added.has(clue))}/>
    <g class="added"><Clues clues={@added}/></g>
  </Picture>
}

fn names(clues: [Clue]) -> Text {
  if clues.is_empty() { "nothing" } else { listed(clues.map(clue => clue.name()), "and") }
}

fn explain(obstacle: Obstacle, wish: Wish) -> Text {
  match obstacle {
    :already_solved(grade) => {
      solved = "already solved" + (grade.map(it => ", as {it.level.label}") else "")
      if could_use_leave(wish) {
        "The puzzle is {solved}. The bench would need your leave to remove clues, so tick “{leave}”."
      } else {
        "The clues that must stay are {solved}. To make room for others, unpin or erase some."
      }
    }
    :no_grid_fits(:fixed_clues) if could_use_leave(wish) =>
      "No grid fits these clues. Erase one, or tick “{leave}”."
    :no_grid_fits(_) => "No grid fits the clues that must stay. Unpin or erase one."
    :nothing_may_change => "This never adds regions, so tick another kind of clue."
  }
}

fn ways_to_loosen(wish: Wish) -> List<Text> {
  var ways = List<Text>()
  if wish.addable_kinds().size < 3 { ways.push("tick more kinds of clue") }
  if could_use_leave(wish) { ways.push("tick “{leave}”") }
  if not wish.puzzle.pins.is_empty() { ways.push("unpin a clue") }
  ways + ["choose another level", "try again"]
}

fn could_use_leave(wish: Wish) -> Bool {
  not wish.may_remove and wish.puzzle.clues.any(it => not wish.puzzle.protects(it))
}
