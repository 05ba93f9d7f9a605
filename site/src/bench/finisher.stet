// Runs "Finish it for me", and holds its offer. Nothing on the bench changes until that's taken.
import worker
import /site/src/advice/hunt { Hunt }
import /site/src/advice/wish { Obstacle, Offer, Wish }
import /site/src/rules/puzzle { Puzzle }
import ./hand
import ./work

const patience = 30s

pub type Stage =
  | idle
  | searching
  | offering(Offer)
  | blocked(Obstacle)
  | found_nothing
  | could_not_start

pub var stage = Stage.idle
pub var may_remove = false

// The offers that the setter has passed over by asking for another.
pub var passed_over: List<Puzzle> = []

pub live wish = Wish {
  puzzle: work.current,
  level: work.skill,
  style: work.style,
  may_remove: @may_remove,
}

pub fn allow_removal(is_allowed: Bool) { @may_remove = is_allowed }

// If there's an offer already, this looks for a different one.
pub fn start() {
  match @stage {
    :searching => return
    :offering(offer) => @passed_over.push(offer.puzzle)
    else => @passed_over = []
  }

  @stage = :searching
}

// Ends the search, or withdraws its offer.
pub fn stop() { @stage = :idle }

pub fn take_offer() {
  if @stage is :offering(offer) and offer.wish == @wish { hand.change_to(offer.puzzle) }
  stop()
}

task search {
  run while @stage is :searching

  // It has a thread of its own, so the usual advice never queues behind it, even with one core.
  hunt = Hunt { wish: @wish, shown: @passed_over, seed: Random.below(1_000_000_000) }
  var thread = await worker.keep(() => copy hunt) else {
    @stage = :could_not_start
    return
  }

  if await thread.run(it => it.wish.obstacle(it.seed)) is some(obstacle) {
    @stage = :blocked(obstacle)
    return
  }

  var attempts = 0
  loop {
    number = attempts
    if await thread.run(it => it.attempt(number)) is some(offer) {
      @stage = :offering(offer)
      return
    }

    attempts += 1
  }
}

task give_up_in_time {
  run while @stage is :searching

  await sleep(patience)
  @stage = :found_nothing
}

task withdraw_at_any_change {
  restart on @wish

  stop()
}
