import /site/src/bench/examples { warm_spell }
import /site/src/rules/clue { Kind }
import /site/src/rules/notation { cage, chain, given }
import /site/src/rules/puzzle { boxes }
import /site/src/samples { birthday, boxed_two_ways, crooked, two_rows_of_cages }
import /site/src/solver/trials { random_puzzle }
import ./spare { spare_items }
import ./style { only }
import ./wish { wish_for, with_pins }

// In a browser, this many take about ten seconds, of the thirty that the page allows.
const usual_attempts = 50

fn first_offer(
  wish: Wish,
  seed: Int,
  shown: [Puzzle] = [],
  attempts: Size = usual_attempts,
) -> Offer? {
  for number in 0..attempts {
    if (Hunt { wish, shown, seed }).attempt(number) is some(offer) { return offer }
  }

  none
}

// What's true of every offer, in other words than those of Offer's claims.
fn expect_granted(wish: Wish, offer: Offer) {
  (before, after) = (wish.puzzle, offer.puzzle)
  for skill in Level.all {
    report = solve(after.clues, skill)
    expect if Int(skill) < Int(wish.level) {
      report.outcome is :undecided
    } else {
      report.grade() == offer.grade
    }
  }

  expect after.title == before.title and after.pins == before.pins
  expect before.pins.all(it => after.clues.has(it)) and (wish.may_remove or offer.removed() == [])
  expect after.clues.filter(it => it.rule is :region)
    == before.clues.filter(it => it.rule is :region)
  expect spare_items(after, wish.level)
    .all(it => it.item.clues().all(clue => before.clues.has(clue)))
  for clue in offer.added() {
    expect wish.style.kinds.has(clue.kind())
    if clue.rule is :chain {
      expect every next in 1..clue.cells.size {
        (clue.cells[next] - clue.cells[next - 1]).abs() is 1 | 6
      }
    }
  }
}

fn granted(wish: Wish, seed: Int, shown: [Puzzle] = []) -> Offer {
  offer = first_offer(wish, seed, shown: shown) else panic("there's no offer")
  expect_granted(wish, offer)
  offer
}

test "the boxes and a jigsaw get offers at every level, and the same hunt then finds another" {
  set_time_limit(5m)
  asked = wish_for(each(Level.all), Puzzle(clues: each(boxes, crooked)))
  seed = each(0..3)
  first = granted(asked, seed).puzzle
  second = granted(asked, seed, shown: [first]).puzzle
  expect first.clues.any(it => not second.clues.has(it))
}

test "a birthday in the corner gets a tricky finish with only cages" {
  set_time_limit(5m)
  offer = granted(wish_for(:tricky, Puzzle(clues: birthday), style: only([:cage])), each(0..10))
  expect offer.grade is :hidden_pair | :rule_of_21 | :naked_triple
}

test "a solved puzzle can be made harder round its pins" {
  set_time_limit(5m)
  pinned = with_pins(warm_spell, [given(1, "A1"), chain("A4 B4 C4 C3")])
  expect granted(wish_for(:tricky, pinned, may_remove: true), each(0..10)).removed() != []
}

test "an unpinned clue that no grid fits is removed" {
  set_time_limit(5m)
  clues = two_rows_of_cages(14)
  asked = wish_for(:steady, with_pins(Puzzle(clues: clues), clues[6..9]), may_remove: true)
  expect granted(asked, each(0..3)).removed() == [cage(14, "E1 E2 F1 F2")]
}

test "the boxes can be finished with only chains, or only digits" {
  set_time_limit(5m)
  (kind, level) =
    each((Kind.chain, Level.gentle), (Kind.chain, Level.steady), (Kind.given, Level.gentle))
  _ = granted(wish_for(level, Puzzle(clues: boxes), style: only([kind])), each(0..3))
}

test "leave to remove clues isn't used when they can all stay" {
  expect granted(wish_for(:gentle, boxed_two_ways, may_remove: true), each(0..5)).removed() == []
}

test "the puzzle on the bench is never offered back, even if it's at the right level" {
  set_time_limit(120s)
  expect granted(wish_for(:gentle, warm_spell, may_remove: true), each(0..5)).removed() != []
}

test "no gentle puzzle has only cages, and no other level is offered in its place" {
  expect first_offer(wish_for(:gentle, Puzzle(clues: boxes), style: only([:cage])), 1) is none
}

test "whatever the puzzle and the wish, an attempt ends, and any offer keeps its promises" {
  set_time_limit(5m)
  var offers = 0
  for seed in 0..48 {
    var rng = random.new(seed)
    size = rng.between(0, 14)
    (built, _) = random_puzzle(seed, it => it.clues.size >= size)
    pins = rng.sample(built.clues, 3).filter(it => it.rule is not :region)
    asked = wish_for(
      Level.all[seed % 4],
      with_pins(built.titled("For Ada"), pins),
      style: only(rng.sample(Kind.all, Size(rng.between(1, 4)))),
      may_remove: rng.chance(0.5),
    )
    offer = first_offer(asked, seed, attempts: 4) else continue
    expect_granted(asked, offer)
    offers += 1
  }

  expect offers >= 12
}
