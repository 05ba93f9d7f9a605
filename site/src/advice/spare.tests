import /site/src/rules/notation { chain, given }
import /site/src/rules/puzzle { boxes }
import /site/src/samples { spare_boxes, two_ways }
import /site/src/solver/trials { random_puzzle }

fn spare_item(extra: [Clue], clue: Clue, skill: Level = :fiendish) -> Spare? {
  spare_items(Puzzle(clues: two_ways + extra), skill).first_where(it => it.item == :single(clue))
}

test "the one clue that settles a puzzle isn't spare" {
  expect spare_item([given(1, "A1")], given(1, "A1")) is none
  expect spare_item([given(1, "A1")], given(2, "B1")) is not none
}

test "two clues that do the same job are each spare, but trimming keeps one" {
  both: List<Clue> = [given(1, "A1"), chain("A1 A2")]
  expect spare_item(both, both[0]) == Spare { item: :single(both[0]), grade: :chain_squeeze }
  expect spare_item(both, both[1]) == Spare { item: :single(both[1]), grade: :naked_single }

  lean = trimmed(Puzzle(clues: two_ways + both), :fiendish)
  expect both.count(it => lean.clues.has(it)) == 1
}

test "a clue isn't spare if going without it needs more skill than the solver has" {
  (built, _) = random_puzzle(3, it => finishes(it, :gentle))
  lean = trimmed(built, :gentle)
  expect spare_items(lean, :gentle).all(it => it.item.kind() is :region)
  expect spare_items(lean, :fiendish).any(it => it.item.kind() is not :region)
}

test "the boxes are only spare if all six can go, and the grade is the one without them all" {
  plenty = Puzzle(clues: spare_boxes)
  expect spare_items(plenty, :fiendish).filter(it => it.item.kind() is :region)
    == [Spare { item: :six_regions(boxes), grade: :naked_single }]

  lean = trimmed(plenty, :fiendish)
  expect boxes.all(box => finishes(lean.minus(box), :fiendish))
  expect spare_items(lean, :fiendish).is_empty()
}

test "nothing is spare in a puzzle that's undecided or contradictory" {
  expect spare_items(Puzzle(clues: two_ways), :fiendish).is_empty()
  wrong = two_ways + [given(1, "A1"), chain("A2 A1")]
  expect spare_items(Puzzle(clues: wrong), :fiendish).is_empty()
}

test "trimming keeps the answer, the title and the regions, and leaves nothing else spare" {
  set_time_limit(120s)
  skill = each(Level.gentle, Level.fiendish)
  (built, answer) = random_puzzle(each(0..12), it => finishes(it, skill))
  lean = trimmed(built.titled("For Ada"), skill)
  expect solve(lean.clues, skill).outcome == :solved(answer) and lean.title == "For Ada"
  expect lean.clues.filter(it => it.rule is :region) == built.clues.filter(it => it.rule is :region)
  expect spare_items(lean, skill).all(it => it.item.kind() is :region)
}

test "trimming leaves the pinned clues, and no other that's spare with those in place" {
  set_time_limit(120s)
  (built, _) = random_puzzle(each(0..8), it => finishes(it, :steady))
  var pinned = copy built
  for index, clue in built.clues {
    if index % 3 == 0 and clue.rule is not :region { pinned = pinned.with_pin(clue, true) }
  }

  lean = trimmed(pinned, :steady)
  expect lean.pins == pinned.pins and pinned.pins.all(it => lean.clues.has(it))
  expect spare_items(lean, :steady)
    .all(it => it.item.clues().all(clue => clue.rule is :region or lean.pins.has(clue)))
}
