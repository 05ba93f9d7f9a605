import ./notation { cage, chain, given, region }

test "a new clue replaces those of its own kind that it overlaps, and no others" {
  kept: List<Clue> = [chain("B1 C1"), given(2, "B1"), cage(5, "A2 B2")]
  puzzle = Puzzle(clues: [cage(3, "A1 B1"), cage(7, "C1 D1")] + kept)
  expect puzzle.plus(cage(9, "B1 C1")).clues == kept + [cage(9, "B1 C1")]
}

test "adding a clue that's already there changes nothing" {
  puzzle = Puzzle(clues: boxes)
  expect puzzle.plus(boxes[0]) == puzzle
}

test "removing a clue leaves the others on its cells" {
  puzzle = Puzzle(clues: [cage(3, "A1 B1"), chain("A1 B1")])
  expect puzzle.minus(cage(3, "A1 B1")).clues == [chain("A1 B1")]
}

expect boxes[0] == region("A1 B1 C1 A2 B2 C2") and boxes[5] == region("D5 E5 F5 D6 E6 F6")

test "a pin goes when its clue is erased or replaced, and at no other time" {
  (one, sum) = (given(1, "A1"), cage(3, "A1 B1"))
  pinned = Puzzle(clues: [one, sum]).with_pin(sum, true).with_pin(one, true)
  expect pinned.pins == [one, sum] and pinned.with_pin(one, false).pins == [sum]
  expect pinned.plus(given(2, "A1")).pins == [sum] and pinned.plus(cage(7, "B1 C1")).pins == [one]
  expect pinned.minus(one).plus(one).pins == [sum]
  expect pinned.plus(one).plus(chain("A1 B1")).titled("Hi").pins == [one, sum]
}
