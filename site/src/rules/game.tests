import /site/src/samples { full_grid }
import ./notation { at, cage, cells, chain, given }

test "a given can't be written over or rubbed out" (moves: List<Move>) {
  fixed = Puzzle(clues: [given(3, "A1")])
  var game = Game {}
  for move in moves { game.play(fixed, at("A1"), move) }
  expect game == Game {} and game.entries(fixed) == notation.entries("3")
}

test "rubbing out takes the digit first, and then the notes" {
  var game = Game {}
  for move in [Move.note(1), :note(2), :note(5), :note(1), :write(4), :note(6), :rub_out] {
    game.play(Puzzle(), 0, move)
  }

  expect game.written[0] is none and game.notes[0].list() == [2, 5]
  game.play(Puzzle(), 0, :rub_out)
  expect game == Game {}
}

test "only the digits that break a rule are in conflict" {
  expect conflicts(notation.entries("121... ...... .2"), []) == cells("A1 B1 C1 B3")
  expect conflicts(notation.entries("154"), [chain("A1 B1 C1")]) == cells("B1 C1")
  expect conflicts(notation.entries("1543"), [cage(9, "A1 B1 C1")]) == cells("A1 B1 C1")
  expect conflicts(notation.entries("15"), [cage(9, "A1 B1 C1")]).is_empty()
}

test "a game is won by a full grid that obeys every clue" {
  full = notation.entries(full_grid)
  expect is_won(full, [cage(3, "A1 B1")]) and not is_won(full, [cage(4, "A1 B1")])
  expect not is_won(notation.entries("123456 456123 231564 564231 312645 64531."), [])
}
