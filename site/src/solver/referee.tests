import /site/src/rules/clue { lines }
import /site/src/rules/notation { at, cage, cells, chain }

test "it confirms what follows from the cited cells, and nothing more" {
  rules = lines + [cage(4, "A1 B1")]
  struck = grid.all_digits.filter(digit => rules_out(Board {}, rules, at("A1"), digit, cells("B1")))
  expect struck == [2, 4, 5, 6]
  expect not rules_out(Board {}, rules, at("A1"), 6, cells("C1"))
}

test "it sees when a clue has no room left" {
  rising = chain("A1 B2 C3")
  var board = Board {}
  board.place(at("A1"), 4, lines + [rising])
  expect can_fill(board, [rising], rising.cells)
  board.place(at("C6"), 6, lines + [rising])
  expect not can_fill(board, [rising], rising.cells)
}
