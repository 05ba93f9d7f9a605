import /site/src/rules/notation { at }
import ./pencil { penciled, told }

test "a cage's last cell takes what's left of the total" {
  layout = Layout([notation.cage(7, "A1 B1")])
  var board = Board {}
  board.place(at("A1"), 2, layout.rules)
  expect told(board, remainders(board, layout)) == [
    "The 7 cage at A1 has one cell left, and needs 5 more.",
    "That rules out 1, 3, 4 and 6 at B1.",
  ]
}

test "a cage keeps only the candidates that some combination uses" {
  board = penciled("A1=1234")
  expect told(board, combinations(board, Layout([notation.cage(6, "A1 B1")]))) == [
    "The 6 cage at A1 needs 1+5 or 2+4 at A1 and B1, in an order that their candidates allow.",
    "That rules out 3 at A1; 1, 3 and 6 at B1.",
  ]

  expect told(Board {}, combinations(Board {}, Layout([notation.cage(4, "A1 B1")])))[0]
    == "The 4 cage at A1 needs 1+3 at A1 and B1."
}

test "the rule of 21 finds the cell that a row's cages leave out" {
  layout = Layout([notation.cage(7, "A1 B1"), notation.cage(10, "C1 D1 E1")])
  expect told(Board {}, rule_of_21(Board {}, layout)) == [
    "Row 1 adds up to 21. Its cages and digits leave 4 for F1.",
    "That rules out 1, 2, 3, 5 and 6 at F1.",
  ]
}

test "the rule of 21 finds the cell that sticks out of a row" {
  layout = Layout([notation.cage(10, "A1 B1 C1"), notation.cage(14, "D1 E1 F1 F2")])
  expect told(Board {}, rule_of_21(Board {}, layout)) == [
    "Row 1 adds up to 21. Its cages and digits make 24, and only F2 sticks out.",
    "That rules out 1, 2, 4, 5 and 6 at F2.",
  ]
}
