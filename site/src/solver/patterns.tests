import /site/src/rules/notation { cage, region }
import /site/src/rules/puzzle { boxes }
import ./pencil { penciled, told }

test "a digit that a region keeps to one row leaves the rest of that row" {
  board = penciled("A2=12345 B2=12345 C2=12345 C1=12345")
  expect told(board, pointing_digits(board, Layout([boxes[0]]))) == [
    "The region at A1 needs a 6, which can only go at A1 or B1.",
    "That rules out 6 at D1, E1 and F1.",
  ]
}

test "a small region needs no digit, but a cage may" {
  board = penciled("A2=12345")
  expect told(board, pointing_digits(board, Layout([region("A1 B1 A2")]))).is_empty()
  expect told(board, pointing_digits(board, Layout([cage(13, "A1 B1 A2")]))) == [
    "The 13 cage at A1 needs a 6, which can only go at A1 or B1.",
    "That rules out 6 at C1, D1, E1 and F1.",
  ]
}

test "a naked triple needn't have all three digits in each cell" {
  board = penciled("A1=12 B1=23 C1=13")
  expect told(board, naked_sets(board, Layout([]), 2)).is_empty()
  expect told(board, naked_sets(board, Layout([]), 3)) == [
    "In row 1, the cells A1, B1 and C1 must hold 1, 2 and 3 between them.",
    "That rules out 1, 2 and 3 at D1, E1 and F1.",
  ]
}

test "a hidden pair clears its two cells of other digits" {
  board = penciled("A3=3456 A4=3456 A5=3456 A6=3456")
  expect told(board, hidden_pairs(board, Layout([]))) == [
    "In column A, 1 and 2 can only go at A1 and A2.",
    "That rules out 3, 4, 5 and 6 at A1 and A2.",
  ]
}

test "an X-wing clears two columns" {
  board = penciled("B1=2345 C1=2345 D1=2345 E1=2345 B4=2346 C4=2346 D4=2346 E4=2346")
  expect told(board, x_wings(board)) == [
    "The 1s of row 1 and row 4 take up column A and column F.",
    "That rules out 1 at A2, A3, A5, A6, F2, F3, F5 and F6.",
  ]
}

test "a Y-wing strikes a digit from the cell that sees both wings" {
  board = penciled("A1=12 D1=13 A4=23")
  expect told(board, y_wings(board, Layout([])))
    == ["Whether A1 is 1 or 2, it makes D1 or A4 a 3.", "That rules out 3 at D4."]

  lopsided = penciled(each("A1=12 D1=13 A4=13", "A1=12 D1=13 A4=14", "A1=12 D1=13 B4=23"))
  expect told(lopsided, y_wings(lopsided, Layout([]))).is_empty()
}
