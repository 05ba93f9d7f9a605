import /site/src/rules/notation
import ./pencil { penciled, told }

test "each cell of a chain leaves room below and above" {
  board = penciled("B2=34")
  expect told(board, squeezes(board, Layout([notation.chain("C3 B2 A1")]))) == [
    "The chain from C3 needs room to rise at every cell.",
    "That rules out 4, 5 and 6 at C3; 1, 2 and 3 at A1.",
  ]
}
