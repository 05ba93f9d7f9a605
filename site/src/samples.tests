// The puzzles that more than one file of tests uses. solver/trials.tests makes random ones.
import ./rules/clue { Clue, Total }
import ./rules/notation { cage, chain, given, givens, jigsaw }
import ./rules/puzzle { Puzzle, boxes }

// The next few puzzles are this grid with some cells left blank.
pub const full_grid = "123456 456123 231564 564231 312645 645312"

// B1, A3 and F6 fall in the first wave, and A1 in the second.
pub const two_waves = givens("..3456 456123 .31564 564231 312645 64531.")

// A1, D1, A2 and D2 can swap their 1s and 4s, so it takes one more clue to finish this.
pub const two_ways = givens(".23.56 .56.23 231564 564231 312645 645312")
pub const two_ways_less_f6 = two_ways.filter(it => it != given(2, "F6"))
pub const boxed_two_ways = Puzzle("Hi", boxes + two_ways)

// The chain stops the swap, so the answer has 1 at A1 and D2, and 4 at D1 and A2.
pub const one_way = two_ways + [chain("A1 A2")]

// Each row and column lacks one digit, so this is solved with or without the boxes.
pub const spare_boxes = boxes + givens(".52346 4.3251 51.432 234.15 3251.4 64152.")

pub const from_bo = Puzzle("From Bo", givens("654"))
pub const birthday = boxes + [given(2, "A1"), given(5, "B1"), cage(10, "C3 D3 C4 D4")]

// This has several answers, but about half of the search's tries go astray on it.
pub const misleading_cages =
  boxes + [cage(12, "A4 B4 A5"), cage(16, "C2 D2 E2 F2"), cage(5, "C5 D5"), cage(11, "B5 A6 B6")]

// The first two rows add up to 42, so this has no answer unless the last total is 13.
pub fn two_rows_of_cages(last: Total) -> List<Clue> {
  boxes + [cage(7, "A1 A2"), cage(7, "B1 B2"), cage(15, "C1 C2 D1 D2"), cage(last, "E1 E2 F1 F2")]
}

// With a 2 at E2, the rule of 21 has this to say of row 1.
pub const overhanging = [cage(10, "A1 B1 C1"), cage(16, "D1 E1 F1 E2 F2")]

pub const overhang_told = "Row 1 adds up to 21. Its cages and digits make 26, "
  + "and only F2 and the 2 at E2 stick out. That rules out 1, 4 and 6 at F2."

// A jigsaw that has answers.
pub const crooked = jigsaw("aaaabb aacbbb ccccbd ecdddd eeeffd eeffff")

// No grid fits these regions. Nor does one fit five of them, but the search gives up on those.
pub const impossible_jigsaw = jigsaw("aaaadd abbbbd accbbd eccccd effffd eeeeff")
pub const five_of_them = impossible_jigsaw.filter(it => not it.cells.has(notation.at("A6")))
