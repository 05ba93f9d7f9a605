import /site/src/solver/trials { random_puzzle }
import ./notation { cage, given, jigsaw, region }
import ./puzzle { boxes }

fn names(clues: [Clue]) -> List<Text> { list_items(Puzzle(clues: clues)).map(it => it.name()) }

test "six boxes are sudoku boxes either way round, in whatever order they were drawn" {
  regions = each(boxes, jigsaw("aabbcc aabbcc aabbcc ddeeff ddeeff ddeeff"))
  backward = regions.reversed().map(it => Clue { ..it, cells: it.cells.reversed() })
  expect names(regions) == ["the sudoku boxes"] and names(backward) == ["the sudoku boxes"]
}

test "any other six regions of six cells are a jigsaw, even if some or all are rectangles" {
  rows = each(
    "aaaabb aacbbb ccccbd ecdddd eeeffd eeffff",
    "aaabbb aaabbb cccddd cccddd eeeeff eeffff",
    "aaabbb aaabbb ccddee ccddee ccddee ffffff",
    "aaaaaa bbbbbb cccccc dddddd eeeeee ffffff",
  )
  expect names(jigsaw(rows)) == ["the jigsaw"]
}

test "five boxes, with or without smaller regions, are listed one by one" {
  (top, bottom) = (region("A1 B1 C1"), region("A2 B2 C2"))
  for smaller in [List<Clue>(), [top], [top, bottom], [region("A1 B1 C1 A2 B2")]] {
    clues = boxes[1..] + smaller
    expect list_items(Puzzle(clues: clues)) == clues.map(it => ListItem.single(it))
  }
}

test "cages of six cells are never gathered, and don't make up the regions' number" {
  cages = boxes.map(it => Clue { ..it, rule: :cage(21) })
  expect names(cages).size == 6 and names(boxes[1..] + cages[..1]).size == 6
  expect names(boxes + cages).size == 7 and names([]).is_empty()
}

test "removing the boxes leaves the title, the other clues in their order, and the pins" {
  (two, sum) = (given(2, "A1"), cage(21, "A1 B1 C1 A2 B2 C2"))
  before = Puzzle("Hi", boxes[..3] + [sum] + boxes[3..] + [two]).with_pin(two, true)
  after = list_items(before).filter(it => it.kind() is :region).map(it => it.removed_from(before))
  expect after == [Puzzle("Hi", [sum, two]).with_pin(two, true)]
}

test "the items of a random puzzle hold each of its clues once" {
  (built, _) = random_puzzle(each(0..12), it => it.clues.size >= 12)
  listed = list_items(built).flat_map(it => it.clues())
  expect listed.size == built.clues.size and built.clues.all(it => listed.has(it))
}
