// Helpers for trying one technique on a position that's set up by hand.
import /site/src/rules/digits
import /site/src/rules/notation { at }
import ./board { Board }
import ./deduction { Deduction }

// Reads candidates such as "A1=12 B1=3456". The other cells have all six.
pub fn penciled(text: Str) -> Board {
  var board = Board {}
  for word in text.words() {
    (name, some(kept)) = word.cut('=') else panic("there's no = in it")
    board.marks[at(name)] = digits.those(digit => kept.contains("{digit}"))
  }

  board
}

// What the walkthrough would say, for each deduction that does something.
pub fn told(board: Board, found: [Deduction]) -> List<Text> {
  found.filter(it => it.effect.changes(board)).flat_map(it => [it.reason, it.effect.sentence()])
}
