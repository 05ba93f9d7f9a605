import /site/src/rules/clue { Clue }
import /site/src/rules/digits { Digits }
import /site/src/rules/grid { Answer, Cell, Digit, cell_name }
import /site/src/rules/wording { list_cells, list_digits }
import ./board { Board }

pub data Mark { cell: Cell, digit: Digit }
pub type Effect = place(Mark) | strike(List<Mark>)

// `cited` has the cells that a person has to look at to see why the effect follows.
pub data Deduction { effect: Effect, cited: List<Cell>, reason: Text }

// The pencil marks that these cells still have for any of these digits.
pub fn marks_among(board: Board, cells: [Cell], wanted: Digits) -> List<Mark> {
  board.open_among(cells).flat_map(cell => {
    board.marks[cell].shared_with(wanted).list().map(digit => Mark { cell, digit })
  })
}

// What's left to do of this effect, since an earlier one may have done some or all of it.
pub fn Effect.remainder(self, board: Board) -> Effect? {
  claim if result is some(effect) { effect.changes(board) }
  claim match (self, result) {
    (:place(mark), some(rest)) => rest == :place(mark)
    (:strike(marks), some(rest)) => rest is :strike(left)
      and every mark in left { marks.has(mark) and mark.is_on(board) }
    (_, none) => every mark in @marks() {
      board.entries[mark.cell] is not none or not board.marks[mark.cell].has(mark.digit)
    }
  }

  effect: Effect = match self {
    :place(mark) => :place(mark)
    :strike(marks) => :strike(marks.filter(mark => mark.is_on(board)))
  }

  if effect.changes(board) { effect } else { none }
}

pub fn Effect.changes(self, board: Board) -> Bool {
  match self {
    :place(mark) => mark.is_on(board)
    :strike(marks) => marks.any(mark => mark.is_on(board))
  }
}

pub spec fn Effect.is_true_of(self, answer: Answer) -> Bool {
  match self {
    :place(mark) => answer[mark.cell] == mark.digit
    :strike(marks) => every mark in marks { answer[mark.cell] != mark.digit }
  }
}

// The effect is the only difference between these boards.
pub spec fn Effect.leads(self, before: Board, after: Board, rules: [Clue]) -> Bool {
  opaque
  match self {
    :place(mark) => before.is_inked_to(after, mark.cell, mark.digit, rules)
    :strike(marks) => loses_just(before, after, marks)
  }
}

pub spec fn loses_just(before: Board, after: Board, marks: [Mark]) -> Bool {
  after.entries == before.entries and every cell: Cell {
    every digit: Digit {
      after.marks[cell].has(digit)
        == (before.marks[cell].has(digit) and not marks.has(Mark { cell, digit }))
    }
  }
}

pub fn Effect.marks(self) -> List<Mark> {
  match self {
    :place(mark) => [mark]
    :strike(marks) => marks
  }
}

pub fn Mark.is_on(self, board: Board) -> Bool {
  board.is_open(@cell) and board.marks[@cell].has(@digit)
}

pub fn Effect.sentence(self) -> Text {
  match self {
    :place(mark) => "So {cell_name(mark.cell)} is {mark.digit}."
    :strike(marks) => "That rules out {list_marks(marks)}."
  }
}

// Cells that lose the same digits are named together.
fn list_marks(marks: [Mark]) -> Text {
  var losers = Map<Text, List<Cell>>()
  for cell, lost in marks.group_by(mark => mark.cell) {
    losers.get_or_insert(list_digits(lost.map(mark => mark.digit)), []).push(cell)
  }

  losers.map((lost, cells) => "{lost} at {list_cells(cells)}").join("; ")
}

expect list_marks([(0, 1), (0, 2), (1, 6), (2, 6)].map(((cell, digit)) => Mark { cell, digit }))
  == "1 and 2 at A1; 6 at B1 and C1"
