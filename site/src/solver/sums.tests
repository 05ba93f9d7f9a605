import random
import /site/src/rules/grid { Answer, all_cells }
import /site/src/rules/notation { at }
import /site/src/rules/puzzle
import ./pencil { penciled, told }
import ./referee
import ./trials { Frame, random_clue, random_start }

test "a cage's last cell takes what's left of the total" {
  layout = Layout([notation.cage(7, "A1 B1")])
  var board = Board {}
  board.place(at("A1"), 2, layout.rules)
  expect told(board, remainders(board, layout)) == [
    "The 7 cage at A1 has one cell left, and needs 5 more.",
    "That rules out 1, 3, 4 and 6 at B1.",
  ]
}

test "a cage keeps only the candidates that some combination uses" {
  board = penciled("A1=1234")
  expect told(board, combinations(board, Layout([notation.cage(6, "A1 B1")]))) == [
    "The 6 cage at A1 needs 1+5 or 2+4 at A1 and B1, in an order that their candidates allow.",
    "That rules out 3 at A1; 1, 3 and 6 at B1.",
  ]

  expect told(Board {}, combinations(Board {}, Layout([notation.cage(4, "A1 B1")])))[0]
    == "The 4 cage at A1 needs 1+3 at A1 and B1."
}

test "the rule of 21 finds the cell that a row's cages leave out" {
  layout = Layout([notation.cage(7, "A1 B1"), notation.cage(10, "C1 D1 E1")])
  expect told(Board {}, rule_of_21(Board {}, layout)) == [
    "Row 1 adds up to 21. Its cages and digits leave 4 for F1.",
    "That rules out 1, 2, 3, 5 and 6 at F1.",
  ]
}

test "the rule of 21 finds the cell that sticks out of a row" {
  layout = Layout([notation.cage(10, "A1 B1 C1"), notation.cage(14, "D1 E1 F1 F2")])
  expect told(Board {}, rule_of_21(Board {}, layout)) == [
    "Row 1 adds up to 21. Its cages and digits make 24, and only F2 sticks out.",
    "That rules out 1, 2, 4, 5 and 6 at F2.",
  ]
}

// Many cages, with about half of the cells filled in.
fn random_position(seed: Int) -> (Board, Layout, Answer) {
  var rng = random.new(seed)
  (start, answer) = random_start(edit rng, Frame.all[seed % Frame.all.size])
  var caged = copy start
  for _ in 0..60 {
    drawn = random_clue(edit rng, answer)
    if drawn.rule is :cage(_) and not caged.clues.any(it => puzzle.compete(it, drawn)) {
      caged = caged.plus(drawn)
    }
  }

  layout = Layout(caged.clues)
  var board = Board {}
  for cell in rng.sample(all_cells, 16) { board.place(cell, answer[cell], layout.rules) }
  (board, layout, answer)
}

// The number that follows this word, as in "make 26".
fn number_after(word: Str, words: [Str]) -> Int? { words[try words.find(word) + 1].to_int() }

// The filled cells that are named, as in "the 2 at E2".
fn digits_named(words: [Str]) -> List<Mark> {
  List.filled_by(words.size, it => it).filter_map(index => {
    ["the", digit, "at", name, ..] = words[index..] else return none
    Mark { cell: at(name), digit: Digit(try digit.to_int()) }
  })
}

test "a reader can follow any sum of the rule of 21, from its words and the cells that it shows" {
  set_time_limit(120s)
  var kinds = Set<(Bool, Int)>()
  for seed in 0..300 {
    (board, layout, answer) = random_position(seed)
    for step in rule_of_21(board, layout) {
      struck = step.effect.marks()
      if struck.is_empty() { continue }

      // What's faded has no part in it.
      var shown = Board {}
      for cell in step.cited + struck.map(it => it.cell) {
        (shown.entries[cell], shown.marks[cell]) = (board.entries[cell], board.marks[cell])
      }

      expect struck.all(it => referee.rules_out(shown, layout.rules, it.cell, it.digit, step.cited))

      // Whatever it shows outside the house, it names, with the digit that's there.
      (subject, some(sum)) = step.reason.cut_text(" adds up to 21. ") else panic("it has no house")
      house = layout.houses.first_where(it => {
        capitalized(it.name()) == subject and it.cells.all(cell => step.cited.has(cell))
      }) else panic("it doesn't show its house")

      plain = sum.replace(",", "").replace(".", "")
      words = plain.words().list()
      named = digits_named(words)
      expect named.map(it => it.cell) == step.cited.filter(it => not house.cells.has(it)).sorted()
      expect named.all(it => board.entries[it.cell] == it.digit)

      // Its figures come out at the answer.
      outside = named.sum(it => Int(it.digit))
      if number_after("leave", words) is some(left) {
        open = words.filter_map(word => house.cells.first_where(it => cell_name(it) == word))
        expect left == open.sum(it => Int(answer[it]))
        expect number_after("make", words)
          == if named.is_empty() { none } else { some(21 + outside - left) }
      } else {
        expect number_after("make", words) == 21 + outside + answer[struck[0].cell]
      }

      kinds.add((words.has("leave"), min(named.size, 2)))
    }
  }

  // Both kinds of sum came up, with no digit from outside, with one, and with more.
  expect kinds.size == 6
}
