// Solves a puzzle as a person would, with no guessing. In each round it takes the easiest technique
// that finds anything, and uses it everywhere that it applies.
import /site/src/rules/clue { Clue, lines, solves }
import /site/src/rules/grid { Answer, Cell, cell_count, side }
import ./board { Board, obeys }
import ./chains
import ./clash { find_clash }
import ./deduction { Deduction, Effect, Mark, loses_just }
import ./layout { Layout }
import ./patterns
import ./progress { marks_left, uses_up_a_mark }
import ./referee
import ./report { Outcome, Report, Step, board_after, is_whole_record }
import ./singles
import ./sums
import ./technique { Level, Technique }

pub fn solve(clues: [Clue], skill: Level = :fiendish) -> Report {
  claim terminates

  // It never inks in a digit, or strikes one out, that any right answer disagrees with.
  claim every answer: Answer {
    if solves(answer, clues) { result.board.allows(answer) }
  }

  claim if result.outcome is :solved(found) {
    solves(found, clues) and every answer: Answer {
      if solves(answer, clues) { answer == found }
    }
  }

  claim if result.outcome is :broken(_) {
    every answer: Answer { not solves(answer, clues) }
  }

  // Unless the clues contradict each other, it's undecided exactly when a cell is left blank.
  claim if result.outcome is not :broken(_) {
    (result.outcome is :undecided) == any cell in 0..cell_count { result.board.is_open(cell) }
  }

  // It only stalls when none of the techniques that it knows finds anything.
  claim if result.outcome is :undecided { is_stuck(result.board, Layout(clues), skill) }

  // Each step uses a technique that's within the skill, and really changes something.
  claim every step in result.steps { step.is_fair(skill) }

  // What each step concludes is true of every answer.
  claim every step in result.steps { step.is_sound(lines + clues) }

  // It starts from the givens alone, and changes nothing after that without recording a step.
  spec start = board_after(0, result.steps, result.board)
  claim start.has_only_givens(lines + clues)
  claim is_whole_record(result.steps, start, result.board, lines + clues)

  // Each step was found by the technique that it names, which was the easiest as its round began.
  claim are_named_truly(result.steps, Layout(clues))

  // The grade isn't overstated: at some point in the solve, nothing easier would do.
  claim if result.grade() is some(grade) {
    any step in result.steps { nothing_easier_applies(grade, step.before, Layout(clues)) }
  }

  layout = Layout(clues)
  var board = with_givens(layout.rules), steps = List<Step>()
  loop {
    decreases marks_left(board)

    // Every verdict follows from this: no right answer is ever ruled out.
    invariant every answer: Answer {
      if obeys(answer, layout.rules) { board.allows(answer) }
    }

    invariant is_whole_record(steps, with_givens(layout.rules), board, layout.rules)
    invariant are_named_truly(steps, layout)

    if find_clash(board, layout.rules) is some(clash) {
      return Report { steps, board, outcome: :broken(clash) }
    }

    if grid.completed(board.entries) is some(answer) {
      if not solves(answer, clues) { panic("a full grid with no clash obeys the clues") }
      return Report { steps, board, outcome: :solved(answer) }
    }

    (technique, found) = easiest_deductions(board, layout, skill)
      else return Report { steps, board, outcome: :undecided }
    steps.append(play_round(edit board, layout.rules, technique, found, next_wave(steps)))
  }
}

fn find(technique: Technique, board: Board, layout: Layout) -> List<Deduction> {
  match technique {
    :naked_single => singles.naked_singles(board)
    :hidden_single => singles.hidden_singles(board, layout)
    :cage_remainder => sums.remainders(board, layout)
    :chain_squeeze => chains.squeezes(board, layout)
    :cage_combinations => sums.combinations(board, layout)
    :pointing_digit => patterns.pointing_digits(board, layout)
    :naked_pair => patterns.naked_sets(board, layout, 2)
    :hidden_pair => patterns.hidden_pairs(board, layout)
    :rule_of_21 => sums.rule_of_21(board, layout)
    :naked_triple => patterns.naked_sets(board, layout, 3)
    :x_wing => patterns.x_wings(board)
    :y_wing => patterns.y_wings(board, layout)
  }
}

spec fn applies(technique: Technique, board: Board, layout: Layout) -> Bool {
  any deduction in find(technique, board, layout) { deduction.effect.changes(board) }
}

spec fn is_stuck(board: Board, layout: Layout, skill: Level) -> Bool {
  every technique: Technique {
    if skill.knows(technique) { not applies(technique, board, layout) }
  }
}

spec fn nothing_easier_applies(technique: Technique, board: Board, layout: Layout) -> Bool {
  every easier: Technique {
    if Int(easier) < Int(technique) { not applies(easier, board, layout) }
  }
}

spec fn are_named_truly(steps: [Step], layout: Layout) -> Bool {
  every step in steps {
    any opening in steps { is_from_round(step, opening, layout) }
  }
}

// `opening` is the first step of a round, so it has the board on which all of them were found.
spec fn is_from_round(step: Step, opening: Step, layout: Layout) -> Bool {
  step.technique == opening.technique
    and nothing_easier_applies(step.technique, opening.before, layout)
    and any deduction in find(step.technique, opening.before, layout) {
      step.carries_out(deduction)
    }
}

fn easiest_deductions(board: Board, layout: Layout, skill: Level) -> (Technique, List<Deduction>)? {
  claim (result is none) == is_stuck(board, layout, skill)
  claim if result is some((technique, found)) {
    skill.knows(technique)
      and nothing_easier_applies(technique, board, layout)
      and found == find(technique, board, layout).filter(it => it.effect.changes(board))
      and not found.is_empty()
  }

  for technique in Technique.all {
    if not skill.knows(technique) { break }
    var found = find(technique, board, layout)
    found.retain(deduction => deduction.effect.changes(board))
    if not found.is_empty() { return (technique, found) }
  }

  none
}

// A wave ends with each round that decides some cells.
fn next_wave(steps: [Step]) -> Int {
  last = steps.last() else return 1
  if last.effect is :place(_) { last.wave + 1 } else { last.wave }
}

fn with_givens(rules: [Clue]) -> Board {
  claim result.has_only_givens(rules)
  claim every answer: Answer {
    if obeys(answer, rules) { result.allows(answer) }
  }

  var board = Board {}
  for rule in rules {
    invariant board.has_only_givens(rules)

    if rule.rule is :given(digit) {
      place(edit board, rules, Mark { cell: rule.corner(), digit }, [])
    }
  }

  board
}

fn play_round(
  edit board: Board,
  rules: [Clue],
  technique: Technique,
  found: [Deduction],
  wave: Int,
) -> List<Step> {
  claim keeps_answers(old board, board, rules)
  claim is_whole_record(result, old board, board, rules)
  claim marks_left(board) + result.size <= marks_left(old board)
  claim if found.first() is some(first) and first.effect.changes(old board) {
    not result.is_empty()
  }

  claim every step in result {
    step.technique == technique and step.effect.changes(step.before)
  }

  claim every step in result {
    any deduction in found { step.carries_out(deduction) }
  }

  claim every answer: Answer {
    if obeys(answer, rules) and (old board).allows(answer) {
      every step in result { step.effect.is_true_of(answer) }
    }
  }

  var steps = List<Step>()
  for deduction in found {
    invariant is_whole_record(steps, old board, board, rules)

    effect = deduction.effect.remainder(board) else continue
    cited = deduction.cited
    steps.push(Step { technique, wave, before: board, effect, cited, reason: deduction.reason })
    match effect {
      :place(mark) => place(edit board, rules, mark, cited)
      :strike(marks) => strike(edit board, rules, marks, cited)
    }

    proof uses_up_a_mark(effect, steps[steps.size - 1].before, board, rules)
  }

  steps
}

spec fn keeps_answers(before: Board, after: Board, rules: [Clue]) -> Bool {
  every answer: Answer {
    if obeys(answer, rules) and before.allows(answer) { after.allows(answer) }
  }
}

fn place(edit board: Board, rules: [Clue], mark: Mark, cited: [Cell]) {
  claim (old board).is_inked_to(board, mark.cell, mark.digit, rules)
  claim keeps_answers(old board, board, rules)

  if not referee.forces(board, rules, mark.cell, mark.digit, cited) {
    panic("a technique placed a digit that isn't forced")
  }

  board.place(mark.cell, mark.digit, rules)
}

fn strike(edit board: Board, rules: [Clue], marks: [Mark], cited: [Cell]) {
  claim loses_just(old board, board, marks)
  claim keeps_answers(old board, board, rules)

  for mark in marks {
    if not referee.rules_out(board, rules, mark.cell, mark.digit, cited) {
      panic("a technique struck out a digit that's still possible")
    }

    board.strike(mark.cell, mark.digit)
  }
}
