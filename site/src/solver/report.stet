// The record of a solve, and the figures that the page takes from it.
import /site/src/rules/clue { Clue }
import /site/src/rules/grid { Answer, Cell }
import ./board { Board, obeys }
import ./clash { Clash }
import ./deduction { Deduction, Effect }
import ./technique { Level, Technique }

pub type Outcome = solved(Answer) | undecided | broken(Clash)

// The cells that fall at the same stage of a solve make a wave, along with the steps that led to
// them. Waves are numbered from 1.
pub data Step {
  technique: Technique,
  wave: Int,
  before: Board,
  effect: Effect,
  cited: List<Cell>,
  reason: Text,
}

pub data Report { steps: List<Step>, board: Board, outcome: Outcome }

pub spec fn Step.is_fair(self, skill: Level) -> Bool {
  skill.knows(@technique) and @effect.changes(@before)
}

pub spec fn Step.carries_out(self, deduction: Deduction) -> Bool {
  deduction.effect.remainder(@before) == @effect
    and @cited == deduction.cited
    and @reason == deduction.reason
}

pub spec fn Step.is_sound(self, rules: [Clue]) -> Bool {
  opaque
  every answer: Answer {
    if obeys(answer, rules) { @effect.is_true_of(answer) }
  }
}

// The board as it was after this many of the steps.
pub spec fn board_after(count: Int, steps: [Step], end: Board) -> Board {
  if 0 <= count < steps.size { steps[count].before } else { end }
}

// The steps account for every change from one board to the other, so none has gone unrecorded.
pub spec fn is_whole_record(steps: [Step], start: Board, end: Board, rules: [Clue]) -> Bool {
  board_after(0, steps, end) == start and every index in 0..steps.size {
    steps[index].effect.leads(steps[index].before, board_after(index + 1, steps, end), rules)
  }
}

pub fn Step.decided_cell(self) -> Cell? {
  if @effect is :place(mark) { mark.cell } else { none }
}

pub fn Report.is_solved(self) -> Bool { @outcome is :solved(_) }

pub fn hardest_technique(steps: [Step]) -> Technique? {
  claim (result is none) == steps.is_empty()
  claim if result is some(hardest) {
    (any step in steps { step.technique == hardest })
      and every step in steps { Int(step.technique) <= Int(hardest) }
  }

  steps.max_by(step => Int(step.technique))?.technique
}

// Only a puzzle that the solver finishes has a grade, and only if there was something to solve.
pub fn Report.grade(self) -> Technique? {
  claim (result is not none) == (@outcome is :solved(_) and not @steps.is_empty())
  claim if result is some(grade) {
    (any step in @steps { step.technique == grade })
      and every step in @steps { Int(step.technique) <= Int(grade) }
  }

  if @is_solved() { hardest_technique(@steps) } else { none }
}

// The position of the step that decides a cell. A given or an undecided cell has none.
pub fn Report.deciding_step(self, cell: Cell) -> Int? {
  @steps.find_where(step => step.decided_cell() == cell)
}

pub fn Report.wave_of(self, cell: Cell) -> Int? { @steps[try @deciding_step(cell)].wave }

// A stalled solve may end with steps that decide nothing, and those don't count as a wave.
pub fn Report.wave_count(self) -> Int {
  @steps.last_where(step => step.effect is :place(_))?.wave else 0
}

pub data Wave { number: Int, cell_count: Int, hardest: Technique }

pub fn Report.waves(self) -> List<Wave> {
  @steps.chunks_by(step => step.wave).filter_map(steps => {
    cell_count = steps.count(step => step.effect is :place(_))
    if cell_count == 0 { return none }
    Wave { number: steps[0].wave, cell_count, hardest: try hardest_technique(steps) }
  })
}
