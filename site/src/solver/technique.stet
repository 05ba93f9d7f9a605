pub table Level | label: Str {
  gentle        | "Gentle"
  steady        | "Steady"
  tricky        | "Tricky"
  fiendish      | "Fiendish"
}

// From the easiest to the hardest, which is the order in which the solver tries them.
pub table Technique | label: Str          | level: Level | summary: Str {
  naked_single      | "Naked single"      | :gentle      | "A cell has only one candidate left."
  hidden_single     | "Hidden single"     | :gentle      | "A digit has only one place left among six cells that need it."
  cage_remainder    | "Cage remainder"    | :gentle      | "A cage's last cell is its total, less the digits already there."
  chain_squeeze     | "Chain squeeze"     | :gentle      | "Each cell of a chain has to leave room for those below and above it."
  cage_combinations | "Cage combinations" | :steady      | "Only a few sets of digits can make a cage's total."
  pointing_digit    | "Pointing digit"    | :steady      | "Every place that's left for a digit rules it out of the same other cell."
  naked_pair        | "Naked pair"        | :steady      | "Two cells have the same two candidates, and so use both up."
  hidden_pair       | "Hidden pair"       | :tricky      | "Two digits fit only the same two cells, and so fill both."
  rule_of_21        | "Rule of 21"        | :tricky      | "Six different digits add up to 21, which fixes what their cages leave over."
  naked_triple      | "Naked triple"      | :tricky      | "Three cells have only three candidates between them."
  x_wing            | "X-wing"            | :fiendish    | "Two rows keep a digit to the same two columns, or the other way round."
  y_wing            | "Y-wing"            | :fiendish    | "Either choice for one cell forces the same digit into one of two others."
}

// Someone who's at a level knows its techniques, and those of the levels below.
pub fn Level.knows(self, technique: Technique) -> Bool { Int(technique.level) <= Int(self) }

claim every easier: Technique {
  every harder: Technique {
    if Int(easier) <= Int(harder) { harder.level.knows(easier) }
  }
}
