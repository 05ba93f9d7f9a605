pub table Level | label: Str {
  gentle        | "Gentle"
  steady        | "Steady"
  tricky        | "Tricky"
  fiendish      | "Fiendish"
}

// From the easiest to the hardest, which is the order in which the solver tries them.
pub table Technique | label: Str          | level: Level | summary: Str {
  naked_single      | "Naked single"      | :gentle      | "A cell has only one candidate left."
  hidden_single     | "Hidden single"     | :gentle      | "A digit has only one place left among six cells that need it."
  cage_remainder    | "Cage remainder"    | :gentle      | "A cage's last cell is its total, less the digits already there."
  chain_squeeze     | "Chain squeeze"     | :gentle      | "Each cell of a chain has to leave room for those below and above it."
  cage_combinations | "Cage combinations" | :steady      | "Only a few sets of digits can make a cage's total."
  rule_of_21        | "Rule of 21"        | :tricky      | "Six different digits add up to 21, which fixes what their cages leave over."
}

// Someone who's at a level knows its techniques, and those of the levels below.
pub fn Level.knows(self, technique: Technique) -> Bool { Int(technique.level) <= Int(self) }

claim every easier: Technique {
  every harder: Technique {
    if Int(easier) <= Int(harder) { harder.level.knows(easier) }
  }
}
