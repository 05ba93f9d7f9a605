pub table Level | label: Str {
  gentle        | "Gentle"
  steady        | "Steady"
  tricky        | "Tricky"
  fiendish      | "Fiendish"
}

// From the easiest to the hardest, which is the order in which the solver tries them.
pub table Technique | label: Str      | level: Level | summary: Str {
  naked_single      | "Naked single"  | :gentle      | "A cell has only one candidate left."
  hidden_single     | "Hidden single" | :gentle      | "A digit has only one place left among six cells that need it."
}

// Someone who's at a level knows its techniques, and those of the levels below.
pub fn Level.knows(self, technique: Technique) -> Bool { Int(technique.level) <= Int(self) }

claim every easier: Technique {
  every harder: Technique {
    if Int(easier) <= Int(harder) { harder.level.knows(easier) }
  }
}
