import ./grid { Cell, Digit, cell_name }

// Joins words as a sentence would, as in "1, 2 or 3".
pub fn listed(words: [Text], conjunction: Str) -> Text {
  if words.size < 2 { return words.join("") }
  last = words.size - 1
  "{words[..last].join(", ")} {conjunction} {words[last]}"
}

pub fn list_cells(cells: [Cell], conjunction: Str = "and") -> Text {
  listed(cells.map(cell_name), conjunction)
}

pub fn list_digits(digits: [Digit], conjunction: Str = "and") -> Text {
  listed(digits.map(digit => "{digit}"), conjunction)
}

pub fn capitalized(text: Str) -> Text {
  initial = text.first_bytes(1)
  initial.upper_ascii() + (text.strip_prefix(initial) else "")
}

expect list_digits([1, 2, 3], "or") == "1, 2 or 3" and list_cells([7]) == "B2"
expect capitalized("row 1") == "Row 1" and capitalized("") == ""
