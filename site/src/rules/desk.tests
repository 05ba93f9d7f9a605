import ./notation { given, givens }

test "a link leads to the draft that was put aside last, even if a copy of that was there before" {
  sent = Puzzle(clues: givens("25"))
  (two, five) = (sent.with_pin(given(2, "A1"), true), sent.with_pin(given(5, "B1"), true))
  redrawn = five.plus(given(3, "A1")).plus(given(2, "A1"))
  var desk = Desk { puzzle: redrawn, shelf: [two, five] }
  desk.open(Puzzle())
  expect desk.shelf == [redrawn, two] and desk.draft_behind(sent) == redrawn
  expect desk.draft_behind(sent.titled("Hi")) == sent.titled("Hi")
}
