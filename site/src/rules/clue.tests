import /site/src/samples { full_grid }
import ./notation { answer, cage, chain, entries, given, region }

test "an answer has to obey the rows, the columns and each clue" {
  expect solves(answer(full_grid), [])
  expect not solves(answer("213456 456123 231564 564231 312645 645312"), [])
  expect not solves(answer("423456 156123 231564 564231 312645 645312"), [])

  kept = [given(5, "B2"), region("A1 B1 A2"), cage(8, "A1 B1 B2"), chain("A1 B2 C2")]
  expect solves(answer(full_grid), kept)

  broken = each(given(4, "B2"), region("B1 B2 A2 A3"), cage(9, "A1 B1 B2"), chain("C2 B2 A1"))
  expect not solves(answer(full_grid), [broken])
  expect broken.is_broken_by(entries(full_grid))
}

test "a cage can't repeat a digit, even to make its total" {
  expect not cage(13, "B1 B2 A2 A3").holds_in(answer(full_grid))
}

test "blanks break nothing, but the digits around them can" {
  expect not cage(6, "A1 B1 C1").is_broken_by(entries("1.2"))
  expect not chain("A1 B1 C1").is_broken_by(entries("2.5"))
  expect chain("A1 B1 C1").is_broken_by(entries("5.2"))
  expect region("A1 B1 C1").is_broken_by(entries("5.5"))
}

test "clues are named by where they are" {
  expect lines[2].name() == "row 3" and lines[7].name() == "column B"
  expect cage(7, "C2 B2").name() == "the 7 cage at B2"
  expect chain("C2 B2").name() == "the chain from C2"
}

// Every claim about answers rests on these, so no proof would notice if one went missing.
test "the lines are the six rows and the six columns" {
  across = "123456".chars.list().map(n => region("A{n} B{n} C{n} D{n} E{n} F{n}"))
  down = "ABCDEF".chars.list().map(c => region("{c}1 {c}2 {c}3 {c}4 {c}5 {c}6"))
  expect lines == across + down
}
