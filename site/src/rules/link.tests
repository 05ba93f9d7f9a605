import bytes { Bytes }
import ./clue { Clue }
import ./notation { cage, chain, given, region }

test "a link restores the title and every kind of clue, with a chain's direction" {
  clues = [given(6, "F6"), chain("C3 B2 A1"), cage(11, "A1 A2"), region("E1 F1 F2")]
  restored = decode(encode(Puzzle("Für Zoë & co #1 🎂", clues))) else panic("it wasn't read")
  expect restored.title == "Für Zoë & co #1 🎂" and restored.clues == clues
}

test "a link that has already been sent goes on working" {
  code = "gmwtFsBCSGmmAvgS_bxGAAECBgcIwGf9RgMEBQkKC8Bn_UYMDQ4SExTAZ_1GDxARFRYXwGf9RhgZGh4fIMBn_UYbHB0hIiPAZ_0"
  expect decode(code) == Puzzle("Hi", puzzle.boxes)
}

test "a link that was cut short is refused, and never read as fewer clues" {
  code = encode(Puzzle("Hi", [given(6, "F6"), chain("C3 B2 A1"), cage(11, "A1 A2")]))
  for size in 0..code.size { expect decode(code.first_bytes(size)) is none }
}

data Forged is Bytes { title: Text = "", clues: List<Clue> }

fn forge(clues: [Clue]) -> Text { codec.base64_url(bytes.encode(Forged { clues })) }

test "a link with clues that can't be drawn is refused" {
  expect decode(forge([cage(3, "A1 B1")])) is not none
  expect decode(forge([cage(3, "A1 C1")])) is none
  expect decode(forge([cage(20, "A1 B1")])) is none
  expect decode(forge([region("")])) is none
  expect decode(forge([given(1, "A1"), given(2, "A1")])) is none
}
