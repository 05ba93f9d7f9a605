import bytes { Bytes }
import ./clue { Clue }
import ./notation { cage, chain, given, givens, jigsaw, region }

test "a link restores the title and every kind of clue, with a chain's direction" {
  clues = [given(6, "F6"), chain("C3 B2 A1"), cage(11, "A1 A2"), region("E1 F1 F2")]
  restored = decode(encode(Puzzle("Für Zoë & co #1 🎂", clues))) else panic("it wasn't read")
  expect restored.title == "Für Zoë & co #1 🎂" and restored.clues == clues
}

test "a link that has already been sent goes on working" {
  code = "gmwtFsBCSGmmAvgS_bxGAAECBgcIwGf9RgMEBQkKC8Bn_UYMDQ4SExTAZ_1GDxARFRYXwGf9RhgZGh4fIMBn_UYbHB0hIiPAZ_0"
  expect decode(code) == Puzzle("Hi", puzzle.boxes)
}

// Friends hold codes like these, so never remake them to suit a change. Their progress is saved
// under the code too, which is why it also has to be written as it was.
test "sent links keep their givens, cages and chains, from the smallest to the largest" {
  small = Puzzle("Für Zoë #1 🎂", [
    given(6, "F6"), chain("C3 B2 A1"), cage(11, "E1 E2"), region("A6 B6"), given(1, "D4"),
  ])
  small_code = "gmwtFsBRRsO8ciBab8OrICMxIPCfjoKlAvgS_bxBI8GdTgZDDgcAwGLDQgQKwZq4C0IeH8Bn_UEVwZ1OAQ"
  expect decode(small_code) == small and encode(small) == small_code

  large = Puzzle(
    clues: jigsaw("aaaabb acabbb cccddb eccddd eeefdf eeffff")
      + [
        cage(21, "A1 B1 C1 A2 B2 C2"), cage(3, "E6 F6"), chain("F1 E2 D3 C4 B5 A6"), chain("A3 A4"),
      ]
      + givens("...... ...... ...... ...... 123456")
  )
  large_code = "gmwtFsBAsAL4Ev28RgABAgMGCMBn_UYEBQkKCxHAZ_1GBwwNDhMUwGf9Rg8QFRYXHMBn_U"
    + "YSGBkaHh_AZ_1GGx0gISIjwGf9RgABAgYHCMGauBVCIiPBmrgDRgUKDxQZHsBiw0IMEsBi"
    + "w0EYwZ1OAUEZwZ1OAkEawZ1OA0EbwZ1OBEEcwZ1OBUEdwZ1OBg"
  expect decode(large_code) == large and encode(large) == large_code
}

test "a link that was cut short is refused, and never read as fewer clues" {
  code = encode(Puzzle("Hi", [given(6, "F6"), chain("C3 B2 A1"), cage(11, "A1 A2")]))
  for size in 0..code.size { expect decode(code.first_bytes(size)) is none }
}

data Forged is Bytes { title: Text = "", clues: List<Clue> }

fn forge(clues: [Clue]) -> Text { codec.base64_url(bytes.encode(Forged { clues })) }

test "a link with clues that can't be drawn is refused" {
  expect decode(forge([cage(3, "A1 B1")])) is not none
  expect decode(forge([cage(3, "A1 C1")])) is none
  expect decode(forge([cage(20, "A1 B1")])) is none
  expect decode(forge([region("")])) is none
  expect decode(forge([given(1, "A1"), given(2, "A1")])) is none
}
