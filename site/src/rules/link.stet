// A link carries its whole puzzle, as a code, so sharing needs no server.
import bytes { Bytes }
import codec
import ./clue { Clue }
import ./puzzle { Puzzle }

// The setter's pins aren't sent.
data Sent is Bytes { title: Text = "", clues: List<Clue> = [] }

pub fn encode(puzzle: Puzzle) -> Text {
  claim decode(result) == puzzle.unpinned()

  codec.base64_url(bytes.encode(Sent { title: puzzle.title, clues: puzzle.clues }))
}

pub fn decode(code: Str) -> Puzzle? {
  sent = try bytes.try_decode<Sent>(try codec.from_base64(code))
  Puzzle.checked(sent.title, sent.clues)
}

pub proof fn pins_change_no_link(puzzle: Puzzle) {
  claim encode(puzzle) == encode(puzzle.unpinned())
}
