// A link carries its whole puzzle, as a code, so sharing needs no server.
import bytes
import codec
import ./puzzle { Puzzle }

pub fn encode(puzzle: Puzzle) -> Text {
  claim decode(result) == puzzle

  codec.base64_url(bytes.encode(puzzle))
}

pub fn decode(code: Str) -> Puzzle? { bytes.try_decode<Puzzle>(try codec.from_base64(code)) }
