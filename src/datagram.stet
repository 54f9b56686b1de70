// What an adapter sends. README.md describes the format.
import ./terms { Code, Millis, Name }

// This fills one Ethernet frame.
pub const max_size = 1472

// An adapter numbers its checkpoints from 0 in each session.
pub type Sequence = Int where 0 <= it < 1 << 48

pub data Checkpoint { code: Code, at: Millis }

// `idle` is a heartbeat, which says that the board had nothing more to report up to that time.
pub type Body = checkpoints(List<Checkpoint>) | idle(Millis)

pub data Datagram {
  board: Name,
  firmware: Name,
  session: u32,
  sequence: Sequence,  // The number of its first checkpoint, or in a heartbeat, of the next one.
  body: Body,
}

pub fn parse(bytes: [u8]) -> Datagram? {
  claim never panics

  if bytes.size > max_size { return none }
  words = (try bytes.utf8()).words().list()
  ["BCC1", board, firmware, session, sequence, _, ..] = words[..] else return none
  Datagram {
    board: try Name.of(board),
    firmware: try Name.of(firmware),
    session: try u32.of(try session.parse_digits(10)),
    sequence: try Sequence.of(try sequence.parse_digits(10)),
    body: try parse_body(words[5..]),
  }
}

fn parse_body(words: [Str]) -> Body? {
  if words is [word] and word.strip_prefix("idle@") is some(at) {
    return :idle(try parse_millis(at))
  }

  var checkpoints = List<Checkpoint>()
  for word in words {
    (code, at) = word.cut('@')
    checkpoints.push(Checkpoint { code: try terms.parse_code(code), at: try parse_millis(try at) })
  }

  :checkpoints(checkpoints)
}

fn parse_millis(digits: Str) -> Millis? { Millis.of(try digits.parse_digits(10)) }
