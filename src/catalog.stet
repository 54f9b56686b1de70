// The lab's meanings for its checkpoint codes. codes.example.txt shows the format.
import ./terms { Code }

pub type Role =
  | start    // The board has come out of reset.
  | success  // The boot has finished.
  | restart  // The firmware declares that its next reset is intentional.
  | stage    // Any other step of a boot.
  | ignore   // It's no part of a boot.

data Meaning { role: Role, description: Text }

pub type Catalog { meanings: Map<Code, Meaning> }

pub type Invalid = bad_line(Int) | defined_twice(Int) | no_start | no_success

pub Invalid is Shown {
  fn text(self) -> LogLine {
    match self {
      :bad_line(number) => "line {number} isn't CODE ROLE DESCRIPTION"
      :defined_twice(number) => "line {number} defines a code again"
      :no_start => "no code has the role start"
      :no_success => "no code has the role success"
    }
  }
}

pub fn parse(text: Str) -> Catalog fails Invalid {
  var meanings = Map<Code, Meaning>()

  // Windows editors may begin a file with a byte-order mark.
  for index, line in text.trim_prefix("\u{feff}").lines() {
    if line.is_blank() or line.trim().starts_with("#") { continue }
    (code, meaning) = parse_line(line) else fail :bad_line(index + 1)
    if meanings.has(code) { fail :defined_twice(index + 1) }
    meanings[code] = meaning
  }

  if not meanings.any((_, meaning) => meaning.role is :start) { fail :no_start }
  if not meanings.any((_, meaning) => meaning.role is :success) { fail :no_success }
  Catalog { meanings }
}

fn parse_line(line: Str) -> (Code, Meaning)? {
  words = line.words().list()
  [code, role, ..] = words[..] else return none
  meaning = Meaning { role: try Role.from_name(role), description: words[2..].join(" ") }
  (try terms.parse_code(code), meaning)
}

// A prototype's firmware may well send a code that the lab hasn't listed yet.
pub fn Catalog.role(self, code: Code) -> Role { @meanings.get(code)?.role else :stage }

// The code, with its description if it has one.
pub fn Catalog.label(self, code: Code) -> Text {
  if @meanings.get(code) is some(meaning) and not meaning.description.is_empty() {
    return "{terms.code_text(code)} ({meaning.description})"
  }

  terms.code_text(code)
}
