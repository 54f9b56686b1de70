// The names and numbers that come in from outside. Each one's range is part of its type, so it's
// checked once, where it's read.

// The name of a board or of a firmware.
pub type Name = Text where is_name(it)

// A checkpoint code.
pub type Code = u16

// Milliseconds on an adapter's own clock, which has no relation to the date.
pub type Millis = Int where 0 <= it < 1 << 48

fn is_name(text: Str) -> Bool { 1 <= text.size <= 64 and text.bytes.all(c => c is '!'..='~') }

pub fn parse_code(hex: Str) -> Code? { u16.of(try hex.parse_digits(16)) }

pub fn code_text(code: Code) -> Text {
  code.hex(if code > 0xff { 4 } else { 2 }).upper_ascii()
}

expect code_text(0xa) == "0A" and code_text(0x1ab) == "01AB"
expect parse_code(each("", "10000", "-1", "0x1", "g")) is none

test "a code reads back as it's printed" (code: Code) { expect parse_code(code_text(code)) == code }
