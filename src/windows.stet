// The stretch of time whose boots a report is about.
import time { Timestamp }

// A bound that's none sets no limit.
pub data Window { since: Moment? = none, until: Moment? = none }

pub fn Window.has(self, began: Moment) -> Bool {
  claim result == ((@since else began) <= began and if @until is some(until) { began < until })

  if @since is some(since) and began < since { return false }
  if @until is some(until) and began >= until { return false }
  true
}

// Whatever is in two windows that meet, taken together, is in exactly one of them.
pub proof fn windows_that_meet_share_nothing(both: Window, split: Moment, began: Moment) {
  require both.has(split)

  spec in_first = Window { ..both, until: split }.has(began)
  spec in_second = Window { ..both, since: split }.has(began)
  claim both.has(began) == (in_first or in_second) and not (in_first and in_second)
}

// Reads `since=TIME` and `until=TIME`, in either order. Either or both may be missing.
pub fn parse(options: [Str]) -> Window? {
  var since: Timestamp? = none, until: Timestamp? = none
  for option in options {
    (name, text) = option.cut('=')
    bound = try parse_time(try text)
    match name {
      "since" if since is none => since = bound
      "until" if until is none => until = bound
      else => return none
    }
  }

  if since is some(first) and until is some(end) and first >= end { return none }
  Window { since: since.map(it => round_up(it)), until: until.map(it => round_up(it)) }
}

// The library also takes the offsets +08 and +0800, which RFC 3339 doesn't.
fn parse_time(text: Str) -> Timestamp? {
  has_offset = text.upper_ascii().ends_with("Z") or text.get(text.size - 3) == ':'
  if has_offset {
    Timestamp.parse(text) catch _ { return none }
  } else {
    none
  }
}

// A boot begins on a whole microsecond, so only rounding up keeps it on the same side of a bound.
fn round_up(bound: Timestamp) -> Moment {
  spec exact = bound.to_parts().0 * 1_000_000_000 + bound.to_parts().1
  claim every began: Moment { (began < result) == (began.micros() * 1000 < exact) }

  (_, nanos) = bound.to_parts()
  if nanos % 1000 == 0 { bound.moment() } else { bound.moment() + 1us }
}
