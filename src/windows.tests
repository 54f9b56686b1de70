const ten = Moment.from_seconds(1_799_316_000)  // 2027-01-07T10:00:00Z

fn read(options: Str) -> Window? { parse(options.words().list()) }

test "a window has its `since`, and not its `until`" {
  window = Window { since: ten, until: ten + 1h }
  expect window.has(ten) and window.has(ten + 1h - 1us)
  expect not window.has(ten - 1us) and not window.has(ten + 1h)
}

test "a time is the same in any offset" {
  text = each("2027-01-07T18:00:00+08:00", "2027-01-06T23:30:00-10:30", "2027-01-07t10:00:00.000z")
  expect read("since={text}") == Window { since: ten }
  expect read("until={text}") == Window { until: ten }
  expect read("until={ten + 1us} since={text}") == Window { since: ten, until: ten + 1us }
}

test "a bound that's a nanosecond after a boot began is after it" {
  expect read("since=2027-01-07T10:00:00.000000001Z")?.has(ten) == false
  expect read("since={ten} until=2027-01-07T10:00:00.000000001Z")?.has(ten) == true
}

test "a time has to be RFC 3339, with its offset" {
  expect read("since=2027-01-07T18:00:00{each("", "+08", "+0800", "+24:00", "Z=", ".Z")}") is none
  expect read("until={each("", "Z", "2027-01-07", "2027-01-07T18:00Z", "2027-02-30T00:00:00Z")}")
    is none
}

test "an option can't be unknown or repeated, and `since` has to be before `until`" {
  expect read(each("since", "from={ten}", "SINCE={ten}", "{ten}")) is none
  expect read(each("since={ten} since={ten}", "until={ten} until={ten + 1s}")) is none
  expect read("since={ten} until={each(ten, ten - 1us)}") is none
}
