import ./helpers { boot }

fn taking(times: [Int]) -> List<Boot> { times.map(ms => boot("01@0 10@5 A0@{5 + ms}")) }

fn is_slower(before_ms: Int, after_ms: Int) -> Bool {
  not compare(taking([before_ms; 5]), taking([after_ms; 5])).is_empty()
}

test "a stage is slower once it's up by both a fifth and 10 ms" {
  expect is_slower(1000, 1200) and not is_slower(1000, 1199) and not is_slower(1000, 500)
  expect is_slower(0, 10) and not is_slower(0, 9)
}

test "it takes five boots on each side, and most of them have to be slow" {
  usual = taking([100; 5])
  expect compare(usual, taking([900; 4])).is_empty()
  expect compare(usual, taking([9000, 100, 9000, 100, 100])).is_empty()
  expect compare(usual, taking([300, 100, 9000, 100, 200]))
    == [Slowdown { stage: 0x10, before_ms: 100, after_ms: 200 }]
}

test "repeats add up, but a declared restart doesn't double a stage" {
  times = stage_times(boot("01@0 10@5 10@15 2F@35 restart 01@135 10@140 A0@165"))
  expect times.map((stage, ms) => "{terms.code_text(stage)}={ms}") == ["01=5", "10=30", "2F=100"]
}

test "a stage isn't slower for being the last before a declared restart" {
  plain = boot("01@0 30@100 A0@200")
  restarted = boot("01@0 2F@100 30@100 restart 01@200 30@300 A0@400")
  expect compare(List.filled(5, plain), List.filled(5, restarted)).is_empty()
}

// A pass through the firmware, from a start code to the next start or to success.
data Visit { code: Few, ms: u8 }
type Few = u16 where 2 <= it <= 5

fn boot_of(passes: [List<Visit>]) -> Boot {
  var script = "", at = 0
  for index, pass in passes {
    script.add(if index == 0 { "01@0" } else { " restart 01@{at}" })
    for visit in pass {
      script.add(" {visit.code}@{at}")
      at += visit.ms
    }
  }

  boot("{script} A0@{at}")
}

test "a stage takes as long as it did in its slowest pass, wherever the restarts fall" (
  first: List<Visit>,
  rest: List<List<Visit>>,
) {
  passes = [first] + rest
  times = stage_times(boot_of(passes))
  for code in u16(2)..=5 {
    totals = passes.map(pass => pass.filter(visit => visit.code == code).sum(it => Int(it.ms)))
    expect (times.get(code) else 0) == totals.max()
  }
}
