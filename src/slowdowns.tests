import ./helpers { boot }

fn taking(times: [Int]) -> List<Boot> { times.map(ms => boot("01@0 10@5 A0@{5 + ms}")) }

fn is_slower(before_ms: Int, after_ms: Int) -> Bool {
  not compare(taking([before_ms; 5]), taking([after_ms; 5])).is_empty()
}

test "a stage is slower once it's up by both a fifth and 10 ms" {
  expect is_slower(1000, 1200) and not is_slower(1000, 1199) and not is_slower(1000, 500)
  expect is_slower(0, 10) and not is_slower(0, 9)
}

test "it takes five boots on each side, and most of them have to be slow" {
  usual = taking([100; 5])
  expect compare(usual, taking([900; 4])).is_empty()
  expect compare(usual, taking([9000, 100, 9000, 100, 100])).is_empty()
  expect compare(usual, taking([300, 100, 9000, 100, 200]))
    == [Slowdown { stage: 0x10, before_ms: 100, after_ms: 200 }]
}

test "repeats add up, but a declared restart doesn't double a stage" {
  restarted = boot("01@0 10@5 10@15 2F@35 restart 01@135 10@140 A0@165")
  times = stage_times(restarted, Set.of(restarted.codes()))
  expect times.map((stage, ms) => "{terms.code_text(stage)}={ms}") == ["01=5", "10=30", "2F=100"]
}

test "a stage isn't slower for being the last before a declared restart" {
  plain = boot("01@0 30@100 A0@200")
  restarted = boot("01@0 2F@100 30@100 restart 01@200 30@300 A0@400")
  expect compare(List.filled(5, plain), List.filled(5, restarted)).is_empty()
}

test "the last stage still ends if the firmwares have different start and success codes" {
  expect compare(taking([100; 5]), List.filled(5, boot("02@0 10@900 A1@1100")))
    == [Slowdown { stage: 0x10, before_ms: 100, after_ms: 200 }]
}

// A pass through the firmware, from a start code to the next start or to success.
data Visit { code: Few, ms: u8 }
type Few = u16 where 2 <= it <= 5

fn boot_of(passes: [List<Visit>]) -> Boot {
  var script = "", at = 0
  for index, pass in passes {
    script.add(if index == 0 { "01@0" } else { " restart 01@{at}" })
    for visit in pass {
      script.add(" {visit.code}@{at}")
      at += visit.ms
    }
  }

  boot("{script} A0@{at}")
}

test "a stage takes as long as it did in its slowest pass, wherever the restarts fall" (
  first: List<Visit>,
  rest: List<List<Visit>>,
) {
  passes = [first] + rest
  times = stage_times(boot_of(passes), Set.of(boot_of(passes).codes()))
  for code in u16(2)..=5 {
    totals = passes.map(pass => pass.filter(visit => visit.code == code).sum(it => Int(it.ms)))
    expect (times.get(code) else 0) == totals.max()
  }
}

type Pass = List<Visit> where it.size <= 5
type Copies = Int where 1 <= it <= 6

// Some boots that all went the same way.
data Batch { first: Pass, later: Pass?, copies: Copies }

// It has enough boots to compare, and up to six that differ from the rest.
data Sample { usual: Batch, odd: Batch? }

fn Batch.boot(self) -> Boot {
  boot_of(if @later is some(later) { [@first, later] } else { [@first] })
}

fn Sample.boots(self) -> List<Boot> {
  usual = List.filled(4 + @usual.copies, @usual.boot())
  if @odd is some(odd) { usual + List.filled(odd.copies, odd.boot()) } else { usual }
}

// Adds the code 77 halfway between each chosen checkpoint and the one before it.
fn with_new_code(original: Boot, places: [Bool]) -> Boot {
  var steps = List<boots.Step>(), last_at = 0
  for index, step in original.steps {
    if step is :checkpoint(code, at) {
      if code != 0x01 and places.get(index) == true {
        steps.push(:checkpoint(0x77, (last_at + at) / 2))
      }

      last_at = at
    }

    steps.push(step)
  }

  Boot { ..original, steps }
}

test "a stage code that only one firmware sends never changes how the two compare" (
  one: Sample,
  other: Sample,
  places: List<Bool>,
) {
  changed = one.boots().map(it => with_new_code(it, places))
  expect compare(other.boots(), changed) == compare(other.boots(), one.boots())
  expect compare(changed, other.boots()) == compare(one.boots(), other.boots())
}

// A slow, plain version, written from the rules. It's none if the boot never was in that stage.
fn plain_time(one: Boot, stage: Code, stages: [Code]) -> Int? {
  var by_pass = Map<Int, Int>()
  for index, step in one.steps {
    :checkpoint(_, ended) = step else continue
    earlier = one.steps[..index]
    some(:checkpoint(_, began)) = earlier.last_where(it => it is not :restart) else continue
    owner = earlier.find_last_where(it => stages.any(code => it.code() == code)) else continue
    if earlier[owner].code() == stage {
      by_pass.get_or_insert(earlier[..owner].count(it => it is :restart), 0) += ended - began
    }
  }

  by_pass.values().max()
}

fn plain_median(sample: [Boot], stage: Code, stages: [Code]) -> Int {
  times = sample.filter_map(one => plain_time(one, stage, stages)).sorted()
  times[times.size / 2]
}

test "all of a boot's time goes to the codes that five boots in each sample have" (
  one: Sample,
  other: Sample,
) {
  earlier = one.boots()
  later = other.boots()
  codes: List<Code> = [1, 2, 3, 4, 5]
  stages =
    codes.filter(code => [earlier, later].all(side => side.count(it => it.codes().has(code)) >= 5))
  changes = stages.map(stage => Slowdown {
    stage,
    before_ms: plain_median(earlier, stage, stages),
    after_ms: plain_median(later, stage, stages),
  })

  expect compare(earlier, later).sorted_by(it => it.stage) == changes.filter(
    it => it.after_ms >= it.before_ms + 10 and 5 * it.after_ms >= 6 * it.before_ms
  )
}
