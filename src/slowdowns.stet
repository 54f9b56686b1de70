// Finds the stages that have become slower. A board is only compared with itself, since prototypes
// differ, and by medians, so that one odd boot doesn't count.
import ./boots { Boot }
import ./terms { Code, Name }

// How many boots each side of a comparison has.
pub const max_sample_size = 20
const min_sample_size = 5

const min_percent = 20
const min_ms = 10

pub data Slowdown { stage: Code, before_ms: Int, after_ms: Int }

pub fn Slowdown.extra_ms(self) -> Int { @after_ms - @before_ms }

pub fn can_compare(earlier: [Boot], later: [Boot]) -> Bool {
  earlier.size >= min_sample_size and later.size >= min_sample_size
}

// Both lists are complete, successful boots of one board.
pub fn compare(earlier: [Boot], later: [Boot]) -> List<Slowdown> {
  stages = common_codes(earlier).intersection(common_codes(later))
  baseline = median_times(earlier, stages)
  var found = List<Slowdown>()
  for stage, after_ms in median_times(later, stages) {
    before_ms = baseline.get(stage) else continue
    extra_ms = after_ms - before_ms
    if extra_ms >= min_ms and extra_ms * 100 >= before_ms * min_percent {
      found.push(Slowdown { stage, before_ms, after_ms })
    }
  }

  found
}

pub data SlowBoard { board: Name, slowdown: Slowdown }

// Groups each board's slowdowns by stage. The stages and their boards go by the most time lost.
pub fn worst_first(compared: Map<Name, List<Slowdown>>) -> Map<Code, List<SlowBoard>> {
  var found = List<SlowBoard>()
  for board, own in compared {
    for slowdown in own { found.push(SlowBoard { board, slowdown }) }
  }

  found.sort_by_int(slow => -slow.slowdown.extra_ms())
  found.group_by(slow => slow.slowdown.stage)
}

// The codes that enough of the boots have.
fn common_codes(sample: [Boot]) -> Set<Code> {
  var counts = Map<Code, Int>()
  for boot in sample {
    for code in Set.of(boot.codes()) { counts.increment(code) }
  }

  Set.of(counts.filter((_, count) => count >= min_sample_size).keys())
}

fn median_times(sample: [Boot], stages: Set<Code>) -> Map<Code, Int> {
  var times = Map<Code, List<Int>>(), medians = Map<Code, Int>()
  for boot in sample {
    for stage, ms in stage_times(boot, stages) { times.get_or_insert(stage, []).push(ms) }
  }

  for stage, taken in times {
    if taken.size >= min_sample_size { medians[stage] = taken.sorted()[taken.size / 2] }
  }

  medians
}

// A stage lasts from its checkpoint to the next stage's, or to the boot's end. Its repeats are
// added up, but only as far as a declared restart, which would otherwise double it. The longest
// such total counts.
fn stage_times(boot: Boot, stages: Set<Code>) -> Map<Code, Int> {
  var longest = Map<Code, Int>(), since_restart = Map<Code, Int>()
  var previous: (Code, Int)? = none, has_restarted = false
  for index, step in boot.steps {
    :checkpoint(code, at) = step else {
      has_restarted = true
      continue
    }

    // The success code ends the last stage even if it isn't among `stages`, as when the two
    // firmwares have different ones. Otherwise that stage would never be timed.
    is_boot_end = index == boot.steps.size - 1
    if not stages.has(code) and not is_boot_end { continue }
    if previous is some((stage, began)) {
      total = (since_restart.get(stage) else 0) + (at - began)
      since_restart[stage] = total
      longest[stage] = max(longest.get(stage) else 0, total)
    }

    // The stage that has just ended began before the restart, so it was added up first.
    if has_restarted { since_restart.clear() }
    has_restarted = false
    previous = (code, at)
  }

  longest
}
