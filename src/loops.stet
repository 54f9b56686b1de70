// Finds the boards that keep resetting.
import ./boots { Boot }
import ./terms { Code, Name }
import ./windows { Window }

const min_resets = 3

// An undeclared loop is a run of boots, and a declared one is all inside a single boot.
pub type Kind = undeclared | declared

pub data Loop { board: Name, kind: Kind, first_boot: Int, resets: Int, last_code: Code }

// One board's resets in a row, which may be too few to count.
data Run {
  so_far: Loop,
  last_boot: Int,      // Its number. This may be an unknown boot that came after the last reset.
  is_in_window: Bool,  // Whether any of its resets is.
}

pub type Loops {
  usual_restarts: Int,
  window: Window,
  found: List<Loop> = [],
  run: Run? = none,  // The latest, which may still go on.
}

// `good_boots[n]` is how many complete, successful boots made n declared restarts.
pub fn Loops.new(good_boots: [Size], window: Window = Window {}) -> Loops {
  Loops { usual_restarts: lower_median(good_boots), window }
}

// A boot with this many declared restarts is a loop, however it ended.
pub fn Loops.min_restarts(self) -> Int { @usual_restarts + min_resets }

// Add the boots that didn't succeed by board and then by number. Successes can come in any order.
// Add those outside the window too, since a loop that's partly in it is listed whole.
pub fn Loops.add(edit self, board: Name, boot: Boot) {
  // Only a boot that's known to have reset counts in a run, and an undeclared loop is such a run.
  claim if boot.outcome is :reset {
    @run?.so_far.resets is some(resets) and (resets == 1 or (old @run)?.so_far.resets == resets - 1)
  } else {
    @run?.so_far == (old @run)?.so_far and @run?.is_in_window == (old @run)?.is_in_window
  }

  claim every found in @found { found.kind is :declared or (old self).has_met(found) }

  last_code = boot.codes().last() else panic("a boot begins with a checkpoint")
  single = Loop { board, kind: :undeclared, first_boot: boot.number, resets: 1, last_code }
  is_in_window = @window.has(boot.began)
  if is_in_window and boot.restarts() >= @min_restarts() {
    @found.push(Loop { ..single, kind: :declared, resets: boot.restarts() })
  }

  if edit @run is some(run) and run.goes_on_with(board, boot) {
    run.last_boot = boot.number
    if boot.outcome is :reset {
      run.so_far.resets += 1
      run.so_far.last_code = last_code
      if is_in_window { run.is_in_window = true }
    }
  } else if boot.outcome is :reset {
    @end_run()
    @run = Run { so_far: single, last_boot: boot.number, is_in_window }
  }
}

// An unknown boot may have reset too, so it carries a run on without counting in it.
fn Run.goes_on_with(self, board: Name, boot: Boot) -> Bool {
  board == @so_far.board and boot.number == @last_boot + 1 and boot.outcome is :reset | :unknown
}

pub fn Loops.longest_first(take self) -> List<Loop> {
  claim every found in result { (old self).has_met(found) }

  @end_run()
  @found.sorted_by(found => -found.resets)
}

spec fn Loops.has_met(self, found: Loop) -> Bool { @found.has(found) or @run?.so_far == found }

fn Loops.end_run(edit self) {
  if @run.take() is some(run) and run.so_far.resets >= min_resets and run.is_in_window {
    @found.push(run.so_far)
  }
}

// These three show that, given the same boots, a window only leaves loops out. Those that it lists
// are just as they'd be without it.
pub proof fn a_window_begins_as_a_part(good_boots: List<Size>, window: Window) {
  claim Loops(good_boots, window).is_part_of(Loops(good_boots))
}

pub fn a_window_stays_a_part(
  take part: Loops,
  take all: Loops,
  board: Name,
  boot: Boot,
) -> ProofOnly<Bool> {
  proved require part.is_part_of(all)
  claim result

  part.add(board, boot)
  all.add(board, boot)
  proof_only(part.is_part_of(all))
}

pub proof fn a_window_changes_no_loop(part: Loops, all: Loops) {
  require part.is_part_of(all)
  claim every found in part.longest_first() { all.longest_first().has(found) }
}

spec fn Loops.is_part_of(self, all: Loops) -> Bool {
  all.window == (Window {})
    and all.run?.is_in_window != false
    and @usual_restarts == all.usual_restarts
    and @run?.so_far == all.run?.so_far
    and @run?.last_boot == all.run?.last_boot
    and every found in @found { all.found.has(found) }
}

// `counts[n]` is how many times n occurs.
fn lower_median(counts: [Size]) -> Int {
  // Fewer than half are below it, and at least half aren't above it.
  claim if counts.sum() == 0 {
    result == 0
  } else {
    0 <= result < counts.size
      and 2 * counts[..result].sum() < counts.sum() <= 2 * counts[..result + 1].sum()
  }

  var total = 0, so_far = 0
  for count in counts { total += count }
  for number, count in counts {
    so_far += count
    if 2 * so_far >= total { return number }
  }

  0
}
