// Finds the boards that keep resetting.
import ./boots { Boot }
import ./terms { Code, Name }
import ./windows { Window }

const min_resets = 3

// An undeclared loop is a run of boots, and a declared one is all inside a single boot.
pub type Kind = undeclared | declared

pub data Loop { board: Name, kind: Kind, first_boot: Int, resets: Int, last_code: Code }

pub type Loops {
  usual_restarts: Int,
  window: Window,
  found: List<Loop> = [],
  run: Loop? = none,               // The latest run of resets, which may be too short to count.
  is_run_in_window: Bool = false,  // Whether any of its boots is.
  run_end: Int = 0,                // The number of its last boot, counting unknown ones.
}

// `good_boots[n]` is how many complete, successful boots made n declared restarts.
pub fn Loops.new(good_boots: [Size], window: Window = Window {}) -> Loops {
  Loops { usual_restarts: lower_median(good_boots), window }
}

// A boot with this many declared restarts is a loop, however it ended.
pub fn Loops.min_restarts(self) -> Int { @usual_restarts + min_resets }

// Add the boots that didn't succeed by board and then by number. Successes can come in any order.
// Add those outside the window too, since a loop that's partly in it is listed whole.
pub fn Loops.add(edit self, board: Name, boot: Boot) {
  // Only a boot that's known to have reset counts in a run, and an undeclared loop is such a run.
  claim if boot.outcome is :reset {
    @run is some(run) and (run.resets == 1 or (old @run)?.resets == run.resets - 1)
  } else {
    @run == old @run and @is_run_in_window == old @is_run_in_window
  }

  claim every found in @found { found.kind is :declared or (old self).has_met(found) }

  last_code = boot.codes().last() else panic("a boot begins with a checkpoint")
  single = Loop { board, kind: :undeclared, first_boot: boot.number, resets: 1, last_code }
  is_in_window = @window.has(boot.began)
  if is_in_window and boot.restarts() >= @min_restarts() {
    @found.push(Loop { ..single, kind: :declared, resets: boot.restarts() })
  }

  // An unknown boot may have reset too, so it carries a run on without counting in it.
  follows_run = @run is some(latest) and latest.board == board and boot.number == @run_end + 1
  if follows_run and boot.outcome is :unknown { @run_end = boot.number }
  if boot.outcome is not :reset { return }

  if follows_run and edit @run is some(run) {
    run.resets += 1
    run.last_code = last_code
  } else {
    @end_run()
    @run = single
  }

  @run_end = boot.number
  if is_in_window { @is_run_in_window = true }
}

pub fn Loops.longest_first(take self) -> List<Loop> {
  claim every found in result { (old self).has_met(found) }

  @end_run()
  @found.sorted_by(found => -found.resets)
}

spec fn Loops.has_met(self, found: Loop) -> Bool { @found.has(found) or @run == found }

fn Loops.end_run(edit self) {
  if @run.take() is some(run) and run.resets >= min_resets and @is_run_in_window {
    @found.push(run)
  }

  @is_run_in_window = false
}

// These three show that, given the same boots, a window only leaves loops out. Those that it lists
// are just as they'd be without it.
pub proof fn a_window_begins_as_a_part(good_boots: List<Size>, window: Window) {
  claim Loops(good_boots, window).is_part_of(Loops(good_boots))
}

pub fn a_window_stays_a_part(
  take part: Loops,
  take all: Loops,
  board: Name,
  boot: Boot,
) -> ProofOnly<Bool> {
  proved require part.is_part_of(all)
  claim result

  part.add(board, boot)
  all.add(board, boot)
  proof_only(part.is_part_of(all))
}

pub proof fn a_window_changes_no_loop(part: Loops, all: Loops) {
  require part.is_part_of(all)
  claim every found in part.longest_first() { all.longest_first().has(found) }
}

spec fn Loops.is_part_of(self, all: Loops) -> Bool {
  all.window == (Window {})
    and all.is_run_in_window == (all.run is not none)
    and @usual_restarts == all.usual_restarts
    and @run == all.run
    and @run_end == all.run_end
    and every found in @found { all.found.has(found) }
}

// `counts[n]` is how many times n occurs.
fn lower_median(counts: [Size]) -> Int {
  // Fewer than half are below it, and at least half aren't above it.
  claim if counts.sum() == 0 {
    result == 0
  } else {
    0 <= result < counts.size
      and 2 * counts[..result].sum() < counts.sum() <= 2 * counts[..result + 1].sum()
  }

  var total = 0, so_far = 0
  for count in counts { total += count }
  for number, count in counts {
    so_far += count
    if 2 * so_far >= total { return number }
  }

  0
}
