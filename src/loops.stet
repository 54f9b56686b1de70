// Finds the boards that keep resetting.
import ./boots { Boot }
import ./terms { Code, Name }

const min_resets = 3

// An undeclared loop is a run of boots, and a declared one is all inside a single boot.
pub type Kind = undeclared | declared

pub data Loop { board: Name, kind: Kind, first_boot: Int, resets: Int, last_code: Code }

pub type Loops {
  usual_restarts: Int,
  found: List<Loop> = [],
  run: Loop? = none,  // The latest run of resets, which may be too short to count.
}

// `usual_restarts` is the most declared restarts that a good boot has needed.
pub fn Loops.new(usual_restarts: Int) -> Loops { Loops { usual_restarts } }

// Add the boots that didn't succeed, by board and then by number.
pub fn Loops.add(edit self, board: Name, boot: Boot) {
  last_code = boot.codes().last() else panic("a boot begins with a checkpoint")
  single = Loop { board, kind: :undeclared, first_boot: boot.number, resets: 1, last_code }
  if boot.restarts() - @usual_restarts >= min_resets {
    @found.push(Loop { ..single, kind: :declared, resets: boot.restarts() })
  }

  if boot.outcome is not :reset { return }
  if edit @run is some(run) and run.board == board and run.first_boot + run.resets == boot.number {
    run.resets += 1
    run.last_code = last_code
  } else {
    @end_run()
    @run = single
  }
}

pub fn Loops.longest_first(take self) -> List<Loop> {
  @end_run()
  @found.sorted_by(found => -found.resets)
}

fn Loops.end_run(edit self) {
  if @run.take() is some(run) and run.resets >= min_resets { @found.push(run) }
}
