// One boot of one board.
import ./terms { Code, Millis, Name }

pub type Step =
  | checkpoint(code: Code, at: Millis)
  | restart  // The board reset here, as it had declared that it would.
  | gap      // Any checkpoints at all may be missing here.

// A boot is `unknown` if there's no telling how it ended.
pub type Outcome = booting | succeeded | hung | reset | unknown

pub data Boot {
  number: Int,  // A board's boots count from 1.
  firmware: Name,
  began: Moment,
  steps: List<Step>,
  outcome: Outcome = :booting,
  dropped_restarts: Int = 0,  // Those among the steps that it was too long to keep.
}

pub fn Step.code(self) -> Code? {
  if self is :checkpoint(code, _) { code } else { none }
}

pub fn Boot.codes(self) -> List<Code> {
  // The claims on learning and skipping speak of this list, so it mustn't drop or move a code.
  claim result == codes_of(@steps)
  claim every code: Code { result.has(code) == reaches(@steps, code) }

  @steps.filter_map(step => step.code())
}

pub fn Boot.is_complete_success(self) -> Bool { @outcome is :succeeded and not @steps.has(:gap) }

pub fn Boot.restarts(self) -> Int { @steps.count(step => step is :restart) + @dropped_restarts }

pub fn Boot.has_failed(self) -> Bool { @outcome is :hung | :reset }

// The later pass that follows step number `restart`.
pub fn Boot.pass_after(self, restart: Int) -> [Step] {
  require 0 <= restart < @steps.size

  // It runs to the next restart, or to the boot's end.
  spec end = restart + 1 + result.size
  claim end <= @steps.size and result == @steps[restart + 1..end] and not result.has(:restart)
  claim end == @steps.size or @steps[end] is :restart

  rest = @steps[restart + 1..]
  rest[..rest.find(:restart) else rest.size]
}

// Whether this is the same boot at a later time. It has all the steps that it had, or else a gap,
// so a gap is never forgotten.
pub spec fn Boot.continues(self, earlier: Boot) -> Bool {
  @number == earlier.number
    and @firmware == earlier.firmware
    and (@steps.has(:gap) or (earlier.steps.is_prefix_of(@steps) and not earlier.steps.has(:gap)))
}

pub spec fn codes_of(steps: [Step]) -> [Code] {
  steps.filter_map(step => if step is :checkpoint(code, _) { some(code) } else { none })
}

pub spec fn Step.is_code(self, code: Code) -> Bool { self is :checkpoint(own, _) and own == code }

pub spec fn reaches(steps: [Step], code: Code) -> Bool {
  any step in steps { step.is_code(code) }
}

pub spec fn repeats(steps: [Step], code: Code) -> Bool {
  any at in 0..steps.size { repeats_at(steps, at, code) }
}

// Whether step number `at` is `code` again, with no restart or gap since the last time.
pub spec fn repeats_at(steps: [Step], at: Int, code: Code) -> Bool {
  0 <= at < steps.size and steps[at].is_code(code) and is_in_run(steps, at, code)
}

// Whether `code` is among the unbroken run of checkpoints that leads up to step number `end`.
pub spec fn is_in_run(steps: [Step], end: Int, code: Code) -> Bool {
  decreases end

  0 < end <= steps.size
    and steps[end - 1] is :checkpoint(own, _)
    and (own == code or is_in_run(steps, end - 1, code))
}

// Whether two boots begin with the same `count` steps, apart from their times.
pub spec fn begin_alike(steps: [Step], others: [Step], count: Int) -> Bool {
  0 <= count <= min(steps.size, others.size) and every at in 0..count {
    if steps[at] is :checkpoint(code, _) {
      others[at].is_code(code)
    } else {
      others[at] == steps[at]
    }
  }
}

pub proof fn alike_boots_reach_the_same(steps: [Step], others: [Step], count: Int) {
  require begin_alike(steps, others, count)
  claim codes_of(steps[..count]) == codes_of(others[..count])
  claim steps[..count].has(:gap) == others[..count].has(:gap)
  claim every code: Code {
    reaches(steps[..count], code) == reaches(others[..count], code)
  }

  claim every code: Code {
    is_in_run(steps, count, code) == is_in_run(others, count, code)
  }

  decreases count

  if count > 0 { alike_boots_reach_the_same(steps, others, count - 1) }
}
