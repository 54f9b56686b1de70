// Finds where a failed boot first departed from its firmware's model.
part departures/specification, departures/lemmas

import ./bits { Bits }
import ./boots { begin_alike, codes_of, is_in_run, reaches, repeats, repeats_at, Boot, Step }
import ./models { Model, Models }
import ./order_index { OrderIndex }
import ./orderings { reaches_before }
import ./terms { Code }

pub type Departure =
  | skipped(Code)
  | out_of_order(early: Code, overtaken: Code)
  | after_restart(Departure)  // One of those two, within a later pass.
  | repeated(Code)
  | unfamiliar(Code)
  | hung_after(Code)
  | reset_after(Code)

// After a gap, it's only the first departure that could be seen.
pub data Finding { departure: Departure, is_after_gap: Bool }

// The models to judge by. Indexing the largest takes a while, so make one for a whole report.
pub type Judge { pub readonly models: Models, whole: OrderIndex, later: OrderIndex }
  claim @whole.covers(@models.whole) and @later.covers(@models.later)

pub fn Judge.new(take models: Models) -> Judge {
  claim identical(result.models, models)

  Judge { whole: OrderIndex(models.whole), later: OrderIndex(models.later), models }
}

// Returns none for a boot that hasn't failed.
pub fn first_departure(judge: Judge, boot: Boot) -> Finding? {
  spec models = judge.models
  claim if result?.departure is some(:skipped(code)) {
    not boot.steps.has(:gap) and not boot.codes().has(code) and models.whole.required.has(code)
  }

  claim if result?.departure is some(:after_restart(:skipped(code))) {
    not boot.steps.has(:gap) and models.later.required.has(code) and any at in 0..boot.steps.size {
      boot.steps[at] is :restart and not reaches(boot.pass_after(at), code)
    }
  }

  claim if result is some(finding) { is_first_departure(models, boot, finding) }

  // Every failure is in some group.
  claim (result is not none) == (boot.outcome is :hung | :reset and not boot.codes().is_empty())

  if not boot.has_failed() { return none }
  last = try boot.codes().last()
  if first_wrong_step(judge, boot) is some(finding) { return finding }

  Finding {
    departure: if boot.outcome is :hung { :hung_after(last) } else { :reset_after(last) },
    // A gap at the very end came after the hang was seen.
    is_after_gap: boot.steps[..boot.steps.size - 1].has(:gap),
  }
}

fn first_wrong_step(judge: Judge, boot: Boot) -> Finding? {
  claim match result {
    none => is_normal_until(judge.models, boot, boot.steps.size)
    some(finding) => is_first_departure(judge.models, boot, finding)
  }

  models = judge.models
  model = models.whole
  if model.known.is_empty() { return none }

  has_gap = boot.steps.has(:gap)
  var since_restart = Set<Code>(), is_after_gap = false
  var in_boot = Progress {}, in_pass = Progress {}, later_pass: [Step]? = none
  spec var restart = -1
  for at, step in boot.steps {
    invariant every code: Code { since_restart.has(code) == is_in_run(boot.steps, at, code) }
    invariant is_after_gap == boot.steps[..at].has(:gap)
    invariant is_normal_until(models, boot, at)
    invariant is_after_gap or in_boot.follows(judge.whole, boot.steps[..at])
    invariant (later_pass is not none) == (restart >= 0)
    invariant -1 <= restart < at
      and every other in restart + 1..at { boot.steps[other] is not :restart }
    invariant if later_pass is some(pass) {
      boot.steps[restart] is :restart
        and pass == boot.pass_after(restart)
        and (is_after_gap or in_pass.follows(judge.later, boot.steps[restart + 1..at]))
    }

    :checkpoint(code, _) = step else {
      since_restart.clear()  // A gap may hide a restart.
      if step is :gap {
        is_after_gap = true
      } else {
        spec restart = at
        later_pass = boot.pass_after(at)
        in_pass = Progress {}
      }

      continue
    }

    departure: Departure? = if not model.known.has(code) {
      :unfamiliar(code)
    } else if since_restart.has(code) and not model.repeating.has(code) {
      :repeated(code)
    } else if is_after_gap {
      none  // Any code may have first appeared in a gap, so the order after one is unknown.
    } else if in_boot.reach(code, model, judge.whole, boot.steps, has_gap) is some(misplaced) {
      misplaced
    } else if later_pass is some(pass)
        and in_pass.reach(code, models.later, judge.later, pass, has_gap) is some(misplaced) {
      :after_restart(misplaced)
    } else {
      none
    }

    if departure is some(found) { return Finding { departure: found, is_after_gap } }
    since_restart.add(code)
  }

  none
}

// How far a whole boot, or one later pass, has come. The `marks` are the same codes, for the index.
type Progress { reached: Set<Code> = Set(), marks: Bits = Bits() }

spec fn Progress.follows(self, index: OrderIndex, earlier: [Step]) -> Bool {
  (every code: Code { @reached.has(code) == reaches(earlier, code) })
    and index.matches(@marks, @reached)
}

// Goes on to `code`, or says what's wrong with reaching it now.
fn Progress.reach(
  edit self,
  code: Code,
  model: Model,
  index: OrderIndex,
  steps: [Step],
  has_gap: Bool,
) -> Departure? {
  proved require index.covers(model) and index.matches(@marks, @reached)
  claim if result is none {
    index.matches(@marks, @reached) and every other: Code {
      @reached.has(other) == (other == code or (old @reached).has(other))
    }
  }

  spec reached = old @reached
  claim match result {
    none => reached.has(code)
      or ((every needed in model.required {
        reached.has(needed) or not model.order.holds(needed, code)
      })
        and every earlier: Code {
          not (reached.has(earlier) and model.order.holds(code, earlier))
        })
    some(:skipped(needed)) => not reached.has(code)
      and model.required.has(needed)
      and model.order.holds(needed, code)
      and not reached.has(needed)
      and surely_lacks(steps, has_gap, needed)
    some(:out_of_order(early, overtaken)) => not reached.has(code)
      and model.order.holds(overtaken, early)
      and if code == early {
        model.required.has(overtaken)
          and not reached.has(overtaken)
          and not surely_lacks(steps, has_gap, overtaken)
      } else {
        code == overtaken and reached.has(early)
      }
    some(_) => false
  }

  if @reached.has(code) { return none }

  proof order_index.a_code_in_turn_breaks_no_ordering(index, model, @marks, @reached, code)

  // These searches are slow, but they find a departure, so a boot only needs them once.
  if not index.is_in_turn(code, @marks) {
    for needed in model.required {
      if @reached.has(needed) or not model.order.holds(needed, code) { continue }
      may_come_later = has_gap or steps.any(step => step.code() == needed)
      return if may_come_later { :out_of_order(code, needed) } else { :skipped(needed) }
    }

    // An optional code isn't missed, so it's only out of order once it turns up.
    for earlier in @reached {
      if model.order.holds(code, earlier) { return :out_of_order(earlier, code) }
    }
  }

  index.mark(edit @marks, code)
  @reached.add(code)
  none
}
