// Finds where a failed boot first departed from its firmware's model.
part departures/specification, departures/lemmas

import ./bits { Bits }
import ./boots { begin_alike, codes_of, is_in_run, reaches, repeats, repeats_at, Boot, Step }
import ./models { Model, Models }
import ./order_index { OrderIndex }
import ./orderings { reaches_before }
import ./terms { Code }

pub type Departure =
  | skipped(Code)
  | out_of_order(early: Code, overtaken: Code)
  | after_restart(Departure)  // One of those two, within a later pass.
  | repeated(Code)
  | unfamiliar(Code)
  | hung_after(Code)
  | reset_after(Code)

// After a gap, it's only the first departure that could be seen.
pub data Finding { departure: Departure, is_after_gap: Bool }

// The models to judge by. Indexing the largest takes a while, so make one for a whole report.
pub type Judge { whole: IndexedModel, later: IndexedModel }

type IndexedModel { model: Model, index: OrderIndex }
  claim @index.covers(@model)

fn IndexedModel.new(take model: Model) -> IndexedModel {
  IndexedModel { index: OrderIndex(model), model }
}

pub fn Judge.new(take models: Models) -> Judge {
  claim identical(result.models(), old models)

  Models { whole, later } = take models
  Judge { whole: IndexedModel(whole), later: IndexedModel(later) }
}

pub spec fn Judge.models(self) -> Models { Models { whole: @whole.model, later: @later.model } }

// Returns none for a boot that hasn't failed.
pub fn first_departure(judge: Judge, boot: Boot) -> Finding? {
  spec models = judge.models()
  claim if result?.departure is some(:skipped(code)) {
    not boot.steps.has(:gap) and not boot.codes().has(code) and models.whole.required.has(code)
  }

  claim if result?.departure is some(:after_restart(:skipped(code))) {
    not boot.steps.has(:gap) and models.later.required.has(code) and any at in 0..boot.steps.size {
      boot.steps[at] is :restart and not reaches(boot.pass_after(at), code)
    }
  }

  claim if result is some(finding) { is_first_departure(models, boot, finding) }

  // Every failure is in some group.
  claim (result is not none) == (boot.outcome is :hung | :reset and not boot.codes().is_empty())

  if not boot.has_failed() { return none }
  last = try boot.codes().last()
  if first_wrong_step(judge, boot) is some(finding) { return finding }

  Finding {
    departure: if boot.outcome is :hung { :hung_after(last) } else { :reset_after(last) },
    // A gap at the very end came after the hang was seen.
    is_after_gap: boot.steps[..boot.steps.size - 1].has(:gap),
  }
}

fn first_wrong_step(judge: Judge, boot: Boot) -> Finding? {
  claim match result {
    none => is_normal_until(judge.models(), boot, boot.steps.size)
    some(finding) => is_first_departure(judge.models(), boot, finding)
  }

  model = judge.whole.model
  if model.known.is_empty() { return none }

  has_gap = boot.steps.has(:gap)
  var since_restart = Set<Code>(), is_after_gap = false
  var whole_boot = Progress { normal: judge.whole, steps: boot.steps, has_gap }
  var later_pass: Progress? = none
  for at, step in boot.steps {
    invariant every code: Code { since_restart.has(code) == is_in_run(boot.steps, at, code) }
    invariant is_after_gap == boot.steps[..at].has(:gap)
    invariant is_normal_until(judge.models(), boot, at)
    invariant is_after_gap or whole_boot.follows(judge.whole, boot, boot.steps, at)
    invariant is_after_gap or match latest_restart(boot.steps, at) {
      none => later_pass is none
      some(restart) => later_pass is some(pass)
        and pass.follows(judge.later, boot, boot.pass_after(restart), at - restart - 1)
    }

    :checkpoint(code, _) = step else {
      since_restart.clear()  // A gap may hide a restart.
      if step is :gap {
        is_after_gap = true
      } else {
        later_pass = Progress { normal: judge.later, steps: boot.pass_after(at), has_gap }
      }

      continue
    }

    departure: Departure? = if not model.known.has(code) {
      :unfamiliar(code)
    } else if since_restart.has(code) and not model.repeating.has(code) {
      :repeated(code)
    } else if is_after_gap {
      none  // Any code may have first appeared in a gap, so the order after one is unknown.
    } else if whole_boot.reach(code) is some(misplaced) {
      misplaced
    } else if edit later_pass is some(pass) and pass.reach(code) is some(misplaced) {
      :after_restart(misplaced)
    } else {
      none
    }

    if departure is some(found) { return Finding { departure: found, is_after_gap } }
    since_restart.add(code)
  }

  none
}

// The number of the last restart before step number `end`.
spec fn latest_restart(steps: [Step], end: Int) -> Int? {
  claim every at in (result else -1) + 1..end { steps.get(at) != :restart }
  claim if result is some(at) { 0 <= at < end and steps.get(at) == :restart }
  decreases end

  if end <= 0 { return none }
  if steps.get(end - 1) == :restart { end - 1 } else { latest_restart(steps, end - 1) }
}

// How far the search has come through a whole boot, or through one later pass.
type Progress {
  normal: read IndexedModel,
  steps: [Step],  // All of that boot or pass, including what's still to come.
  has_gap: Bool,  // This is always of the whole boot.
  reached: Set<Code> = Set(),
  marks: Bits = Bits(),  // The same codes, for the index.
}
  claim @normal.index.matches(@marks, @reached)

// Whether it's judging these steps of the boot by this model, and is through the first `done`.
spec fn Progress.follows(self, normal: IndexedModel, boot: Boot, steps: [Step], done: Int) -> Bool {
  identical(@normal, normal)
    and @steps == steps
    and @has_gap == boot.steps.has(:gap)
    and 0 <= done <= steps.size
    and every code: Code { @reached.has(code) == reaches(steps[..done], code) }
}

// Goes on to `code`, or says what's wrong with reaching it now.
fn Progress.reach(edit self, code: Code) -> Departure? {
  claim if result is none {
    every other: Code {
      @reached.has(other) == (other == code or (old @reached).has(other))
    }
  }

  spec reached = old @reached
  claim match result {
    none => reached.has(code)
      or ((every needed in @normal.model.required {
        reached.has(needed) or not @normal.model.order.holds(needed, code)
      })
        and every earlier: Code {
          not (reached.has(earlier) and @normal.model.order.holds(code, earlier))
        })
    some(:skipped(needed)) => not reached.has(code)
      and @normal.model.required.has(needed)
      and @normal.model.order.holds(needed, code)
      and not reached.has(needed)
      and surely_lacks(@steps, @has_gap, needed)
    some(:out_of_order(early, overtaken)) => not reached.has(code)
      and @normal.model.order.holds(overtaken, early)
      and if code == early {
        @normal.model.required.has(overtaken)
          and not reached.has(overtaken)
          and not surely_lacks(@steps, @has_gap, overtaken)
      } else {
        code == overtaken and reached.has(early)
      }
    some(_) => false
  }

  if @reached.has(code) { return none }

  // This is why the searches below can be left out for a code that's in its turn.
  proof order_index.a_code_in_turn_breaks_no_ordering(
    @normal.index, @normal.model, @marks, @reached, code,
  )

  // These searches are slow, but they find a departure, so a boot only needs them once.
  if not @normal.index.is_in_turn(code, @marks) {
    for needed in @normal.model.required {
      if @reached.has(needed) or not @normal.model.order.holds(needed, code) { continue }
      may_come_later = @has_gap or @steps.any(step => step.code() == needed)
      return if may_come_later { :out_of_order(code, needed) } else { :skipped(needed) }
    }

    // An optional code isn't missed, so it's only out of order once it turns up.
    for earlier in @reached {
      if @normal.model.order.holds(code, earlier) { return :out_of_order(earlier, code) }
    }
  }

  @normal.index.mark(edit @marks, code)
  @reached.add(code)
  none
}
