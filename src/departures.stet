// Finds where a failed boot first departed from its firmware's model.
import ./bits { Bits }
import ./boots { begin_alike, codes_of, is_in_run, reaches, repeats, repeats_at, Boot, Step }
import ./models { Model, Models }
import ./order_index { OrderIndex }
import ./orderings { reaches_before }
import ./terms { Code }

pub type Departure =
  | skipped(Code)
  | out_of_order(early: Code, overtaken: Code)
  | after_restart(Departure)  // One of those two, within a later pass.
  | repeated(Code)
  | unfamiliar(Code)
  | hung_after(Code)
  | reset_after(Code)

// After a gap, it's only the first departure that could be seen.
pub data Finding { departure: Departure, is_after_gap: Bool }

// Whether the finding is true of the boot, and nothing was wrong before it.
pub spec fn is_first_departure(models: Models, boot: Boot, finding: Finding) -> Bool {
  steps = boot.steps
  match finding.departure {
    :hung_after(code) =>
      boot.outcome is :hung and only_ends_badly(models, boot, code, finding.is_after_gap)
    :reset_after(code) =>
      boot.outcome is :reset and only_ends_badly(models, boot, code, finding.is_after_gap)
    :skipped(_) | :out_of_order(_, _) | :repeated(_) | :unfamiliar(_) => any at in 0..steps.size {
      departs_at(models.whole, steps, at, finding.departure)
        and is_normal_until(models, boot, at)
        and finding.is_after_gap == steps[..at].has(:gap)
    }
    :after_restart(within) => not finding.is_after_gap and any at in 0..steps.size {
      departs_after_restart(models, boot, at, within)
        and is_normal_until(models, boot, at)
        and every other: Departure { not departs_at(models.whole, steps, at, other) }
    }
  }
}

spec fn only_ends_badly(models: Models, boot: Boot, last: Code, is_after_gap: Bool) -> Bool {
  steps = boot.steps
  is_normal_until(models, boot, steps.size)
    and codes_of(steps).last() == last
    and is_after_gap == steps[..steps.size - 1].has(:gap)
}

spec fn is_normal_until(models: Models, boot: Boot, end: Int) -> Bool {
  every at in 0..end {
    every departure: Departure {
      not departs_at(models.whole, boot.steps, at, departure)
        and not departs_after_restart(models, boot, at, departure)
    }
  }
}

// Whether step number `at` shows this departure. Nothing departs from an empty model.
spec fn departs_at(model: Model, steps: [Step], at: Int, departure: Departure) -> Bool {
  some(:checkpoint(code, _)) = steps.get(at) else return false
  model.known.size > 0 and match departure {
    :unfamiliar(odd) => odd == code and not model.known.has(code)
    :repeated(again) => repeats_at(steps, at, again) and not model.repeating.has(again)
    :skipped(_) | :out_of_order(_, _) => is_misplaced(model, steps, steps.has(:gap), at, departure)
    :after_restart(_) | :hung_after(_) | :reset_after(_) => false
  }
}

// Whether step number `at` is in a later pass, with no gap before it, and shows this departure
// there.
spec fn departs_after_restart(models: Models, boot: Boot, at: Int, departure: Departure) -> Bool {
  if models.whole.known.size == 0 or not (0 <= at < boot.steps.size) { return false }
  has_gap = boot.steps.has(:gap)
  not boot.steps[..at].has(:gap) and any restart in 0..at {
    boot.steps[restart] is :restart
      and is_misplaced(models.later, boot.pass_after(restart), has_gap, at - restart - 1, departure)
  }
}

// The steps are a whole boot or a later pass, and `has_gap` is always of the whole boot.
spec fn is_misplaced(
  model: Model,
  steps: [Step],
  has_gap: Bool,
  at: Int,
  departure: Departure,
) -> Bool {
  some(:checkpoint(code, _)) = steps.get(at) else return false
  earlier = steps[..at]
  not reaches(earlier, code) and not earlier.has(:gap) and match departure {
    :skipped(needed) => model.order.holds(needed, code)
      and model.required.has(needed)
      and surely_lacks(steps, has_gap, needed)
    :out_of_order(early, overtaken) => model.order.holds(overtaken, early)
      and not reaches(earlier, overtaken)
      and if code == early {
        model.required.has(overtaken) and not surely_lacks(steps, has_gap, overtaken)
      } else {
        code == overtaken and reaches(earlier, early)
      }
    else => false
  }
}

spec fn surely_lacks(steps: [Step], has_gap: Bool, code: Code) -> Bool {
  not reaches(steps, code) and not has_gap
}

// The models to judge by. Indexing the largest takes a while, so make one for a whole report.
pub type Judge { pub readonly models: Models, whole: OrderIndex, later: OrderIndex }
  claim @whole.covers(@models.whole) and @later.covers(@models.later)

pub fn Judge.new(take models: Models) -> Judge {
  claim identical(result.models, models)

  Judge { whole: OrderIndex(models.whole), later: OrderIndex(models.later), models }
}

// Returns none for a boot that hasn't failed.
pub fn first_departure(judge: Judge, boot: Boot) -> Finding? {
  spec models = judge.models
  claim if result?.departure is some(:skipped(code)) {
    not boot.steps.has(:gap) and not boot.codes().has(code) and models.whole.required.has(code)
  }

  claim if result?.departure is some(:after_restart(:skipped(code))) {
    not boot.steps.has(:gap) and models.later.required.has(code) and any at in 0..boot.steps.size {
      boot.steps[at] is :restart and not reaches(boot.pass_after(at), code)
    }
  }

  claim if result is some(finding) { is_first_departure(models, boot, finding) }

  // Every failure is in some group.
  claim (result is not none) == (boot.outcome is :hung | :reset and not boot.codes().is_empty())

  if not boot.has_failed() { return none }
  last = try boot.codes().last()
  if first_wrong_step(judge, boot) is some(finding) { return finding }

  Finding {
    departure: if boot.outcome is :hung { :hung_after(last) } else { :reset_after(last) },
    // A gap at the very end came after the hang was seen.
    is_after_gap: boot.steps[..boot.steps.size - 1].has(:gap),
  }
}

fn first_wrong_step(judge: Judge, boot: Boot) -> Finding? {
  claim match result {
    none => is_normal_until(judge.models, boot, boot.steps.size)
    some(finding) => is_first_departure(judge.models, boot, finding)
  }

  models = judge.models
  model = models.whole
  if model.known.is_empty() { return none }

  has_gap = boot.steps.has(:gap)
  var since_restart = Set<Code>(), is_after_gap = false
  var in_boot = Progress {}, in_pass = Progress {}, later_pass: [Step]? = none
  spec var restart = -1
  for at, step in boot.steps {
    invariant every code: Code { since_restart.has(code) == is_in_run(boot.steps, at, code) }
    invariant is_after_gap == boot.steps[..at].has(:gap)
    invariant is_normal_until(models, boot, at)
    invariant is_after_gap or in_boot.follows(judge.whole, boot.steps[..at])
    invariant (later_pass is not none) == (restart >= 0)
    invariant -1 <= restart < at
      and every other in restart + 1..at { boot.steps[other] is not :restart }
    invariant if later_pass is some(pass) {
      boot.steps[restart] is :restart
        and pass == boot.pass_after(restart)
        and (is_after_gap or in_pass.follows(judge.later, boot.steps[restart + 1..at]))
    }

    :checkpoint(code, _) = step else {
      since_restart.clear()  // A gap may hide a restart.
      if step is :gap {
        is_after_gap = true
      } else {
        spec restart = at
        later_pass = boot.pass_after(at)
        in_pass = Progress {}
      }

      continue
    }

    departure: Departure? = if not model.known.has(code) {
      :unfamiliar(code)
    } else if since_restart.has(code) and not model.repeating.has(code) {
      :repeated(code)
    } else if is_after_gap {
      none  // Any code may have first appeared in a gap, so the order after one is unknown.
    } else if in_boot.reach(code, model, judge.whole, boot.steps, has_gap) is some(misplaced) {
      misplaced
    } else if later_pass is some(pass)
        and in_pass.reach(code, models.later, judge.later, pass, has_gap) is some(misplaced) {
      :after_restart(misplaced)
    } else {
      none
    }

    if departure is some(found) { return Finding { departure: found, is_after_gap } }
    since_restart.add(code)
  }

  none
}

// How far a whole boot, or one later pass, has come. The `marks` are the same codes, for the index.
type Progress { reached: Set<Code> = Set(), marks: Bits = Bits() }

spec fn Progress.follows(self, index: OrderIndex, earlier: [Step]) -> Bool {
  (every code: Code { @reached.has(code) == reaches(earlier, code) })
    and index.matches(@marks, @reached)
}

// Goes on to `code`, or says what's wrong with reaching it now.
fn Progress.reach(
  edit self,
  code: Code,
  model: Model,
  index: OrderIndex,
  steps: [Step],
  has_gap: Bool,
) -> Departure? {
  proved require index.covers(model) and index.matches(@marks, @reached)
  claim if result is none {
    index.matches(@marks, @reached) and every other: Code {
      @reached.has(other) == (other == code or (old @reached).has(other))
    }
  }

  spec reached = old @reached
  claim match result {
    none => reached.has(code)
      or ((every needed in model.required {
        reached.has(needed) or not model.order.holds(needed, code)
      })
        and every earlier: Code {
          not (reached.has(earlier) and model.order.holds(code, earlier))
        })
    some(:skipped(needed)) => not reached.has(code)
      and model.required.has(needed)
      and model.order.holds(needed, code)
      and not reached.has(needed)
      and surely_lacks(steps, has_gap, needed)
    some(:out_of_order(early, overtaken)) => not reached.has(code)
      and model.order.holds(overtaken, early)
      and if code == early {
        model.required.has(overtaken)
          and not reached.has(overtaken)
          and not surely_lacks(steps, has_gap, overtaken)
      } else {
        code == overtaken and reached.has(early)
      }
    some(_) => false
  }

  if @reached.has(code) { return none }

  proof order_index.a_code_in_turn_breaks_no_ordering(index, model, @marks, @reached, code)

  // These searches are slow, but they find a departure, so a boot only needs them once.
  if not index.is_in_turn(code, @marks) {
    for needed in model.required {
      if @reached.has(needed) or not model.order.holds(needed, code) { continue }
      may_come_later = has_gap or steps.any(step => step.code() == needed)
      return if may_come_later { :out_of_order(code, needed) } else { :skipped(needed) }
    }

    // An optional code isn't missed, so it's only out of order once it turns up.
    for earlier in @reached {
      if model.order.holds(code, earlier) { return :out_of_order(earlier, code) }
    }
  }

  index.mark(edit @marks, code)
  @reached.add(code)
  none
}

// Whatever a failed boot is blamed for, no boot that obeys the model did it. That includes each
// boot that it has learned from, and with a baseline, each that either firmware has learned from.
pub proof fn no_good_boot_did_it(models: Models, good: [Step], failed: Boot, finding: Finding) {
  require models.whole.is_obeyed_by(good), is_first_departure(models, failed, finding)
  claim match finding.departure {
    :skipped(code) => reaches(good, code)
    :out_of_order(early, overtaken) => not reaches_before(codes_of(good), early, overtaken)
    :repeated(code) => not repeats(good, code)
    :unfamiliar(code) => not reaches(good, code)
    :hung_after(_) | :reset_after(_) => failed.outcome is not :succeeded
    :after_restart(_) => true  // The next proof covers this.
  }
}

pub proof fn no_good_later_pass_did_it(
  models: Models,
  pass: [Step],
  failed: Boot,
  finding: Finding,
) {
  require models.later.is_obeyed_by(pass), is_first_departure(models, failed, finding)
  claim if finding.departure is :after_restart(within) {
    match within {
      :skipped(code) => reaches(pass, code)
      :out_of_order(early, overtaken) => not reaches_before(codes_of(pass), early, overtaken)
      else => false
    }
  }
}

// For as long as a boot does just as a learned one did, it hasn't departed.
pub proof fn following_a_good_boot_is_normal(
  model: Model,
  good: [Step],
  steps: [Step],
  at: Size,
  departure: Departure,
) {
  require model.is_obeyed_by(good), begin_alike(steps, good, at + 1)
  claim not departs_at(model, steps, at, departure)
  claim every has_gap: Bool { not is_misplaced(model, steps, has_gap, at, departure) }

  if good[at] is :checkpoint(code, _) {
    match departure {
      :skipped(needed) => comes_first(good, at + 1, code, needed)
      :out_of_order(early, overtaken) =>
        comes_first(good, if code == early { at + 1 } else { at }, early, overtaken)
      :repeated(again) => {
        prove if repeats_at(steps, at, again) { repeats_at(good, at, again) }
      }
      :after_restart(_) | :unfamiliar(_) | :hung_after(_) | :reset_after(_) => {}
    }
  }
}

// Nor has a later pass, for as long as it does just as any later pass of a learned boot did.
pub proof fn following_a_good_pass_is_normal(
  models: Models,
  good: Boot,
  good_restart: Size,
  boot: Boot,
  restart: Size,
  at: Size,
  departure: Departure,
) {
  require good_restart < good.steps.size and good.steps[good_restart] is :restart
  require models.later.allows_for_later_passes(good)
    or models.later.is_obeyed_by(good.pass_after(good_restart))
  require restart < boot.steps.size and boot.steps[restart] is :restart
  require begin_alike(boot.pass_after(restart), good.pass_after(good_restart), at + 1)
  claim not departs_after_restart(models, boot, restart + 1 + at, departure)

  pass = good.pass_after(good_restart)
  if pass[at] is :checkpoint(code, _) {
    following_a_good_boot_is_normal(models.later, pass, boot.pass_after(restart), at, departure)
  }
}

proof fn comes_first(steps: [Step], end: Int, early: Code, late: Code) {
  require 0 <= end <= steps.size
  claim if reaches(steps[..end], early)
      and not reaches(steps[..end], late)
      and reaches(steps, late) {
    reaches_before(codes_of(steps), early, late)
  }
}

// So a finding can be remembered, and used for another boot that went the same way.
pub proof fn times_are_ignored(models: Models, boot: Boot, other: Boot) {
  require boot.outcome == other.outcome, boot.steps.size == other.steps.size
  require begin_alike(boot.steps, other.steps, boot.steps.size)
  claim codes_of(boot.steps) == codes_of(other.steps)
  claim every finding: Finding {
    if is_first_departure(models, boot, finding) { is_first_departure(models, other, finding) }
  }

  size = boot.steps.size
  prove every at in 0..size {
    boot.steps[..at].has(:gap) == other.steps[..at].has(:gap) and every departure: Departure {
      departs_at(models.whole, boot.steps, at, departure)
        == departs_at(models.whole, other.steps, at, departure)
    }
  } by {
    // A departure only depends on the codes and gaps, which the two boots share.
    boots.alike_boots_reach_the_same(boot.steps, other.steps, at)
  }

  prove every at in 0..size {
    every departure: Departure {
      departs_after_restart(models, boot, at, departure)
        == departs_after_restart(models, other, at, departure)
    }
  }
}
