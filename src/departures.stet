// Finds where a failed boot first departed from its firmware's model.
import ./boots { begin_alike, codes_of, is_in_run, reaches, repeats, repeats_at, Boot, Step }
import ./models { Model }
import ./orderings { reaches_before }
import ./terms { Code }

pub type Departure =
  | skipped(Code)
  | out_of_order(early: Code, overtaken: Code)
  | repeated(Code)
  | unfamiliar(Code)
  | hung_after(Code)
  | reset_after(Code)

// After a gap, it's only the first departure that could be seen.
pub data Finding { departure: Departure, is_after_gap: Bool }

// Whether the finding is true of the boot, and nothing was wrong before it.
pub spec fn is_first_departure(model: Model, boot: Boot, finding: Finding) -> Bool {
  steps = boot.steps
  match finding.departure {
    :hung_after(code) =>
      boot.outcome is :hung and only_ends_badly(model, steps, code, finding.is_after_gap)
    :reset_after(code) =>
      boot.outcome is :reset and only_ends_badly(model, steps, code, finding.is_after_gap)
    :skipped(_) | :out_of_order(_, _) | :repeated(_) | :unfamiliar(_) => any at in 0..steps.size {
      departs_at(model, steps, at, finding.departure)
        and is_normal_until(model, steps, at)
        and finding.is_after_gap == steps[..at].has(:gap)
    }
  }
}

spec fn only_ends_badly(model: Model, steps: [Step], last: Code, is_after_gap: Bool) -> Bool {
  is_normal_until(model, steps, steps.size)
    and codes_of(steps).last() == last
    and is_after_gap == steps[..steps.size - 1].has(:gap)
}

spec fn is_normal_until(model: Model, steps: [Step], end: Int) -> Bool {
  every at in 0..end {
    every departure: Departure { not departs_at(model, steps, at, departure) }
  }
}

// Whether step number `at` shows this departure. Nothing departs from an empty model.
spec fn departs_at(model: Model, steps: [Step], at: Int, departure: Departure) -> Bool {
  some(:checkpoint(code, _)) = steps.get(at) else return false
  earlier = steps[..at]
  is_first_appearance = not reaches(earlier, code) and not earlier.has(:gap)
  model.known.size > 0 and match departure {
    :unfamiliar(odd) => odd == code and not model.known.has(code)
    :repeated(again) => repeats_at(steps, at, again) and not model.repeating.has(again)
    :skipped(needed) => is_first_appearance
      and model.order.holds(needed, code)
      and model.required.has(needed)
      and surely_lacks(steps, needed)
    :out_of_order(early, overtaken) => is_first_appearance
      and model.order.holds(overtaken, early)
      and not reaches(earlier, overtaken)
      and if code == early {
        model.required.has(overtaken) and not surely_lacks(steps, overtaken)
      } else {
        code == overtaken and reaches(earlier, early)
      }
    :hung_after(_) | :reset_after(_) => false
  }
}

spec fn surely_lacks(steps: [Step], code: Code) -> Bool {
  not reaches(steps, code) and not steps.has(:gap)
}

// Returns none for a boot that hasn't failed.
pub fn first_departure(model: Model, boot: Boot) -> Finding? {
  claim if result?.departure is some(:skipped(code)) {
    not boot.steps.has(:gap) and not boot.codes().has(code) and model.required.has(code)
  }

  claim if result is some(finding) { is_first_departure(model, boot, finding) }

  // Every failure is in some group.
  claim (result is not none) == (boot.outcome is :hung | :reset and not boot.codes().is_empty())

  if not boot.has_failed() { return none }
  last = try boot.codes().last()
  if first_wrong_step(model, boot) is some(finding) { return finding }

  Finding {
    departure: if boot.outcome is :hung { :hung_after(last) } else { :reset_after(last) },
    // A gap at the very end came after the hang was seen.
    is_after_gap: boot.steps[..boot.steps.size - 1].has(:gap),
  }
}

fn first_wrong_step(model: Model, boot: Boot) -> Finding? {
  claim match result {
    none => is_normal_until(model, boot.steps, boot.steps.size)
    some(finding) => is_first_departure(model, boot, finding)
  }

  if model.known.is_empty() { return none }

  var reached = Set<Code>(), since_restart = Set<Code>(), is_after_gap = false
  for at, step in boot.steps {
    invariant every code: Code { reached.has(code) == reaches(boot.steps[..at], code) }
    invariant every code: Code { since_restart.has(code) == is_in_run(boot.steps, at, code) }
    invariant is_after_gap == boot.steps[..at].has(:gap)
    invariant is_normal_until(model, boot.steps, at)

    :checkpoint(code, _) = step else {
      since_restart.clear()  // A gap may hide a restart.
      if step is :gap { is_after_gap = true }
      continue
    }

    departure: Departure? = if not model.known.has(code) {
      :unfamiliar(code)
    } else if since_restart.has(code) and not model.repeating.has(code) {
      :repeated(code)
    } else if is_after_gap or reached.has(code) {
      none  // Any code may have first appeared in a gap, so the order after one is unknown.
    } else {
      misplacement(model, boot, reached, code)
    }

    if departure is some(found) { return Finding { departure: found, is_after_gap } }
    reached.add(code)
    since_restart.add(code)
  }

  none
}

// What's wrong with reaching `code` when just the codes in `reached` have come before it.
fn misplacement(model: Model, boot: Boot, reached: Set<Code>, code: Code) -> Departure? {
  claim match result {
    none => (every needed in model.required {
      reached.has(needed) or not model.order.holds(needed, code)
    })
      and every earlier: Code {
        not (reached.has(earlier) and model.order.holds(code, earlier))
      }
    some(:skipped(needed)) => model.required.has(needed)
      and model.order.holds(needed, code)
      and surely_lacks(boot.steps, needed)
    some(:out_of_order(early, overtaken)) => model.order.holds(overtaken, early)
      and if code == early {
        model.required.has(overtaken)
          and not reached.has(overtaken)
          and not surely_lacks(boot.steps, overtaken)
      } else {
        code == overtaken and reached.has(early)
      }
    some(_) => false
  }

  for needed in model.required {
    if reached.has(needed) or not model.order.holds(needed, code) { continue }
    may_come_later = boot.codes().has(needed) or boot.steps.has(:gap)
    return if may_come_later { :out_of_order(code, needed) } else { :skipped(needed) }
  }

  // An optional code isn't missed, so it's only out of order once it turns up.
  for earlier in reached {
    if model.order.holds(code, earlier) { return :out_of_order(earlier, code) }
  }

  none
}

// Whatever a failed boot is blamed for, no boot that the model has learned from did it.
pub proof fn no_good_boot_did_it(model: Model, good: [Step], failed: Boot, finding: Finding) {
  require model.allows_for(good), is_first_departure(model, failed, finding)
  claim match finding.departure {
    :skipped(code) => reaches(good, code)
    :out_of_order(early, overtaken) => not reaches_before(codes_of(good), early, overtaken)
    :repeated(code) => not repeats(good, code)
    :unfamiliar(code) => not reaches(good, code)
    :hung_after(_) | :reset_after(_) => failed.outcome is not :succeeded
  }
}

// For as long as a boot does just as a learned one did, it hasn't departed.
pub proof fn following_a_good_boot_is_normal(
  model: Model,
  good: [Step],
  steps: [Step],
  at: Size,
  departure: Departure,
) {
  require model.allows_for(good), begin_alike(steps, good, at + 1)
  claim not departs_at(model, steps, at, departure)

  if good[at] is :checkpoint(code, _) {
    prove reaches(good, code) and reaches(good[..at + 1], code)
    match departure {
      :skipped(needed) => comes_first(good, at + 1, code, needed)
      :out_of_order(early, overtaken) =>
        comes_first(good, if code == early { at + 1 } else { at }, early, overtaken)
      :repeated(again) => {
        prove if repeats_at(steps, at, again) { repeats_at(good, at, again) }
      }
      :unfamiliar(_) | :hung_after(_) | :reset_after(_) => {}
    }
  }
}

proof fn comes_first(steps: [Step], end: Int, early: Code, late: Code) {
  require 0 <= end <= steps.size
  claim if reaches(steps[..end], early)
      and not reaches(steps[..end], late)
      and reaches(steps, late) {
    reaches_before(codes_of(steps), early, late)
  }
}

// So a finding can be remembered, and used for another boot that went the same way.
pub proof fn times_are_ignored(model: Model, boot: Boot, other: Boot) {
  require boot.outcome == other.outcome, boot.steps.size == other.steps.size
  require begin_alike(boot.steps, other.steps, boot.steps.size)
  claim codes_of(boot.steps) == codes_of(other.steps)
  claim every finding: Finding {
    if is_first_departure(model, boot, finding) { is_first_departure(model, other, finding) }
  }

  size = boot.steps.size
  prove every at in 0..size {
    boot.steps[..at].has(:gap) == other.steps[..at].has(:gap) and every departure: Departure {
      departs_at(model, boot.steps, at, departure) == departs_at(model, other.steps, at, departure)
    }
  } by {
    boots.alike_boots_reach_the_same(boot.steps, other.steps, at)
  }
}
