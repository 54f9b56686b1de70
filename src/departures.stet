// Finds where a failed boot first departed from its firmware's model.
import ./boots { Boot }
import ./models { Model }
import ./terms { Code }

pub type Departure =
  | skipped(Code)
  | out_of_order(early: Code, overtaken: Code)
  | repeated(Code)
  | unfamiliar(Code)
  | hung_after(Code)
  | reset_after(Code)

// After a gap, it's only the first departure that could be seen.
pub data Finding { departure: Departure, is_after_gap: Bool }

// Returns none for a boot that hasn't failed.
pub fn first_departure(model: Model, boot: Boot) -> Finding? {
  claim if result?.departure is some(:skipped(code)) {
    not boot.steps.has(:gap) and not boot.codes().has(code) and model.required.has(code)
  }

  // Every failure is in some group.
  claim (result is not none) == (boot.outcome is :hung | :reset and not boot.codes().is_empty())

  if not boot.has_failed() { return none }
  last = try boot.codes().last()
  if first_wrong_step(model, boot) is some(finding) { return finding }

  Finding {
    departure: if boot.outcome is :hung { :hung_after(last) } else { :reset_after(last) },
    // A gap at the very end came after the hang was seen.
    is_after_gap: boot.steps[..boot.steps.size - 1].has(:gap),
  }
}

fn first_wrong_step(model: Model, boot: Boot) -> Finding? {
  if model.known.is_empty() { return none }

  var reached = Set<Code>(), since_restart = Set<Code>(), is_after_gap = false
  for step in boot.steps {
    :checkpoint(code, _) = step else {
      since_restart.clear()  // A gap may hide a restart.
      if step is :gap { is_after_gap = true }
      continue
    }

    departure: Departure? = if not model.known.has(code) {
      :unfamiliar(code)
    } else if since_restart.has(code) and not model.repeating.has(code) {
      :repeated(code)
    } else if is_after_gap or reached.has(code) {
      none  // Any code may have first appeared in a gap, so the order after one is unknown.
    } else {
      misplacement(model, boot, reached, code)
    }

    if departure is some(found) { return Finding { departure: found, is_after_gap } }
    reached.add(code)
    since_restart.add(code)
  }

  none
}

// What's wrong with reaching `code` when just the codes in `reached` have come before it.
fn misplacement(model: Model, boot: Boot, reached: Set<Code>, code: Code) -> Departure? {
  for needed in model.required {
    if reached.has(needed) or not model.order.holds(needed, code) { continue }
    may_come_later = boot.codes().has(needed) or boot.steps.has(:gap)
    return if may_come_later { :out_of_order(code, needed) } else { :skipped(needed) }
  }

  // An optional code isn't missed, so it's only out of order once it turns up.
  for earlier in reached {
    if model.order.holds(code, earlier) { return :out_of_order(earlier, code) }
  }

  none
}
