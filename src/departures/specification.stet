// What a first departure is. None of this runs, and the search is proved to agree with it.
part of departures

// Whether the finding is true of the boot, and nothing was wrong before it.
pub spec fn is_first_departure(models: Models, boot: Boot, finding: Finding) -> Bool {
  steps = boot.steps
  match finding.departure {
    :hung_after(code) =>
      boot.outcome is :hung and only_ends_badly(models, boot, code, finding.is_after_gap)
    :reset_after(code) =>
      boot.outcome is :reset and only_ends_badly(models, boot, code, finding.is_after_gap)
    :skipped(_) | :out_of_order(_, _) | :repeated(_) | :unfamiliar(_) => any at in 0..steps.size {
      departs_at(models.whole, steps, at, finding.departure)
        and is_normal_until(models, boot, at)
        and finding.is_after_gap == steps[..at].has(:gap)
    }
    :after_restart(within) => not finding.is_after_gap and any at in 0..steps.size {
      departs_after_restart(models, boot, at, within)
        and is_normal_until(models, boot, at)
        and every other: Departure { not departs_at(models.whole, steps, at, other) }
    }
  }
}

spec fn only_ends_badly(models: Models, boot: Boot, last: Code, is_after_gap: Bool) -> Bool {
  steps = boot.steps
  is_normal_until(models, boot, steps.size)
    and codes_of(steps).last() == last
    and is_after_gap == steps[..steps.size - 1].has(:gap)
}

spec fn is_normal_until(models: Models, boot: Boot, end: Int) -> Bool {
  every at in 0..end {
    every departure: Departure {
      not departs_at(models.whole, boot.steps, at, departure)
        and not departs_after_restart(models, boot, at, departure)
    }
  }
}

// Whether step number `at` shows this departure. Nothing departs from an empty model.
spec fn departs_at(model: Model, steps: [Step], at: Int, departure: Departure) -> Bool {
  some(:checkpoint(code, _)) = steps.get(at) else return false
  model.known.size > 0 and match departure {
    :unfamiliar(odd) => odd == code and not model.known.has(code)
    :repeated(again) => repeats_at(steps, at, again) and not model.repeating.has(again)
    :skipped(_) | :out_of_order(_, _) => is_misplaced(model, steps, steps.has(:gap), at, departure)
    :after_restart(_) | :hung_after(_) | :reset_after(_) => false
  }
}

// Whether step number `at` is in a later pass, with no gap before it, and shows this departure
// there.
spec fn departs_after_restart(models: Models, boot: Boot, at: Int, departure: Departure) -> Bool {
  if models.whole.known.size == 0 or not (0 <= at < boot.steps.size) { return false }
  has_gap = boot.steps.has(:gap)
  not boot.steps[..at].has(:gap) and any restart in 0..at {
    boot.steps[restart] is :restart
      and is_misplaced(models.later, boot.pass_after(restart), has_gap, at - restart - 1, departure)
  }
}

// The steps are a whole boot or a later pass, and `has_gap` is always of the whole boot.
spec fn is_misplaced(
  model: Model,
  steps: [Step],
  has_gap: Bool,
  at: Int,
  departure: Departure,
) -> Bool {
  some(:checkpoint(code, _)) = steps.get(at) else return false
  earlier = steps[..at]
  not reaches(earlier, code) and not earlier.has(:gap) and match departure {
    :skipped(needed) => model.order.holds(needed, code)
      and model.required.has(needed)
      and surely_lacks(steps, has_gap, needed)
    :out_of_order(early, overtaken) => model.order.holds(overtaken, early)
      and not reaches(earlier, overtaken)
      and if code == early {
        model.required.has(overtaken) and not surely_lacks(steps, has_gap, overtaken)
      } else {
        code == overtaken and reaches(earlier, early)
      }
    else => false
  }
}

spec fn surely_lacks(steps: [Step], has_gap: Bool, code: Code) -> Bool {
  not reaches(steps, code) and not has_gap
}
