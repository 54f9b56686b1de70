// What follows from the specification, however a departure is searched for.
part of departures

// Whatever a failed boot is blamed for, no boot that obeys the model did it. That includes each
// boot that it has learned from, and with a baseline, each that either firmware has learned from.
pub proof fn no_good_boot_did_it(models: Models, good: [Step], failed: Boot, finding: Finding) {
  require models.whole.is_obeyed_by(good), is_first_departure(models, failed, finding)
  claim match finding.departure {
    :skipped(code) => reaches(good, code)
    :out_of_order(early, overtaken) => not reaches_before(codes_of(good), early, overtaken)
    :repeated(code) => not repeats(good, code)
    :unfamiliar(code) => not reaches(good, code)
    :hung_after(_) | :reset_after(_) => failed.outcome is not :succeeded
    :after_restart(_) => true  // The next proof covers this.
  }
}

pub proof fn no_good_later_pass_did_it(
  models: Models,
  pass: [Step],
  failed: Boot,
  finding: Finding,
) {
  require models.later.is_obeyed_by(pass), is_first_departure(models, failed, finding)
  claim if finding.departure is :after_restart(within) {
    match within {
      :skipped(code) => reaches(pass, code)
      :out_of_order(early, overtaken) => not reaches_before(codes_of(pass), early, overtaken)
      else => false
    }
  }
}

// For as long as a boot does just as a learned one did, it hasn't departed.
pub proof fn following_a_good_boot_is_normal(
  model: Model,
  good: [Step],
  steps: [Step],
  at: Size,
  departure: Departure,
) {
  require model.is_obeyed_by(good), begin_alike(steps, good, at + 1)
  claim not departs_at(model, steps, at, departure)
  claim every has_gap: Bool { not is_misplaced(model, steps, has_gap, at, departure) }

  if good[at] is :checkpoint(code, _) {
    match departure {
      :skipped(needed) => comes_first(good, at + 1, code, needed)
      :out_of_order(early, overtaken) =>
        comes_first(good, if code == early { at + 1 } else { at }, early, overtaken)
      :repeated(again) => {
        prove if repeats_at(steps, at, again) { repeats_at(good, at, again) }
      }
      :after_restart(_) | :unfamiliar(_) | :hung_after(_) | :reset_after(_) => {}
    }
  }
}

// Nor has a later pass, for as long as it does just as any later pass of a learned boot did.
pub proof fn following_a_good_pass_is_normal(
  models: Models,
  good: Boot,
  good_restart: Size,
  boot: Boot,
  restart: Size,
  at: Size,
  departure: Departure,
) {
  require good_restart < good.steps.size and good.steps[good_restart] is :restart
  require models.later.allows_for_later_passes(good)
    or models.later.is_obeyed_by(good.pass_after(good_restart))
  require restart < boot.steps.size and boot.steps[restart] is :restart
  require begin_alike(boot.pass_after(restart), good.pass_after(good_restart), at + 1)
  claim not departs_after_restart(models, boot, restart + 1 + at, departure)

  pass = good.pass_after(good_restart)
  if pass[at] is :checkpoint(code, _) {
    following_a_good_boot_is_normal(models.later, pass, boot.pass_after(restart), at, departure)
  }
}

proof fn comes_first(steps: [Step], end: Int, early: Code, late: Code) {
  require 0 <= end <= steps.size
  claim if reaches(steps[..end], early)
      and not reaches(steps[..end], late)
      and reaches(steps, late) {
    reaches_before(codes_of(steps), early, late)
  }
}

// So `Failures` can remember a finding, and use it for another boot that went the same way.
pub proof fn times_are_ignored(models: Models, boot: Boot, other: Boot) {
  require boot.outcome == other.outcome, boot.steps.size == other.steps.size
  require begin_alike(boot.steps, other.steps, boot.steps.size)
  claim codes_of(boot.steps) == codes_of(other.steps)
  claim every finding: Finding {
    if is_first_departure(models, boot, finding) { is_first_departure(models, other, finding) }
  }

  size = boot.steps.size
  prove every at in 0..size {
    boot.steps[..at].has(:gap) == other.steps[..at].has(:gap) and every departure: Departure {
      departs_at(models.whole, boot.steps, at, departure)
        == departs_at(models.whole, other.steps, at, departure)
    }
  } by {
    // A departure only depends on the codes and gaps, which the two boots share.
    boots.alike_boots_reach_the_same(boot.steps, other.steps, at)
  }

  prove every at in 0..size {
    every departure: Departure {
      departs_after_restart(models, boot, at, departure)
        == departs_after_restart(models, other, at, departure)
    }
  }
}
