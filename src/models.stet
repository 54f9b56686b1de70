// What's normal for one firmware, as its complete, successful boots show it. A firmware has one
// model of whole boots, and another that takes each later pass for a boot.
import server/store
import ./boots { codes_of, is_in_run, reaches, repeats, repeats_at, Boot, Step }
import ./orderings { reaches_before, Orderings }
import ./terms { Code }

pub type Model {
  pub readonly known: Set<Code> = Set(),      // These were in some boot,
  pub readonly required: List<Code> = [],     // these in every boot, in the first one's order,
  pub readonly repeating: Set<Code> = Set(),  // and these came twice with no restart between.
  pub readonly order: Orderings = Orderings(),
}

pub Model is store.Row { removed = ["most_restarts"] }

pub data Models { whole: Model, later: Model }

pub fn Model.new() -> Model { Model {} }

// The known codes, with those that have the fewest predecessors first.
pub fn Model.usual_order(self) -> List<Code> {
  counts = @order.predecessor_counts()
  @known.keys().sorted_by(code => counts.get(code) else 0)
}

// Whether the model allows for a boot with these steps. `learn` makes this true, and keeps it so.
pub spec fn Model.allows_for(self, steps: [Step]) -> Bool {
  @known.size > 0
    and (every code in @required { reaches(steps, code) })
    and (every code: Code {
      if reaches(steps, code) { @known.has(code) }
    })
    and (every code: Code {
      if repeats(steps, code) { @repeating.has(code) }
    })
    and every a: Code, b: Code {
      if reaches_before(codes_of(steps), b, a) { @order.rules_out(a, b) }
    }
}

// Whether a boot with these steps breaks none of the model's rules. Unlike `allows_for`, this says
// nothing of what the model might go on to learn.
pub spec fn Model.is_obeyed_by(self, steps: [Step]) -> Bool {
  (every code in @required { reaches(steps, code) })
    and (every code: Code {
      if reaches(steps, code) { @known.has(code) }
    })
    and (every code: Code {
      if repeats(steps, code) { @repeating.has(code) }
    })
    and every a: Code, b: Code {
      if reaches_before(codes_of(steps), b, a) { not @order.holds(a, b) }
    }
}

pub spec fn Model.allows_for_later_passes(self, boot: Boot) -> Bool {
  every at in 0..boot.steps.size {
    if boot.steps[at] is :restart and codes_of(boot.pass_after(at)).size > 0 {
      @allows_for(boot.pass_after(at))
    }
  }
}

pub proof fn a_learned_boot_obeys_the_model(model: Model, steps: [Step], a: Code, b: Code) {
  require model.allows_for(steps)
  claim model.is_obeyed_by(steps)
  claim if model.order.holds(a, b) { not reaches_before(codes_of(steps), b, a) }
  claim if model.required.has(a) { reaches(steps, a) }
  claim if not model.repeating.has(a) { not repeats(steps, a) }
}

pub fn Model.learn(edit self, boot: Boot) {
  // It learns from every complete, successful boot, and from no other.
  claim if boot.outcome is :succeeded and not boot.steps.has(:gap) {
    boot.codes().is_empty() or @allows_for(boot.steps)
  } else {
    identical(self, old self)
  }

  // No later boot can make it forget an earlier one.
  claim every earlier: List<Step> {
    if (old self).allows_for(earlier) { @allows_for(earlier) }
  }

  if boot.is_complete_success() { @learn_steps(boot.steps) }
}

pub fn Model.learn_later_passes(edit self, boot: Boot) {
  claim if boot.outcome is :succeeded and not boot.steps.has(:gap) {
    @allows_for_later_passes(boot)
  } else {
    identical(self, old self)
  }

  claim every earlier: List<Step> {
    if (old self).allows_for(earlier) { @allows_for(earlier) }
  }

  if not boot.is_complete_success() { return }

  for at, step in boot.steps {
    if step is :restart { @learn_steps(boot.pass_after(at)) }
  }
}

fn Model.learn_steps(edit self, steps: [Step]) {
  claim codes_of(steps).size == 0 or @allows_for(steps)
  claim every earlier: List<Step> {
    if (old self).allows_for(earlier) { @allows_for(earlier) }
  }

  codes = steps.filter_map(step => step.code())
  present = Set.of(codes)
  if @known.is_empty() { @required = present.keys() }
  @required.retain(code => present.has(code))
  @known.add_all(present)
  @repeating.add_all(repeated_codes(steps))
  @order.observe(codes)
}

// A baseline's models, without whatever a good boot of the firmware being judged has broken. The
// firmware's own models add no requirement or ordering.
pub fn Models.loosened_by(self, own: Models) -> Models {
  // Whatever either firmware has learned from breaks no rule that's left.
  claim every steps: List<Step> {
    if @whole.allows_for(steps) or own.whole.allows_for(steps) { result.whole.is_obeyed_by(steps) }
  }

  claim every pass: List<Step> {
    if @later.allows_for(pass) or own.later.allows_for(pass) { result.later.is_obeyed_by(pass) }
  }

  Models { whole: @whole.loosened_by(own.whole), later: @later.loosened_by(own.later) }
}

fn Model.loosened_by(self, own: Model) -> Model {
  // A rule is left just if it's the baseline's, and the firmware's own model has nothing against
  // it.
  claim every code: Code {
    is_optional = own.known.size > 0 and not own.required.has(code)
    result.required.has(code) == (@required.has(code) and not is_optional)
      and result.known.has(code) == (@known.has(code) or own.known.has(code))
      and result.repeating.has(code) == (@repeating.has(code) or own.repeating.has(code))
  }

  claim every a: Code, b: Code {
    result.order.holds(a, b) == (@order.holds(a, b) and not own.order.rules_out(a, b))
  }

  Model {
    known: @known.union(own.known),
    required: @required.filter(code => own.known.is_empty() or own.required.has(code)),
    repeating: @repeating.union(own.repeating),
    order: @order.loosened_by(own.order),
  }
}

fn repeated_codes(steps: [Step]) -> Set<Code> {
  claim every code: Code { result.has(code) == repeats(steps, code) }

  var since_restart = Set<Code>(), repeated = Set<Code>()
  for done, step in steps {
    invariant every code: Code { since_restart.has(code) == is_in_run(steps, done, code) }
    invariant every code: Code {
      repeated.has(code) == any at in 0..done { repeats_at(steps, at, code) }
    }

    match step {
      :checkpoint(code, _) => if not since_restart.add(code) { repeated.add(code) }
      :restart | :gap => since_restart.clear()
    }
  }

  repeated
}
