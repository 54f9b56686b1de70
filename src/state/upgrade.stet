// Learns from the later passes in data that an earlier version saved.
part of state

// How many boots' passes `catch_up` remembers having learned from.
const max_remembered = 1000

// The firmwares whose later passes were saved by a version that didn't learn from them.
pub fn State.firmwares_behind(self) -> List<Name> {
  taught = Set.of(@later_models.all().keys())
  @firmwares.all().keys().filter(name => {
    not taught.has(name)
      and @boots.all_by(it => it.with_later_passes).under(name).limit(1).count() > 0
  })
}

// Learns from all the later passes of a firmware that's behind, oldest first.
pub fn State.catch_up(edit self, firmware: Name) {
  var model = Model(), seen = Set<List<List<Code>>>()
  for row in @boots.all_by(it => it.with_later_passes).under(firmware) {
    boot = row.value()

    // Apart from their retries most boots go the same way, and learning is much slower than
    // reading.
    if seen.size >= max_remembered { seen.clear() }
    Outline { passes, retried } = outline_later_passes(boot)
    if seen.add(passes) or not model.repeating.has_all(retried) { model.learn_later_passes(boot) }
  }

  @later_models.insert(firmware, model)
}

// All that a model can learn from a boot's later passes.
data Outline {
  passes: List<List<Code>> = [],  // Each one's codes, as they first appear in it.
  retried: Set<Code> = Set(),     // The codes that came again within any of them.
}

fn outline_later_passes(boot: Boot) -> Outline {
  var outline = Outline {}, in_pass = Set<Code>()
  for at, step in boot.steps {
    if step is not :restart { continue }
    for later in boot.pass_after(at) {
      if later.code() is some(code) and not in_pass.add(code) { outline.retried.add(code) }
    }

    outline.passes.push(in_pass.keys())
    in_pass.clear()
  }

  outline
}
