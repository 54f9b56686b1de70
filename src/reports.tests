// These tests compare the reports with slow, plain versions that are written from the rules.
import ./departures { Judge }
import ./failures { Failures }
import ./helpers { boot, both_trained }
import ./models { Models }

type Few = u16 where 2 <= it <= 4
type Stages = List<Few> where it.size <= 5

// The stages of each of a boot's passes. A first pass that's none has every stage, in order.
data Outline { first: Stages?, later: List<Stages> } where later.size <= 3

fn Outline.passes(self, last_code: Code) -> List<List<Code>> {
  all: List<Stages> = [@first else [2, 3, 4]] + @later
  List.filled_by(all.size, at => {
    var codes: List<Code> = [0x01]
    for stage in all[at] { codes.push(stage) }
    codes + [if at == all.size - 1 { last_code } else { 0x2f }]
  })
}

// The checkpoint that's number `lost` in the boot becomes a gap.
fn script_of(passes: [List<Code>], lost: Int? = none) -> Text {
  var words = List<Text>(), number = 0
  for pass in passes {
    if number > 0 { words.push("restart") }
    for code in pass {
      words.push(if number == lost { "gap" } else { terms.code_text(code) })
      number += 1
    }
  }

  words.join(" ")
}

// Only the baseline's good runs can make a rule, but any of `all` can break one. Those include the
// firmware's own.
data Good { baseline: List<List<Code>>, all: List<List<Code>> }

fn precedes(good: Good, a: Code, b: Code) -> Bool {
  with_both = good.all.filter(run => a != b and run.has(a) and run.has(b))
  with_both.any(run => good.baseline.has(run))
    and with_both.all(run => run.first_where(code => code == a or code == b) == a)
}

// Judges step number `at` of a run of codes, which is a whole boot or a pass, by the good ones.
fn plain_misplacement(good: Good, run: [Code], at: Int, has_gap: Bool) -> Text? {
  code = run[at]
  if run[..at].has(code) { return none }
  for needed in try good.baseline.first() {
    is_missed = good.all.all(other => other.has(needed)) and not run[..at].has(needed)
    if not is_missed or not precedes(good, needed, code) { continue }
    if not has_gap and not run.has(needed) { return "skipped {terms.code_text(needed)}" }
    return "reached {terms.code_text(code)} before {terms.code_text(needed)}"
  }

  early = try run[..at].first_where(early => precedes(good, code, early))
  "reached {terms.code_text(early)} before {terms.code_text(code)}"
}

fn plain_departure(
  baseline: List<List<List<Code>>>,
  own: List<List<List<Code>>>,
  failed: [List<Code>],
  lost: Int?,
) -> Text {
  good = baseline + own
  runs = good.map(passes => passes.flat_map(pass => pass))
  good_boots = Good { baseline: runs[..baseline.size], all: runs }
  good_later_passes = Good {
    baseline: baseline.flat_map(passes => passes[1..]),
    all: good.flat_map(passes => passes[1..]),
  }

  whole = failed.flat_map(pass => pass)
  var number = -1, is_after_gap = false
  for pass_number, pass in failed {
    var unbroken = List<Code>()
    for at, code in pass {
      number += 1
      if number == lost {
        is_after_gap = true
        unbroken.clear()
        continue
      }

      if not good_boots.all.any(run => run.has(code)) {
        return "unfamiliar {terms.code_text(code)}"
      }

      may_repeat = good.any(passes => passes.any(run => run.count(other => other == code) > 1))
      if unbroken.has(code) and not may_repeat { return "repeated {terms.code_text(code)}" }
      unbroken.push(code)
      if is_after_gap { continue }

      has_gap = lost is not none
      if plain_misplacement(good_boots, whole, number, has_gap) is some(text) { return text }
      if pass_number > 0
          and plain_misplacement(good_later_passes, pass, at, has_gap) is some(text) {
        return "{text} after a restart"
      }
    }
  }

  "hung after {terms.code_text(whole[whole.size - 1])}"
}

fn models_of(good: [Outline]) -> Models {
  both_trained(good.map(outline => script_of(outline.passes(0xa0))))
}

// Judges the failed boot whole, and with each of its checkpoints lost in turn.
fn check_blame(models: Models, baseline: [Outline], own: [Outline], failed: Outline) {
  var found = Failures(Judge(models))
  var expected = Map<Text, Int>()

  baseline_boots = baseline.map(outline => outline.passes(0xa0))
  own_boots = own.map(outline => outline.passes(0xa0))
  passes = failed.passes(0x04)
  losses: List<Int?> = List.filled_by(passes.sum(pass => pass.size), at => Size.of(at - 1))
  for lost in losses {
    found.add("b", boot(script_of(passes, lost), :hung))
    expected.increment(plain_departure(baseline_boots, own_boots, passes, lost))
  }

  codes = helpers.lab().catalog
  expect expected
    == Map.of(found.largest_first(), group => (departure_text(group.departure, codes), group.boots))
}

test "a failure is blamed on its earliest wrong step, in any pass and whatever is lost" (
  first: Outline,
  second: Outline?,
  failed: Outline,
) {
  good = [first, second else first]
  check_blame(models_of(good), baseline: good, own: [], failed)
}

type Outlines = List<Outline> where it.size <= 2

test "a baseline blames the earliest step that's wrong by a rule that no good boot broke" (
  first: Outline,
  second: Outline?,
  own: Outlines,
  failed: Outline,
) {
  baseline = [first, second else first]
  check_blame(models_of(baseline).loosened_by(models_of(own)), baseline, own, failed)
}

test "good boots that the baseline had too, or none at all, leave it to judge alone" (
  first: Outline,
  second: Outline,
  failed: Outline,
) {
  baseline = [first, second]
  models = models_of(baseline).loosened_by(models_of(baseline[..each(0, 1, 2)]))
  check_blame(models, baseline, own: [], failed)
}
