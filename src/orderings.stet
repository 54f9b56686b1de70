// Which codes precede which. A boot's order is that of each code's first appearance, so a loop or a
// declared restart doesn't disturb it.
import server/store
import ./terms { Code }

// That's every pair of about 1,000 codes.
const max_pairs = 500_000

// It has (a, b) if some boot reached a before b.
pub type Orderings { seen: Set<(Code, Code)> = Set() }

pub Orderings is store.Row

pub fn Orderings.new() -> Orderings { Orderings {} }

// Whether the ordering "first precedes second" has been learned.
pub fn Orderings.holds(self, first: Code, second: Code) -> Bool {
  @seen.has((first, second)) and not @seen.has((second, first))
}

// All the orderings that hold.
pub fn Orderings.pairs(self) -> List<(Code, Code)> {
  claim every a: Code, b: Code { result.has((a, b)) == @holds(a, b) }

  @seen.keys().filter(((first, second)) => not @seen.has((second, first)))
}

// How many codes precede each code that has any.
pub fn Orderings.predecessor_counts(self) -> Map<Code, Int> {
  var counts = Map<Code, Int>()
  for (first, second) in @seen {
    if @holds(first, second) { counts.increment(second) }
  }

  counts
}

// Once it's full, it still unlearns orderings but learns no new ones.
pub fn Orderings.is_full(self) -> Bool { @seen.size >= max_pairs }

// Whether a boot has both codes, and reaches `first` before `second`.
pub spec fn reaches_before(codes: [Code], first: Code, second: Code) -> Bool {
  codes.find(first) is some(early) and codes.find(second) is some(late) and early < late
}

// Whether an ordering doesn't hold, and can't come to.
pub spec fn Orderings.rules_out(self, first: Code, second: Code) -> Bool {
  @seen.has((second, first)) or (@seen.size >= max_pairs and not @seen.has((first, second)))
}

pub fn Orderings.observe(edit self, codes: [Code]) {
  claim every a: Code, b: Code {
    if reaches_before(codes, b, a) or (old self).rules_out(a, b) { @rules_out(a, b) }
  }

  var reached = List<Code>()
  for at, code in codes {
    invariant every a: Code { reached.has(a) == codes[..at].has(a) }

    // What earlier boots ruled out stays so.
    invariant every a: Code, b: Code {
      if (old self).rules_out(a, b) { @rules_out(a, b) }
    }

    // Each code that's been reached can no longer precede one that came before it.
    invariant every a: Code, b: Code {
      if reached.has(a) and reaches_before(codes, b, a) { @rules_out(a, b) }
    }

    if reached.has(code) { continue }
    @observe_arrival(reached, code)
    reached.push(code)
  }
}

fn Orderings.observe_arrival(edit self, reached: [Code], code: Code) {
  claim every earlier in reached { @rules_out(code, earlier) }
  claim every a: Code, b: Code {
    if (old self).rules_out(a, b) { @rules_out(a, b) }
  }

  for earlier in reached {
    if not @is_full() or @seen.has((code, earlier)) { @seen.add((earlier, code)) }
  }
}

// The orderings that hold here, apart from those that one of the other's boots may have broken.
pub fn Orderings.loosened_by(self, other: Orderings) -> Orderings {
  claim every a: Code, b: Code {
    result.holds(a, b) == (@holds(a, b) and not other.rules_out(a, b))
  }

  kept = @seen.filter(((a, b)) => @holds(a, b) and not other.may_have_broken(a, b))
  Orderings { seen: kept }
}

fn Orderings.may_have_broken(self, first: Code, second: Code) -> Bool {
  if @is_full() { not @holds(first, second) } else { @seen.has((second, first)) }
}
