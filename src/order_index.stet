// A model's orderings, arranged to tell quickly that a code has come in its turn. Looking them up
// one by one takes 500,000 steps for a boot of 1,000 codes.
import ./bits { Bits, SparseBits }
import ./models { Model }
import ./terms { Code }

pub type OrderIndex {
  codes: Set<Code>,                 // A code's bit is its position here.
  needs: Map<Code, SparseBits>,     // The required codes that precede each code,
  precedes: Map<Code, SparseBits>,  // and all the codes that it precedes.
}

pub fn OrderIndex.new(model: Model) -> OrderIndex {
  claim result.covers(model)

  required = Set.of(model.required)
  pairs = model.order.pairs()
  var index = OrderIndex { codes: model.known, needs: Map(), precedes: Map() }
  for done, (first, second) in pairs {
    invariant every pair in pairs[..done] { index.covers_pair(model, pair.0, pair.1) }

    link(edit index.precedes, index.codes, first, second)
    if required.has(first) { link(edit index.needs, index.codes, second, first) }
  }

  index
}

pub spec fn OrderIndex.covers(self, model: Model) -> Bool {
  every first: Code, second: Code {
    if model.order.holds(first, second) { @covers_pair(model, first, second) }
  }
}

spec fn OrderIndex.covers_pair(self, model: Model, first: Code, second: Code) -> Bool {
  is_linked(@precedes, @codes, first, second)
    and if model.required.has(first) { is_linked(@needs, @codes, second, first) }
}

// Whether the bits are those of the reached codes. A code that the model doesn't know has none.
pub spec fn OrderIndex.matches(self, marks: Bits, reached: Set<Code>) -> Bool {
  every code: Code {
    if @codes.position(code) is some(number) { marks.has(number) == reached.has(code) }
  }
}

pub fn OrderIndex.mark(self, edit marks: Bits, code: Code) {
  if @codes.position(code) is some(number) { marks.add(number) }
}

// Whether all that the code needs is marked, and nothing that it precedes is.
pub fn OrderIndex.is_in_turn(self, code: Code, marks: Bits) -> Bool {
  if @needs.get(code) is some(needed) and not needed.is_within(marks) { return false }
  if @precedes.get(code) is some(later) and later.overlaps(marks) { return false }
  true
}

pub proof fn a_code_in_turn_breaks_no_ordering(
  index: OrderIndex,
  model: Model,
  marks: Bits,
  reached: Set<Code>,
  code: Code,
) {
  require index.covers(model), index.matches(marks, reached)
  claim if index.is_in_turn(code, marks) {
    every needed in model.required { reached.has(needed) or not model.order.holds(needed, code) }
  }

  claim if index.is_in_turn(code, marks) {
    every earlier: Code {
      not (reached.has(earlier) and model.order.holds(code, earlier))
    }
  }
}

fn link(edit links: Map<Code, SparseBits>, codes: Set<Code>, from: Code, to: Code) {
  claim is_linked(links, codes, from, to)
  claim every a: Code, b: Code {
    if is_linked(old links, codes, a, b) { is_linked(links, codes, a, b) }
  }

  number = codes.position(to) else panic("a model knows the codes in its orderings")
  links.get_or_insert(from, SparseBits()).add(number)
}

spec fn is_linked(links: Map<Code, SparseBits>, codes: Set<Code>, from: Code, to: Code) -> Bool {
  links.get(from) is some(linked) and codes.position(to) is some(number) and linked.has(number)
}
