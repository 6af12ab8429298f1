// Reads and applies the tests of position in a selector, such as `:nth-child(2n + 1)`.
import ./siblings { Place }
import ./tokens { Token }

// CSS's `An+B`, where A is `step` and B is `start`.
pub data Formula { step: Int, start: Int }

pub type Ordinal = from_first(Formula) | from_last(Formula) | only

// If it's `of_type`, only the siblings that have the same tag are counted.
pub data PositionTest { ordinal: Ordinal, of_type: Bool }

const one = Formula { step: 0, start: 1 }

// Reads a pseudo-class, given its name in lower case and what's in its parentheses, if it has any.
pub fn parse(name: Str, argument: [Token]?) -> PositionTest? {
  kind = try (name.strip_suffix("-child") else name.strip_suffix("-of-type"))
  ordinal: Ordinal = match (kind, argument) {
    ("first", none) => :from_first(one)
    ("last", none) => :from_last(one)
    ("only", none) => :only
    ("nth", some(css)) => :from_first(try parse_formula(css))
    ("nth-last", some(css)) => :from_last(try parse_formula(css))
    else => return none
  }

  PositionTest { ordinal, of_type: name.ends_with("-of-type") }
}

fn parse_formula(css: [Token]) -> Formula? {
  text = tokens.compact(tokens.trim(css)).lower_ascii()
  if text == "odd" { return Formula { step: 2, start: 1 } }
  if text == "even" { return Formula { step: 2, start: 0 } }

  (factor, some(rest)) = text.cut('n') else return Formula { step: 0, start: try text.to_int() }
  step = try (if factor is "" | "+" | "-" { "{factor}1".to_int() } else { factor.to_int() })
  if rest.is_empty() { return Formula { step, start: 0 } }

  // The sign of B is the only one that may have a space after it.
  addend = rest.trim()
  if addend[0] is not '+' | '-' { return none }
  Formula { step, start: try "{addend[..1]}{addend[1..].trim()}".to_int() }
}

spec fn yields(formula: Formula, number: Int) -> Bool {
  opaque

  any n: i128 { n >= 0 and formula.step * n + formula.start == number }
}

// What the test means, as CSS defines it, for an element that has this many siblings on each side.
pub spec fn PositionTest.holds(self, before: Int, after: Int) -> Bool {
  match @ordinal {
    :from_first(formula) => yields(formula, before + 1)
    :from_last(formula) => yields(formula, after + 1)
    :only => before == 0 and after == 0
  }
}

pub fn PositionTest.passes(self, place: Place) -> Bool {
  claim result == @holds(place.counts(@of_type).before, place.counts(@of_type).after)

  counts = place.counts(@of_type)
  match @ordinal {
    :from_first(formula) => formula.has(counts.before + 1)
    :from_last(formula) => formula.has(counts.after + 1)
    :only => counts.before + counts.after == 0
  }
}

fn Formula.has(self, number: Int) -> Bool {
  claim result == yields(self, number)

  distance = i128(number) - @start
  if @step == 0 { distance == 0 } else { distance % @step == 0 and distance / @step >= 0 }
}
