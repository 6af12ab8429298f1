// Reads and applies the tests of attributes in a selector, such as `[href^="mailto:"]`.
import ./elements { Element }
import ./tokens { Token }

// `sign` is what's written just ahead of the `=`.
pub table Operator | sign: Str {
  equals           | ""
  has_word         | "~"
  has_first_part   | "|"
  starts_with      | "^"
  ends_with        | "$"
  contains         | "*"
}

pub data Comparison { operator: Operator, wanted: Text, ignores_case: Bool = false }

// `name` is in lower case. With no comparison, the attribute just has to be there.
pub data AttributeTest { name: Text, comparison: Comparison? = none }

// The HTML standard has selectors ignore the case of these attributes' values.
const caseless = Set.of(
  """
    accept accept-charset align alink axis bgcolor charset checked clear codetype color compact declare
    defer dir direction disabled enctype face frame hreflang http-equiv lang language link media method
    multiple nohref noresize noshade nowrap readonly rel rev rules scope scrolling selected shape target
    text type valign valuetype vlink
    """.words()
    .map(name => Text(name))
)

// Reads what's between the square brackets.
pub fn parse(css: [Token]) -> AttributeTest? {
  // Inlining changes that attribute, so a rule that stayed would select other tags.
  claim if result is some(found) { found.name != "style" }

  if css.any(token => token.kind is :open) { return none }

  significant = css.filter(token => token.kind is not :comment)
  at = significant.find_where(token => token.kind is not :space) else return none
  name = (try significant[at].name()).lower_ascii()
  if name == "style" { return none }

  rest = tokens.trim(significant[at + 1..])
  AttributeTest {
    name,
    comparison: if rest.is_empty() { none } else { try parse_comparison(rest) },
  }
}

fn parse_comparison(css: [Token]) -> Comparison? {
  at = try css.find_where(token => token.is_symbol("="))
  sign = tokens.verbatim(css[..at])
  operator = try Operator.all.first_where(each => each.sign == sign)
  match css[at + 1..].filter(token => not token.is_blank()) {
    [value] => Comparison { operator, wanted: try value.name_or_string() }
    [value, flag] if flag.name()?.lower_ascii() == "i" => Comparison {
      operator,
      wanted: try value.name_or_string(),
      ignores_case: true,
    }
    else => none
  }
}

// A reader's click adds or removes `open`, so a test of it waits for a state as `:hover` does.
pub fn AttributeTest.is_state(self) -> Bool { @name == "open" }

pub fn AttributeTest.passes(self, element: Element) -> Bool {
  value = element.attribute(@name) else return false
  comparison = @comparison else return true
  if comparison.ignores_case or (caseless.has(@name) and not element.is_foreign) {
    comparison.operator.holds(value.lower_ascii(), comparison.wanted.lower_ascii())
  } else {
    comparison.operator.holds(value, comparison.wanted)
  }
}

fn Operator.holds(self, value: Str, wanted: Str) -> Bool {
  match self {
    :equals => value == wanted
    :has_word => value.words().has(wanted)
    :has_first_part => value.strip_prefix(wanted) is some(rest) and rest.get(0) is none | some('-')
    :starts_with => not wanted.is_empty() and value.starts_with(wanted)
    :ends_with => not wanted.is_empty() and value.ends_with(wanted)
    :contains => not wanted.is_empty() and value.contains(wanted)
  }
}
