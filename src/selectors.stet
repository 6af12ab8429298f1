// Reads selectors, which choose elements by tag, class, identifier, attribute, position, ancestry
// and neighbor.
import ./attributes { AttributeTest }
import ./positions { PositionTest }
import ./tokens { Token }

// How a step's element is related to the one that the previous step chose.
pub table Relation | sign: Str | is_sibling: Bool {
  descendant       | " "       | false
  child            | ">"       | false
  next_sibling     | "+"       | true
  later_sibling    | "~"       | true
}

// What one element has to be, as in `td.price`, or else mustn't be, inside `:not()`.
pub data Part {
  tag: Text? = none,
  ids: List<Text> = [],
  classes: List<Text> = [],
  attributes: List<AttributeTest> = [],
  positions: List<PositionTest> = [],
}

// `excluded` has what's inside each `:not()`, and `states` has the likes of "hover".
pub data Step {
  relation: Relation = :descendant,
  required: Part = Part {},
  excluded: List<Part> = [],
  states: List<Text> = [],
}

// The steps run from left to right, and end with the element that's styled.
pub data Selector { text: Text, steps: List<Step> } where steps.size > 0

pub data Specificity { ids: Int = 0, classes: Int = 0, tags: Int = 0 }

// The pseudo-classes that depend on what the reader does.
const known_states: List<Text> = [
  "hover", "active", "focus", "focus-visible", "focus-within", "link", "visited", "checked",
  "target",
]

// Reads selectors that are separated by commas. It's none unless all of them are understood, since
// a browser ignores a whole rule if one of its selectors is invalid.
pub fn parse_list(css: [Token]) -> List<Selector>? {
  var selectors = List<Selector>()
  for part in tokens.split(css, token => token.is_symbol(",")) { selectors.push(try parse(part)) }
  selectors
}

fn parse(css: [Token]) -> Selector? {
  if css.any(token => token.kind is :broken) { return none }

  var steps = List<Step>(), relation: Relation = :descendant, rest = css
  loop {
    end = tokens.find_outside(
      rest,
      token => token.kind is :space or relation_for(token) is not none,
    ) else rest.size
    steps.push(try parse_step(try pieces_of(rest[..end]), relation))
    if end == rest.size { return Selector { text: tokens.verbatim(css), steps } }

    rest = after_blanks(rest[end..])
    written = relation_for(try rest.first())
    if written is not none { rest = after_blanks(rest[1..]) }
    relation = written else :descendant
  }
}

fn relation_for(token: Token) -> Relation? {
  Relation.all.first_where(relation => token.is_symbol(relation.sign))
}

fn after_blanks(css: [Token]) -> [Token] {
  css[css.find_where(token => not token.is_blank()) else css.size..]
}

// What a step is written with. Brackets hold the tokens that are between them, and so does a call
// such as `nth-child(2)`, whose name is in lower case.
type Piece = name(Text) | symbol(Str) | brackets([Token]) | call(Text, [Token])

fn pieces_of(css: [Token]) -> List<Piece>? {
  var pieces = List<Piece>(), rest = css
  while rest.first() is some(token) {
    match token.kind {
      :comment => {}  // A comment isn't a space: `a/**/.b` means `a.b`.
      :word if rest.get(1)?.text == "(" => {
        rest = rest[1..]
        pieces.push(:call((try token.name()).lower_ascii(), rest[1..rest[0].extent - 1]))
      }
      :word => pieces.push(:name(try token.name()))
      :symbol => pieces.push(:symbol(token.text))
      :open if token.text == "[" => pieces.push(:brackets(rest[1..token.extent - 1]))
      else => return none
    }

    rest = rest[rest[0].extent..]
  }

  pieces
}

fn parse_step(pieces: [Piece], relation: Relation) -> Step? {
  (required, after_tag) = try begin_part(pieces)
  var step = Step { relation, required }, rest = after_tag
  while not rest.is_empty() {
    match rest {
      [:symbol(":"), :name(name), ..] if known_states.has(name.lower_ascii()) =>
        step.states.push(name.lower_ascii())
      [:symbol(":"), :call("not", inside), ..] => step.excluded.push(try parse_part(inside))
      else => step.required = try step.required.with_test(rest)
    }

    rest = after_test(rest)
  }

  step
}

fn parse_part(css: [Token]) -> Part? {
  pieces = try pieces_of(tokens.trim(css))
  (begun, after_tag) = try begin_part(pieces)
  var part = begun, rest = after_tag
  while not rest.is_empty() {
    part = try part.with_test(rest)
    rest = after_test(rest)
  }

  part
}

// Reads the tag, if there is one, and also returns the pieces that follow it.
fn begin_part(pieces: [Piece]) -> (Part, [Piece])? {
  match try pieces.first() {
    :name(tag) => (Part { tag: tag.lower_ascii() }, pieces[1..])
    :symbol("*") => (Part {}, pieces[1..])
    else => (Part {}, pieces)
  }
}

// Adds the test that the pieces begin with, such as `.price` or `[href]`.
fn Part.with_test(take self, pieces: [Piece]) -> Part? {
  match pieces {
    [:brackets(inside), ..] => @attributes.push(try attributes.parse(inside))
    [:symbol("#"), :name(name), ..] => @ids.push(name)
    [:symbol("."), :name(name), ..] => @classes.push(name)
    [:symbol(":"), :name(name), ..] =>
      @positions.push(try positions.parse(name.lower_ascii(), none))
    [:symbol(":"), :call(name, inside), ..] => @positions.push(try positions.parse(name, inside))
    else => return none
  }

  self
}

fn after_test(pieces: [Piece]) -> [Piece] {
  pieces[if pieces[0] is :brackets(_) { 1 } else { 2 }..]
}

// A state, an attribute or a position counts as a class, `:not()` counts as what's inside it, and
// `*` counts for nothing.
pub spec fn Selector.has_specificity(self, counts: Specificity) -> Bool {
  opaque

  counts.ids
      == @steps.sum(step => step.required.ids.size + step.excluded.sum(part => part.ids.size))
    and counts.classes == @steps.sum(step => {
      step.states.size + class_count(step.required) + step.excluded.sum(part => class_count(part))
    })
    and counts.tags
      == @steps.sum(step => tag_count(step.required) + step.excluded.sum(part => tag_count(part)))
}

spec fn class_count(part: Part) -> Int {
  part.classes.size + part.attributes.size + part.positions.size
}

spec fn tag_count(part: Part) -> Int {
  if part.tag is none { 0 } else { 1 }
}

pub fn Selector.specificity(self) -> Specificity {
  claim every counts: Specificity { @has_specificity(counts) == (counts == result) }

  var total = Specificity {}
  for step in @steps {
    total.classes += step.states.size
    total.add(step.required)
    for part in step.excluded { total.add(part) }
  }

  total
}

fn Specificity.add(edit self, part: Part) {
  @ids += part.ids.size
  @classes += part.classes.size + part.attributes.size + part.positions.size
  if part.tag is not none { @tags += 1 }
}

pub fn Selector.has_state(self) -> Bool { @steps.any(step => step.has_state()) }

fn Step.has_state(self) -> Bool {
  not @states.is_empty() or @required.has_state() or @excluded.any(part => part.has_state())
}

pub fn Part.has_state(self) -> Bool { @attributes.any(each => each.is_state()) }

// On any one element, two steps for which this is the same wait for the same thing.
pub fn Step.describe_states(self) -> Text {
  required = @required.attributes.filter(each => each.is_state())
  "{@states.join(":")} {required} {@excluded.filter(part => part.has_state())}"
}

// Whether what it selects can change when an element is taken out from among its siblings.
pub fn Selector.depends_on_siblings(self) -> Bool {
  @steps.any(step => {
    step.relation.is_sibling
      or not step.required.positions.is_empty()
      or step.excluded.any(part => not part.positions.is_empty())
  })
}

// `name` is in lower case.
pub fn Selector.tests_attribute(self, name: Str) -> Bool {
  @steps.any(step => {
    step.required.tests_attribute(name) or step.excluded.any(part => part.tests_attribute(name))
  })
}

fn Part.tests_attribute(self, name: Str) -> Bool { @attributes.any(each => each.name == name) }

// Whether it depends on the state of an ancestor or a sibling.
pub fn Selector.waits_for_another(self) -> Bool {
  @steps[..@steps.size - 1].any(step => step.has_state())
}

// The further forms are a `+`, a `~`, a position, an attribute and a `:not()`.
pub spec fn Selector.has_further_form(self) -> Bool {
  any step in @steps {
    step.relation is :next_sibling | :later_sibling
      or step.required.positions.size + step.required.attributes.size + step.excluded.size > 0
  }
}

pub fn Selector.uses_further_form(self) -> Bool {
  claim result == @has_further_form()

  @depends_on_siblings()
    or @steps.any(step => not step.required.attributes.is_empty() or not step.excluded.is_empty())
}
