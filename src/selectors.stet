// Reads selectors, which choose elements by tag, class, identifier and ancestry.
import ./tokens { Token }

// How a step's element is related to the one that the previous step chose.
pub type Relation = descendant | child

// What one element has to be, as in `td.price`. `states` has any pseudo-classes, such as "hover".
pub data Step {
  relation: Relation = :descendant,
  tag: Text? = none,
  ids: List<Text> = [],
  classes: List<Text> = [],
  states: List<Text> = [],
}

// The steps run from the outermost ancestor to the element that's styled.
pub data Selector { text: Text, steps: List<Step> } where steps.size > 0

pub data Specificity { ids: Int = 0, classes: Int = 0, tags: Int = 0 }

// The pseudo-classes that depend on what the reader does.
const known_states: List<Text> = [
  "hover", "active", "focus", "focus-visible", "focus-within", "link", "visited", "checked",
  "target",
]

// Reads selectors that are separated by commas. It's none unless all of them are understood, since
// a browser ignores a whole rule if one of its selectors is invalid.
pub fn parse_list(css: [Token]) -> List<Selector>? {
  var selectors = List<Selector>()
  for part in tokens.split(css, token => token.is_symbol(",")) { selectors.push(try parse(part)) }
  selectors
}

fn parse(css: [Token]) -> Selector? {
  if css.any(token => token.kind is :open | :broken) { return none }

  // A comment isn't a space: `a/**/.b` means `a.b`.
  significant = css.filter(token => token.kind is not :comment)
  var steps = List<Step>()
  for index, run in tokens.split(significant, token => token.is_symbol(">")) {
    var relation: Relation = if index == 0 { :descendant } else { :child }
    for part in tokens.split(run, token => token.kind is :space) {
      // Spaces are next to each other where there was a comment between them.
      if part.is_empty() and not run.is_empty() { continue }
      steps.push(try parse_step(part, relation))
      relation = :descendant
    }
  }

  Selector { text: tokens.verbatim(css), steps }
}

fn parse_step(css: [Token], relation: Relation) -> Step? {
  first = try css.first()
  var step = Step { relation, tag: first.name()?.lower_ascii() }
  has_tag = step.tag is not none or first.is_symbol("*")
  for pair in css[if has_tag { 1 } else { 0 }..].chunks(2) {
    [mark, word] = pair else return none
    name = try word.name()
    match mark.text {
      "#" => step.ids.push(name)
      "." => step.classes.push(name)
      ":" if known_states.has(name.lower_ascii()) => step.states.push(name.lower_ascii())
      else => return none
    }
  }

  step
}

// A state counts as a class, and `*` counts for nothing.
pub spec fn Selector.has_specificity(self, counts: Specificity) -> Bool {
  opaque

  counts.ids == @steps.sum(step => step.ids.size)
    and counts.classes
      == @steps.sum(step => step.classes.size) + @steps.sum(step => step.states.size)
    and counts.tags == @steps.count(step => step.tag is not none)
}

pub fn Selector.specificity(self) -> Specificity {
  claim every counts: Specificity { @has_specificity(counts) == (counts == result) }

  Specificity {
    ids: @steps.sum(step => step.ids.size),
    classes: @steps.sum(step => step.classes.size + step.states.size),
    tags: @steps.count(step => step.tag is not none),
  }
}

pub fn Selector.has_state(self) -> Bool { @steps.any(step => not step.states.is_empty()) }
