// Finds the elements that a selector chooses. A state such as `:hover`, `[open]` or `:not([open])`
// is taken to hold, so for a selector that has one, these are the elements that it may choose.
import ./elements { Element }
import ./selectors { Part, Relation, Selector, Step }
import ./siblings { Place, are_places, count_siblings, is_earlier_sibling, is_just_ahead }

// Whether the element is what the part asks for, wherever it is.
spec fn meets(element: Element, part: Part) -> Bool {
  (part.tag is none or part.tag == element.name)
    and (every id in part.ids { element.id == id })
    and (every class in part.classes { element.classes.has(class) })
    and (every wanted in part.attributes { wanted.name == "open" or wanted.passes(element) })
}

spec fn meets_at(tree: [Element], position: Int, part: Part) -> Bool {
  0 <= position < tree.size and meets(tree[position], part) and every wanted in part.positions {
    wanted.holds(
      count_siblings(tree[..position], tree[position], wanted.of_type),
      count_siblings(tree[position + 1..], tree[position], wanted.of_type),
    )
  }
}

spec fn meets_step(tree: [Element], position: Int, step: Step) -> Bool {
  meets_at(tree, position, step.required) and every part in step.excluded {
    (any wanted in part.attributes { wanted.name == "open" }) or not meets_at(tree, position, part)
  }
}

spec fn is_ancestor(tree: [Element], ancestor: Int, position: Int) -> Bool {
  claim if result { 0 <= ancestor < position }
  decreases position

  0 <= position < tree.size
    and tree[position].parent is some(parent)
    and parent < position
    and (parent == ancestor or is_ancestor(tree, ancestor, parent))
}

// What a selector means, as CSS defines it. This is about its first `count` steps.
spec fn selects(tree: [Element], steps: [Step], count: Int, position: Int) -> Bool {
  decreases count

  if not (0 <= position < tree.size and 1 <= count <= steps.size) { return false }
  if not meets_step(tree, position, steps[count - 1]) { return false }
  if count == 1 { return true }

  match steps[count - 1].relation {
    :child => tree[position].parent is some(parent) and selects(tree, steps, count - 1, parent)
    :descendant => any other in 0..position {
      is_ancestor(tree, other, position) and selects(tree, steps, count - 1, other)
    }
    :next_sibling => any other in 0..position {
      is_just_ahead(tree, other, position) and selects(tree, steps, count - 1, other)
    }
    :later_sibling => any other in 0..position {
      is_earlier_sibling(tree, other, position) and selects(tree, steps, count - 1, other)
    }
  }
}

pub spec fn chooses(selector: Selector, tree: [Element], position: Int) -> Bool {
  opaque

  selects(tree, selector.steps, selector.steps.size, position) and tree[position].can_be_styled()
}

// Returns whether each element is chosen.
pub fn chosen_by(selector: Selector, tree: [Element], places: [Place]) -> List<Bool> {
  proved require are_places(places, tree)

  claim result.size == tree.size
  claim every position in 0..tree.size { result[position] == chooses(selector, tree, position) }

  var chosen = walk(selector, tree, places, (_, step, position) => {
    fits_step(tree[position], places[position], step)
  })

  for position, edit is_chosen in chosen {
    if is_chosen and not tree[position].can_be_styled() { is_chosen = false }
  }

  chosen
}

// Follows the selector from left to right, and returns whether its last step reaches each element.
// A step reaches an element that has its relation to one which the previous step reached, provided
// that `admits` agrees. That's given the step's index, the step and the position of each element
// which has the relation. This takes one pass for each step, and never backtracks, so deep nesting
// can't make it slow.
pub inline fn walk(
  selector: Selector,
  tree: [Element],
  places: [Place],
  admits: fn(Size, Step, Size) -> Bool,
) -> List<Bool> {
  proved require are_places(places, tree)

  // If each step admits just the elements that meet it, the walk selects what CSS does.
  spec is_plain = every index, step in selector.steps {
    every position in 0..tree.size {
      admits(index, step, position) == meets_step(tree, position, step)
    }
  }

  claim result.size == tree.size
  claim if is_plain {
    every position in 0..tree.size {
      result[position] == selects(tree, selector.steps, selector.steps.size, position)
    }
  }

  first = selector.steps[0]
  var reached = List.filled_by(tree.size, position => admits(0, first, position))
  for index in 1..selector.steps.size {
    // What's reached so far is what the steps ahead of this one select.
    invariant if is_plain {
      every position in 0..tree.size {
        reached[position] == selects(tree, selector.steps, index, position)
      }
    }

    step = selector.steps[index]
    related = related_to(reached, step.relation, tree, places)
    reached =
      List.filled_by(tree.size, position => related[position] and admits(index, step, position))
  }

  reached
}

// Returns whether each element has this relation to a chosen one.
fn related_to(chosen: [Bool], relation: Relation, tree: [Element], places: [Place]) -> List<Bool> {
  proved require are_places(places, tree), chosen.size == tree.size

  match relation {
    :child => children_of(chosen, tree)
    :descendant => descendants_of(chosen, tree)
    :next_sibling => places.map(place => place.previous is some(other) and chosen[other])
    :later_sibling => later_siblings_of(chosen, tree, places)
  }
}

// Whether the selector could choose a tag like one of these, wherever it was put. Positions and
// `:not()` are taken to hold.
pub spec fn could_choose(selector: Selector, tags: [Element]) -> Bool {
  any tag in tags { meets(tag, selector.steps[selector.steps.size - 1].required) }
}

// Ignoring ancestry and siblings misses nothing: however the tag turns out to be nested, a selector
// that chooses it is one that could.
pub proof fn any_nesting_is_covered(
  selector: Selector,
  tags: [Element],
  tag: Element,
  tree: [Element],
  position: Size,
) {
  require tags.has(tag), position < tree.size, chooses(selector, tree, position)
  require tree[position] == Element { ..tag, parent: tree[position].parent }

  claim could_choose(selector, tags)
}

pub fn last_part_fits(selector: Selector, tags: [Element]) -> Bool {
  claim result == could_choose(selector, tags)

  tags.any(tag => fits(tag, selector.steps[selector.steps.size - 1].required))
}

pub inline fn fits_step(element: Element, place: Place, step: Step) -> Bool {
  fits_at(element, place, step.required)
    and not step.excluded.any(part => not part.has_state() and fits_at(element, place, part))
}

pub proof fn fitting_is_meeting(tree: [Element], places: [Place], position: Size, step: Step) {
  require are_places(places, tree), position < tree.size

  claim fits_step(tree[position], places[position], step) == meets_step(tree, position, step)
}

inline fn fits_at(element: Element, place: Place, part: Part) -> Bool {
  fits(element, part) and part.positions.all(wanted => wanted.passes(place))
}

pub inline fn fits(element: Element, part: Part) -> Bool {
  claim result == meets(element, part)

  if part.tag is some(tag) and tag != element.name { return false }
  part.ids.all(id => element.id == id)
    and part.classes.all(class => element.classes.has(class))
    and part.attributes.all(wanted => wanted.is_state() or wanted.passes(element))
}

fn children_of(chosen: [Bool], tree: [Element]) -> List<Bool> {
  tree.map(element => element.parent is some(parent) and chosen[parent])
}

fn descendants_of(chosen: [Bool], tree: [Element]) -> List<Bool> {
  require chosen.size == tree.size
  claim result.size == tree.size
  claim every position in 0..tree.size {
    result[position]
      == any other in 0..position { is_ancestor(tree, other, position) and chosen[other] }
  }

  var inside = List<Bool>()
  for position, element in tree {
    // An element's ancestors are its parent and its parent's ancestors.
    prove if element.parent is some(parent) and parent < position {
      is_ancestor(tree, parent, position) and every other in 0..position {
        is_ancestor(tree, other, position)
          == (other == parent or (other < parent and is_ancestor(tree, other, parent)))
      }
    }

    inside.push(element.parent is some(parent) and (inside[parent] or chosen[parent]))
  }

  inside
}

fn later_siblings_of(chosen: [Bool], tree: [Element], places: [Place]) -> List<Bool> {
  proved require are_places(places, tree), chosen.size == tree.size

  claim result.size == tree.size
  claim every position in 0..tree.size {
    result[position]
      == any other in 0..position { is_earlier_sibling(tree, other, position) and chosen[other] }
  }

  var follows = List<Bool>()
  for position, place in places {
    // An element's earlier siblings are the previous one and those that are earlier than that.
    prove if place.previous is some(previous) {
      every other in 0..position {
        is_earlier_sibling(tree, other, position)
          == (other == previous or is_earlier_sibling(tree, other, previous))
      }
    }

    follows.push(place.previous is some(other) and (follows[other] or chosen[other]))
  }

  follows
}
