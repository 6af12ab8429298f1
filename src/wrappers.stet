// Finds the rules that need a wrapper which some mail programs never see. Once such a rule is
// inlined, those programs apply it too.
import ./elements { Element }
import ./matching
import ./notices { Notice }
import ./outlook { Conditions }
import ./placement { is_conditional }
import ./selectors { Selector }
import ./sheets { Rule }
import ./siblings { Place, are_places }

pub fn find(rules: [Rule], tree: [Element], conditions: Conditions) -> List<Notice> {
  // Only a condition that ends between a parent and its child can hide a wrapper.
  var hiding = Set<Text>()
  for element in tree {
    parent = element.parent else continue
    hiding.extend(conditions.ended_between(tree[parent].style_at(), element.style_at()))
  }

  if hiding.is_empty() { return [] }

  places = siblings.places_in(tree)
  under = tree.map(element => conditions.holding_at(element.style_at(), among: hiding))
  rules.filter(rule => needs_wrapper(rule, under, tree, places)).map(rule => {
    Notice { at: rule.at, problem: :hidden_wrapper, subject: rule.css() }
  })
}

// `under` has the wordings of the conditions that each element is under.
fn needs_wrapper(rule: Rule, under: [List<Text>], tree: [Element], places: [Place]) -> Bool {
  proved require are_places(places, tree)

  inlined = rule.selectors.filter(selector => not is_conditional(rule, selector))
  if inlined.all(selector => selector.steps.size == 1) { return false }
  if rule.entries.all(entry => entry is :unread(_)) { return false }

  var landings = Map<List<Text>, List<Size>>()
  for selector in inlined {
    for position, is_chosen in matching.chosen_by(selector, tree, places) {
      if is_chosen { landings.get_or_insert(under[position], []).push(position) }
    }
  }

  landings.any((wordings, positions) => {
    // An implied element has no start tag to hide.
    is_seen = List.filled_by(tree.size, position => {
      tree[position].site is :missing_tag(_) or under[position].all(each => wordings.has(each))
    })

    ways = inlined.map(selector => chosen_through(selector, is_seen, tree, places))
    positions.any(position => not ways.any(chosen => chosen[position]))
  })
}

// Returns whether each element is selected by way of just those ancestors that are seen.
fn chosen_through(
  selector: Selector,
  is_seen: [Bool],
  tree: [Element],
  places: [Place],
) -> List<Bool> {
  proved require are_places(places, tree)

  matching.walk(selector, tree, places, (index, step, position) => {
    is_ancestor = selector.steps.get(index + 1) is some(next) and not next.relation.is_sibling
    (is_seen[position] or not is_ancestor)
      and matching.fits_step(tree[position], places[position], step)
  })
}
