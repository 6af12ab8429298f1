// Finds the new attributes that would change what a selector chooses, as a `width` can for
// `img[width]`.
import ./elements { Element }
import ./matching { chosen_by, fits, fits_step }
import ./selectors { Relation, Selector }
import ./siblings { Place, are_places }

// The two trees differ only in attributes. Returns the elements whose attributes bear on a change
// in what a selector chooses.
pub fn causes_of_changes(list: [Selector], before: [Element], after: [Element]) -> Set<Size> {
  require before.size == after.size

  old_places = siblings.places_in(before)
  places = siblings.places_in(after)
  var causes = Set<Size>()
  for selector in list {
    // A part such as `:not([width][open])` is taken to hold, but its other tests decide when it
    // does.
    for part in selector.steps.flat_map(step => step.excluded).filter(part => part.has_state()) {
      for position, element in after {
        if fits(element, part) != fits(before[position], part) { causes.add(position) }
      }
    }

    if selector.waits_for_another()
        or chosen_by(selector, before, old_places) != chosen_by(selector, after, places) {
      fits_by_step = selector.steps.map(step => List.filled_by(after.size, position => {
        Fit {
          before: fits_step(before[position], old_places[position], step),
          after: fits_step(after[position], places[position], step),
        }
      }))

      causes.extend(causes_of_doubt(selector, fits_by_step, after, places))
    }
  }

  causes
}

// Whether an element fits a step in each of two trees.
data Fit { before: Bool, after: Bool }

// Returns the elements that fit a step in just one tree, on the way to a choice that depends on
// such elements. If these stay as they were, it doesn't matter which of the others change.
fn causes_of_doubt(
  selector: Selector,
  fits_by_step: [List<Fit>],
  tree: [Element],
  places: [Place],
) -> List<Size> {
  proved require are_places(places, tree)

  possible = reached_by(selector, fits_by_step, fit => fit.before or fit.after, tree, places)
  certain = reached_by(selector, fits_by_step, fit => fit.before and fit.after, tree, places)

  // A match that waits for the state of another element is never certain.
  waits = selector.waits_for_another()
  var leads_on = List.filled_by(tree.size, position => {
    tree[position].can_be_styled() and (waits or not certain[certain.size - 1][position])
  })

  var causes = List<Size>()
  for index, step in reverse selector.steps {
    on_way = List.filled_by(tree.size, position => leads_on[position] and possible[index][position])
    for position, fit in fits_by_step[index] {
      if on_way[position] and fit.before != fit.after { causes.push(position) }
    }

    leads_on = leading_to(on_way, step.relation, tree, places)
  }

  causes
}

// Returns, for each step, whether the selector gets that far at each element.
fn reached_by(
  selector: Selector,
  fits_by_step: [List<Fit>],
  is_enough: fn(Fit) -> Bool,
  tree: [Element],
  places: [Place],
) -> List<List<Bool>> {
  proved require are_places(places, tree)

  var reached = List.filled(selector.steps.size, List.filled(tree.size, false))
  _ = matching.walk(selector, tree, places, (index, _, position) => {
    reached[index][position] = is_enough(fits_by_step[index][position])
    reached[index][position]
  })

  reached
}

// Returns whether each element is the parent, an ancestor or an earlier sibling of a chosen one,
// whichever the relation asks for.
fn leading_to(chosen: [Bool], relation: Relation, tree: [Element], places: [Place]) -> List<Bool> {
  var leads = List.filled(tree.size, false)
  for position, element in reverse tree {
    link =
      (if relation.is_sibling { places[position].previous } else { element.parent }) else continue
    if chosen[position] or (leads[position] and relation is :descendant | :later_sibling) {
      leads[link] = true
    }
  }

  leads
}
