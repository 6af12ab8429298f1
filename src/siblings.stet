// Works out where each element stands among those that have the same parent.
import ./elements { Element }

// `previous` is the position of the sibling that's just ahead.
pub data Place { previous: Size? }

pub spec fn is_earlier_sibling(tree: [Element], other: Int, position: Int) -> Bool {
  0 <= other < position < tree.size and tree[other].parent == tree[position].parent
}

pub spec fn is_just_ahead(tree: [Element], other: Int, position: Int) -> Bool {
  is_earlier_sibling(tree, other, position)
    and every between in other + 1..position { tree[between].parent != tree[position].parent }
}

spec fn is_previous(previous: Size?, tree: [Element], position: Int) -> Bool {
  match previous {
    some(other) => is_just_ahead(tree, other, position)
    none => every other in 0..position { not is_earlier_sibling(tree, other, position) }
  }
}

pub spec fn are_places(places: [Place], tree: [Element]) -> Bool {
  places.size == tree.size
    and every position, place in places { is_previous(place.previous, tree, position) }
}

pub fn places_in(tree: [Element]) -> List<Place> {
  claim are_places(result, tree)

  var places = List<Place>(), last_child = Map<Size?, Size>()
  for position, element in tree {
    places.push(Place { previous: last_child.get(element.parent) })
    last_child[element.parent] = position
  }

  places
}
