// Works out where each element stands among those that have the same parent.
import ./elements { Element }

// How many siblings are on each side of an element.
pub data Counts { before: Size, after: Size }

// `previous` is the position of the sibling that's just ahead. `of_type` counts only the siblings
// that have the same tag.
pub data Place { previous: Size?, all: Counts, of_type: Counts }

pub fn Place.counts(self, of_type: Bool) -> Counts {
  if of_type { @of_type } else { @all }
}

// How many of `others` are siblings of this element.
pub spec fn count_siblings(others: [Element], element: Element, of_type: Bool) -> Int {
  others.count(
    other => other.parent == element.parent and (other.name == element.name or not of_type)
  )
}

spec fn are_counts(counts: Counts, tree: [Element], position: Int, of_type: Bool) -> Bool {
  0 <= position < tree.size
    and counts.before == count_siblings(tree[..position], tree[position], of_type)
    and counts.after == count_siblings(tree[position + 1..], tree[position], of_type)
}

pub spec fn is_earlier_sibling(tree: [Element], other: Int, position: Int) -> Bool {
  0 <= other < position < tree.size and tree[other].parent == tree[position].parent
}

pub spec fn is_just_ahead(tree: [Element], other: Int, position: Int) -> Bool {
  is_earlier_sibling(tree, other, position)
    and every between in other + 1..position { tree[between].parent != tree[position].parent }
}

spec fn is_previous(previous: Size?, tree: [Element], position: Int) -> Bool {
  match previous {
    some(other) => is_just_ahead(tree, other, position)
    none => every other in 0..position { not is_earlier_sibling(tree, other, position) }
  }
}

pub spec fn are_places(places: [Place], tree: [Element]) -> Bool {
  places.size == tree.size and every position, place in places {
    is_previous(place.previous, tree, position)
      and are_counts(place.all, tree, position, of_type: false)
      and are_counts(place.of_type, tree, position, of_type: true)
  }
}

pub fn places_in(tree: [Element]) -> List<Place> {
  claim are_places(result, tree)

  all = count_each(tree, of_type: false)
  of_type = count_each(tree, of_type: true)
  var places = List<Place>(), last_child = Map<Size?, Size>()
  for position, element in tree {
    invariant places.size == position
    invariant every done, place in places {
      is_previous(place.previous, tree, done)
        and place.all == all[done]
        and place.of_type == of_type[done]
    }

    invariant every other in 0..position {
      last_child.get(tree[other].parent) is some(last) and other <= last
    }

    invariant every parent, last in last_child { last < position and tree[last].parent == parent }

    places.push(Place {
      previous: last_child.get(element.parent),
      all: all[position],
      of_type: of_type[position],
    })

    last_child[element.parent] = position
  }

  places
}

fn count_each(tree: [Element], of_type: Bool) -> List<Counts> {
  claim result.size == tree.size
  claim every position, counts in result { are_counts(counts, tree, position, of_type) }

  // The elements that are counted together have the same key.
  keys = tree.map(element => (element.parent, if of_type { element.name } else { "" }))
  var seen = Map<(Size?, Text), Int>(), before = List<Size>()
  for position, key in keys {
    invariant before.size == position
    invariant every done, count in before {
      count == keys[..done].count(each => each == keys[done])
    }

    invariant every other: (Size?, Text) {
      (seen.get(other) else 0) == keys[..position].count(each => each == other)
    }

    edit count = seen.get_or_insert(key, 0)
    before.push(count)
    count += 1
  }

  List.filled_by(keys.size, at => Counts {
    before: before[at],
    after: seen[keys[at]] - before[at] - 1,
  })
}
