// Turns what has been decided for the tags and the sheets into edits of the source.
import ./document { StyleElement }
import ./elements { Edit, Element }
import ./gradients { Fallback }
import ./placement { Placement }
import ./sheets { Item, Sheet }
import ./styles { Ranked }

// `widths` has the value of each new `width` attribute, by its element's position.
pub fn edit_tags(tree: [Element], placed: Placement, widths: Map<Size, Text>) -> List<Edit> {
  var edits = List<Edit>()
  for position, element in tree {
    style = new_style(placed.styles[position], placed.fallbacks[position])
    element.write(widths.get(position), style, edit edits)
  }

  edits
}

// Returns none if the tag gains nothing, so that its style is left as it was written.
fn new_style(style: [Ranked], fallback: Fallback?) -> Text? {
  gains_fallback = fallback is some(chosen) and not chosen.ranked.rank.is_inline
  if not gains_fallback and style.all(each => each.is_as_written()) { return none }
  styles.attribute_text(gradients.with_fallback(style, fallback))
}

// Each sheet is at one of the `places`, and is to be left with its `remaining` items.
pub fn edit_sheets(
  source: Str,
  places: [StyleElement],
  originals: [Sheet],
  remaining: [List<Item>],
) -> List<Edit> {
  keeps_siblings = remaining.any(items => items.any(item => depends_on_siblings(item)))
  var edits = List<Edit>()
  for index, items in remaining {
    if items != originals[index].items {
      edits.push(edit_sheet(source, places[index], items, keeps_siblings))
    }
  }

  edits
}

fn depends_on_siblings(item: Item) -> Bool {
  item is :rule(rule) and rule.selectors.any(selector => selector.depends_on_siblings())
}

fn edit_sheet(source: Str, place: StyleElement, remaining: [Item], keeps_siblings: Bool) -> Edit {
  if remaining.is_empty() and place.is_removable and not (keeps_siblings and place.is_in_body) {
    return Edit { start: place.start, end: place.end, text: "" }
  }

  line_break = if source[place.css_start..place.css_end].contains("\r\n") { "\r\n" } else { "\n" }
  Edit { start: place.css_start, end: place.css_end, text: sheets.render(remaining, line_break) }
}
