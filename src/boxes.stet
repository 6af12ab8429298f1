// Reads the values of margins, padding and borders, and splits their shorthands into sides.
import ./properties { border_aspects, sides }
import ./tokens
import ./values { has_variable, is_color, is_global_keyword, is_length, is_size, split_words }

// What one word of a value stands for.
type Component = margin | padding | width | style | color

// `sides` has a value for each longhand. `opaque` is for any other property, and for a value that
// can't be split until it's displayed, as with `var(--gap)`.
type Reading = sides(Map<Text, Text>) | opaque | malformed

pub fn is_malformed(property: Str, value: Str) -> Bool { read_value(property, value) is :malformed }

pub spec fn can_split(property: Str, value: Str) -> Bool {
  opaque

  read_value(property, value) returns _ and read_value(property, value) is :sides(_)
}

// How many of the properties set the longhand.
pub spec fn times_set(parts: [(Text, Text)], longhand: Str) -> Int {
  parts.count(part => properties.sets(part.0, longhand))
}

// Returns the properties and values that set just `wanted` of the shorthand's longhands, or none if
// it can't be split. A border is split no further than it has to be.
pub fn expand(property: Str, value: Str, wanted: [Text]) -> List<(Text, Text)>? {
  proved require every longhand in wanted { properties.sets(property, longhand) }

  claim (result is not none) == can_split(property, value)
  claim if result is some(parts) {
    every longhand: Text {
      times_set(parts, longhand) == if wanted.has(longhand) { 1 } else { 0 }
    }
  }

  :sides(values) = read_value(property, value) else return none

  var choices = List<(Text, Text)>()
  if property == "border" {
    for side in sides { choices.push(("border-{side}", value)) }
    for aspect in border_aspects {
      choices.push(("border-{aspect}", values["border-top-{aspect}"]))
    }
  }

  for longhand, part in values { choices.push((longhand, part)) }
  prove every longhand in wanted { sets_only_itself(longhand) } by { is_single_side(longhand) }
  cover(wanted, choices)
}

spec fn sets_only_itself(property: Str) -> Bool {
  every longhand: Text {
    properties.sets(property, longhand) == (longhand == property)
  }
}

const are_single_sides = components.keys().all(name => properties.longhands(name) == [name])

proof fn is_single_side(longhand: Text) {
  require components.has(longhand)
  claim sets_only_itself(longhand)

  prove are_single_sides
}

// Takes each choice in turn, if all that it sets is still missing.
fn cover(wanted: [Text], choices: [(Text, Text)]) -> List<(Text, Text)> {
  proved require every longhand in wanted {
    sets_only_itself(longhand) and choices.any(choice => choice.0 == longhand)
  }

  claim every longhand: Text {
    times_set(result, longhand) == if wanted.has(longhand) { 1 } else { 0 }
  }

  var parts = List<(Text, Text)>(), missing = copy wanted
  for index, choice in choices {
    invariant every longhand in missing {
      wanted.has(longhand) and every earlier in 0..index { choices[earlier].0 != longhand }
    }

    invariant every longhand: Text {
      times_set(parts, longhand)
        == if wanted.has(longhand) and not missing.has(longhand) { 1 } else { 0 }
    }

    covered = properties.longhands(choice.0)
    if covered.all(longhand => missing.has(longhand)) {
      parts.push(choice)
      missing.retain(longhand => not covered.has(longhand))
    }
  }

  parts
}

fn read_value(property: Str, value: Str) -> Reading {
  claim if result is :sides(values) {
    every longhand: Text {
      if properties.sets(property, longhand) { values.has(longhand) and components.has(longhand) }
    }
  }

  longhands = properties.longhands(property)
  if not longhands.all(longhand => components.has(longhand)) { return :opaque }

  css = tokens.tokenize(value)
  if has_variable(css) { return :opaque }

  if is_global_keyword(value) {
    return :sides(Map.of(longhands, longhand => (longhand, Text(value))))
  }

  words = split_words(css)
  is_one_component = longhands.all(longhand => components[longhand] == components[longhands[0]])
  if is_one_component { read_sides(longhands, words) } else { read_border(longhands, words) }
}

const components = list_components()

fn list_components() -> Map<Text, Component> {
  var all = Map<Text, Component>()
  for side in sides {
    all["margin-{side}"] = :margin
    all["padding-{side}"] = :padding
    all["border-{side}-width"] = :width
    all["border-{side}-style"] = :style
    all["border-{side}-color"] = :color
  }

  all
}

// Reads a value for each side, clockwise from the top. A side that's left out copies its opposite.
fn read_sides(longhands: [Text], words: [Text]) -> Reading {
  claim if result is :sides(values) {
    every longhand in longhands { values.has(longhand) }
  }

  component = components[longhands[0]]
  if words.size > longhands.size or not words.all(word => component.accepts(word)) {
    return :malformed
  }

  clockwise: List<Str> = match words {
    [all] => [all, all, all, all]
    [vertical, horizontal] => [vertical, horizontal, vertical, horizontal]
    [top, horizontal, bottom] => [top, horizontal, bottom, horizontal]
    [top, right, bottom, left] => [top, right, bottom, left]
    else => return :malformed
  }

  var values = Map<Text, Text>()
  for index, longhand in longhands { values[longhand] = clockwise[index] }
  :sides(values)
}

const border_defaults: List<(Component, Text)> = [
  (:width, "medium"),
  (:style, "none"),
  (:color, "currentcolor"),
]

// Reads a width, a style and a color, in any order. One that's left out is set to its default.
fn read_border(longhands: [Text], words: [Text]) -> Reading {
  claim if result is :sides(values) {
    every longhand in longhands { values.has(longhand) }
  }

  var parts = Map.of_pairs(border_defaults), given = Set<Component>()
  for word in words {
    component = parts.keys().first_where(each => each.accepts(word)) else return :malformed
    if given.has(component) { return :malformed }
    given.add(component)
    parts[component] = word
  }

  :sides(Map.of(longhands, longhand => (longhand, parts[components[longhand]])))
}

fn Component.accepts(self, text: Str) -> Bool {
  word = text.lower_ascii()
  match self {
    :margin => word == "auto" or is_length(word)
    :padding => is_size(word)
    :width => is_named_width(word) or (is_size(word) and not word.ends_with("%"))
    :style => is_line_style(word)
    :color => is_color(word)
  }
}

fn is_named_width(word: Str) -> Bool { word is "thin" | "medium" | "thick" }

const line_styles = "none hidden dotted dashed solid double groove ridge inset outset"

fn is_line_style(word: Str) -> Bool { line_styles.words().has(word) }
